import ./samples { calibration, corrected, limit_line, points }

// The band's cable has no loss, and is calibrated from 10 to 50 Hz.
fn band(rows: [(Hertz, Level)]) -> Band {
  corrected("a", rows, [calibration("NOV", "cable:C17", [(10, 0), (50, 0)])])
}

fn uncorrected(rows: [(Hertz, Level)]) -> Band { Band("b", ["cable:C9"], points(rows)) }

fn flat_limit() -> LimitLine { limit_line([(0, 40), (100, 40)]) }

test "bands are joined in order of frequency, and the higher level counts where they meet" {
  trace = join([band([(30, 3), (40, 9), (50, 5)]), band([(10, 1), (30, 7), (35, 2), (40, -4)])])
  expect trace.map(spot => spot.frequency) == [10, 30, 35, 40, 50]
  expect trace.filter_map(spot => spot.highest) == [1, 7, 2, 9, 5]
}

test "a spot is out of range if any band's calibration stops short, but not if one is missing" {
  wide = corrected("c", [(50, 0), (51, 0)], [calibration("DEC", "cable:C1", [(10, 0), (60, 0)])])
  bands: List<Band> = [band([(50, 0), (51, 0)]), wide, uncorrected([(50, 0), (52, 0)])]
  expect join(each(bands, bands.reversed())).map(spot => spot.is_out_of_range)
    == [false, true, false]
}

test "a level on the limit passes, and one a hundredth above it doesn't" {
  expect verdict_of([band([(10, 40)])], flat_limit()) == :pass
  expect verdict_of([band([(10, 41)])], flat_limit()) == :over
}

test "a level that isn't fully corrected is unknown, however low or high it is" {
  level: Level = each(-9000, 9000)
  expect verdict_of([band([(50, 0), (51, level)])], flat_limit()) == :unknown
  expect verdict_of([uncorrected([(20, level)])], flat_limit()) == :unknown
}

test "a known level doesn't hide an unknown one at the same frequency, or the other way round" {
  expect join([uncorrected([(20, 99)]), band([(20, 5)])])
    == [Spot { frequency: 20, highest: 5, is_unknown: true }]
  expect verdict_of([band([(20, 5)]), uncorrected([(20, 0)])], flat_limit()) == :unknown
  expect verdict_of([band([(20, 41)]), uncorrected([(20, 0)])], flat_limit()) == :over
}

test "a frequency that the limit line doesn't reach can't pass" {
  expect verdict_of([band([(10, 0), (20, 0)])], limit_line([(0, 40), (19, 40)])) == :unknown
}
