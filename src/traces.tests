import ./samples { ambient, calibration, corrected, limit_line, lossless, points }

fn uncorrected(rows: [(Hertz, Level)]) -> Band { Band("b", ["cable:C9"], points(rows)) }

fn verdict_for(bands: [Band], ranges: [(Hertz, Hertz)] = []) -> Verdict {
  verdict_of(bands, limit_line([(0, 40), (100, 40)]), ambient(ranges))
}

test "bands are joined in order of frequency, and the higher level counts where they meet" {
  trace =
    join([lossless([(30, 3), (40, 9), (50, 5)]), lossless([(10, 1), (30, 7), (35, 2), (40, -4)])])
  expect trace.map(spot => spot.frequency) == [10, 30, 35, 40, 50]
  expect trace.filter_map(spot => spot.highest) == [1, 7, 2, 9, 5]
}

test "a spot is outside calibration if any band's calibration stops short, but not if one is missing" {
  wide = corrected("c", [(50, 0), (51, 0)], [calibration("DEC", "cable:C1", [(10, 0), (60, 0)])])
  bands: List<Band> = [lossless([(50, 0), (51, 0)]), wide, uncorrected([(50, 0), (52, 0)])]
  expect join(each(bands, bands.reversed())).map(spot => spot.is_outside_calibration)
    == [false, true, false]
}

test "a level on the limit passes, and one a hundredth above it doesn't" {
  expect verdict_for([lossless([(10, 40)])]) == :pass
  expect verdict_for([lossless([(10, 41)])]) == :over
}

test "a level that isn't fully corrected is unknown, however low or high it is" {
  level: Level = each(-9000, 9000)
  expect verdict_for([lossless([(50, 0), (51, level)])]) == :unknown
  expect verdict_for([uncorrected([(20, level)])]) == :unknown
}

test "a known level doesn't hide an unknown one at the same frequency, or the other way round" {
  expect join([uncorrected([(20, 99)]), lossless([(20, 5)])])
    == [Spot { frequency: 20, highest: 5, is_unknown: true }]
  expect verdict_for([lossless([(20, 5)]), uncorrected([(20, 0)])]) == :unknown
  expect verdict_for([lossless([(20, 41)]), uncorrected([(20, 0)])]) == :over
}

test "a frequency that the limit line doesn't reach can't pass" {
  expect verdict_of([lossless([(10, 0), (20, 0)])], limit_line([(0, 40), (19, 40)]), Ambient([]))
    == :unknown
}

test "an ambient frequency doesn't count, though it's over, outside the line or uncorrected" {
  expect verdict_for([lossless([(10, 0), (20, 99), (30, 99)])], [(20, 30)]) == :pass
  expect verdict_for([lossless([(10, 0), (20, 99), (30, 99)])], [each((21, 30), (20, 29))]) == :over
  expect verdict_for([lossless([(10, 0)]), uncorrected([(20, 0)])], [(20, 20)]) == :pass
  expect verdict_of([lossless([(10, 0), (20, 0)])], limit_line([(10, 40)]), ambient([(20, 20)]))
    == :pass
}

test "a sweep that's all ambient is unknown" {
  expect verdict_for([lossless([(10, 0)]), lossless([(20, each(0, 99))])], [(10, 10), (20, 20)])
    == :unknown
}

test "an ambient frequency that a calibration doesn't reach can't pass, and isn't over" {
  wide = corrected("c", [(51, each(0, 99))], [calibration("DEC", "cable:C1", [(51, 0)])])
  expect verdict_for([lossless([(50, 0), (51, 0)]), wide], [(51, 60)]) == :unknown
}
