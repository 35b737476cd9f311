import ./samples { calibration, corrected, lossless, uncorrected }

test "bands are joined in order of frequency, and the higher level counts where they meet" {
  trace =
    join([lossless([(30, 3), (40, 9), (50, 5)]), lossless([(10, 1), (30, 7), (35, 2), (40, -4)])])
  expect trace.map(spot => spot.frequency) == [10, 30, 35, 40, 50]
  expect trace.filter_map(spot => spot.highest) == [1, 7, 2, 9, 5]
}

test "a spot is outside calibration if any band's calibration stops short, but not if one is missing" {
  wide = corrected("c", [(50, 0), (51, 0)], [calibration("DEC", "cable:C1", [(10, 0), (60, 0)])])
  bands: List<Band> = [lossless([(50, 0), (51, 0)]), wide, uncorrected([(50, 0), (52, 0)])]
  expect join(each(bands, bands.reversed())).map(spot => spot.is_outside_calibration)
    == [false, true, false]
}

test "a spot keeps a known level beside an unknown one" {
  expect join([uncorrected([(20, 99)]), lossless([(20, 5)])])
    == [Spot { frequency: 20, highest: 5, is_unknown: true }]
}
