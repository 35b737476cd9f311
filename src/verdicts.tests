import ./samples { ambient, calibration, corrected, limit_line, lossless, uncorrected }
import ./units { Hertz, Level }

fn verdict_for(bands: [Band], ranges: [(Hertz, Hertz)] = []) -> Verdict {
  verdict_of(bands, limit_line([(0, 40), (100, 40)]), ambient(ranges))
}

test "a level on the limit passes, and one a hundredth above it doesn't" {
  expect verdict_for([lossless([(10, 40)])]) == :pass
  expect verdict_for([lossless([(10, 41)])]) == :over
}

test "a level that isn't fully corrected is unknown, however low or high it is" {
  level: Level = each(-9000, 9000)
  expect verdict_for([lossless([(50, 0), (51, level)])]) == :unknown
  expect verdict_for([uncorrected([(20, level)])]) == :unknown
}

test "a known level doesn't hide an unknown one at the same frequency, or the other way round" {
  expect verdict_for([lossless([(20, 5)]), uncorrected([(20, 0)])]) == :unknown
  expect verdict_for([lossless([(20, 41)]), uncorrected([(20, 0)])]) == :over
}

test "a frequency that the limit line doesn't reach can't pass" {
  expect verdict_of([lossless([(10, 0), (20, 0)])], limit_line([(0, 40), (19, 40)]), Ambient([]))
    == :unknown
}

test "an ambient frequency doesn't count, though it's over, outside the line or uncorrected" {
  expect verdict_for([lossless([(10, 0), (20, 99), (30, 99)])], [(20, 30)]) == :pass
  expect verdict_for([lossless([(10, 0), (20, 99), (30, 99)])], [each((21, 30), (20, 29))]) == :over
  expect verdict_for([lossless([(10, 0)]), uncorrected([(20, 0)])], [(20, 20)]) == :pass
  expect verdict_of([lossless([(10, 0), (20, 0)])], limit_line([(10, 40)]), ambient([(20, 20)]))
    == :pass
}

test "a sweep that's all ambient is unknown" {
  expect verdict_for([lossless([(10, 0)]), lossless([(20, each(0, 99))])], [(10, 10), (20, 20)])
    == :unknown
}

test "an ambient frequency that a calibration doesn't reach can't pass, and isn't over" {
  wide = corrected("c", [(51, each(0, 99))], [calibration("DEC", "cable:C1", [(51, 0)])])
  expect verdict_for([lossless([(50, 0), (51, 0)]), wide], [(51, 60)]) == :unknown
}
