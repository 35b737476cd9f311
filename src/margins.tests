import ./samples { ambient, limit_line, lossless }

// Between 20 and 60 Hz, the limit is the same number as the frequency.
fn margin_for(bands: [Band], ranges: [(Hertz, Hertz)] = []) -> Margin? {
  margin_of(bands, limit_line([(20, 20), (60, 60)]), ambient(ranges))
}

fn exactly(amount: Int, frequency: Hertz) -> Margin {
  Margin { amount, frequency, is_upper_bound: false }
}

test "a margin is measured from the limit, and needn't be at the highest level" {
  expect margin_for([lossless([(20, 15), (30, 28), (50, 40)])]) == exactly(2, 30)
}

test "a level on the limit has a margin of zero, and one above it has less" {
  expect margin_for([lossless([(30, 30)])]) == exactly(0, 30)
  expect margin_for([lossless([(30, 30)]), lossless([(30, 31)])]) == exactly(-1, 30)
}

test "a tie goes to the lowest frequency, whichever band has it" {
  low = lossless([(25, 22), (45, 42)])
  high = lossless([(20, 0), (30, 27)])
  expect margin_for(each([low, high], [high, low])) == exactly(3, 25)
}

test "a level that's uncalibrated or outside the line doesn't count, but might leave less" {
  frequency: Hertz = each(15, 55)
  expect margin_for([lossless([(30, 28)]), lossless([(frequency, 99)])])
    == Margin { amount: 2, frequency: 30, is_upper_bound: true }
}

test "there's no margin if no known level has a limit" {
  expect margin_for([lossless([(15, 0), (55, 0)])]) is none
}

test "an ambient level doesn't count, though it's over, uncalibrated or outside the line" {
  frequency: Hertz = each(15, 40, 55)
  expect margin_for([lossless([(30, 28)]), lossless([(frequency, 99)])], [(frequency, frequency)])
    == exactly(2, 30)
}

test "there's no margin if every level is ambient" {
  expect margin_for([lossless([(30, 0), (40, 99)])], [(30, 40)]) is none
}

test "the farthest levels don't overflow" {
  low = i32.min_value()
  high = i32.max_value()
  expect margin_of([lossless([(10, low)])], limit_line([(10, high)]), Ambient([]))
    == exactly(4_294_967_295, 10)
  expect margin_of([lossless([(10, high)])], limit_line([(10, low)]), Ambient([]))
    == exactly(-4_294_967_295, 10)
}
