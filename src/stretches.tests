import ./samples { limit_line }

fn spot(frequency: Hertz, highest: i32?, is_unknown: Bool = false) -> Spot {
  Spot { frequency, highest, is_unknown }
}

test "each reason has its own stretches, which end where a frequency doesn't share it" {
  trace = [
    spot(1, none, true),
    spot(2, 41),
    spot(3, 47, true),
    spot(4, none, true),
    spot(5, 40),
    spot(6, 42),
    spot(7, 99),
    spot(8, none, true),
  ]
  expect stretches_of(trace, limit_line([(1, 40), (6, 40)])) == [
    Stretch { reason: :over(7), low: 2, high: 3, points: 2 },
    Stretch { reason: :over(2), low: 6, high: 6, points: 1 },
    Stretch { reason: :uncalibrated, low: 1, high: 1, points: 1 },
    Stretch { reason: :uncalibrated, low: 3, high: 4, points: 2 },
    Stretch { reason: :uncalibrated, low: 8, high: 8, points: 1 },
    Stretch { reason: :no_limit, low: 7, high: 8, points: 2 },
  ]
}

test "the largest excess is measured from the limit, and needn't be at the highest level" {
  expect stretches_of([spot(0, 45), spot(5, 47), spot(10, 50)], limit_line([(0, 40), (10, 50)]))
    == [Stretch { reason: :over(5), low: 0, high: 5, points: 2 }]
}
