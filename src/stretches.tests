import ./samples { ambient, limit_line }

fn spot(frequency: Hertz, highest: i32?, is_unknown: Bool = false) -> Spot {
  Spot { frequency, highest, is_unknown }
}

test "each reason has its own stretches, which end where a frequency doesn't share it" {
  trace = [
    spot(1, none, true),
    spot(2, 41),
    spot(3, 47, true),
    spot(4, none, true),
    spot(5, 40),
    spot(6, 42),
    spot(7, 99),
    spot(8, none, true),
  ]
  expect stretches_of(trace, limit_line([(1, 40), (6, 40)]), Ambient([])) == [
    Stretch { reason: :over, low: 2, high: 3, points: 2, excess: 7 },
    Stretch { reason: :over, low: 6, high: 6, points: 1, excess: 2 },
    Stretch { reason: :uncalibrated, low: 1, high: 1, points: 1, excess: 0 },
    Stretch { reason: :uncalibrated, low: 3, high: 4, points: 2, excess: 0 },
    Stretch { reason: :uncalibrated, low: 8, high: 8, points: 1, excess: 0 },
    Stretch { reason: :outside_line, low: 7, high: 8, points: 2, excess: 0 },
  ]
}

test "the largest excess is measured from the limit, and needn't be at the highest level" {
  expect stretches_of(
    [spot(0, 45), spot(5, 47), spot(10, 50)],
    limit_line([(0, 40), (10, 50)]),
    Ambient([]),
  ) == [Stretch { reason: :over, low: 0, high: 5, points: 2, excess: 5 }]
}

test "an ambient frequency is in no stretch, and ends those on either side" {
  (level, is_unknown, limit_ends) = each((41, false, 9), (0, true, 9), (0, false, 0))
  trace = List.filled_by(3, i => spot(i + 1, i32(level), is_unknown))
  expect stretches_of(trace, limit_line([(0, 40), (limit_ends, 40)]), ambient([(2, 2)]))
      .map(stretch => (stretch.low, stretch.high))
    == [(1, 1), (3, 3)]
}

test "an ambient range that holds no measured frequency ends no stretch" {
  expect stretches_of([spot(1, 41), spot(3, 42)], limit_line([(1, 40), (3, 40)]), ambient([(2, 2)]))
    == [Stretch { reason: :over, low: 1, high: 3, points: 2, excess: 2 }]
}

fn outside_calibration(frequency: Hertz) -> Spot {
  Spot { ..spot(frequency, 99, true), is_outside_calibration: true }
}

test "an ambient frequency that a calibration doesn't reach is listed for that alone" {
  trace = [spot(1, 0), outside_calibration(2), outside_calibration(3)]
  expect stretches_of(trace, limit_line([(1, 40), (2, 40)]), ambient([(2, 3)]))
    == [Stretch { reason: :uncalibrated, low: 2, high: 3, points: 2, excess: 0 }]
}

test "a trace that's all ambient is one stretch" {
  trace = [spot(1, 99), spot(5, 0), outside_calibration(9)]
  expect stretches_of(trace, limit_line([(1, 40)]), ambient([(5, 9), (0, 1)]))
    == [Stretch { reason: :all_ambient, low: 1, high: 9, points: 3, excess: 0 }]
}
