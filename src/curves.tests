import ./samples { curve, limit_line, points }

test "a calibration is interpolated inside its range, and unknown outside it" {
  loss = curve([(100, 10), (200, 30), (300, -10)])
  expect loss.at(99) is none and loss.at(301) is none
  expect loss.at(100) == 10 and loss.at(200) == 30 and loss.at(300) == -10
  expect loss.at(150) == 20 and loss.at(275) == 0
}

test "a calibration with one row covers one frequency" {
  loss = curve([(100, 10)])
  expect loss.at(100) == 10 and loss.at(each(99, 101)) is none
}

test "an amount is rounded to the nearest, and a tie goes up" {
  expect curve([(0, 0), (4, 1)]).at(1) == 0
  expect curve([(0, 0), (4, 1)]).at(2) == 1
  expect curve([(0, 0), (4, -1)]).at(2) == 0
  expect curve([(0, 0), (4, -1)]).at(3) == -1
}

test "the widest table doesn't overflow" {
  top = Int.max_value()
  rows: List<(Hertz, Level)> = [(0, i32.min_value()), (top, i32.max_value())]
  expect curve(rows).at(top - 1) == i32.max_value()
  expect limit_line(rows).at(top - 1) == i32.max_value() - 1
}

test "the lower limit holds at a step, up or down" {
  line = limit_line(
    [(30, 4000), (230, 4000), (230, 4700), (500, 4700), (500, 4200), (900, 4200)],
    each(Scale.all),
  )
  expect line.at(229) == 4000 and line.at(230) == 4000 and line.at(231) == 4700
  expect line.at(499) == 4700 and line.at(500) == 4200 and line.at(900) == 4200
  expect line.at(29) is none and line.at(901) is none
}

test "a sloping limit is never rounded up" {
  expect limit_line([(0, 0), (10, 1)]).at(9) == 0
  expect limit_line([(0, 0), (10, -1)]).at(1) == -1
}

// The unrounded limits in the comments below were worked out to 60 digits, with Python's decimal.
test "a limit on a log scale is rounded down, whether it rises, falls or is below zero" {
  falling = limit_line([(150_000, 6600), (500_000, 5600)], :log)
  expect falling.at(280_000) == 6081 and falling.at(300_000) == 6024  // 60.8158 and 60.2428
  expect limit_line([(150_000, 5600), (500_000, 6600)], :log).at(280_000) == 6118  // 61.1841
  expect limit_line([(150_000, -5600), (500_000, -6600)], :log).at(280_000) == -6119  // -61.1841
}

test "a limit on a log scale is first taken to the nearest millionth of a decibel" {
  line = limit_line([(150_000, 6600), (500_000, 5600)], :log)
  expect line.at(466_276) == 5658  // 56.579_999_52
  expect line.at(312_642) == 5989  // 59.899_999_49
}

test "a limit on a log scale that's a whole number of hundredths stays one" {
  low = each(1, 150_000, 5_000_000)
  ratio = each(2, 3, 10)
  steps = each(2..=7)
  rise: Level = each(-1000, -1, 1, 1000, 300_000_000)
  line = limit_line([(low, 6000), (low * ratio.pow(steps), 6000 + rise * Level(steps))], :log)
  for step in 0..=steps {
    expect line.at(low * ratio.pow(step)) == 6000 + rise * Level(step)
  }
}

test "a log scale is accurate between the farthest rows, and between the closest" {
  top = Int.max_value()
  widest = limit_line([(1, i32.min_value()), (top, i32.max_value())], :log)
  expect widest.at(2) == -2_079_309_564                                    // -20,793,095.6395
  expect widest.at(1_000_000_000) == -109_259_002                          // -1,092,590.0173
  expect widest.at(top - 1) == i32.max_value()                             // 1e-13 dB below it
  expect limit_line([(top - 3, 0), (top, 1000)], :log).at(top - 2) == 333  // 3.3333
}

test "any slope stays between its rows, and a log scale bends it toward the second" (
  frequencies: [Hertz; 3],
  first: Level,
  second: Level,
) {
  [low, middle, high] = frequencies.sorted()[..] else panic("there are three")
  if not (0 < low < middle < high) { return }

  rows: List<(Hertz, Level)> = [(low, first), (high, second)]
  straight = Int(limit_line(rows).at(middle) else panic("it's on the line"))
  bent = Int(limit_line(rows, :log).at(middle) else panic("it's on the line"))
  expect min(first, second) <= bent <= max(first, second)

  // Taking it to the nearest millionth may lift it into the next hundredth.
  expect if second >= first { bent >= straight } else { bent <= straight + 1 }
}

test "only a linear scale can start at 0 Hz" {
  rows = points([(0, 0), (1, 0)])
  expect LimitLine.of(rows, :log) is none and LimitLine.of(rows, :linear) is not none
}

test "tables that are empty or out of order are refused" {
  expect CalibrationCurve.of([]) is none and LimitLine.of([]) is none
  expect CalibrationCurve.of(points([(1, 0), (1, 5)])) is none
  expect LimitLine.of(points([(2, 0), (1, 0)])) is none
  expect LimitLine.of(points([(1, 0), (1, 5), (1, 9)])) is none
}
