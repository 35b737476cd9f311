import ./samples { curve, limit_line, points }

test "a calibration is interpolated inside its range, and unknown outside it" {
  loss = curve([(100, 10), (200, 30), (300, -10)])
  expect loss.at(99) is none and loss.at(301) is none
  expect loss.at(100) == 10 and loss.at(200) == 30 and loss.at(300) == -10
  expect loss.at(150) == 20 and loss.at(275) == 0
}

test "a calibration with one row covers one frequency" {
  loss = curve([(100, 10)])
  expect loss.at(100) == 10 and loss.at(each(99, 101)) is none
}

test "an amount is rounded to the nearest, and a tie goes up" {
  expect curve([(0, 0), (4, 1)]).at(1) == 0
  expect curve([(0, 0), (4, 1)]).at(2) == 1
  expect curve([(0, 0), (4, -1)]).at(2) == 0
  expect curve([(0, 0), (4, -1)]).at(3) == -1
}

test "the widest table doesn't overflow" {
  top = Int.max_value()
  rows: List<(Hertz, Level)> = [(0, i32.min_value()), (top, i32.max_value())]
  expect curve(rows).at(top - 1) == i32.max_value()
  expect limit_line(rows).at(top - 1) == i32.max_value() - 1
}

test "the lower limit holds at a step, up or down" {
  line = limit_line([(30, 4000), (230, 4000), (230, 4700), (500, 4700), (500, 4200), (900, 4200)])
  expect line.at(229) == 4000 and line.at(230) == 4000 and line.at(231) == 4700
  expect line.at(499) == 4700 and line.at(500) == 4200 and line.at(900) == 4200
  expect line.at(29) is none and line.at(901) is none
}

test "a sloping limit is never rounded up" {
  expect limit_line([(0, 0), (10, 1)]).at(9) == 0
  expect limit_line([(0, 0), (10, -1)]).at(1) == -1
}

test "tables that are empty or out of order are refused" {
  expect CalibrationCurve.of([]) is none and LimitLine.of([]) is none
  expect CalibrationCurve.of(points([(1, 0), (1, 5)])) is none
  expect LimitLine.of(points([(2, 0), (1, 0)])) is none
  expect LimitLine.of(points([(1, 0), (1, 5), (1, 9)])) is none
}
