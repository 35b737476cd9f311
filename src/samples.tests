// Short ways to build values in tests.
import ./curves { CalibrationCurve, LimitLine, Point }
import ./units { Hertz, Level }

pub fn points(rows: [(Hertz, Level)]) -> List<Point> {
  rows.map(((frequency, level)) => Point { frequency, level })
}

pub fn curve(rows: [(Hertz, Level)]) -> CalibrationCurve {
  CalibrationCurve.of(points(rows)) else panic("a test's calibration is out of order")
}

pub fn limit_line(rows: [(Hertz, Level)]) -> LimitLine {
  LimitLine.of(points(rows)) else panic("a test's limit line is out of order")
}
