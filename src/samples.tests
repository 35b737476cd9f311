// Short ways to build values in tests.
import time
import ./ambients { Ambient, Range }
import ./bands { Band, Calibration }
import ./curves { CalibrationCurve, LimitLine, Point, Scale }
import ./findings { Finding }
import ./names { Equipment, LimitName, Name }
import ./plans { Limit, Plan, Standard }
import ./sweeps { Sweep }
import ./units { Hertz, Level }
import ./verdicts { Verdict }

pub fn points(rows: [(Hertz, Level)]) -> List<Point> {
  rows.map(((frequency, level)) => Point { frequency, level })
}

pub fn curve(rows: [(Hertz, Level)]) -> CalibrationCurve {
  CalibrationCurve.of(points(rows)) else panic("a test's calibration is out of order")
}

pub fn limit_line(rows: [(Hertz, Level)], scale: Scale = :linear) -> LimitLine {
  LimitLine.of(points(rows), scale) else panic("a test's limit line is out of order")
}

pub fn limit(name: LimitName, bands: [Name], line: LimitLine) -> Limit {
  Limit { name, bands: Set.of(bands), line }
}

pub fn ambient(ranges: [(Hertz, Hertz)]) -> Ambient {
  Ambient(ranges.map(((low, high)) => Range { low, high }))
}

// Returns a plan whose one standard is Class B.
pub fn plan_of(product: Name, limits: [Limit]) -> Plan {
  standard = Frozen.of(Standard { name: "Class B", limits })
  Plan { standards: [standard], standard_by_product: Map.of_pairs([(product, standard)]) }
}

pub fn calibration(name: Name, equipment: Equipment, rows: [(Hertz, Level)]) -> Calibration {
  Calibration { name, equipment, curve: curve(rows) }
}

// Returns a band whose chain is the calibrations' equipment, and which includes them all.
pub fn corrected(name: Name, rows: [(Hertz, Level)], calibrations: [Calibration]) -> Band {
  var band = Band(name, calibrations.map(each_one => each_one.equipment), points(rows))
  for each_one in calibrations { _ = band.apply(each_one) }
  band
}

// Returns a band whose one cable has no loss, and is calibrated from 10 to 50 Hz.
pub fn lossless(rows: [(Hertz, Level)], name: Name = "a") -> Band {
  corrected(name, rows, [calibration("NOV", "cable:C17", [(10, 0), (50, 0)])])
}

pub fn uncorrected(rows: [(Hertz, Level)]) -> Band { Band("b", ["cable:C9"], points(rows)) }

pub fn october(day: Int) -> time.Date { time.Date.of(2026, 10, day) else panic("no such day") }

pub fn sweep_of(bands: [Band]) -> Sweep { Sweep { product: "Kettle", date: october(5), bands } }

// Returns a finding that has nothing but its verdicts.
pub fn finding(file: Str, product: Name, before: Verdict, after: Verdict) -> Finding {
  Finding { file, product, before, after, bands: [], grounds: :line([]), miscased: [] }
}
