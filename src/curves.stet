// Tables of levels by frequency, with lines between their rows and nothing beyond them.
import ./units { Hertz, Level }

pub data Point { frequency: Hertz, level: Level }

// The amounts to add to readings that were taken through one cable or antenna.
pub type CalibrationCurve { pub readonly points: List<Point> }
  claim @points.size > 0
  claim every i in 1..@points.size { @points[i - 1].frequency < @points[i].frequency }

// Returns none unless there's a point, and the frequencies rise.
pub fn CalibrationCurve.of(take points: List<Point>) -> CalibrationCurve? {
  claim if result is some(curve) { curve.points == points }
  claim if result is none {
    points.is_empty() or any i in 1..points.size { points[i].frequency <= points[i - 1].frequency }
  }

  rises = every i in 1..points.size { points[i - 1].frequency < points[i].frequency }
  if points.is_empty() or not rises { return none }
  CalibrationCurve { points }
}

pub spec fn CalibrationCurve.covers(self, frequency: Int) -> Bool {
  @points[0].frequency <= frequency <= @points[@points.size - 1].frequency
}

// Returns the amount to the nearest hundredth of a decibel, or none outside the calibrated range.
pub fn CalibrationCurve.at(self, frequency: Hertz) -> Level? {
  claim (result is not none) == @covers(frequency)
  claim every point in @points {
    if point.frequency == frequency { result == point.level }
  }

  claim every i in 1..@points.size {
    if @points[i - 1].frequency < frequency < @points[i].frequency {
      result is some(level) and is_nearest(level, @points[i - 1], @points[i], frequency)
    }
  }

  next = @points.partition_point(point => point.frequency < frequency)
  right = try @points.get(next)
  if right.frequency == frequency { return right.level }
  nearest_on_line(try @points.get(next - 1), right, frequency)
}

// Whether a limit's slopes are straight over frequency, or over its logarithm.
pub type Scale = linear | log

// The highest level that passes. Two points at one frequency make a step.
pub type LimitLine { pub readonly scale: Scale, pub readonly points: List<Point> }
  claim @points.size > 0
  claim if @scale is :log {
    every point in @points { point.frequency > 0 }
  }
  claim every i in 1..@points.size { @points[i - 1].frequency <= @points[i].frequency }
  claim every i in 2..@points.size { @points[i - 2].frequency < @points[i].frequency }

// Returns none unless there's a point, and the frequencies rise, with none given more than twice.
// A log scale has no 0 Hz.
pub fn LimitLine.of(take points: List<Point>, scale: Scale = :linear) -> LimitLine? {
  claim if result is some(line) { line.points == points and line.scale == scale }
  claim if result is none {
    points.is_empty()
      or (scale is :log and any point in points { point.frequency == 0 })
      or (any i in 1..points.size { points[i].frequency < points[i - 1].frequency })
      or any i in 2..points.size { points[i].frequency == points[i - 2].frequency }
  }

  never_falls = every i in 1..points.size { points[i - 1].frequency <= points[i].frequency }
  at_most_twice = every i in 2..points.size { points[i - 2].frequency < points[i].frequency }
  if points.is_empty() or not never_falls or not at_most_twice { return none }
  if scale is :log and points.any(point => point.frequency == 0) { return none }
  LimitLine { scale, points }
}

// Returns the limit, or none where the line doesn't reach. At a step it's the lower of the two.
// It's rounded down, so a level is over it exactly when that level is over the line, which a log
// scale gives to a millionth of a decibel.
pub fn LimitLine.at(self, frequency: Hertz) -> Level? {
  claim (result is not none)
    == (@points[0].frequency <= frequency <= @points[@points.size - 1].frequency)
  claim every point in @points {
    if point.frequency == frequency {
      result is some(limit)
        and limit <= point.level
        and @points.has(Point { frequency, level: limit })
    }
  }

  claim every i in 1..@points.size {
    if @points[i - 1].frequency < frequency < @points[i].frequency {
      result is some(limit) and match @scale {
        :linear => is_floor(limit, @points[i - 1], @points[i], frequency)
        :log => limit == floor_on_log_line(@points[i - 1], @points[i], frequency)
      }
    }
  }

  // On either scale, a slope never goes above its higher row or below its lower one.
  claim every i in 1..@points.size {
    if @points[i - 1].frequency < frequency < @points[i].frequency {
      result is some(limit) and is_between(limit, @points[i - 1], @points[i])
    }
  }

  next = @points.partition_point(point => point.frequency < frequency)
  right = try @points.get(next)
  if right.frequency > frequency {
    left = try @points.get(next - 1)
    return match @scale {
      :linear => floor_on_line(left, right, frequency)
      :log => floor_on_log_line(left, right, frequency)
    }
  }

  if @points.get(next + 1) is some(step) and step.frequency == frequency {
    return min(right.level, step.level)
  }

  right.level
}

// How far `level` is above the line from `left` to `right`, times their distance in hertz.
spec fn scaled_error(level: Int, left: Point, right: Point, frequency: Int) -> Int {
  (level - left.level) * (right.frequency - left.frequency)
    - (Int(right.level) - left.level) * (frequency - left.frequency)
}

// A tie goes up, which is the side on which a product can't pass by mistake.
spec fn is_nearest(level: Int, left: Point, right: Point, frequency: Int) -> Bool {
  span = right.frequency - left.frequency
  -span < 2 * scaled_error(level, left, right, frequency) <= span
}

spec fn is_floor(level: Int, left: Point, right: Point, frequency: Int) -> Bool {
  left.frequency - right.frequency < scaled_error(level, left, right, frequency) <= 0
}

spec fn is_between(level: Int, left: Point, right: Point) -> Bool {
  min(left.level, right.level) <= level <= max(left.level, right.level)
}

fn nearest_on_line(left: Point, right: Point, frequency: Hertz) -> Level {
  require left.frequency < frequency < right.frequency
  claim is_nearest(result, left, right, frequency)

  span = i128(right.frequency - left.frequency)
  rise = (i128(right.level) - left.level) * (frequency - left.frequency)
  Level(left.level + (2 * rise + span).floor_div(2 * span))
}

fn floor_on_line(left: Point, right: Point, frequency: Hertz) -> Level {
  require left.frequency < frequency < right.frequency
  claim is_floor(result, left, right, frequency)
  claim is_between(result, left, right)

  span = i128(right.frequency - left.frequency)
  rise = (i128(right.level) - left.level) * (frequency - left.frequency)
  Level(left.level + rise.floor_div(span))
}

const millionths_per_hundredth = 10_000

// Takes the line to the nearest millionth of a decibel before rounding it down, so that a limit
// that's a whole number of hundredths doesn't lose one to the floats' error.
fn floor_on_log_line(left: Point, right: Point, frequency: Hertz) -> Level {
  require 0 < left.frequency < frequency < right.frequency
  claim is_between(result, left, right)

  share = log_ratio(frequency, left.frequency) / log_ratio(right.frequency, left.frequency)
  whole_rise = (Int(right.level) - left.level) * millionths_per_hundredth

  // Even between the farthest levels, the floats' error is under a tenth of a millionth.
  rise = (F64(whole_rise) * share).round().to_int(min(whole_rise, 0), max(whole_rise, 0))
    else panic("a slope stays between its rows")

  Level(left.level + rise.floor_div(millionths_per_hundredth))
}

// Returns ln(high / low). Dividing first would lose most of the digits when the two are close.
fn log_ratio(high: Hertz, low: Hertz) -> F64 { (F64(high - low) / F64(low)).log1p() }
