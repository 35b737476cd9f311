// Joins a sweep's bands into one trace, and judges it against a limit line. A trace is never
// stored, so it can't fall behind its bands.
import ./ambients { Ambient }
import ./bands { Band }
import ./curves { LimitLine }
import ./units { Hertz, Level }

// All that the bands say about one frequency.
pub data Spot {
  frequency: Hertz,
  highest: Level?,                       // The highest of the known levels.
  is_unknown: Bool,                      // Whether any band's level is unknown.
  is_outside_calibration: Bool = false,  // Whether that's so because a calibration stops short.
}

// Whether the spot takes in the band's level at `i`.
pub spec fn Spot.covers(self, band: Band, i: Int) -> Bool {
  0 <= i < band.levels.size
    and @frequency == band.frequencies[i]
    and (@is_outside_calibration or not band.is_outside_calibration(i))
    and if band.is_known(i) {
      @highest is some(level) and level >= band.levels[i]
    } else {
      @is_unknown
    }
}

// Whether some band has this level at this frequency, where none stands for an unknown one.
pub spec fn was_measured(bands: [Band], frequency: Int, level: Level?) -> Bool {
  any band in bands {
    any i in 0..band.levels.size {
      band.frequencies[i] == frequency
        and if band.is_known(i) { level == band.levels[i] } else { level is none }
    }
  }
}

pub spec fn Spot.comes_from(self, bands: [Band]) -> Bool {
  was_measured(bands, @frequency, @highest)
    and (if @is_unknown { was_measured(bands, @frequency, none) })
    and if @is_outside_calibration {
      any band in bands {
        any i, frequency in band.frequencies {
          frequency == @frequency and band.is_outside_calibration(i)
        }
      }
    }
}

// Returns a spot for each measured frequency, in rising order.
pub fn join(bands: [Band]) -> List<Spot> {
  // No level is lost, and none is made up.
  claim every band in bands {
    every i in 0..band.levels.size {
      any spot in result { spot.covers(band, i) }
    }
  }

  claim every spot in result { spot.comes_from(bands) }
  claim every i in 1..result.size { result[i - 1].frequency < result[i].frequency }

  merged(all_spots(bands).sorted_by(spot => spot.frequency))
}

fn all_spots(bands: [Band]) -> List<Spot> {
  claim every band in bands {
    every i in 0..band.levels.size { result.has(spot_at(band, i)) }
  }

  claim every spot in result {
    any band in bands {
      any i in 0..band.levels.size { spot == spot_at(band, i) }
    }
  }

  var spots = List<Spot>()
  for band in bands {
    spots.append(List.filled_by(band.levels.size, i => spot_at(band, i)))
  }

  spots
}

fn spot_at(band: Band, i: Int) -> Spot {
  require 0 <= i < band.levels.size

  is_known = band.is_known(i)
  Spot {
    frequency: band.frequencies[i],
    highest: if is_known { band.levels[i] } else { none },
    is_unknown: not is_known,
    is_outside_calibration: not is_known and band.is_outside_calibration(i),
  }
}

spec fn absorbs(whole: Spot, part: Spot) -> Bool {
  whole.frequency == part.frequency
    and (whole.is_unknown or not part.is_unknown)
    and (whole.is_outside_calibration or not part.is_outside_calibration)
    and if part.highest is some(level) { whole.highest is some(highest) and highest >= level }
}

spec fn is_made_of(whole: Spot, parts: [Spot]) -> Bool {
  (any part in parts {
    part.frequency == whole.frequency and part.highest == whole.highest
  })
    and (if whole.is_unknown {
      any part in parts { part.frequency == whole.frequency and part.is_unknown }
    })
    and if whole.is_outside_calibration {
      any part in parts {
        part.frequency == whole.frequency and part.is_outside_calibration
      }
    }
}

// Combines the spots that have the same frequency.
fn merged(spots: [Spot]) -> List<Spot> {
  proved require every i in 1..spots.size { spots[i - 1].frequency <= spots[i].frequency }
  claim every part in spots {
    any whole in result { absorbs(whole, part) }
  }

  claim every whole in result { is_made_of(whole, spots) }
  claim every i in 1..result.size { result[i - 1].frequency < result[i].frequency }

  var trace = List<Spot>()
  for done, spot in spots {
    invariant if trace.size > 0 {
      done > 0 and trace[trace.size - 1].frequency == spots[done - 1].frequency
    }

    if trace.last() is some(last) and last.frequency == spot.frequency {
      trace[trace.size - 1] = combined(last, spot)
    } else {
      trace.push(spot)
    }
  }

  trace
}

fn combined(a: Spot, b: Spot) -> Spot {
  Spot {
    frequency: a.frequency,
    highest: if a.highest is some(x) and b.highest is some(y) {
      max(x, y)
    } else {
      a.highest else b.highest
    },
    is_unknown: a.is_unknown or b.is_unknown,
    is_outside_calibration: a.is_outside_calibration or b.is_outside_calibration,
  }
}

// These run from best to worst.
pub type Verdict = pass | unknown | over

pub fn worst(verdicts: [Verdict]) -> Verdict {
  claim (result is :over) == verdicts.has(:over)
  claim (result is :pass) == every verdict in verdicts { verdict is :pass }

  if verdicts.has(:over) { :over } else if verdicts.has(:unknown) { :unknown } else { :pass }
}

// Returns none if the spot is left out of the judging.
pub fn Spot.verdict(self, line: LimitLine, ambient: Ambient) -> Verdict? {
  claim (result is none) == (ambient.has(@frequency) and not @is_outside_calibration)
  claim (result is some(:over))
    == (not ambient.has(@frequency)
      and @highest is some(level)
      and line.at(@frequency) is some(limit)
      and level > limit)
  claim (result is some(:pass))
    == (not ambient.has(@frequency)
      and not @is_unknown
      and @highest is some(level)
      and line.at(@frequency) is some(limit)
      and level <= limit)

  // A frequency outside a calibration's range can never pass, so being ambient doesn't excuse it.
  if ambient.has(@frequency) {
    return if @is_outside_calibration { :unknown } else { none }
  }

  limit = line.at(@frequency) else return :unknown
  level = @highest else return :unknown
  if level > limit { :over } else if @is_unknown { :unknown } else { :pass }
}

pub spec fn is_over(band: Band, i: Int, line: LimitLine, ambient: Ambient) -> Bool {
  0 <= i < band.levels.size
    and not ambient.has(band.frequencies[i])
    and band.is_known(i)
    and line.at(band.frequencies[i]) is some(limit)
    and band.levels[i] > limit
}

pub spec fn is_within(band: Band, i: Int, line: LimitLine, ambient: Ambient) -> Bool {
  0 <= i < band.levels.size
    and not ambient.has(band.frequencies[i])
    and band.is_known(i)
    and line.at(band.frequencies[i]) is some(limit)
    and band.levels[i] <= limit
}

pub spec fn is_left_out(band: Band, i: Int, ambient: Ambient) -> Bool {
  0 <= i < band.levels.size
    and ambient.has(band.frequencies[i])
    and not band.is_outside_calibration(i)
}

// Whether the level at `i` doesn't count against its product.
pub spec fn is_clear(band: Band, i: Int, line: LimitLine, ambient: Ambient) -> Bool {
  is_within(band, i, line, ambient) or is_left_out(band, i, ambient)
}

// Whether something was measured, and all of it is ambient.
pub spec fn are_all_ambient(bands: [Band], ambient: Ambient) -> Bool {
  bands.size > 0 and every band in bands {
    every frequency in band.frequencies { ambient.has(frequency) }
  }
}

pub fn is_all_ambient(trace: [Spot], ambient: Ambient) -> Bool {
  not trace.is_empty() and trace.all(spot => ambient.has(spot.frequency))
}

proof fn all_ambient_follows_from_bands(bands: [Band], ambient: Ambient) {
  claim is_all_ambient(join(bands), ambient) == are_all_ambient(bands, ambient)
}

// Each row of a trace is over the limit exactly when some band is at that frequency, and passes
// exactly when every band that measured it is known and within the limit. It's left out exactly
// when they all are.
pub proof fn rows_follow_from_bands(bands: [Band], line: LimitLine, ambient: Ambient) {
  // The prover can't follow a logarithm, so only a linear line is known to give every row a
  // verdict.
  claim if line.scale is :linear {
    every spot in join(bands) { spot.verdict(line, ambient) returns _ }
  }

  claim every spot in join(bands) {
    if spot.verdict(line, ambient) returns verdict {
      (verdict is some(:over)) == any band in bands {
        any i, frequency in band.frequencies {
          frequency == spot.frequency and is_over(band, i, line, ambient)
        }
      }
    }
  }

  claim every spot in join(bands) {
    if spot.verdict(line, ambient) returns verdict {
      (verdict is some(:pass)) == every band in bands {
        every i, frequency in band.frequencies {
          frequency != spot.frequency or is_within(band, i, line, ambient)
        }
      }
    }
  }

  claim every spot in join(bands) {
    if spot.verdict(line, ambient) returns verdict {
      (verdict is none) == every band in bands {
        every i, frequency in band.frequencies {
          frequency != spot.frequency or is_left_out(band, i, ambient)
        }
      }
    }
  }
}

// A sweep's verdict is the worst on its joined trace, or unknown if that's all ambient.
pub fn verdict_of(bands: [Band], line: LimitLine, ambient: Ambient) -> Verdict {
  claim (result is :over) == any band in bands {
    any i in 0..band.levels.size { is_over(band, i, line, ambient) }
  }

  claim (result is :pass)
    == (not are_all_ambient(bands, ambient) and every band in bands {
      every i in 0..band.levels.size { is_clear(band, i, line, ambient) }
    })

  // Nothing passes that was measured through an uncorrected cable or antenna, unless it's ambient.
  claim if result is :pass {
    every band in bands {
      (every stage in band.chain { stage.correction is not none })
        or every frequency in band.frequencies { ambient.has(frequency) }
    }
  }

  // However wide the ambient ranges are, nothing passes without a level that was held to the limit.
  claim if result is :pass and bands.size > 0 {
    any band in bands {
      any i in 0..band.levels.size { is_within(band, i, line, ambient) }
    }
  }

  trace = join(bands)
  proof all_ambient_follows_from_bands(bands, ambient)
  if is_all_ambient(trace, ambient) { return :unknown }

  // A spot that's left out can't make the verdict worse.
  verdicts = trace.map(spot => spot.verdict(line, ambient) else :pass)

  // Each level is in some spot, whose verdict is at least as bad as its own.
  prove every band in bands {
    every i in 0..band.levels.size {
      any at, spot in trace {
        spot.covers(band, i)
          and (is_clear(band, i, line, ambient) or verdicts[at] is not :pass)
          and (not is_over(band, i, line, ambient) or verdicts[at] is :over)
      }
    }
  }

  // A spot that counts against the sweep has a level to blame.
  prove every spot in trace {
    if spot.verdict(line, ambient) is some(verdict) {
      has_level_to_blame(verdict, bands, line, ambient)
    }
  } by {
    blame(spot, bands, line, ambient)
  }

  worst(verdicts)
}

spec fn has_level_to_blame(
  verdict: Verdict,
  bands: [Band],
  line: LimitLine,
  ambient: Ambient,
) -> Bool {
  (verdict is :pass or any band in bands {
    any i in 0..band.levels.size { not is_clear(band, i, line, ambient) }
  })
    and (verdict is not :over or any band in bands {
      any i in 0..band.levels.size { is_over(band, i, line, ambient) }
    })
}

proof fn blame(spot: Spot, bands: [Band], line: LimitLine, ambient: Ambient) {
  require spot.comes_from(bands)
  claim if spot.verdict(line, ambient) returns some(verdict) {
    has_level_to_blame(verdict, bands, line, ambient)
  }
}

// A linear limit line always gives a verdict.
pub fn linear_verdict_of(bands: [Band], line: LimitLine, ambient: Ambient) -> Verdict {
  require line.scale is :linear
  claim never panics
  claim terminates

  verdict_of(bands, line, ambient)
}
