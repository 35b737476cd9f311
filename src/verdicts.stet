// Judges a sweep's joined bands against a limit line.
import ./ambients { Ambient }
import ./bands { Band }
import ./curves { LimitLine }
import ./traces { Spot, join }

// These run from best to worst.
pub type Verdict = pass | unknown | over

pub fn worst(verdicts: [Verdict]) -> Verdict {
  claim (result is :over) == verdicts.has(:over)
  claim (result is :pass) == every verdict in verdicts { verdict is :pass }

  if verdicts.has(:over) { :over } else if verdicts.has(:unknown) { :unknown } else { :pass }
}

// Returns none if the spot is left out of the judging.
pub fn verdict_at(spot: Spot, line: LimitLine, ambient: Ambient) -> Verdict? {
  claim (result is none) == (ambient.has(spot.frequency) and not spot.is_outside_calibration)
  claim (result is some(:over))
    == (not ambient.has(spot.frequency)
      and spot.highest is some(level)
      and line.at(spot.frequency) is some(limit)
      and level > limit)
  claim (result is some(:pass))
    == (not ambient.has(spot.frequency)
      and not spot.is_unknown
      and spot.highest is some(level)
      and line.at(spot.frequency) is some(limit)
      and level <= limit)

  // A frequency outside a calibration's range can never pass, so being ambient doesn't excuse it.
  if ambient.has(spot.frequency) {
    return if spot.is_outside_calibration { :unknown } else { none }
  }

  limit = line.at(spot.frequency) else return :unknown
  level = spot.highest else return :unknown
  if level > limit { :over } else if spot.is_unknown { :unknown } else { :pass }
}

pub fn is_all_ambient(trace: [Spot], ambient: Ambient) -> Bool {
  not trace.is_empty() and trace.all(spot => ambient.has(spot.frequency))
}

// A sweep's verdict is the worst on its joined trace, or unknown if that's all ambient.
pub fn verdict_of(bands: [Band], line: LimitLine, ambient: Ambient) -> Verdict {
  claim (result is :over) == any band in bands {
    any i in 0..band.levels.size { is_over(band, i, line, ambient) }
  }

  claim (result is :pass)
    == (not are_all_ambient(bands, ambient) and every band in bands {
      every i in 0..band.levels.size { is_clear(band, i, line, ambient) }
    })

  // Nothing passes that was measured through an uncorrected cable or antenna, unless it's ambient.
  claim if result is :pass {
    every band in bands {
      (every stage in band.chain { stage.correction is not none })
        or every frequency in band.frequencies { ambient.has(frequency) }
    }
  }

  // However wide the ambient ranges are, nothing passes without a level that was held to the limit.
  claim if result is :pass and bands.size > 0 {
    any band in bands {
      any i in 0..band.levels.size { is_within(band, i, line, ambient) }
    }
  }

  trace = join(bands)
  proof all_ambient_follows_from_bands(bands, ambient)
  if is_all_ambient(trace, ambient) { return :unknown }

  // A spot that's left out can't make the verdict worse.
  verdicts = trace.map(spot => verdict_at(spot, line, ambient) else :pass)

  // Each level is in some spot, whose verdict is at least as bad as its own.
  prove every band in bands {
    every i in 0..band.levels.size {
      any at, spot in trace {
        spot.covers(band, i)
          and (is_clear(band, i, line, ambient) or verdicts[at] is not :pass)
          and (not is_over(band, i, line, ambient) or verdicts[at] is :over)
      }
    }
  }

  // A spot that counts against the sweep has a level to blame.
  prove every spot in trace {
    if verdict_at(spot, line, ambient) is some(verdict) {
      has_level_to_blame(verdict, bands, line, ambient)
    }
  } by {
    blame(spot, bands, line, ambient)
  }

  worst(verdicts)
}

// ## Terms for the claims
pub spec fn is_over(band: Band, i: Int, line: LimitLine, ambient: Ambient) -> Bool {
  0 <= i < band.levels.size
    and not ambient.has(band.frequencies[i])
    and band.is_known(i)
    and line.at(band.frequencies[i]) is some(limit)
    and band.levels[i] > limit
}

pub spec fn is_within(band: Band, i: Int, line: LimitLine, ambient: Ambient) -> Bool {
  0 <= i < band.levels.size
    and not ambient.has(band.frequencies[i])
    and band.is_known(i)
    and line.at(band.frequencies[i]) is some(limit)
    and band.levels[i] <= limit
}

pub spec fn is_left_out(band: Band, i: Int, ambient: Ambient) -> Bool {
  0 <= i < band.levels.size
    and ambient.has(band.frequencies[i])
    and not band.is_outside_calibration(i)
}

// Whether the level at `i` doesn't count against its product.
pub spec fn is_clear(band: Band, i: Int, line: LimitLine, ambient: Ambient) -> Bool {
  is_within(band, i, line, ambient) or is_left_out(band, i, ambient)
}

// Whether something was measured, and all of it is ambient.
pub spec fn are_all_ambient(bands: [Band], ambient: Ambient) -> Bool {
  bands.size > 0 and every band in bands {
    every frequency in band.frequencies { ambient.has(frequency) }
  }
}

// ## Lemmas
// Each row of a trace is over the limit exactly when some band is at that frequency, and passes
// exactly when every band that measured it is known and within the limit. It's left out exactly
// when they all are.
pub proof fn rows_follow_from_bands(bands: [Band], line: LimitLine, ambient: Ambient) {
  // The prover can't follow a logarithm, so only a linear line is known to give every row a
  // verdict.
  claim if line.scale is :linear {
    every spot in join(bands) { verdict_at(spot, line, ambient) returns _ }
  }

  claim every spot in join(bands) {
    if verdict_at(spot, line, ambient) returns verdict {
      (verdict is some(:over)) == any band in bands {
        any i, frequency in band.frequencies {
          frequency == spot.frequency and is_over(band, i, line, ambient)
        }
      }
    }
  }

  claim every spot in join(bands) {
    if verdict_at(spot, line, ambient) returns verdict {
      (verdict is some(:pass)) == every band in bands {
        every i, frequency in band.frequencies {
          frequency != spot.frequency or is_within(band, i, line, ambient)
        }
      }
    }
  }

  claim every spot in join(bands) {
    if verdict_at(spot, line, ambient) returns verdict {
      (verdict is none) == every band in bands {
        every i, frequency in band.frequencies {
          frequency != spot.frequency or is_left_out(band, i, ambient)
        }
      }
    }
  }
}

proof fn all_ambient_follows_from_bands(bands: [Band], ambient: Ambient) {
  claim is_all_ambient(join(bands), ambient) == are_all_ambient(bands, ambient)
}

spec fn has_level_to_blame(
  verdict: Verdict,
  bands: [Band],
  line: LimitLine,
  ambient: Ambient,
) -> Bool {
  (verdict is :pass or any band in bands {
    any i in 0..band.levels.size { not is_clear(band, i, line, ambient) }
  })
    and (verdict is not :over or any band in bands {
      any i in 0..band.levels.size { is_over(band, i, line, ambient) }
    })
}

proof fn blame(spot: Spot, bands: [Band], line: LimitLine, ambient: Ambient) {
  require spot.comes_from(bands)
  claim if verdict_at(spot, line, ambient) returns some(verdict) {
    has_level_to_blame(verdict, bands, line, ambient)
  }
}
