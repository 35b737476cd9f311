// Joins a sweep's bands into one trace. A trace is never stored, so it can't fall behind its bands.
import ./bands { Band }
import ./units { Hertz, Level }

// All that the bands say about one frequency.
pub data Spot {
  frequency: Hertz,
  highest: Level?,                       // The highest of the known levels.
  is_unknown: Bool,                      // Whether any band's level is unknown.
  is_outside_calibration: Bool = false,  // Whether that's so because a calibration stops short.
}

// Whether the spot takes in the band's level at `i`.
pub spec fn Spot.covers(self, band: Band, i: Int) -> Bool {
  0 <= i < band.levels.size
    and @frequency == band.frequencies[i]
    and (@is_outside_calibration or not band.is_outside_calibration(i))
    and if band.is_known(i) {
      @highest is some(level) and level >= band.levels[i]
    } else {
      @is_unknown
    }
}

// Whether some band has this level at this frequency, where none stands for an unknown one.
pub spec fn was_measured(bands: [Band], frequency: Int, level: Level?) -> Bool {
  any band in bands {
    any i in 0..band.levels.size {
      band.frequencies[i] == frequency
        and if band.is_known(i) { level == band.levels[i] } else { level is none }
    }
  }
}

pub spec fn Spot.comes_from(self, bands: [Band]) -> Bool {
  was_measured(bands, @frequency, @highest)
    and (if @is_unknown { was_measured(bands, @frequency, none) })
    and if @is_outside_calibration {
      any band in bands {
        any i, frequency in band.frequencies {
          frequency == @frequency and band.is_outside_calibration(i)
        }
      }
    }
}

// Returns a spot for each measured frequency, in rising order.
pub fn join(bands: [Band]) -> List<Spot> {
  // No level is lost, and none is made up.
  claim every band in bands {
    every i in 0..band.levels.size {
      any spot in result { spot.covers(band, i) }
    }
  }

  claim every spot in result { spot.comes_from(bands) }
  claim every i in 1..result.size { result[i - 1].frequency < result[i].frequency }

  merged(all_spots(bands).sorted_by(spot => spot.frequency))
}

fn all_spots(bands: [Band]) -> List<Spot> {
  claim every band in bands {
    every i in 0..band.levels.size { result.has(spot_at(band, i)) }
  }

  claim every spot in result {
    any band in bands {
      any i in 0..band.levels.size { spot == spot_at(band, i) }
    }
  }

  var spots = List<Spot>()
  for band in bands {
    spots.append(List.filled_by(band.levels.size, i => spot_at(band, i)))
  }

  spots
}

fn spot_at(band: Band, i: Int) -> Spot {
  require 0 <= i < band.levels.size

  is_known = band.is_known(i)
  Spot {
    frequency: band.frequencies[i],
    highest: if is_known { band.levels[i] } else { none },
    is_unknown: not is_known,
    is_outside_calibration: not is_known and band.is_outside_calibration(i),
  }
}

spec fn absorbs(whole: Spot, part: Spot) -> Bool {
  whole.frequency == part.frequency
    and (whole.is_unknown or not part.is_unknown)
    and (whole.is_outside_calibration or not part.is_outside_calibration)
    and if part.highest is some(level) { whole.highest is some(highest) and highest >= level }
}

spec fn is_made_of(whole: Spot, parts: [Spot]) -> Bool {
  (any part in parts {
    part.frequency == whole.frequency and part.highest == whole.highest
  })
    and (if whole.is_unknown {
      any part in parts { part.frequency == whole.frequency and part.is_unknown }
    })
    and if whole.is_outside_calibration {
      any part in parts {
        part.frequency == whole.frequency and part.is_outside_calibration
      }
    }
}

// Combines the spots that have the same frequency.
fn merged(spots: [Spot]) -> List<Spot> {
  proved require every i in 1..spots.size { spots[i - 1].frequency <= spots[i].frequency }
  claim every part in spots {
    any whole in result { absorbs(whole, part) }
  }

  claim every whole in result { is_made_of(whole, spots) }
  claim every i in 1..result.size { result[i - 1].frequency < result[i].frequency }

  var trace = List<Spot>()
  for done, spot in spots {
    invariant if trace.size > 0 {
      done > 0 and trace[trace.size - 1].frequency == spots[done - 1].frequency
    }

    if trace.last() is some(last) and last.frequency == spot.frequency {
      trace[trace.size - 1] = combined(last, spot)
    } else {
      trace.push(spot)
    }
  }

  trace
}

fn combined(a: Spot, b: Spot) -> Spot {
  Spot {
    frequency: a.frequency,
    highest: if a.highest is some(x) and b.highest is some(y) {
      max(x, y)
    } else {
      a.highest else b.highest
    },
    is_unknown: a.is_unknown or b.is_unknown,
    is_outside_calibration: a.is_outside_calibration or b.is_outside_calibration,
  }
}
