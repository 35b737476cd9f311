// How far some bands are below a limit line, where they come closest to it or go furthest over.
import ./ambients { Ambient }
import ./bands { Band }
import ./curves { LimitLine }
import ./units { Hertz }
import ./verdicts

pub data Margin {
  amount: Int,  // The limit less the level, in hundredths of a decibel.
  frequency: Hertz,
  is_upper_bound: Bool,  // Whether some level couldn't be compared, and so might leave less.
}

// Whether the band's level at `i` is known, has a limit and isn't ambient.
pub spec fn is_comparable(band: Band, i: Int, line: LimitLine, ambient: Ambient) -> Bool {
  verdicts.is_over(band, i, line, ambient) or verdicts.is_within(band, i, line, ambient)
}

// Whether the level at `i` is just this far below the limit, and at this frequency.
spec fn is_reached_at(
  amount: Int,
  frequency: Int,
  band: Band,
  i: Int,
  line: LimitLine,
  ambient: Ambient,
) -> Bool {
  is_comparable(band, i, line, ambient)
    and band.frequencies[i] == frequency
    and line.at(band.frequencies[i]) is some(limit)
    and limit - band.levels[i] == amount
}

// Whether the level at `i` leaves less than this, or as much at a lower frequency.
spec fn is_undercut_at(
  amount: Int,
  frequency: Int,
  band: Band,
  i: Int,
  line: LimitLine,
  ambient: Ambient,
) -> Bool {
  is_comparable(band, i, line, ambient)
    and line.at(band.frequencies[i]) is some(limit)
    and (limit - band.levels[i] < amount
      or (limit - band.levels[i] == amount and band.frequencies[i] < frequency))
}

// Whether this is the bands' margin, where none says that no level can be compared.
pub spec fn is_margin_of(found: Margin?, bands: [Band], line: LimitLine, ambient: Ambient) -> Bool {
  margin = found else return every band in bands {
    every i in 0..band.levels.size { not is_comparable(band, i, line, ambient) }
  }

  (any band in bands {
    any i in 0..band.levels.size {
      is_reached_at(margin.amount, margin.frequency, band, i, line, ambient)
    }
  })
    and (every band in bands {
      every i in 0..band.levels.size {
        not is_undercut_at(margin.amount, margin.frequency, band, i, line, ambient)
      }
    })
    and margin.is_upper_bound == any band in bands {
      any i, frequency in band.frequencies {
        not ambient.has(frequency) and not is_comparable(band, i, line, ambient)
      }
    }
}

pub spec fn is_negative(found: Margin?) -> Bool { found is some(margin) and margin.amount < 0 }

// Ambient levels are left out. Returns none if no other known level has a limit.
pub fn margin_of(bands: [Band], line: LimitLine, ambient: Ambient) -> Margin? {
  claim is_margin_of(result, bands, line, ambient)
  claim is_negative(result) == any band in bands {
    any i in 0..band.levels.size { verdicts.is_over(band, i, line, ambient) }
  }

  all = all_rooms(bands, line, ambient)
  (amount, frequency) = try all.filter_map(room => room).min()
  Margin { amount, frequency, is_upper_bound: all.has(none) }
}

// How far one level is below its limit, and then its frequency, which breaks a tie.
type Room = (Int, Hertz)

fn all_rooms(bands: [Band], line: LimitLine, ambient: Ambient) -> List<Room?> {
  claim every band in bands {
    every i, frequency in band.frequencies {
      ambient.has(frequency) or result.has(room_at(band, i, line))
    }
  }

  claim every room in result {
    any band in bands {
      any i, frequency in band.frequencies {
        not ambient.has(frequency) and room == room_at(band, i, line)
      }
    }
  }

  var rooms = List<Room?>()
  for band in bands {
    for i, frequency in band.frequencies {
      if not ambient.has(frequency) { rooms.push(room_at(band, i, line)) }
    }
  }

  rooms
}

// Returns none if the level is unknown, or has no limit.
fn room_at(band: Band, i: Int, line: LimitLine) -> Room? {
  require 0 <= i < band.levels.size

  if not band.is_known(i) { return none }
  frequency = band.frequencies[i]
  (Int(try line.at(frequency)) - band.levels[i], frequency)
}
