// A sweep, and its binary file:
//
//   8 bytes   the signature
//   the rest  the Sweep, in std's bytes format
//   4 bytes   the CRC-32 of all that comes before, lowest byte first
import bytes { Bytes }
import crc
import time
import ./bands { Band, Calibration }
import ./names { Name }

// One measurement of a product. A product may have several, as for each way that it faces.
pub data Sweep { product: Name, date: time.Date, bands: Bands }

pub type Bands = List<Band> where it.size > 0

Sweep is Bytes { is_saved = true }

pub data BandRefused { band: Name, reason: bands.Refusal }

BandRefused is Shown {
  fn text(self) -> Text { "band {@band}: {@reason.message}" }
}

// Whether the two have the same readings from the receiver, however they're corrected.
pub spec fn is_same_measurement(was: Sweep, now: Sweep) -> Bool {
  now.product == was.product
    and now.date == was.date
    and now.bands.size == was.bands.size
    and every at, band in was.bands {
      now.bands[at].frequencies == band.frequencies
        and every i in 0..band.levels.size { now.bands[at].reading(i) == band.reading(i) }
    }
}

// Whether every band has the chain that it had, and every correction that it had.
pub spec fn keeps_corrections(was: Sweep, now: Sweep) -> Bool {
  now.bands.size == was.bands.size and every at, band in was.bands {
    chain = now.bands[at].chain
    chain.size == band.chain.size and every i, stage in band.chain {
      chain[i].equipment == stage.equipment and (stage.correction is none or chain[i] == stage)
    }
  }
}

// Whether `now` is the same measurement as `was`, with the same readings in every band, and differs
// at most in how `equipment` is corrected.
pub spec fn differs_only_in(equipment: Str, was: Sweep, now: Sweep) -> Bool {
  now.product == was.product
    and now.date == was.date
    and now.bands.size == was.bands.size
    and every at, band in was.bands { bands.differs_only_in(equipment, band, now.bands[at]) }
}

// Applies the calibration to each band, and returns what happened to each. After a failure, some
// bands may include it and others not, as their ledgers say.
pub fn Sweep.apply(edit self, calibration: Calibration) -> List<bands.Applied> {
  claim differs_only_in(calibration.equipment, old self, self)
  claim succeeds == every band in old @bands { band.can_apply(calibration) }
  claim if succeeds {
    result.size == @bands.size and every at, band in old @bands {
      band.responds_with(calibration, result[at])
        and if band.uses(calibration.equipment) { @bands[at].includes(calibration) }
    }
  }

  claim if succeeds {
    every at, band in @bands {
      result[at] is not :added or band.can_undo(calibration.equipment)
    }
  }

  // Nothing is added on top of a correction, or to a band that was measured another way.
  claim every at, band in old @bands {
    if band.is_corrected_for(calibration.equipment) or not band.uses(calibration.equipment) {
      @bands[at] == band
    }
  }

  var outcomes = List<bands.Applied>()
  for edit band in @bands {
    outcomes.push(band.apply(calibration) catch reason {
      fail BandRefused { band: band.name, reason }
    })
  }

  outcomes
}

// Takes the equipment's correction out of each band, and returns how many included one.
pub fn Sweep.undo(edit self, equipment: Str) -> Int {
  claim differs_only_in(equipment, old self, self)
  claim succeeds == every band in old @bands { band.can_undo(equipment) }
  claim if succeeds {
    every band in @bands { not band.is_corrected_for(equipment) }
  }

  claim if succeeds {
    result == (old @bands).count(band => band.is_corrected_for(equipment))
  }

  claim every at, band in old @bands { band.is_corrected_for(equipment) or @bands[at] == band }

  var count = 0
  for edit band in @bands {
    was_included = band.undo(equipment) catch reason {
      fail BandRefused { band: band.name, reason }
    }

    if was_included { count += 1 }
  }

  count
}

pub const signature: [u8; 8] = [0x89, 'S', 'W', 'E', 'E', 'P', '\r', '\n']
const checksum_size = 4

pub table Damage | message: Str {
  not_a_sweep    | "it isn't a sweep file"
  bad_checksum   | "it's damaged or cut short"
  inconsistent   | "its contents aren't a consistent sweep"
}

pub fn encode(sweep: Sweep) -> List<u8> { framed(bytes.encode(sweep)) }

pub fn decode(file: [u8]) -> Sweep {
  bytes.try_decode<Sweep>(unframed(file)) else fail Damage.inconsistent
}

pub proof fn reads_back(sweep: Sweep) { claim decode(encode(sweep)) == sweep }

fn framed(body: [u8]) -> List<u8> {
  claim unframed(result) == body

  var file = List<u8>()
  file.extend(signature)
  file.extend(body)
  file.put_le32(crc.crc32(0, file))
  file
}

fn unframed(file: [u8]) -> [u8] {
  if not file.starts_with(signature) { fail Damage.not_a_sweep }
  end = file.size - checksum_size
  if end < signature.size or file.le32(end) != crc.crc32(0, file[..end]) {
    fail Damage.bad_checksum
  }

  file[signature.size..end]
}
