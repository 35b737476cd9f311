// A band's stored levels, and the ledger of the corrections that they include. Only this module can
// change either, and it always changes both together.
import bytes { Bytes }
import ./curves { CalibrationCurve, Point }
import ./names { Equipment, Name }
import ./units { Hertz, Level }

pub data Calibration { name: Name, equipment: Equipment, curve: CalibrationCurve }

// What a calibration added to each of a band's levels. The amounts are kept so that undoing it
// needs neither the old table nor the old arithmetic. An amount is none outside the calibrated
// range.
pub data Correction { calibration: Name, amounts: List<Level?> }

// One cable or antenna in a band's chain. It has room for only one correction.
pub data Stage {
  equipment: Equipment,
  correction: Correction? = none,
  undone: List<Name> = [],  // The calibrations that were once included, oldest first.
}

pub type Band {
  pub readonly name: Name,
  pub readonly frequencies: List<Hertz>,
  pub readonly levels: List<Level>,
  pub readonly chain: List<Stage>,
}
  claim @frequencies.size > 0 and @levels.size == @frequencies.size and @chain.size > 0
  claim every i in 1..@frequencies.size { @frequencies[i - 1] < @frequencies[i] }
  // allow(slow-guard): a chain is the few things between one antenna and the receiver
  claim every i in 0..@chain.size {
    every j in 0..i { @chain[i].equipment != @chain[j].equipment }
  }
  claim every stage in @chain {
    if stage.correction is some(correction) { correction.amounts.size == @levels.size }
  }

// A band that's read from a file is tested against the claims above.
pub Band is Bytes

pub table Refusal    | message: Str {
  no_readings        | "it has no readings"
  out_of_order       | "its frequencies don't rise"
  no_equipment       | "it has no cable or antenna"
  repeated_equipment | "its chain names a cable or antenna twice"
  other_calibration  | "it already includes another calibration of that equipment"
  other_amounts      | "it already includes a calibration of that name, with other amounts"
  level_too_large    | "a level would be too large to store"
}

// Returns a band of the receiver's own readings, with no correction in them.
pub fn Band.new(name: Name, chain: [Equipment], readings: [Point]) -> Band {
  claim if succeeds {
    every i in 0..readings.size { result.reading(i) == readings[i].level }
  }

  // No cable or antenna is left out of the chain, where its missing correction wouldn't be noticed.
  claim if succeeds {
    result.name == name
      and result.frequencies == readings.map(point => point.frequency)
      and result.chain == chain.map(equipment => Stage { equipment })
  }

  claim if fails {
    readings.is_empty()
      or (any i in 1..readings.size { readings[i].frequency <= readings[i - 1].frequency })
      or chain.is_empty()
      or any i in 0..chain.size { chain[..i].has(chain[i]) }
  }

  if readings.is_empty() { fail Refusal.no_readings }
  rises = every i in 1..readings.size { readings[i - 1].frequency < readings[i].frequency }
  if not rises { fail Refusal.out_of_order }
  if chain.is_empty() { fail Refusal.no_equipment }
  are_different = every i in 0..chain.size {
    every j in 0..i { chain[i] != chain[j] }
  }

  if not are_different { fail Refusal.repeated_equipment }

  Band {
    name,
    frequencies: readings.map(point => point.frequency),
    levels: readings.map(point => point.level),
    chain: chain.map(equipment => Stage { equipment }),
  }
}

pub spec fn Band.uses(self, equipment: Str) -> Bool {
  any stage in @chain { stage.equipment == equipment }
}

pub spec fn Band.is_corrected_for(self, equipment: Str) -> Bool {
  any stage in @chain {
    stage.equipment == equipment and stage.correction is not none
  }
}

pub spec fn Stage.added(self, i: Int) -> Int {
  correction = @correction else return 0
  if 0 <= i < correction.amounts.size and correction.amounts[i] is some(amount) {
    amount
  } else {
    0
  }
}

// What the receiver read: the stored level, less each correction in the ledger, counted once.
pub spec fn Band.reading(self, i: Int) -> Int {
  (@levels.get(i) else 0) - @chain.sum(stage => stage.added(i))
}

// Whether `now` is the same measurement as `was`, and differs at most in how `equipment` is
// corrected.
pub spec fn differs_only_in(equipment: Str, was: Band, now: Band) -> Bool {
  now.name == was.name
    and now.frequencies == was.frequencies
    and (every i in 0..was.levels.size { now.reading(i) == was.reading(i) })
    and now.chain.size == was.chain.size
    and every at in 0..was.chain.size {
      now.chain[at].equipment == was.chain[at].equipment
        and (was.chain[at].equipment == equipment or now.chain[at] == was.chain[at])
    }
}

// Whether the ledger has this calibration's name, and its amount at every frequency.
pub spec fn Band.includes(self, calibration: Calibration) -> Bool {
  any stage in @chain {
    stage.equipment == calibration.equipment
      and stage.correction is some(correction)
      and correction.calibration == calibration.name
      and correction.amounts == @frequencies.map(frequency => calibration.curve.at(frequency))
  }
}

// Returns the equipment's stage, or none if the band wasn't measured through it.
pub fn Band.stage(self, equipment: Str) -> read Stage? {
  @chain.first_where(stage => stage.equipment == equipment)
}

// Whether the cable or antenna has no correction, or has one that doesn't reach the level at `i`.
pub spec fn Stage.is_uncalibrated_at(self, i: Int) -> Bool {
  correction = @correction else return true
  not (0 <= i < correction.amounts.size) or correction.amounts[i] is none
}

// A level is known only if every stage in the chain has been corrected at that frequency.
pub fn Band.is_known(self, i: Int) -> Bool {
  require 0 <= i < @levels.size
  claim (not result) == any stage in @chain { stage.is_uncalibrated_at(i) }

  @chain.all(stage => stage.correction is some(correction) and correction.amounts[i] is not none)
}

// Whether the level at `i` is outside the calibrated range of a correction that the band includes.
pub fn Band.is_outside_calibration(self, i: Int) -> Bool {
  require 0 <= i < @levels.size
  claim result
    == any stage in @chain { stage.correction is not none and stage.is_uncalibrated_at(i) }

  @chain.any(stage => stage.correction is some(correction) and correction.amounts[i] is none)
}

pub type Applied = added | already_included | not_in_chain

pub spec fn is_storable(level: Int) -> Bool { i32.min_value() <= level <= i32.max_value() }

// A calibration is refused only if another is in its place, or a level would be too large.
pub spec fn Band.can_apply(self, calibration: Calibration) -> Bool {
  if not @uses(calibration.equipment) or @includes(calibration) { return true }
  not @is_corrected_for(calibration.equipment) and every i, level in @levels {
    is_storable(level + (calibration.curve.at(@frequencies[i]) else 0))
  }
}

// Whether `applied` rightly says what the calibration does to this band.
pub spec fn Band.responds_with(self, calibration: Calibration, applied: Applied) -> Bool {
  match applied {
    :added => @uses(calibration.equipment) and not @is_corrected_for(calibration.equipment)
    :already_included => @includes(calibration)
    :not_in_chain => not @uses(calibration.equipment)
  }
}

// Adds the calibration's amounts to the levels, unless they include it already.
pub fn Band.apply(edit self, calibration: Calibration) -> Applied {
  claim differs_only_in(calibration.equipment, old self, self)
  claim if succeeds and (old self).uses(calibration.equipment) { @includes(calibration) }
  claim if fails or result is not :added { self == old self }
  claim if (old self).includes(calibration) { succeeds and result is :already_included }
  claim if not (old self).uses(calibration.equipment) { succeeds and result is :not_in_chain }
  claim succeeds == (old self).can_apply(calibration)
  claim if succeeds { (old self).responds_with(calibration, result) }
  claim if succeeds and result is :added { @can_undo(calibration.equipment) }
  claim every place, stage in old @chain { @chain[place].undone == stage.undone }

  at = @chain.find_where(stage => stage.equipment == calibration.equipment)
    else return :not_in_chain
  amounts = @frequencies.map(frequency => calibration.curve.at(frequency))
  if @chain[at].correction is some(included) {
    if included.calibration != calibration.name { fail Refusal.other_calibration }
    if included.amounts != amounts { fail Refusal.other_amounts }
    return :already_included
  }

  @levels = shifted(@levels, amounts, 1)
  @chain[at].correction = Correction { calibration: calibration.name, amounts }
  :added
}

// An undo is refused only if a level would be too large without that correction.
pub spec fn Band.can_undo(self, equipment: Str) -> Bool {
  every stage in @chain {
    stage.equipment != equipment
      or every i, level in @levels { is_storable(level - stage.added(i)) }
  }
}

// Takes the equipment's correction out of the levels. Returns false if they don't include one.
pub fn Band.undo(edit self, equipment: Str) -> Bool {
  claim differs_only_in(equipment, old self, self)
  claim if succeeds {
    every stage in @chain {
      if stage.equipment == equipment { stage.correction is none }
    }
  }

  claim if fails or not result { self == old self }
  claim succeeds == (old self).can_undo(equipment)
  claim if succeeds { result == (old self).is_corrected_for(equipment) }

  // The ledger remembers this calibration, after those that were undone earlier.
  claim if succeeds {
    every place, stage in old @chain {
      if stage.equipment == equipment and stage.correction is some(included) {
        @chain[place].undone == stage.undone + [included.calibration]
      }
    }
  }

  at = @chain.find_where(stage => stage.equipment == equipment) else return false
  correction = @chain[at].correction else return false
  @levels = shifted(@levels, correction.amounts, -1)
  @chain[at].undone.push(correction.calibration)
  @chain[at].correction = none
  true
}

type Sign = Int where it == 1 or it == -1

// A level whose amount is unknown stays as it is, so that a wider calibration can correct it later.
fn shifted(levels: [Level], amounts: [Level?], sign: Sign) -> List<Level> {
  require amounts.size == levels.size
  claim succeeds == every i in 0..levels.size {
    i32.min_value() <= levels[i] + sign * (amounts[i] else 0) <= i32.max_value()
  }

  claim if succeeds {
    result.size == levels.size
      and every i in 0..levels.size { result[i] == levels[i] + sign * (amounts[i] else 0) }
  }

  var sums = List<Level>()
  for i, level in levels {
    sums.push(Level.of(level + sign * (amounts[i] else 0)) else fail Refusal.level_too_large)
  }

  sums
}

// With the same readings and the same corrections, two bands have the same stored levels.
pub proof fn levels_follow_from_ledger(equipment: Str, was: Band, now: Band) {
  require differs_only_in(equipment, was, now)
  require not was.is_corrected_for(equipment), not now.is_corrected_for(equipment)
  claim now.levels == was.levels
}
