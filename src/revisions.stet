// Replaces a faulty calibration in the bands that include it.
import time
import ./ambients { Ambient }
import ./bands { Band, Calibration, Stage }
import ./curves { LimitLine }
import ./names { Equipment, Name }
import ./sweeps { BandRefused, Sweep }
import ./traces
import ./verdicts

// Which calibration is wrong, and for which days. The replacement names the equipment.
pub data Recall {
  faulty: Name,
  replacement: Calibration,
  from: time.Date? = none,
  through: time.Date? = none,
} where faulty != replacement.name

pub fn Recall.covers(self, date: time.Date) -> Bool {
  // A day is left out only if it's before the first or after the last.
  claim (not result)
    == ((@from is some(first) and date < first) or (@through is some(last) and date > last))

  (@from else date) <= date <= (@through else date)
}

// What happened to one band. Only `replaced` changes it.
pub type Outcome =
  | replaced
  | already_replaced
  | outside_dates
  | other_calibration(Name)
  | uncorrected
  | not_in_chain

// A correction that escaped the recall only by the case of its names, as its sweep spells them.
pub data Miscased { band: Name, equipment: Equipment, calibration: Name }

// Has an outcome for each of the sweep's bands.
pub data Revision { sweep: Sweep, outcomes: List<Outcome>, miscased: List<Miscased> }

pub spec fn has_calibration(band: Band, equipment: Str, name: Str) -> Bool {
  any stage in band.chain {
    stage.equipment == equipment
      and stage.correction is some(correction)
      and correction.calibration == name
  }
}

pub spec fn is_recalled(band: Band, date: time.Date, recall: Recall) -> Bool {
  recall.covers(date) and has_calibration(band, recall.replacement.equipment, recall.faulty)
}

// Whether the outcome is true of the band as it was before the revision.
pub spec fn is_outcome_of(band: Band, outcome: Outcome, date: time.Date, recall: Recall) -> Bool {
  equipment = recall.replacement.equipment
  match outcome {
    :replaced => is_recalled(band, date, recall)
    :already_replaced => band.includes(recall.replacement)
    :outside_dates => has_calibration(band, equipment, recall.faulty) and not recall.covers(date)
    :other_calibration(name) => has_calibration(band, equipment, name)
      and name != recall.faulty
      and name != recall.replacement.name
    :uncorrected => band.uses(equipment) and not band.is_corrected_for(equipment)
    :not_in_chain => not band.uses(equipment)
  }
}

// A band is refused only if a level would be too large, without the faulty correction or with the
// replacement, or if it has another table's amounts under the replacement's name.
pub spec fn can_revise(band: Band, date: time.Date, recall: Recall) -> Bool {
  replacement = recall.replacement
  if has_calibration(band, replacement.equipment, replacement.name) {
    return band.includes(replacement)
  }

  if not is_recalled(band, date, recall) { return true }
  band.can_undo(replacement.equipment) and every stage in band.chain {
    stage.equipment != replacement.equipment or every i, level in band.levels {
      bands.is_storable(level - stage.added(i) + (replacement.curve.at(band.frequencies[i]) else 0))
    }
  }
}

// A recalled band has the replacement in place of the faulty correction. Any other is untouched.
pub spec fn is_revision_of(was: Band, now: Band, date: time.Date, recall: Recall) -> Bool {
  if is_recalled(was, date, recall) {
    now.includes(recall.replacement)
      and bands.differs_only_in(recall.replacement.equipment, was, now)
  } else {
    now == was
  }
}

// Whether each of the sweep's bands has been rightly revised, and has the outcome that says so.
pub spec fn Revision.follows_from(self, sweep: Sweep, recall: Recall) -> Bool {
  @sweep.product == sweep.product
    and @sweep.date == sweep.date
    and @sweep.bands.size == sweep.bands.size
    and @outcomes.size == sweep.bands.size
    and every at, band in sweep.bands {
      is_revision_of(band, @sweep.bands[at], sweep.date, recall)
        and is_outcome_of(band, @outcomes[at], sweep.date, recall)
    }
}

// Whether the sweep is outside the dates, or no correction in it but the replacement has the names
// of the equipment and the faulty calibration, in any case of A to Z.
pub spec fn is_rid_of_fault(sweep: Sweep, recall: Recall) -> Bool {
  not recall.covers(sweep.date) or every band in sweep.bands {
    every stage in band.chain { not may_be_faulty(stage, recall) }
  }
}

spec fn may_be_faulty(stage: Stage, recall: Recall) -> Bool {
  replacement = recall.replacement
  stage.correction is some(correction)
    and stage.equipment.equals_no_case_ascii(replacement.equipment)
    and correction.calibration.equals_no_case_ascii(recall.faulty)
    and (stage.equipment != replacement.equipment or correction.calibration != replacement.name)
}

pub fn revise(sweep: Sweep, recall: Recall) -> Revision {
  claim succeeds == every band in sweep.bands { can_revise(band, sweep.date, recall) }
  claim if succeeds { result.follows_from(sweep, recall) }

  // No band is changed without saying so, or said to be replaced and left as it was.
  claim if succeeds {
    every at, band in sweep.bands {
      (result.outcomes[at] is :replaced) == (result.sweep.bands[at] != band)
    }
  }

  claim if succeeds and not result.outcomes.has(:replaced) { result.sweep == sweep }

  // A band that wasn't measured through the equipment is never changed.
  claim if succeeds {
    every at, band in sweep.bands {
      band.uses(recall.replacement.equipment) or result.sweep.bands[at] == band
    }
  }

  claim if succeeds {
    result.miscased.is_empty() == is_rid_of_fault(result.sweep, recall)
  }

  var revised = List<Band>(), outcomes = List<Outcome>()
  for band in sweep.bands {
    var now = copy band
    outcome = revise_band(edit now, sweep.date, recall) catch reason {
      fail BandRefused { band: band.name, reason }
    }

    revised.push(now)
    outcomes.push(outcome)
  }

  miscased = if recall.covers(sweep.date) { miscased_in(revised, recall) } else { [] }
  Revision { sweep: Sweep { ..sweep, bands: revised }, outcomes, miscased }
}

// Searches bands that have been revised, and so no longer have the faulty calibration as it's
// spelled. The replacement isn't a miss, even if its name differs from the faulty one only in case.
fn miscased_in(revised: [Band], recall: Recall) -> List<Miscased> {
  claim result.is_empty() == every band in revised {
    every stage in band.chain { not may_be_faulty(stage, recall) }
  }

  replacement = recall.replacement
  var found = List<Miscased>()
  for band in revised {
    for stage in band.chain {
      calibration = stage.correction?.calibration else continue
      if stage.equipment == replacement.equipment and calibration == replacement.name { continue }
      if stage.equipment.equals_no_case_ascii(replacement.equipment)
          and calibration.equals_no_case_ascii(recall.faulty) {
        found.push(Miscased { band: band.name, equipment: stage.equipment, calibration })
      }
    }
  }

  found
}

fn revise_band(edit band: Band, date: time.Date, recall: Recall) -> Outcome {
  claim if succeeds { is_revision_of(old band, band, date, recall) }
  claim if succeeds { (result is :replaced) == is_recalled(old band, date, recall) }
  claim if succeeds { (result is :replaced) == (band != old band) }
  claim if succeeds { is_outcome_of(old band, result, date, recall) }
  claim succeeds == can_revise(old band, date, recall)

  replacement = recall.replacement
  stage = band.stage(replacement.equipment) else return :not_in_chain
  included = stage.correction?.calibration else return :uncorrected
  if included == replacement.name {
    _ = band.apply(replacement)  // This adds nothing, but fails if the amounts are another table's.
    return :already_replaced
  }

  if included != recall.faulty { return :other_calibration(included) }
  if not recall.covers(date) { return :outside_dates }

  _ = band.undo(replacement.equipment)
  _ = band.apply(replacement)
  :replaced
}

// If a band that includes a calibration has a frequency outside its range, the joined trace is
// unknown there, and the sweep doesn't pass any limit line, whatever is ambient.
pub proof fn uncalibrated_never_passes(
  all_bands: [Band],
  at: Int,
  i: Int,
  calibration: Calibration,
  line: LimitLine,
  ambient: Ambient,
) {
  require 0 <= at < all_bands.size, 0 <= i < all_bands[at].frequencies.size
  require all_bands[at].includes(calibration)
  require not calibration.curve.covers(all_bands[at].frequencies[i])
  claim any spot in traces.join(all_bands) {
    spot.frequency == all_bands[at].frequencies[i]
      and spot.is_unknown
      and if verdicts.verdict_at(spot, line, ambient) returns verdict {
        verdict is some(:unknown | :over)
      }
  }

  claim if verdicts.verdict_of(all_bands, line, ambient) returns verdict { verdict is not :pass }
}
