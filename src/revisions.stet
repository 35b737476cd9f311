// Replaces a faulty calibration in the bands that include it.
import time
import ./bands { Band, Calibration }
import ./curves { LimitLine }
import ./names { Name }
import ./sweeps { BandRefused, Sweep }
import ./traces

// Which calibration is wrong, and for which days. The replacement names the equipment.
pub data Recall {
  faulty: Name,
  replacement: Calibration,
  from: time.Date? = none,
  through: time.Date? = none,
} where faulty != replacement.name

pub fn Recall.covers(self, date: time.Date) -> Bool {
  // A day is left out only if it's before the first or after the last.
  claim (not result)
    == ((@from is some(first) and date < first) or (@through is some(last) and date > last))

  (@from else date) <= date <= (@through else date)
}

// What happened to one band. Only `replaced` changes it.
pub type Outcome =
  | replaced
  | already_replaced
  | outside_dates
  | other_calibration(Name)
  | uncorrected
  | not_in_chain

// Has an outcome for each of the sweep's bands.
pub data Revision { sweep: Sweep, outcomes: List<Outcome> }

pub spec fn is_recalled(band: Band, date: time.Date, recall: Recall) -> Bool {
  recall.covers(date) and any stage in band.chain {
    stage.equipment == recall.replacement.equipment
      and stage.correction is some(correction)
      and correction.calibration == recall.faulty
  }
}

// A recalled band has the replacement in place of the faulty correction. Any other is untouched.
pub spec fn is_revision_of(was: Band, now: Band, date: time.Date, recall: Recall) -> Bool {
  if is_recalled(was, date, recall) {
    now.includes(recall.replacement)
      and bands.differs_only_in(recall.replacement.equipment, was, now)
  } else {
    now == was
  }
}

pub fn revise(sweep: Sweep, recall: Recall) -> Revision {
  claim if succeeds {
    result.sweep.product == sweep.product
      and result.sweep.date == sweep.date
      and result.sweep.bands.size == sweep.bands.size
      and result.outcomes.size == sweep.bands.size
      and every at, band in sweep.bands {
        is_revision_of(band, result.sweep.bands[at], sweep.date, recall)
      }
  }

  // A band that wasn't measured through the equipment is never changed.
  claim if succeeds {
    every at, band in sweep.bands {
      band.uses(recall.replacement.equipment) or result.sweep.bands[at] == band
    }
  }

  var revised = List<Band>(), outcomes = List<Outcome>()
  for band in sweep.bands {
    var now = copy band
    outcome = revise_band(edit now, sweep.date, recall) catch reason {
      fail BandRefused { band: band.name, reason }
    }

    revised.push(now)
    outcomes.push(outcome)
  }

  Revision { sweep: Sweep { ..sweep, bands: revised }, outcomes }
}

fn revise_band(edit band: Band, date: time.Date, recall: Recall) -> Outcome {
  claim if succeeds { is_revision_of(old band, band, date, recall) }
  claim if succeeds { (result is :replaced) == is_recalled(old band, date, recall) }

  replacement = recall.replacement
  stage = band.stage(replacement.equipment) else return :not_in_chain
  included = stage.correction?.calibration else return :uncorrected
  if included == replacement.name {
    _ = band.apply(replacement)  // This adds nothing, but fails if the amounts are another table's.
    return :already_replaced
  }

  if included != recall.faulty { return :other_calibration(included) }
  if not recall.covers(date) { return :outside_dates }

  _ = band.undo(replacement.equipment)
  _ = band.apply(replacement)
  :replaced
}

// If a band that includes a calibration has a frequency outside its range, the joined trace is
// unknown there, and the sweep doesn't pass any limit line.
pub proof fn uncalibrated_never_passes(
  all_bands: [Band],
  at: Int,
  i: Int,
  calibration: Calibration,
  line: LimitLine,
) {
  require 0 <= at < all_bands.size, 0 <= i < all_bands[at].frequencies.size
  require all_bands[at].includes(calibration)
  require not calibration.curve.covers(all_bands[at].frequencies[i])
  claim any spot in traces.join(all_bands) {
    spot.frequency == all_bands[at].frequencies[i]
      and spot.is_unknown
      and spot.verdict(line) is not :pass
  }

  claim traces.verdict_of(all_bands, line) is not :pass
}
