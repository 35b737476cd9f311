// Statements for the prover. No command calls anything here. Each function sets up a situation that
// a lemma can't, such as one edit after another, and its claims say how that always turns out.
import ./bands { Calibration }
import ./findings { Finding }
import ./names { Name }
import ./plans { Criteria }
import ./revisions { Revision }
import ./sweeps { Sweep }

// Applying a calibration for a second time succeeds, and changes nothing.
pub fn second_apply_changes_nothing(sweep: Sweep, calibration: Calibration) -> Bool {
  claim succeeds and result

  var once = copy sweep
  _ = once.apply(calibration) catch _ { return true }
  var twice = copy once
  _ = twice.apply(calibration)
  twice == once
}

// Undoing a calibration restores the earlier integers in each band that it was just added to. That
// can't be refused, unless another band had it already.
pub fn undo_restores_levels(sweep: Sweep, calibration: Calibration) -> Bool {
  claim result

  var revised = copy sweep
  outcomes = revised.apply(calibration) catch _ { return true }
  _ = revised.undo(calibration.equipment) catch _ { return outcomes.has(:already_included) }
  prove every at, band in sweep.bands {
    if outcomes[at] is not :already_included { revised.bands[at].levels == band.levels }
  } by {
    bands.levels_follow_from_ledger(calibration.equipment, band, revised.bands[at])
  }

  every at, band in sweep.bands {
    outcomes[at] is :already_included or revised.bands[at].levels == band.levels
  }
}

// Judging by linear limit lines always reaches both verdicts, with their margins and ranges.
pub fn linear_judging_finishes(
  file: Str,
  original: Sweep,
  revision: Revision,
  criteria: Criteria,
) -> Finding {
  require revision.outcomes.size == revision.sweep.bands.size
  require revision.sweep.product == original.product, are_linear_for(criteria, original.product)
  claim never panics
  claim terminates

  Finding(file, original, revision, criteria)
}

// Whether every limit line that could judge the product is on a linear scale.
fn are_linear_for(criteria: Criteria, product: Name) -> Bool {
  match criteria.line_or_plan {
    :line(line) => line.scale is :linear
    :plan(plan) => plan.limits_for(product).all(limit => limit.line.scale is :linear)
  }
}
