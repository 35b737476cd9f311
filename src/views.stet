// What the commands print about one sweep.
import unicode
import ./ambients { Ambient }
import ./bands { Applied, Band, Calibration, Stage }
import ./curves { LimitLine }
import ./plans { Criteria }
import ./sweeps { Sweep }
import ./traces { Spot }
import ./units { decibels, megahertz }
import ./verdicts

// Lists each band's chain, and the corrections that its levels include.
pub fn ledger(sweep: Sweep, with_levels: Bool) -> Text {
  var text = "{sweep.product}, measured {sweep.date}\n"
  for band in sweep.bands {
    points = band.levels.size.with_noun("point", "points")
    low = megahertz(band.frequencies[0])
    high = megahertz(band.frequencies[band.frequencies.size - 1])
    text.add("band {band.name}: {points}, {low} to {high} MHz\n")
    for stage in band.chain { text.add("  {stage.equipment}: {entry(stage)}\n") }
    if with_levels { text.add(level_table(band)) }
  }

  text
}

fn entry(stage: Stage) -> Text {
  var text = "not corrected"
  if stage.correction is some(correction) {
    text = "includes {correction.calibration}"
    unknown = correction.amounts.count(amount => amount is none)
    if unknown > 0 {
      text.add(", unknown at {unknown.with_noun("point", "points")}")
    }
  }

  if not stage.undone.is_empty() { text.add(" (undone: {stage.undone.join(", ")})") }
  text
}

// Has a row for each frequency, with the stored level and what each stage added to it.
fn level_table(band: Band) -> Text {
  var heading: List<Text> = ["MHz", "stored dB"]
  for stage in band.chain { heading.push(stage.equipment) }

  var rows: List<List<Text>> = [heading]
  for i, frequency in band.frequencies {
    var row: List<Text> = [megahertz(frequency), decibels(band.levels[i])]
    for stage in band.chain { row.push(amount_cell(stage, i)) }
    rows.push(row)
  }

  unicode.format_table(rows, List.filled(heading.size, unicode.Align.right))
}

fn amount_cell(stage: Stage, i: Int) -> Text {
  correction = stage.correction else return "-"
  decibels(correction.amounts[i] else return "unknown")
}

pub fn applied(calibration: Calibration, outcomes: [Applied]) -> Text {
  added = outcomes.count(outcome => outcome is :added)
  already = outcomes.count(outcome => outcome is :already_included)
  var parts = List<Text>()
  if added > 0 { parts.push("added to {band_count(added)}") }
  if already > 0 { parts.push("already in {band_count(already)}") }
  if parts.is_empty() { parts.push("in no band's chain") }
  "{calibration.equipment} {calibration.name}: {parts.join(", ")}\n"
}

pub fn band_count(count: Int) -> Text { count.with_noun("band", "bands") }

// Returns the joined trace as CSV, or with a plan, one for each limit. No cell needs quotes.
pub fn trace_table(sweep: Sweep, criteria: Criteria) -> Text {
  var text = "mhz,level_db,limit_db,result\n"
  match criteria.line_or_plan {
    :line(line) => add_rows(edit text, "", sweep.bands, line, criteria.ambient)
    :plan(plan) => {
      text.insert(0, "limit,")
      limits = plan.limits_for(sweep.product)
      for limit in limits {
        add_rows(edit text, "{limit.name},", limit.bands_in(sweep), limit.line, criteria.ambient)
      }

      for spot in traces.join(plans.bands_without_limit(sweep, limits)) {
        text.add(",{megahertz(spot.frequency)},{level_cell(spot)},none,unknown\n")
      }
    }
  }

  text
}

fn add_rows(edit text: Text, prefix: Str, joined: [Band], line: LimitLine, ambient: Ambient) {
  for spot in traces.join(joined) {
    limit = line.at(spot.frequency).map(level => decibels(level)) else "none"
    verdict = verdicts.verdict_at(spot, line, ambient)?.name else "ambient"
    text.add("{prefix}{megahertz(spot.frequency)},{level_cell(spot)},{limit},{verdict}\n")
  }
}

fn level_cell(spot: Spot) -> Text {
  level = decibels(spot.highest else return "unknown")
  if spot.is_unknown { "unknown (at least {level})" } else { level }
}
