// The report on a replacement, for people to read.
import printf
import ./ambients { Ambient }
import ./assessments { Assessment }
import ./findings { Finding, Standing }
import ./listings { PassedOver }
import ./margins { Margin }
import ./plans { Criteria }
import ./revisions { Outcome, Recall }
import ./stretches { Stretch }
import ./units { decibels, megahertz }
import ./views { band_count }
import ./verdicts { Verdict }

pub fn report(recall: Recall, criteria: Criteria, all: [Finding], passed_over: PassedOver) -> Text {
  standings = findings.standings(all)
  sections = [
    summary(recall, all) + ambient_line(criteria.ambient),
    file_listing("Not judged or copied, but may hold sweeps", passed_over.unjudged),
    listing("Not replaced, but differs only in case", all.flat_map(miscased_lines)),
    listing("Named in the plan, but not measured", unmeasured_lines(criteria, all)),
    products("Over the limit", :over, standings),
    products("Unknown, and so can't pass", :unknown, standings),
    products("Pass", :pass, standings),
    listing("Bands through {recall.replacement.equipment}", all.flat_map(band_lines)),
    file_listing("Not read or copied", passed_over.unread),
  ]
  sections.filter(section => not section.is_empty()).join("\n")
}

fn summary(recall: Recall, all: [Finding]) -> Text {
  bands = band_count(all.sum(finding => finding.replaced_bands()))
  revised = all.count(finding => finding.replaced_bands() > 0)
  "{recall.replacement.equipment}: replaced {recall.faulty} with {recall.replacement.name}"
    + " in {bands}, in {revised} of {all.size.with_noun("sweep", "sweeps")}\n"
}

fn ambient_line(ambient: Ambient) -> Text {
  if ambient.ranges.is_empty() { return "" }
  ranges = ambient.ranges.map(range => "{megahertz(range.low)} to {megahertz(range.high)} MHz")
  "Left out as ambient: {ranges.join(", ")}\n"
}

fn miscased_lines(finding: Finding) -> List<Text> {
  finding.miscased.map(found => {
    "{file_name(finding)}, {found.band}: {found.equipment} {found.calibration}"
  })
}

fn unmeasured_lines(criteria: Criteria, all: [Finding]) -> List<Text> {
  :plan(plan) = criteria.line_or_plan else return []
  findings.unmeasured(plan, all)
    .map(found => { "{found.standard} {found.limit}: {found.bands.join(" ")}" })
}

// Lists the products that have this verdict, starting with those that didn't have it before.
fn products(title: Str, verdict: Verdict, standings: [Standing]) -> Text {
  listed = standings.filter(standing => standing.after == verdict)
  var text = "{title}: {listed.size.with_noun("product", "products")}\n"
  for standing in listed.sorted_by(standing => standing.before == verdict) {
    change = if standing.before == verdict { "as before" } else { past(standing.before) }
    text.add("  {standing.product} ({change})\n")
    for finding in standing.findings {
      file = file_name(finding)
      match finding.grounds {
        :line(stretches) => for stretch in stretches {
          text.add("    {file}: {describe(stretch)}\n")
        }
        :standard(assessment) => text.add(assessment_lines(file, assessment))
        :not_in_plan => text.add("    {file}: unknown, product not in the plan\n")
      }
    }
  }

  text
}

fn assessment_lines(file: Str, assessment: Assessment) -> Text {
  var text = ""
  for limit in assessment.limits {
    place = limit.after.map(margin => " dB at {megahertz(margin.frequency)} MHz") else ""
    text.add("    {file}, {assessment.standard} {limit.name}: ")
    text.add("margin {amount(limit.after)}{place} (was {amount(limit.before)})\n")
    for stretch in limit.stretches { text.add("      {describe(stretch)}\n") }
  }

  for band in assessment.bands_without_limit {
    text.add("    {file}, band {band}: unknown, no limit in the plan\n")
  }

  text
}

fn amount(found: Margin?) -> Text {
  margin = found else return "unknown"
  if margin.is_upper_bound { "at most {decibels(margin.amount)}" } else { decibels(margin.amount) }
}

table past(verdict: Verdict) -> Str {
  :pass    => "passed before"
  :unknown => "was unknown"
  :over    => "was over"
}

fn describe(stretch: Stretch) -> Text {
  var range = "{megahertz(stretch.low)} MHz"
  if stretch.points > 1 {
    range = "{megahertz(stretch.low)} to {megahertz(stretch.high)} MHz ({stretch.points} points)"
  }

  match stretch.reason {
    :over if stretch.points == 1 => "{range}: {decibels(stretch.excess)} dB over"
    :over => "{range}: up to {decibels(stretch.excess)} dB over"
    :uncalibrated => "{range}: unknown, not calibrated"
    :outside_line => "{range}: unknown, outside the limit line"
    :all_ambient => "{range}: unknown, all ambient"
  }
}

fn band_lines(finding: Finding) -> List<Text> {
  finding.bands.filter_map(((band, outcome)) => "{file_name(finding)}, {band}: {try note(outcome)}")
}

fn note(outcome: Outcome) -> Text? {
  match outcome {
    :replaced => "replaced"
    :already_replaced => "unchanged, already includes the replacement"
    :outside_dates => "unchanged, measured outside the dates"
    :other_calibration(name) => "unchanged, includes {name}"
    :uncorrected => "unchanged, not corrected"
    :not_in_chain => none
  }
}

fn listing(title: Str, lines: [Text]) -> Text {
  if lines.is_empty() { return "" }
  "{title}:\n{lines.map(line => "  {line}\n").join("")}"
}

fn file_listing(title: Str, names: [Text]) -> Text {
  listing(title, names.map(name => printf.replace_control_chars(name)))
}

fn file_name(finding: Finding) -> Text { printf.replace_control_chars(finding.file) }
