// What a revision means for each sweep, and for each product. A finding keeps no levels, so that a
// run needs room for only one sweep at a time.
import ./assessments { Assessment }
import ./margins
import ./names { LimitName, Name }
import ./plans { Criteria, Plan }
import ./revisions { Miscased, Outcome, Revision }
import ./stretches { Stretch, stretches_of }
import ./sweeps { Sweep }
import ./traces
import ./verdicts { Verdict }

pub data Finding {
  file: Text,
  product: Name,
  before: Verdict,
  after: Verdict,
  bands: List<(Name, Outcome)>,
  grounds: Grounds,
  miscased: List<Miscased>,
}

// Why the revised sweep has its verdict, by one limit line or by a plan.
pub type Grounds = line(List<Stretch>) | standard(Assessment) | not_in_plan

pub fn Finding.new(file: Str, original: Sweep, revision: Revision, criteria: Criteria) -> Finding {
  require revision.outcomes.size == revision.sweep.bands.size
  claim result.file == file and result.product == original.product
  claim result.before == criteria.verdict(original)
  claim result.after == criteria.verdict(revision.sweep)
  claim result.bands.size == revision.outcomes.size and every at, band in revision.sweep.bands {
    result.bands[at].0 == band.name and result.bands[at].1 == revision.outcomes[at]
  }

  claim result.replaced_bands() == revision.outcomes.count(outcome => outcome is :replaced)
  claim result.grounds == Grounds(original, revision.sweep, criteria)
  claim result.miscased == revision.miscased

  // The margins agree with the verdict: the sweep is over exactly when one of them is negative.
  claim if result.grounds is :standard(assessment) {
    (result.after is :over) == any found in assessment.limits { margins.is_negative(found.after) }
  }

  revised = revision.sweep.bands
  Finding {
    file,
    product: original.product,
    before: criteria.verdict(original),
    after: criteria.verdict(revision.sweep),
    bands: List.filled_by(revised.size, at => (copy revised[at].name, copy revision.outcomes[at])),
    grounds: Grounds(original, revision.sweep, criteria),
    miscased: revision.miscased,
  }
}

pub fn Grounds.new(original: Sweep, revised: Sweep, criteria: Criteria) -> Grounds {
  claim if criteria.line_or_plan is :line(line) {
    result is :line(found)
      and stretches.are_exact(found, traces.join(revised.bands), line, criteria.ambient)
  }

  // No band's unknown or excessive level goes unreported, whatever the other bands measured,
  // unless it's ambient.
  claim if criteria.line_or_plan is :line(line) and result is :line(found) {
    every band in revised.bands {
      every i, frequency in band.frequencies {
        (band.is_known(i)
            or criteria.ambient.has(frequency)
            or stretches.is_reported(frequency, :uncalibrated, found))
          and if verdicts.is_over(band, i, line, criteria.ambient) {
            stretches.is_reported(frequency, :over, found)
          }
      }
    }
  }

  // Ambient or not, a frequency that a calibration doesn't reach is reported as unknown.
  claim if result is :line(found) {
    every band in revised.bands {
      every i, frequency in band.frequencies {
        not band.is_outside_calibration(i)
          or stretches.is_reported(frequency, :uncalibrated, found)
          or stretches.is_reported(frequency, :all_ambient, found)
      }
    }
  }

  claim if criteria.line_or_plan is :plan(plan) {
    if plan.standard_by_product.get(revised.product) is some(standard) {
      result is :standard(assessment)
        and assessment == Assessment(standard, original, revised, criteria.ambient)
    } else {
      result is :not_in_plan
    }
  }

  match criteria.line_or_plan {
    :line(line) => :line(stretches_of(traces.join(revised.bands), line, criteria.ambient))
    :plan(plan) => {
      standard = plan.standard_by_product.get(revised.product) else return :not_in_plan
      :standard(Assessment(standard, original, revised, criteria.ambient))
    }
  }
}

pub fn Finding.replaced_bands(self) -> Int { @bands.count(((_, outcome)) => outcome is :replaced) }

// The bands that a limit names, but that no sweep of its standard's products has.
pub data Unmeasured { standard: Name, limit: LimitName, bands: List<Name> }

// These come in the plan's order. A standard with no sweep has none.
pub fn unmeasured(plan: Plan, findings: [Finding]) -> List<Unmeasured> {
  var measured_by_standard = Map<Name, Set<Name>>()
  for finding in findings {
    standard = plan.standard_by_product.get(finding.product) else continue
    edit measured = measured_by_standard.get_or_insert(standard.name, Set())
    for (band, _) in finding.bands { measured.add(band) }
  }

  var found = List<Unmeasured>()
  for standard in plan.standards {
    measured = measured_by_standard.get(standard.name) else continue
    for limit in standard.limits {
      bands = limit.bands.keys().filter(band => not measured.has(band))
      if bands.is_empty() { continue }
      found.push(Unmeasured { standard: standard.name, limit: limit.name, bands })
    }
  }

  found
}

// A product's verdict is the worst of its sweeps'.
pub data Standing { product: Name, before: Verdict, after: Verdict, findings: List<Finding> }

// Returns each product's standing, in order of name.
pub fn standings(findings: [Finding]) -> List<Standing> {
  claim every finding in findings {
    any standing in result { standing.product == finding.product }
  }

  claim every standing in result { is_fair(standing, findings) }

  // No product is listed twice, or made up, and each has all of its own findings and no others.
  claim every i in 0..result.size {
    every j in 0..i { result[j].product != result[i].product }
  }

  claim every standing in result {
    standing.findings.size > 0
      and standing.findings == findings.filter(finding => finding.product == standing.product)
  }

  var found = List<Standing>()
  for product, own in findings.group_by(finding => copy finding.product) {
    invariant every standing in found { is_fair(standing, findings) }

    prove every finding in own { finding.product == product and findings.has(finding) }
    prove every finding in findings {
      if finding.product == product { own.has(finding) }
    }

    found.push(Standing {
      product,
      before: verdicts.worst(own.map(finding => finding.before)),
      after: verdicts.worst(own.map(finding => finding.after)),
      findings: own,
    })
  }

  found.sorted_by(standing => standing.product[..])
}

// A product is over the limit if any of its sweeps is, and passes only if they all do. The same
// goes for its earlier result.
pub spec fn is_fair(standing: Standing, findings: [Finding]) -> Bool {
  (standing.after is :over) == (any finding in findings {
    finding.product == standing.product and finding.after is :over
  })
    and (standing.after is :pass) == (every finding in findings {
      finding.product != standing.product or finding.after is :pass
    })
    and (standing.before is :over) == (any finding in findings {
      finding.product == standing.product and finding.before is :over
    })
    and (standing.before is :pass) == every finding in findings {
      finding.product != standing.product or finding.before is :pass
    }
}
