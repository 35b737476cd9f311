// How a revised sweep stands against each limit of its product's standard.
import ./ambients { Ambient }
import ./margins { Margin }
import ./names { LimitName, Name }
import ./plans { Limit, Standard }
import ./stretches { Stretch, stretches_of }
import ./sweeps { Sweep }
import ./traces

// What one limit finds in the bands that it names. The stretches are the revised sweep's.
pub data LimitFinding { name: LimitName, before: Margin?, after: Margin?, stretches: List<Stretch> }

pub fn LimitFinding.new(
  limit: Limit,
  original: Sweep,
  revised: Sweep,
  ambient: Ambient,
) -> LimitFinding {
  claim result.name == limit.name
  claim margins.is_margin_of(result.before, limit.bands_in(original), limit.line, ambient)
  claim margins.is_margin_of(result.after, limit.bands_in(revised), limit.line, ambient)
  claim stretches.are_exact(
    result.stretches,
    traces.join(limit.bands_in(revised)),
    limit.line,
    ambient,
  )

  // A margin is negative exactly when the sweep is over that limit.
  claim margins.is_negative(result.before) == limit.is_exceeded_by(original, ambient)
  claim margins.is_negative(result.after) == limit.is_exceeded_by(revised, ambient)

  judged = limit.bands_in(revised)
  LimitFinding {
    name: limit.name,
    before: margins.margin_of(limit.bands_in(original), limit.line, ambient),
    after: margins.margin_of(judged, limit.line, ambient),
    stretches: stretches_of(traces.join(judged), limit.line, ambient),
  }
}

pub data Assessment { standard: Name, limits: List<LimitFinding>, bands_without_limit: List<Name> }

pub fn Assessment.new(
  standard: Standard,
  original: Sweep,
  revised: Sweep,
  ambient: Ambient,
) -> Assessment {
  claim result.standard == standard.name
    and result.limits == findings_by(standard.limits, original, revised, ambient)
    and result.bands_without_limit == names_without_limit(revised, standard.limits)

  Assessment {
    standard: standard.name,
    limits: findings_by(standard.limits, original, revised, ambient),
    bands_without_limit: names_without_limit(revised, standard.limits),
  }
}

fn findings_by(
  limits: [Limit],
  original: Sweep,
  revised: Sweep,
  ambient: Ambient,
) -> List<LimitFinding> {
  // Each limit that names one of the bands has its finding, in the plan's order, and no other does.
  spec expected = limits.filter(limit => limit.applies_to(revised))
  claim result.size == expected.size
  claim every at, limit in expected {
    result[at] == LimitFinding(limit, original, revised, ambient)
  }

  // No excess is lost by skipping a limit.
  claim (any finding in result { margins.is_negative(finding.after) })
    == any limit in limits { limit.is_exceeded_by(revised, ambient) }

  judging = limits.filter(limit => limit.applies_to(revised))
  found = judging.map(limit => LimitFinding(limit, original, revised, ambient))
  prove every at, finding in found {
    limits.has(judging[at])
      and margins.is_negative(finding.after) == judging[at].is_exceeded_by(revised, ambient)
  }

  prove every limit in limits {
    if limit.is_exceeded_by(revised, ambient) { judging.has(limit) }
  }

  prove every limit in judging {
    if limit.is_exceeded_by(revised, ambient) {
      any finding in found { margins.is_negative(finding.after) }
    }
  }

  found
}

// Returns each name once, in the sweep's order.
fn names_without_limit(sweep: Sweep, limits: [Limit]) -> List<Name> {
  claim every band in sweep.bands { plans.is_named(band, limits) or result.has(band.name) }
  claim every name in result {
    any band in sweep.bands { band.name == name and not plans.is_named(band, limits) }
  }

  without_limit = plans.bands_without_limit(sweep, limits)
  var found = Set<Name>()
  for done, band in without_limit {
    invariant every earlier in without_limit[..done] { found.has(earlier.name) }

    _ = found.add(band.name)
  }

  found.keys()
}
