// How a revised sweep stands against each limit of its product's standard.
import ./margins { Margin }
import ./names { LimitName, Name }
import ./plans { Limit, Standard }
import ./stretches { Stretch, stretches_of }
import ./sweeps { Sweep }
import ./traces

// What one limit finds in the bands that it names. The stretches are the revised sweep's.
pub data LimitFinding { name: LimitName, before: Margin?, after: Margin?, stretches: List<Stretch> }

pub fn LimitFinding.new(limit: Limit, original: Sweep, revised: Sweep) -> LimitFinding {
  claim result.name == limit.name
  claim margins.is_margin_of(result.before, limit.bands_in(original), limit.line)
  claim margins.is_margin_of(result.after, limit.bands_in(revised), limit.line)
  claim stretches.are_exact(result.stretches, traces.join(limit.bands_in(revised)), limit.line)

  // A margin is negative exactly when the sweep is over that limit.
  claim margins.is_negative(result.before) == limit.is_exceeded_by(original)
  claim margins.is_negative(result.after) == limit.is_exceeded_by(revised)

  judged = limit.bands_in(revised)
  LimitFinding {
    name: limit.name,
    before: margins.margin_of(limit.bands_in(original), limit.line),
    after: margins.margin_of(judged, limit.line),
    stretches: stretches_of(traces.join(judged), limit.line),
  }
}

pub data Assessment { standard: Name, limits: List<LimitFinding>, bands_without_limit: List<Name> }

pub fn Assessment.new(standard: Standard, original: Sweep, revised: Sweep) -> Assessment {
  claim result.standard == standard.name

  // Each limit that names one of the bands has its finding, in the plan's order, and no other does.
  spec judging = standard.limits.filter(limit => limit.applies_to(revised))
  claim result.limits.size == judging.size
  claim every at, limit in judging { result.limits[at] == LimitFinding(limit, original, revised) }

  // The bands that are said to have no limit are just those that have none.
  claim every band in revised.bands {
    result.bands_without_limit.has(band.name) != plans.is_named(band, standard.limits)
  }

  claim every name in result.bands_without_limit {
    any band in revised.bands { band.name == name }
  }

  limits = standard.limits.filter(limit => limit.applies_to(revised))
  unjudged = plans.bands_without_limit(revised, standard.limits)
  Assessment {
    standard: standard.name,
    limits: limits.map(limit => LimitFinding(limit, original, revised)),
    bands_without_limit: Set.of(unjudged.map(band => copy band.name)).keys(),
  }
}
