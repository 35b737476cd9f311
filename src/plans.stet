// A test plan, which says which limit lines judge which of a product's bands.
import ./ambients { Ambient }
import ./bands { Band }
import ./curves { LimitLine }
import ./names { LimitName, Name }
import ./sweeps { Sweep }
import ./verdicts { Verdict }

// A limit line, and the names of the bands that it judges.
pub data Limit { name: LimitName, bands: Set<Name>, line: LimitLine }

pub data Standard { name: Name, limits: List<Limit> }

pub data Plan {
  standards: List<Frozen<Standard>>,                 // In the plan's order.
  standard_by_product: Map<Name, Frozen<Standard>>,  // No product can have two.
}

// One limit line for every band, or a plan.
pub type LineOrPlan = line(LimitLine) | plan(Plan)

// What sweeps are judged by, and what's left out of the judging.
pub data Criteria { line_or_plan: LineOrPlan, ambient: Ambient }

// A product that isn't in the plan has no limits.
pub fn Plan.limits_for(self, product: Name) -> [Limit] {
  claim if @standard_by_product.get(product) is some(standard) {
    result == standard.limits
  } else {
    result.is_empty()
  }

  standard = @standard_by_product.get(product) else return []
  standard.limits
}

pub fn Limit.applies_to(self, sweep: Sweep) -> Bool {
  claim result == not @bands_in(sweep).is_empty()

  sweep.bands.any(band => @bands.has(band.name))
}

// Returns the sweep's bands that this limit judges.
pub fn Limit.bands_in(self, sweep: Sweep) -> List<Band> {
  claim every band in result { sweep.bands.has(band) and @bands.has(band.name) }
  claim every band in sweep.bands {
    if @bands.has(band.name) { result.has(band) }
  }

  sweep.bands.filter(band => @bands.has(band.name))
}

pub fn bands_without_limit(sweep: Sweep, limits: [Limit]) -> List<Band> {
  claim every band in result { sweep.bands.has(band) and not is_named(band, limits) }
  claim every band in sweep.bands { is_named(band, limits) or result.has(band) }

  sweep.bands.filter(band => not limits.any(limit => limit.bands.has(band.name)))
}

pub spec fn is_named(band: Band, limits: [Limit]) -> Bool {
  any limit in limits { limit.bands.has(band.name) }
}

// Whether some band that the limit names has a known level over it that isn't ambient.
pub spec fn Limit.is_exceeded_by(self, sweep: Sweep, ambient: Ambient) -> Bool {
  any band in sweep.bands {
    @bands.has(band.name)
      and any i in 0..band.levels.size { verdicts.is_over(band, i, @line, ambient) }
  }
}

// Whether no level of a band that the limit names counts against it, and they aren't all ambient.
pub spec fn Limit.is_met_by(self, sweep: Sweep, ambient: Ambient) -> Bool {
  not @finds_only_ambient(sweep, ambient) and every band in sweep.bands {
    not @bands.has(band.name)
      or every i in 0..band.levels.size { verdicts.is_clear(band, i, @line, ambient) }
  }
}

// Whether the limit names some of the sweep's bands, and all of their frequencies are ambient.
pub spec fn Limit.finds_only_ambient(self, sweep: Sweep, ambient: Ambient) -> Bool {
  (any band in sweep.bands { @bands.has(band.name) }) and every band in sweep.bands {
    not @bands.has(band.name) or every frequency in band.frequencies { ambient.has(frequency) }
  }
}

// A limit that names none of the sweep's bands finds nothing against it.
pub fn Limit.verdict(self, sweep: Sweep, ambient: Ambient) -> Verdict {
  claim (result is :over) == @is_exceeded_by(sweep, ambient)
  claim (result is :pass) == @is_met_by(sweep, ambient)

  prove verdicts.are_all_ambient(@bands_in(sweep), ambient) == @finds_only_ambient(sweep, ambient)
  verdicts.verdict_of(@bands_in(sweep), @line, ambient)
}

pub fn Plan.verdict(self, sweep: Sweep, ambient: Ambient) -> Verdict {
  // Each band is judged by every limit that names it in its product's standard, and by no other.
  claim (result is :over)
    == any limit in @limits_for(sweep.product) { limit.is_exceeded_by(sweep, ambient) }
  claim (result is :pass)
    == ((every limit in @limits_for(sweep.product) { limit.is_met_by(sweep, ambient) })
      and every band in sweep.bands { is_named(band, @limits_for(sweep.product)) })

  // Whatever the plan says, nothing passes unless each level is left out as ambient, or is known
  // and was held to a limit.
  claim if result is :pass {
    @standard_by_product.get(sweep.product) is some(standard) and every band in sweep.bands {
      any limit in standard.limits {
        every i in 0..band.levels.size { verdicts.is_clear(band, i, limit.line, ambient) }
      }
    }
  }

  limits = @limits_for(sweep.product)
  judged = verdicts.worst(limits.map(limit => limit.verdict(sweep, ambient)))
  if judged is :pass and not bands_without_limit(sweep, limits).is_empty() {
    :unknown
  } else {
    judged
  }
}

pub fn Criteria.verdict(self, sweep: Sweep) -> Verdict {
  claim if @line_or_plan is :line(line) {
    result == verdicts.verdict_of(sweep.bands, line, @ambient)
  }

  claim if @line_or_plan is :plan(plan) { result == plan.verdict(sweep, @ambient) }

  // No choice of limits or ambient ranges passes a level that a calibration doesn't reach.
  claim if result is :pass {
    every band in sweep.bands {
      every i in 0..band.levels.size { not band.is_outside_calibration(i) }
    }
  }

  match @line_or_plan {
    :line(line) => verdicts.verdict_of(sweep.bands, line, @ambient)
    :plan(plan) => plan.verdict(sweep, @ambient)
  }
}
