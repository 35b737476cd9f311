// A test plan, which says which limit lines judge which of a product's bands.
import ./bands { Band }
import ./curves { LimitLine }
import ./names { LimitName, Name }
import ./sweeps { Sweep }
import ./traces { Verdict }

// A limit line, and the names of the bands that it judges.
pub data Limit { name: LimitName, bands: Set<Name>, line: LimitLine }

pub data Standard { name: Name, limits: List<Limit> }

// Each product's standard, so no product can have two.
pub data Plan { standards: Map<Name, Frozen<Standard>> }

// What sweeps are judged by: one limit line for every band, or a plan.
pub type Criteria = line(LimitLine) | plan(Plan)

// A product that isn't in the plan has no limits.
pub fn Plan.limits_for(self, product: Name) -> [Limit] {
  claim if @standards.get(product) is some(standard) {
    result == standard.limits
  } else {
    result.is_empty()
  }

  standard = @standards.get(product) else return []
  standard.limits
}

pub fn Limit.applies_to(self, sweep: Sweep) -> Bool {
  claim result == not @bands_in(sweep).is_empty()

  sweep.bands.any(band => @bands.has(band.name))
}

// Returns the sweep's bands that this limit judges.
pub fn Limit.bands_in(self, sweep: Sweep) -> List<Band> {
  claim every band in result { sweep.bands.has(band) and @bands.has(band.name) }
  claim every band in sweep.bands {
    if @bands.has(band.name) { result.has(band) }
  }

  sweep.bands.filter(band => @bands.has(band.name))
}

pub fn bands_without_limit(sweep: Sweep, limits: [Limit]) -> List<Band> {
  claim every band in result { sweep.bands.has(band) and not is_named(band, limits) }
  claim every band in sweep.bands { is_named(band, limits) or result.has(band) }

  sweep.bands.filter(band => not limits.any(limit => limit.bands.has(band.name)))
}

pub spec fn is_named(band: Band, limits: [Limit]) -> Bool {
  any limit in limits { limit.bands.has(band.name) }
}

// Whether some band that the limit names has a known level over it.
pub spec fn Limit.is_exceeded_by(self, sweep: Sweep) -> Bool {
  any band in sweep.bands {
    @bands.has(band.name) and any i in 0..band.levels.size { traces.is_over(band, i, @line) }
  }
}

// Whether every level of every band that the limit names is known, and within it.
pub spec fn Limit.is_met_by(self, sweep: Sweep) -> Bool {
  every band in sweep.bands {
    not @bands.has(band.name) or every i in 0..band.levels.size { traces.is_within(band, i, @line) }
  }
}

// A limit that names none of the sweep's bands finds nothing against it.
pub fn Limit.verdict(self, sweep: Sweep) -> Verdict {
  claim (result is :over) == @is_exceeded_by(sweep)
  claim (result is :pass) == @is_met_by(sweep)

  traces.verdict_of(@bands_in(sweep), @line)
}

pub fn Plan.verdict(self, sweep: Sweep) -> Verdict {
  // Each band is judged by every limit that names it in its product's standard, and by no other.
  claim (result is :over) == any limit in @limits_for(sweep.product) { limit.is_exceeded_by(sweep) }
  claim (result is :pass)
    == ((every limit in @limits_for(sweep.product) { limit.is_met_by(sweep) })
      and every band in sweep.bands { is_named(band, @limits_for(sweep.product)) })

  // Whatever the plan says, nothing passes unless each level is known, and was held to a limit.
  claim if result is :pass {
    @standards.get(sweep.product) is some(standard) and every band in sweep.bands {
      any limit in standard.limits {
        every i in 0..band.levels.size { traces.is_within(band, i, limit.line) }
      }
    }
  }

  limits = @limits_for(sweep.product)
  judged = traces.worst(limits.map(limit => limit.verdict(sweep)))
  if judged is :pass and not bands_without_limit(sweep, limits).is_empty() {
    :unknown
  } else {
    judged
  }
}

pub fn Criteria.verdict(self, sweep: Sweep) -> Verdict {
  claim if self is :line(line) { result == traces.verdict_of(sweep.bands, line) }
  claim if self is :plan(plan) { result == plan.verdict(sweep) }

  match self {
    :line(line) => traces.verdict_of(sweep.bands, line)
    :plan(plan) => plan.verdict(sweep)
  }
}

// Whether every limit line that could judge the product is on a linear scale.
pub fn Criteria.are_linear_for(self, product: Name) -> Bool {
  match self {
    :line(line) => line.scale is :linear
    :plan(plan) => plan.limits_for(product).all(limit => limit.line.scale is :linear)
  }
}
