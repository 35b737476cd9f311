// A test plan, which says which limit lines judge which of a product's bands.
import ./curves { LimitLine }
import ./names { LimitName, Name }

// A limit line, and the names of the bands that it judges.
pub data Limit { name: LimitName, bands: Set<Name>, line: LimitLine }

pub data Standard { name: Name, limits: List<Limit> }

// Each product's standard, so no product can have two.
pub data Plan { standards: Map<Name, Frozen<Standard>> }
