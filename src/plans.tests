import ./samples { ambient, calibration, corrected, limit, limit_line, plan_of, sweep_of }
import ./units { Level }

// The band has one level, which is unknown if it's none.
fn band(name: Name, level: Level?) -> Band {
  calibrated = if level is none { 20 } else { 10 }
  corrected(name, [(10, level else 0)], [calibration("NOV", "cable:C17", [(calibrated, 0)])])
}

fn class_b() -> Plan {
  plan_of("Kettle", [
    limit("quasi-peak", ["qp", "peak"], limit_line([(10, 56)])),
    limit("average", ["avg", "peak"], limit_line([(10, 46)])),
  ])
}

fn verdict(bands: [Band]) -> Verdict { class_b().verdict(sweep_of(bands), Ambient([])) }

test "a band is held to its own limit, and to no other" {
  expect verdict([band("qp", 56), band("avg", 46)]) == :pass
  expect verdict([band("qp", 57), band("avg", 46)]) == :over
  expect verdict([band("qp", 56), band("avg", 47)]) == :over
}

test "a band that several limits name must meet them all" {
  expect verdict([band("peak", 46)]) == :pass
  expect verdict([band("peak", 47)]) == :over
}

test "bands with the same name are all judged" {
  expect verdict([band("avg", 0), band("avg", 47), band("avg", 0)]) == :over
}

test "a limit that names none of the bands is skipped" { expect verdict([band("qp", 56)]) == :pass }

test "a band that no limit names is unknown, however low or high it is" {
  expect verdict([band("qp", 0), band(each("probe", "QP", "average"), each(-9000, 9000))])
    == :unknown
}

test "over outranks unknown" {
  unknown = each(band("probe", 0), band("qp", none), band("avg", none))
  expect verdict([unknown, band("avg", 46)]) == :unknown
  expect verdict([unknown, band("avg", 47)]) == :over
}

test "a product that isn't in the plan is unknown, and isn't held to another's standard" {
  sweep = Sweep { ..sweep_of([band("qp", each(0, 99))]), product: each("Lamp", "kettle") }
  expect class_b().verdict(sweep, Ambient([])) == :unknown
}

test "a limit whose bands are all ambient is unknown, though another is met" {
  plan = plan_of("Kettle", [
    limit("near", ["low", "wide"], limit_line([(10, 40), (20, 40)])),
    limit("far", ["high"], limit_line([(20, 40)])),
  ])
  name: Name = each("high", "wide")
  other = corrected(name, [(20, 0)], [calibration("NOV", "cable:C17", [(20, 0)])])
  expected: Verdict = if name == "high" { :unknown } else { :pass }
  expect plan.verdict(sweep_of([band("low", 99), other]), ambient([(10, 10)])) == expected
}
