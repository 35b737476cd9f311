import ./samples { limit_line }

fn spot(frequency: Hertz, highest: i32?, is_unknown: Bool = false) -> Spot {
  Spot { frequency, highest, is_unknown }
}

test "each reason has its own stretches, which end where a frequency doesn't share it" {
  trace = [
    spot(1, none, true),
    spot(2, 41),
    spot(3, 47, true),
    spot(4, none, true),
    spot(5, 40),
    spot(6, 42),
    spot(7, 99),
    spot(8, none, true),
  ]
  expect stretches_of(trace, limit_line([(1, 40), (6, 40)])) == [
    Stretch { reason: :over(7), low: 2, high: 3, points: 2 },
    Stretch { reason: :over(2), low: 6, high: 6, points: 1 },
    Stretch { reason: :uncalibrated, low: 1, high: 1, points: 1 },
    Stretch { reason: :uncalibrated, low: 3, high: 4, points: 2 },
    Stretch { reason: :uncalibrated, low: 8, high: 8, points: 1 },
    Stretch { reason: :no_limit, low: 7, high: 8, points: 2 },
  ]
}

fn finding(product: Name, before: Verdict, after: Verdict) -> Finding {
  Finding { file: "a", product, before, after, bands: [], stretches: [] }
}

test "a product is judged by its worst sweep, before and after" {
  all = standings([
    finding("Lamp", :pass, :pass),
    finding("Kettle", :unknown, :over),
    finding("Lamp", :over, :unknown),
    finding("Kettle", :pass, :unknown),
  ])
  expect all.map(standing => "{standing.product} {standing.before.name} {standing.after.name}")
    == ["Kettle unknown over", "Lamp over unknown"]
}

test "each product has its own sweeps in order, and names are compared as they're spelled" {
  names: List<Name> = ["Lamp", "lamp", "Lamp 2", "Lamp"]
  all = List.filled_by(names.size, i => Finding { ..finding(names[i], :pass, :pass), file: "{i}" })
  expect standings(all)
      .map(standing => "{standing.product}: {standing.findings.map(own => own.file).join(" ")}")
    == ["Lamp: 0 3", "Lamp 2: 2", "lamp: 1"]
  expect standings([]).is_empty()
}
