import ./samples { finding }

test "a product is judged by its worst sweep, before and after" {
  all = standings([
    finding("a", "Lamp", :pass, :pass),
    finding("a", "Kettle", :unknown, :over),
    finding("a", "Lamp", :over, :unknown),
    finding("a", "Kettle", :pass, :unknown),
  ])
  expect all.map(standing => "{standing.product} {standing.before.name} {standing.after.name}")
    == ["Kettle unknown over", "Lamp over unknown"]
}

test "each product has its own sweeps in order, and names are compared as they're spelled" {
  names: List<Name> = ["Lamp", "lamp", "Lamp 2", "Lamp"]
  all = List.filled_by(names.size, i => finding("{i}", names[i], :pass, :pass))
  expect standings(all)
      .map(standing => "{standing.product}: {standing.findings.map(own => own.file).join(" ")}")
    == ["Lamp: 0 3", "Lamp 2: 2", "lamp: 1"]
  expect standings([]).is_empty()
}
