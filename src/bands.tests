import ./samples { calibration, corrected, points }

fn cable() -> Calibration { calibration("OCT", "cable:C17", [(100, 10), (300, 31)]) }
fn antenna() -> Calibration { calibration("AF", "antenna:A1", [(0, 1000), (400, 1400)]) }

fn raw_band() -> Band {
  Band("low", ["antenna:A1", "cable:C17"], points([(100, 2000), (200, -5), (400, 0)]))
}

test "a correction is added once, however often it's applied" {
  var band = raw_band()
  expect band.apply(cable()) == :added
  expect band.apply(cable()) == :already_included
  expect band.levels == [2010, 16, 0]
  expect band.chain[1].correction == Correction { calibration: "OCT", amounts: [10, 21, none] }
}

test "a second calibration of the same equipment is refused, whatever its name" {
  var band = corrected("low", [(100, 0)], [cable()])
  expect band.apply(Calibration { ..cable(), name: "NOV" }) fails Refusal.other_calibration
  expect band.apply(calibration("OCT", "cable:C17", [(100, 11)])) fails Refusal.other_amounts
  expect band.levels == [10]
}

test "equipment that isn't in the chain changes nothing" {
  var band = raw_band()
  expect band.apply(Calibration { ..cable(), equipment: "cable:C1" }) == :not_in_chain
  expect not band.undo(each("cable:C1", "cable:C17"))
  expect band == raw_band()
}

test "corrections can be undone in any order" {
  var band = raw_band()
  _ = band.apply(cable())
  _ = band.apply(antenna())
  expect band.undo("cable:C17")
  expect band.levels == [3100, 1195, 1400]
  expect band.undo("antenna:A1")
  expect band.levels == raw_band().levels
  expect band.chain[1] == Stage { equipment: "cable:C17", undone: ["OCT"] }
}

test "a level that wouldn't fit is refused, and nothing changes" {
  var band = Band("low", ["cable:C17"], points([(100, 0), (200, i32.max_value())]))
  expect band.apply(cable()) fails Refusal.level_too_large
  expect band.levels == [0, i32.max_value()] and band.chain[0].correction is none
}

test "a band needs rising readings, and a chain with no repeats" {
  expect Band("a", ["cable:C17"], []) fails Refusal.no_readings
  expect Band("a", ["cable:C17"], points([(1, 0), (1, 0)])) fails Refusal.out_of_order
  expect Band("a", [], points([(1, 0)])) fails Refusal.no_equipment
  expect Band("a", ["cable:C17", "cable:C17"], points([(1, 0)])) fails Refusal.repeated_equipment
}

test "a level is known only where both its cable and its antenna are corrected" {
  has_cable = each(false, true)
  has_antenna = each(false, true)
  var band = raw_band()
  if has_cable { _ = band.apply(cable()) }
  if has_antenna { _ = band.apply(antenna()) }
  expect band.is_known(0) == (has_cable and has_antenna)
  expect not band.is_known(2)  // The antenna's calibration reaches it, but the cable's doesn't.
}
