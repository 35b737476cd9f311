import ./samples { calibration, corrected, limit_line, october, sweep_of }

fn faulty() -> Calibration { calibration("OCT", "cable:C17", [(0, 5), (400, 5)]) }
fn narrow() -> Calibration { calibration("NOV", "cable:C17", [(100, 10), (200, 30)]) }
fn antenna() -> Calibration { calibration("AF", "antenna:A1", [(0, 1000), (400, 1000)]) }
fn recall() -> Recall { Recall { faulty: "OCT", replacement: narrow() } }

fn band(calibrations: [Calibration]) -> Band {
  corrected("low", [(100, 1), (150, 2), (201, 3)], calibrations)
}

test "only a band that includes the cable's faulty calibration is changed" {
  sweep = sweep_of([
    band([faulty(), antenna()]),
    band([Calibration { ..faulty(), equipment: "cable:C9" }]),
    band([Calibration { ..faulty(), name: "SEP" }]),
    band([narrow()]),
    Band("raw", ["cable:C17"], samples.points([(100, 1)])),
  ])
  revision = revise(sweep, recall())
  expect revision.outcomes
    == [:replaced, :not_in_chain, :other_calibration("SEP"), :already_replaced, :uncorrected]
  expect revision.sweep.bands[0].levels == [1011, 1022, 1003]
  expect revision.sweep.bands[1..] == sweep.bands[1..]
}

test "only the case of A to Z is ignored in looking for what escaped the recall" {
  sweep = sweep_of([
    band([Calibration { ..faulty(), name: "MäRZ" }]),
    band([Calibration { ..faulty(), name: "MÄRZ" }]),
  ])
  expect revise(sweep, Recall { ..recall(), faulty: "März" }).miscased
    == [Miscased { band: "low", equipment: "cable:C17", calibration: "MäRZ" }]
}

test "the replacement hasn't escaped, though its name is the faulty one in another case" {
  replacement = Calibration { ..narrow(), name: "Oct" }
  sweep = sweep_of([band([faulty()]), band([replacement])])
  revision = revise(sweep, Recall { faulty: "OCT", replacement })
  expect revision.outcomes == [:replaced, :already_replaced] and revision.miscased.is_empty()
}

test "a second run changes nothing" {
  once = revise(sweep_of([band([faulty()])]), recall()).sweep
  expect revise(once, recall())
    == Revision { sweep: once, outcomes: [:already_replaced], miscased: [] }
}

test "a different table under the replacement's name is refused" {
  sweep = sweep_of([band([Calibration { ..faulty(), name: "NOV" }])])
  expect revise(sweep, recall()) fails BandRefused { reason: :other_amounts, .. }
}

test "the first and the last day are both recalled" {
  dated = Recall { ..recall(), from: october(5), through: october(7) }
  day = each(4..=8)
  sweep = Sweep { ..sweep_of([band([faulty()])]), date: october(day) }
  expected: Outcome = if 5 <= day <= 7 { :replaced } else { :outside_dates }
  expect revise(sweep, dated).outcomes == [expected]
}

test "an unknown frequency is known again after a wider calibration" {
  line = limit_line([(0, 9000), (400, 9000)])
  first = revise(sweep_of([band([faulty()])]), recall()).sweep
  expect verdicts.verdict_of(first.bands, line, Ambient([])) == :unknown

  wide = calibration("DEC", "cable:C17", [(0, 7), (400, 7)])
  second = revise(first, Recall { faulty: "NOV", replacement: wide }).sweep
  expect second.bands[0].levels == [8, 9, 10]
  expect second.bands[0].chain[0].undone == ["OCT", "NOV"]
  expect verdicts.verdict_of(second.bands, line, Ambient([])) == :pass
}

test "a replacement that would make a level too large is refused" {
  sweep = sweep_of([corrected("loud", [(100, i32.max_value() - 5)], [faulty()])])
  expect revise(sweep, recall()) fails BandRefused { band: "loud", reason: :level_too_large }
}
