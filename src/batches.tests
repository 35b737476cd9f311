import ./samples { ambient, calibration, corrected, limit_line, sweep_of }

test "a file is rewritten whichever of its bands is recalled, and copied if none is" {
  recalled = each(0..=3)
  file = sweeps.encode(sweep_of(List.filled_by(3, at => {
    corrected(
      "b",
      [(100, 1)],
      [calibration(if at == recalled { "OCT" } else { "SEP" }, "cable:C17", [(100, 5)])],
    )
  })))

  recall = Recall { faulty: "OCT", replacement: calibration("NOV", "cable:C17", [(100, 7)]) }
  criteria = Criteria { line_or_plan: :line(limit_line([(100, 6)])), ambient: ambient([]) }
  revised = revise_bytes("a.sweep", file, recall, criteria)
  expect (revised.bytes == file) == (recalled == 3)
  expect revised.finding.after == if recalled == 3 { :pass } else { :over }
  for at, band in sweeps.decode(revised.bytes).bands {
    expect band.levels == [if at == recalled { 8 } else { 6 }]
  }
}
