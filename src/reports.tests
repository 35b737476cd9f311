import ./samples { ambient, calibration, finding, limit_line }

fn by_line(site: Ambient) -> Criteria {
  Criteria { line_or_plan: :line(limit_line([(0, 0)])), ambient: site }
}

test "the report lists every product, and new failures first" {
  recall = Recall { faulty: "OCT", replacement: calibration("NOV", "cable:C17", [(0, 0)]) }
  all = [
    Finding {
      ..finding("drill.sweep", "Drill", :over, :over),
      bands: [("low", :other_calibration("SEP")), ("mid", :outside_dates), ("high", :not_in_chain)],
      grounds: :line([
        Stretch { reason: :over, low: 150_000, high: 150_000, points: 1, excess: 5 },
      ]),
    },
    Finding {
      ..finding("kettle\n.sweep", "Kettle", :pass, :over),
      bands: [("low", :replaced), ("mid", :replaced), ("high", :already_replaced)],
      miscased: [revisions.Miscased { band: "mid", equipment: "cable:c17", calibration: "Oct" }],
      grounds: :line([
        Stretch { reason: :over, low: 1_000_000, high: 2_000_000, points: 3, excess: 120 },
        Stretch { reason: :outside_line, low: 9_000_000, high: 9_000_000, points: 1, excess: 0 },
      ]),
    },
    Finding { ..finding("lamp.sweep", "Lamp", :over, :unknown), bands: [("low", :uncorrected)] },
  ]
  expected = """
    cable:C17: replaced OCT with NOV in 2 bands, in 1 of 3 sweeps

    Not judged or copied, but may hold sweeps:
      kettle\u{fffd}.swp
      week3

    Not replaced, but differs only in case:
      kettle\u{fffd}.sweep, mid: cable:c17 Oct

    Over the limit: 2 products
      Kettle (passed before)
        kettle\u{fffd}.sweep: 1 to 2 MHz (3 points): up to 1.20 dB over
        kettle\u{fffd}.sweep: 9 MHz: unknown, outside the limit line
      Drill (as before)
        drill.sweep: 0.15 MHz: 0.05 dB over

    Unknown, and so can't pass: 1 product
      Lamp (was over)

    Pass: 0 products

    Bands through cable:C17:
      drill.sweep, low: unchanged, includes SEP
      drill.sweep, mid: unchanged, measured outside the dates
      kettle\u{fffd}.sweep, low: replaced
      kettle\u{fffd}.sweep, mid: replaced
      kettle\u{fffd}.sweep, high: unchanged, already includes the replacement
      lamp.sweep, low: unchanged, not corrected

    Not read or copied:
      notes.txt
    """
  passed_over = PassedOver { unjudged: ["kettle\n.swp", "week3"], unread: ["notes.txt"] }
  expect report(recall, by_line(Ambient([])), all, passed_over) == "{expected}\n"
}

test "the ambient ranges come straight under the first line, as they were typed" {
  recall = Recall { faulty: "OCT", replacement: calibration("NOV", "cable:C17", [(0, 0)]) }
  site = ambient([(2_000_000, 3_500_000), (0, 0), (2_000_000, 3_500_000)])
  passed_over = PassedOver { unjudged: ["a.swp"], unread: [] }
  expect report(recall, by_line(site), [], passed_over).lines()[1..4] == [
    "Left out as ambient: 2 to 3.5 MHz, 0 to 0 MHz, 2 to 3.5 MHz",
    "",
    "Not judged or copied, but may hold sweeps:",
  ]
}
