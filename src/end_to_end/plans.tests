// Test plans, in `trace` and `replace`.
import server/scenarios { CommandResult, read_file, read_file_bytes, run_command, write_file }
import ../main { Recipe, Site, bytes_of, exists, printed, recall, refused, with_site }
import ./sites { loud_fan_site }

const fan_in_four_bands = """
  product Fan F1
  date 2026-10-02
  band qp cable:C17
  0.15 60.00
  1 52.00
  10 56.00
  band avg-live cable:C17
  0.15 50.00
  1 45.00
  10 44.00
  band avg-neutral cable:C17
  0.28 48.00
  1 43.00
  band probe cable:C17
  50 30.00
  100 31.00
  """

const whole_plan = """
  # A peak scan is held to both limits.
  standard Class B
  product Fan F1
  product Lamp L5
  limit quasi-peak qp peak
  scale log
  0.15 66.00
  0.5 56.00
  5 56.00
  5 60.00
  30 60.00
  limit average avg-live avg-neutral peak
  scale log
  0.15 56.00
  0.5 46.00
  5 46.00
  5 50.00
  30 50.00
  limit field probe
  30 40.00
  230 40.00

  standard Class A
  product Drill D4
  limit quasi-peak qp peak
  0.15 79.00
  0.5 79.00
  0.5 73.00
  30 73.00
  limit average avg-live peak
  0.15 66.00
  0.5 66.00
  0.5 60.00
  30 60.00
  limit field probe
  30 50.00
  230 50.00
  """

const partial_plan = """
  standard Class B
  product Fan F1
  limit field probe
  30 40.00
  75 40.00
  limit average avg-live
  scale log
  0.15 56.00
  0.5 46.00
  5 46.00
  5 50.00
  30 50.00
  """

const planned_site = Site {
  files: [
    ("fan.txt", fan_in_four_bands),
    (
      "drill.txt",
      "product Drill D4\ndate 2026-10-06\nband peak cable:C17\n0.15 62.00\n1 58.50\n10 55.00\n",
    ),
    ("old.cal", "calibration OCT cable:C17\n0.1 0.20\n600 0.20\n"),
    ("new.cal", "calibration NOV cable:C17\n0.1 1.50\n600 1.50\n"),
    ("short.cal", "calibration DEC cable:C17\n0.1 1.50\n5 1.50\n"),
    ("plan.txt", whole_plan),
    ("part.txt", partial_plan),
    ("oct/notes.txt", "Cable C17 was sent away.\n"),
  ],
  sweeps: [
    Recipe { name: "fan", summary: "cable:C17 OCT: added to 4 bands" },
    Recipe { name: "drill", summary: "cable:C17 OCT: added to 1 band" },
  ],
}

const fan_by_partial_plan = """
  limit,mhz,level_db,limit_db,result
  field,50,31.50,40.00,pass
  field,100,32.50,none,unknown
  average,0.15,51.50,56.00,pass
  average,1,46.50,46.00,over
  average,10,45.50,50.00,pass
  ,0.15,61.50,none,unknown
  ,0.28,49.50,none,unknown
  ,1,53.50,none,unknown
  ,10,57.50,none,unknown
  """

test "trace gives each limit's rows in the plan's order, and then the other bands" with scenarios {
  with_site(planned_site, () => {
    _ = run_command("apply fan.raw new.cal --out a")
    expect run_command("trace a --plan part.txt") == printed(fan_by_partial_plan)
  })
}

test "trace gives no limit to a product that isn't in the plan" with scenarios {
  expected = """
    limit,mhz,level_db,limit_db,result
    ,0.15,63.50,none,unknown
    ,1,60.00,none,unknown
    ,10,unknown,none,unknown
    """
  with_site(planned_site, () => {
    _ = run_command("apply drill.raw short.cal --out a")
    expect run_command("trace a --plan part.txt") == printed(expected)
  })
}

test "replace judges each band by its own limit, and gives every margin" with scenarios {
  report = """
    cable:C17: replaced OCT with NOV in 5 bands, in 2 of 2 sweeps

    Named in the plan, but not measured:
      Class B quasi-peak: peak
      Class B average: peak
      Class A quasi-peak: qp
      Class A average: avg-live
      Class A field: probe

    Over the limit: 1 product
      Fan F1 (passed before)
        fan.sweep, Class B quasi-peak: margin 2.50 dB at 1 MHz (was 3.80)
        fan.sweep, Class B average: margin -0.50 dB at 1 MHz (was 0.80)
          1 MHz: 0.50 dB over
        fan.sweep, Class B field: margin 7.50 dB at 100 MHz (was 8.80)

    Unknown, and so can't pass: 0 products

    Pass: 1 product
      Drill D4 (as before)
        drill.sweep, Class A quasi-peak: margin 13.00 dB at 1 MHz (was 14.30)
        drill.sweep, Class A average: margin 0.00 dB at 1 MHz (was 1.30)

    Bands through cable:C17:
      drill.sweep, peak: replaced
      fan.sweep, qp: replaced
      fan.sweep, avg-live: replaced
      fan.sweep, avg-neutral: replaced
      fan.sweep, probe: replaced

    Not read or copied:
      notes.txt
    """
  with_site(planned_site, () => {
    expect run_command("replace oct {recall} --plan plan.txt --out whole")
      == CommandResult { exit_code: 1, stdout: "{report}\n" }
    expect read_file("whole/report.txt") == "{report}\n"
    expect run_command("trace whole/fan.sweep --plan part.txt") == printed(fan_by_partial_plan)
  })
}

test "replace says what a plan or a calibration leaves unknown" with scenarios {
  report = """
    cable:C17: replaced OCT with DEC in 5 bands, in 2 of 2 sweeps

    Over the limit: 1 product
      Fan F1 (was unknown)
        fan.sweep, Class B field: margin unknown (was at most 9.80)
          50 to 100 MHz (2 points): unknown, not calibrated
          100 MHz: unknown, outside the limit line
        fan.sweep, Class B average: margin at most -0.50 dB at 1 MHz (was 0.80)
          1 MHz: 0.50 dB over
          10 MHz: unknown, not calibrated
        fan.sweep, band qp: unknown, no limit in the plan
        fan.sweep, band avg-neutral: unknown, no limit in the plan

    Unknown, and so can't pass: 1 product
      Drill D4 (as before)
        drill.sweep: unknown, product not in the plan

    Pass: 0 products

    Bands through cable:C17:
      drill.sweep, peak: replaced
      fan.sweep, qp: replaced
      fan.sweep, avg-live: replaced
      fan.sweep, avg-neutral: replaced
      fan.sweep, probe: replaced

    Not read or copied:
      notes.txt
    """
  with_site(planned_site, () => {
    expect run_command(
      "replace oct {recall.replace("new.cal", "short.cal")} --plan part.txt --out partial"
    ) == CommandResult { exit_code: 1, stdout: "{report}\n" }
  })
}

test "a plan never changes the revised sweeps, though it changes the exit code" with scenarios {
  (plan, exit_code) =
    each((whole_plan, 1), (partial_plan, 1), (whole_plan.replace(" 46.00", " 46.50"), 0))
  with_site(planned_site, () => {
    write_file("limit.txt", "0 99\n999 99")
    write_file("plan.txt", plan)
    expect run_command("replace oct {recall} --limit limit.txt --out a").exit_code == 0
    expect run_command("replace oct {recall} --plan plan.txt --out b").exit_code == exit_code
    for name in ["fan.sweep", "drill.sweep"] {
      expect read_file_bytes("b/{name}") == bytes_of("a/{name}")
    }
  })
}

test "a band that the plan names but no sweep has is listed, and the exit code stays"
    with scenarios {
  report = """
    cable:C17: replaced OCT with NOV in 2 bands, in 1 of 1 sweep

    Named in the plan, but not measured:
      Class B average: Avg avg-nuetral

    Over the limit: 0 products

    Unknown, and so can't pass: 0 products

    Pass: 1 product
      Fan F1 (as before)
        fan.sweep, Class B peak: margin 5.00 dB at 1 MHz (was 6.00)

    Bands through cable:C17:
      fan.sweep, qp: replaced
      fan.sweep, avg: replaced

    Not read or copied:
      notes.txt
    """
  with_site(loud_fan_site, () => {
    expect run_command("replace oct {recall} --plan plan.txt --out revised") == printed(report)
  })
}

test "a mistake in a plan names the file and the line, and nothing is written" with scenarios {
  twice = """
    standard Class B
    product Fan F1
    limit field probe
    30 40
    230 40
    standard Class A
    product Fan F1
    limit field probe
    30 50
    230 50
    """
  (text, mistake) = each(
    (twice, "line 7: product Fan F1 is named twice"),
    ("# Nothing yet.\n", "expected a standard line"),
  )
  with_site(planned_site, () => {
    write_file("twice.txt", text)
    command = each("trace oct/fan.sweep", "replace oct {recall} --out refused")
    expect run_command("{command} --plan twice.txt") == refused("twice.txt: {mistake}")
    expect not exists("refused")
  })
}

test "a remark on a limit line is refused, and isn't taken for bands" with scenarios {
  command = each("trace oct/fan.sweep", "replace oct {recall} --out revised")
  with_site(loud_fan_site, () => {
    write_file(
      "remark.txt",
      "standard Class B\nproduct Fan F1\nlimit peak qp  # avg comes later\n0.15 56.00\n30 56.00\n",
    )
    expect run_command("{command} --plan remark.txt")
      == refused("remark.txt: line 3: a remark needs a line of its own")
    expect not exists("revised")
  })
}

test "a limit line and a plan are refused together, and so is neither" with scenarios {
  options = each("", "--limit limit.txt --plan part.txt")
  with_site(planned_site, () => {
    write_file("limit.txt", "0 99\n999 99")
    expect run_command("{each("trace oct/fan.sweep", "replace oct {recall} --out new")} {options}")
      == refused("give either --limit or --plan, and not both")
    expect not exists("new")
  })
}
