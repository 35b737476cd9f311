// Ambient ranges, in `trace` and `replace`.
import server/scenarios { CommandResult, read_file, read_file_bytes, run_command, write_file }
import ../main { Recipe, Site, bytes_of, exists, printed, recall, with_site }

const kettle_on_open_site = """
  product Kettle K2
  date 2026-10-05
  band low cable:C17
  30 30.00
  87 39.50
  87.5 58.00
  98.1 66.00
  108 55.00
  108.5 39.00
  200 35.00
  band high cable:C17
  200 36.00
  500 40.00
  1100 50.00
  """

const open_site_plan = """
  standard Class B
  product Kettle K2
  product Lamp L5
  limit near low
  30 40.00
  230 40.00
  limit far high
  200 40.00
  230 40.00
  230 47.00
  1000 47.00
  """

const open_site = Site {
  files: [
    ("kettle.txt", kettle_on_open_site),
    (
      "lamp.txt",
      "product Lamp L5\ndate 2026-10-06\nband low cable:C17\n95 61.00\n100 33.00\n180 34.00\n",
    ),
    ("old.cal", "calibration OCT cable:C17\n20 0.20\n1200 0.20\n"),
    ("new.cal", "calibration NOV cable:C17\n20 1.50\n1200 1.50\n"),
    ("limit.txt", "30 40.00\n230 40.00\n230 47.00\n1000 47.00\n"),
    ("plan.txt", open_site_plan),
    ("oct/notes.txt", "Measured on the open site.\n"),
  ],
  sweeps: [
    Recipe { name: "kettle", summary: "cable:C17 OCT: added to 2 bands" },
    Recipe { name: "lamp", summary: "cable:C17 OCT: added to 1 band" },
  ],
}

const kettle_amid_broadcasts = """
  mhz,level_db,limit_db,result
  30,31.50,40.00,pass
  87,41.00,40.00,over
  87.5,59.50,40.00,ambient
  98.1,67.50,40.00,ambient
  108,56.50,40.00,ambient
  108.5,40.50,40.00,over
  200,37.50,40.00,pass
  500,41.50,47.00,pass
  1100,51.50,none,ambient
  """

test "trace keeps an ambient row, with its level and limit" with scenarios {
  with_site(open_site, () => {
    _ = run_command("apply kettle.raw new.cal --out a")
    expect run_command("trace a --limit limit.txt --ambient 87.5-108 --ambient 1100-1100")
      == printed(kettle_amid_broadcasts)
  })
}

test "trace calls no row ambient that's out of a calibration's range, or has no limit in the plan"
    with scenarios {
  expected = """
    limit,mhz,level_db,limit_db,result
    far,200,37.50,40.00,ambient
    far,500,41.50,40.00,ambient
    far,1100,unknown,none,unknown
    ,30,31.50,none,unknown
    """
  with_site(open_site, () => {
    write_file("new.cal", "calibration NOV cable:C17\n20 1.50\n1000 1.50\n")
    write_file("plan.txt", "standard B\nproduct Kettle K2\nlimit far high\n200 40\n1000 40")
    _ = run_command("apply kettle.raw new.cal --out a")
    expect run_command("trace a --plan plan.txt --ambient 0-2000").stdout.starts_with(expected)
  })
}

test "replace leaves ambient frequencies out, before and after" with scenarios {
  report = """
    cable:C17: replaced OCT with NOV in 3 bands, in 2 of 2 sweeps
    Left out as ambient: 87.5 to 108 MHz

    Over the limit: 1 product
      Kettle K2 (was unknown)
        kettle.sweep: 87 MHz: 1.00 dB over
        kettle.sweep: 108.5 MHz: 0.50 dB over
        kettle.sweep: 1100 MHz: unknown, outside the limit line

    Unknown, and so can't pass: 0 products

    Pass: 1 product
      Lamp L5 (as before)

    Bands through cable:C17:
      kettle.sweep, low: replaced
      kettle.sweep, high: replaced
      lamp.sweep, low: replaced

    Not read or copied:
      notes.txt
    """
  with_site(open_site, () => {
    expect run_command("replace oct {recall} --limit limit.txt --ambient 87.5-108 --out fm")
      == CommandResult { exit_code: 1, stdout: "{report}\n" }
    expect read_file("fm/report.txt") == "{report}\n"
  })
}

test "with a plan, margins leave ambient frequencies out, and are unknown if all are"
    with scenarios {
  report = """
    cable:C17: replaced OCT with NOV in 3 bands, in 2 of 2 sweeps
    Left out as ambient: 174 to 230 MHz, 87.5 to 108 MHz, 87 to 108.5 MHz, 1100 to 1100 MHz

    Over the limit: 0 products

    Unknown, and so can't pass: 1 product
      Lamp L5 (as before)
        lamp.sweep, Class B near: margin unknown (was unknown)
          95 to 180 MHz (3 points): unknown, all ambient

    Pass: 1 product
      Kettle K2 (as before)
        kettle.sweep, Class B near: margin 8.50 dB at 30 MHz (was 9.80)
        kettle.sweep, Class B far: margin 5.50 dB at 500 MHz (was 6.80)

    Bands through cable:C17:
      kettle.sweep, low: replaced
      kettle.sweep, high: replaced
      lamp.sweep, low: replaced

    Not read or copied:
      notes.txt
    """
  ranges = "--ambient 174-230 --ambient 87.5-108 --ambient 87-108.50 --ambient 1100-1100"
  with_site(open_site, () => {
    expect run_command("replace oct {recall} --plan plan.txt {ranges} --out wide")
      == CommandResult { exit_code: 1, stdout: "{report}\n" }
    expect run_command(
      "trace wide/kettle.sweep --limit limit.txt --ambient 87.5-108 --ambient 1100-1100"
    ) == printed(kettle_amid_broadcasts)
  })
}

test "ambient ranges never change the revised sweeps, though they change the exit code"
    with scenarios {
  limits = each("--limit limit.txt", "--plan plan.txt")
  (ranges, exit_code) = each(("87-108.5 --ambient 1100-1100", 0), ("0-2000", 1))
  with_site(open_site, () => {
    expect run_command("replace oct {recall} {limits} --out a").exit_code == 1
    expect run_command("replace oct {recall} {limits} --ambient {ranges} --out b").exit_code
      == exit_code
    for name in ["kettle.sweep", "lamp.sweep"] {
      expect read_file_bytes("b/{name}") == bytes_of("a/{name}")
    }
  })
}

test "an ambient frequency outside the replacement's range is still unknown, and can't pass"
    with scenarios {
  (limits, lines) = each(
    ("--limit limit.txt", "    kettle.sweep: "),
    ("--plan plan.txt", "far: margin 2.50 dB at 200 MHz (was 3.80)\n      "),
  )
  with_site(open_site, () => {
    write_file("new.cal", "calibration NOV cable:C17\n20 1.50\n1000 1.50\n")
    ran = run_command(
      "replace oct {recall} {limits} --ambient 87-108.5 --ambient 1100-1100 --out a"
    )
    expect ran.exit_code == 1
    expect ran.stdout.contains("can't pass: 1 product\n  Kettle K2 (passed before)\n")
    expect ran.stdout.contains("{lines}1100 MHz: unknown, not calibrated\n\nPass: 1 product\n")
  })
}

test "a mistaken ambient range names the option, and nothing is written" with scenarios {
  range = each("108-87.5", "88", "-1-5", "fm", "''", "")
  command = each("trace oct/lamp.sweep", "replace oct {recall} --out refused")
  with_site(open_site, () => {
    ran = run_command("{command} --limit limit.txt --ambient 1-2 --ambient {range}")
    expect ran.exit_code == 2 and ran.stdout == "" and ran.stderr.lines()[0].contains("--ambient")
    expect not exists("refused")
  })
}
