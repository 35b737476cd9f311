// Judging by one limit line, on either scale.
import server/scenarios { CommandResult, run_command, write_file }
import ../main { exists, printed, recall, refused, with_site }
import ./sites { fan_passes, kettle_site, mains_site }

test "trace joins the bands and judges each frequency" with scenarios {
  expected = """
    mhz,level_db,limit_db,result
    30,unknown,40.00,unknown
    100,40.50,40.00,over
    200,39.00,40.00,pass
    300,41.00,47.00,pass
    """
  with_site(kettle_site, () => {
    _ = run_command("apply kettle.raw bc1.cal c9.cal new.cal --out a")
    expect run_command("trace a --limit limit.txt") == printed(expected)

    _ = run_command("undo a cable:C17 --out b")
    write_file("short.txt", "30 40\n250 40")
    expect run_command("trace b --limit short.txt").stdout
      .ends_with("200,unknown (at least 35.00),40.00,unknown\n300,41.00,none,unknown\n")
  })
}

test "a product that passes a straight slope can be over it on a log scale" with scenarios {
  report = """
    cable:C17: replaced OCT with NOV in 1 band, in 1 of 1 sweep

    Over the limit: 1 product
      Fan F1 (passed before)
        fan.sweep: 0.28 MHz: 1.19 dB over

    Unknown, and so can't pass: 0 products

    Pass: 0 products

    Bands through cable:C17:
      fan.sweep, mains: replaced

    Not read or copied:
      notes.txt
    """
  table = """
    mhz,level_db,limit_db,result
    0.15,66.00,66.00,pass
    0.28,62.00,60.81,over
    0.3,60.24,60.24,pass
    0.5,51.50,56.00,pass
    5,56.00,56.00,pass
    50,50.00,50.00,pass
    """
  with_site(mains_site, () => {
    expect run_command("replace oct {recall} --limit straight.txt --out by-straight")
      == printed(fan_passes)
    expect run_command("replace oct {recall} --limit log.txt --out by-log")
      == CommandResult { exit_code: 1, stdout: "{report}\n" }
    expect run_command("trace by-log/fan.sweep --limit log.txt") == printed(table)
  })
}

test "the earlier result is judged on the log scale too" with scenarios {
  with_site(mains_site, () => {
    // At 0.28 MHz the fan measured 60.70. This gives 59.77, or 61.54 if it's straight.
    write_file("log.txt", "scale log\n0.15 66\n0.5 54\n5 60\n500 60")
    expect run_command("replace oct {recall} --limit log.txt --out new").stdout
      .contains("Over the limit: 1 product\n  Fan F1 (as before)\n")
  })
}

test "a mistake about the scale names the file and the line, and nothing is written"
    with scenarios {
  (text, mistake) = each(
    ("scale log\n0 66\n0.5 56\n", "a log scale can't have a row at 0 MHz"),
    ("\nscale decades\n1 66\n", "expected scale log or scale linear"),
    ("scale log\nscale log\n1 66\n", "expected at most one scale line, before the first row"),
    ("1 66\nscale log\n", "expected at most one scale line, before the first row"),
  )

  with_site(kettle_site, () => {
    write_file("limit.txt", text)
    expect run_command(
      each(
        "trace oct/kettle.sweep --limit limit.txt",
        "replace oct {recall} --limit limit.txt --out new",
      )
    ) == refused("limit.txt: line 2: {mistake}")
    expect not exists("new")
  })
}
