// These tests run the real main on a simulated machine.
import unix { FileControl }
import server/scenarios {
  CommandResult, main_host, read_file, read_file_bytes, run_command, write_file,
}
import ./end_to_end/sites { add_lamp, fan_passes, kettle, kettle_site, mains_site }

// What's on the machine when a test begins.
pub data Site { files: List<(Text, Text)>, sweeps: List<Recipe> }

// Makes oct/NAME.sweep from the readings in NAME.txt. `summary` is what `apply` should print.
pub data Recipe { name: Text, calibrations: Text = "old.cal", summary: Text }

pub fn with_site(site: Site, scene: fn()) {
  files: List<(Str, [u8])> = site.files.map(file => (file.0[..], file.1.bytes))
  scenarios.run(main, autostart: false, files: files, () => {
    for recipe in site.sweeps {
      expect make_sweep(recipe.name, recipe.calibrations, "oct/{recipe.name}.sweep")
        == printed(recipe.summary)
    }

    scene()
  })
}

// Packs NAME.txt as NAME.raw, and returns the result of applying the calibrations to that.
pub fn make_sweep(name: Str, calibrations: Str, out: Str) -> CommandResult {
  expect run_command("pack {name}.txt --out {name}.raw") == CommandResult {}
  run_command("apply {name}.raw {calibrations} --out '{out}'")
}

// The options that replace a site's old.cal with its new.cal.
pub const recall = "--equipment cable:C17 --faulty OCT --replacement new.cal"

pub fn printed(lines: Str) -> CommandResult { CommandResult { stdout: "{lines}\n" } }

pub fn refused(message: Str) -> CommandResult {
  CommandResult { exit_code: 2, stderr: "sweeps: {message}\n" }
}

// The bytes of a file that has to be there.
pub fn bytes_of(path: Str) -> List<u8> { read_file_bytes(path) else panic("a file is missing") }

// Whether the machine has a file or a folder of this name, even an empty one.
pub fn exists(path: Path) -> Bool {
  main_host().edit_disk(disk => {
    with Fs, Disk, FileInfo, FileControl = edit disk { io.exists(path) }
  })
}

test "a packed sweep has its readings and no corrections" with scenarios {
  expected = """
    Kettle K2, measured 2026-10-05
    band low: 3 points, 30 to 200 MHz
      antenna:BC1: not corrected
      cable:C17: not corrected
    MHz  stored dB  antenna:BC1  cable:C17
     30      20.00            -          -
    100      28.50            -          -
    200      25.00            -          -
    band high: 2 points, 200 to 300 MHz
      antenna:BC1: not corrected
      cable:C9: not corrected
    MHz  stored dB  antenna:BC1  cable:C9
    200      24.00            -         -
    300      30.00            -         -
    """
  with_site(kettle_site, () => {
    expect run_command("show kettle.raw --levels") == printed(expected)
  })
}

test "a file that can't be used is named, and none is overwritten" with scenarios {
  with_site(kettle_site, () => {
    write_file("bad.txt", "{kettle}\n400 loud")
    expect run_command("pack bad.txt --out x")
      == refused("bad.txt: line 10: expected a level in dB, with at most 2 decimal places")
    expect run_command("show x") == refused("x: no such file or folder")
    expect run_command("show kettle.txt") == refused("kettle.txt: it isn't a sweep file")
    expect not exists("x")
    expect run_command("pack kettle.txt --out kettle.txt")
      == refused("kettle.txt: it already exists")
    expect read_file("kettle.txt") == kettle
  })
}

test "pack refuses a band line that has no name, and doesn't lose its antenna" with scenarios {
  with_site(kettle_site, () => {
    write_file("unnamed.txt", kettle.replace("band low ", "band "))
    expect run_command("pack unnamed.txt --out x")
      == refused("unnamed.txt: line 3: expected the band's name, and then its cables and antennas")
    expect not exists("x")
  })
}

test "apply adds only what's missing, and says so" with scenarios {
  expected = """
    Kettle K2, measured 2026-10-05
    band low: 3 points, 30 to 200 MHz
      antenna:BC1: not corrected
      cable:C17: includes NOV, unknown at 1 point
    MHz  stored dB  antenna:BC1  cable:C17
     30      20.00            -    unknown
    100      30.50            -       2.00
    200      29.00            -       4.00
    band high: 2 points, 200 to 300 MHz
    """
  with_site(kettle_site, () => {
    write_file("c1.cal", "calibration X cable:C1\n30 1")
    expect run_command("apply kettle.raw new.cal new.cal c1.cal --out a") == printed(
      "cable:C17 NOV: added to 1 band\ncable:C17 NOV: already in 1 band\n"
        + "cable:C1 X: in no band's chain"
    )
    expect run_command("show a --levels").stdout.starts_with(expected)
    expect run_command("apply a new.cal --out b") == printed("cable:C17 NOV: already in 1 band")
    expect read_file_bytes("b") == read_file_bytes("a")
  })
}

test "apply won't put one calibration on top of another" with scenarios {
  with_site(kettle_site, () => {
    expect run_command("apply oct/kettle.sweep new.cal --out a") == refused(
      "can't apply new.cal to band low: it already includes another calibration of that equipment"
    )
    expect not exists("a")
  })
}

test "undo restores the earlier levels, and leaves a note in the ledger" with scenarios {
  with_site(kettle_site, () => {
    _ = run_command("apply kettle.raw new.cal --out a")
    expect run_command("undo a cable:C17 --out b") == printed("cable:C17: undone in 1 band")
    earlier = run_command("show kettle.raw --levels").stdout
    expect run_command("show b --levels").stdout
      == earlier.replace("C17: not corrected", "C17: not corrected (undone: NOV)")
    expect run_command("undo b cable:C17 --out c")
      == refused("no band includes a correction for cable:C17")
  })
}

test "undo writes nothing if any band refuses it" with scenarios {
  with_site(kettle_site, () => {
    write_file("loud.txt", "{kettle}\nband loud cable:C17 antenna:BC1\n30 21474836.47")
    write_file("gain.cal", "calibration GAIN cable:C17\n30 -10")
    _ = run_command("pack loud.txt --out a")
    expect run_command("apply a gain.cal bc1.cal --out b").exit_code == 0
    expect run_command("undo b cable:C17 --out c")
      == refused("band loud: a level would be too large to store")
    expect not exists("c")
  })
}

test "trace joins the bands and judges each frequency" with scenarios {
  expected = """
    mhz,level_db,limit_db,result
    30,unknown,40.00,unknown
    100,40.50,40.00,over
    200,39.00,40.00,pass
    300,41.00,47.00,pass
    """
  with_site(kettle_site, () => {
    _ = run_command("apply kettle.raw bc1.cal c9.cal new.cal --out a")
    expect run_command("trace a --limit limit.txt") == printed(expected)

    _ = run_command("undo a cable:C17 --out b")
    write_file("short.txt", "30 40\n250 40")
    expect run_command("trace b --limit short.txt").stdout
      .ends_with("200,unknown (at least 35.00),40.00,unknown\n300,41.00,none,unknown\n")
  })
}

test "replace writes revised files, and lists the product that now crosses the limit"
    with scenarios {
  expected = """
    cable:C17: replaced OCT with NOV in 1 band, in 1 of 2 sweeps

    Over the limit: 1 product
      Kettle K2 (passed before)
        kettle.sweep: 100 MHz: 0.50 dB over
        kettle.sweep: 30 MHz: unknown, not calibrated

    Unknown, and so can't pass: 0 products

    Pass: 1 product
      Lamp (as before)

    Bands through cable:C17:
      kettle.sweep, low: replaced

    Not read or copied:
      notes.txt
      week 2/notes.txt
    """
  with_site(kettle_site, () => {
    add_lamp()
    original = read_file_bytes("oct/kettle.sweep")
    expect run_command("replace oct {recall} --limit limit.txt --out new")
      == CommandResult { exit_code: 1, stdout: "{expected}\n" }
    expect read_file("new/report.txt") == "{expected}\n"
    expect read_file_bytes("oct/kettle.sweep") == original
    expect read_file_bytes("new/week 2/LAMP.SWEEP") == read_file_bytes("oct/week 2/LAMP.SWEEP")

    // The levels are just what they'd be if the right calibration had been applied at first.
    _ = run_command("apply kettle.raw bc1.cal c9.cal new.cal --out direct")
    expect run_command("show new/kettle.sweep --levels").stdout.replace(" (undone: OCT)", "")
      == run_command("show direct --levels").stdout

    expect run_command("replace new {recall} --limit limit.txt --out again")
      == refused("no band includes calibration OCT of cable:C17, so nothing was written")
  })
}

test "replace exits with 1 for an unknown product, and with 0 only if all pass" with scenarios {
  with_site(kettle_site, () => {
    write_file("limit.txt", "30 99\n300 99")
    expect run_command("replace oct {recall} --limit limit.txt --out a").exit_code == 1
    write_file("new.cal", "calibration NOV cable:C17\n30 1\n200 5")
    expect run_command("replace oct {recall} --limit limit.txt --out b").exit_code == 0
  })
}

test "a product that passes a straight slope can be over it on a log scale" with scenarios {
  report = """
    cable:C17: replaced OCT with NOV in 1 band, in 1 of 1 sweep

    Over the limit: 1 product
      Fan F1 (passed before)
        fan.sweep: 0.28 MHz: 1.19 dB over

    Unknown, and so can't pass: 0 products

    Pass: 0 products

    Bands through cable:C17:
      fan.sweep, mains: replaced

    Not read or copied:
      notes.txt
    """
  table = """
    mhz,level_db,limit_db,result
    0.15,66.00,66.00,pass
    0.28,62.00,60.81,over
    0.3,60.24,60.24,pass
    0.5,51.50,56.00,pass
    5,56.00,56.00,pass
    50,50.00,50.00,pass
    """
  with_site(mains_site, () => {
    expect run_command("replace oct {recall} --limit straight.txt --out by-straight")
      == printed(fan_passes)
    expect run_command("replace oct {recall} --limit log.txt --out by-log")
      == CommandResult { exit_code: 1, stdout: "{report}\n" }
    expect run_command("trace by-log/fan.sweep --limit log.txt") == printed(table)
  })
}

test "the earlier result is judged on the log scale too" with scenarios {
  with_site(mains_site, () => {
    // At 0.28 MHz the fan measured 60.70. This gives 59.77, or 61.54 if it's straight.
    write_file("log.txt", "scale log\n0.15 66\n0.5 54\n5 60\n500 60")
    expect run_command("replace oct {recall} --limit log.txt --out new").stdout
      .contains("Over the limit: 1 product\n  Fan F1 (as before)\n")
  })
}

test "a mistake about the scale names the file and the line, and nothing is written"
    with scenarios {
  (text, mistake) = each(
    ("scale log\n0 66\n0.5 56\n", "a log scale can't have a row at 0 MHz"),
    ("\nscale decades\n1 66\n", "expected scale log or scale linear"),
    ("scale log\nscale log\n1 66\n", "expected at most one scale line, before the first row"),
    ("1 66\nscale log\n", "expected at most one scale line, before the first row"),
  )

  with_site(kettle_site, () => {
    write_file("limit.txt", text)
    expect run_command(
      each(
        "trace oct/kettle.sweep --limit limit.txt",
        "replace oct {recall} --limit limit.txt --out new",
      )
    ) == refused("limit.txt: line 2: {mistake}")
    expect not exists("new")
  })
}

test "replace refuses a request that looks like a slip, and writes nothing" with scenarios {
  with_site(kettle_site, () => {
    expect run_command(
      "replace oct {recall.replace("new.cal", "c9.cal")} --limit limit.txt --out new"
    ) == refused("the replacement is for cable:C9, not cable:C17")
    expect run_command(
      "replace oct {recall.replace("new.cal", "old.cal")} --limit limit.txt --out new"
    ) == refused("the replacement needs another name than OCT")
    expect run_command("replace oct {recall.replace("OCT", "0CT")} --limit limit.txt --out new")
      == refused("no band includes calibration 0CT of cable:C17, so nothing was written")
    dates = each("--from 2026-10-06", "--through 2026-10-04")
    expect run_command("replace oct {recall} --limit limit.txt --out new {dates}") == refused(
      "no band measured on those dates includes calibration OCT of cable:C17, so nothing was written"
    )
    expect run_command("replace oct {recall} --limit limit.txt --out oct/new")
      == refused("oct/new: the revised sweeps can't go inside the folder that's read")
    expect run_command("replace oct {recall} --limit limit.txt --out kettle.raw")
      == refused("kettle.raw: it already exists")

    write_file("oct/zebra.sweep", bytes_of("kettle.raw")[..40])
    expect run_command("replace oct {recall} --limit limit.txt --out new")
      == refused("oct/zebra.sweep: it's damaged or cut short")
    expect not exists("new")
  })
}

test "replace stops at a band that has other amounts under the replacement's name" with scenarios {
  with_site(kettle_site, () => {
    write_file("draft.cal", "calibration NOV cable:C17\n30 1\n300 1")
    expect run_command("apply kettle.raw draft.cal --out oct/later.sweep").exit_code == 0
    expect run_command("replace oct {recall} --limit limit.txt --out new") == refused(
      "oct/later.sweep: band low: it already includes a calibration of that name, with other amounts"
    )
    expect not exists("new")
  })
}
