// One sweep and its ledger: `pack`, `show`, `apply` and `undo`.
import server/scenarios { CommandResult, read_file, read_file_bytes, run_command, write_file }
import ../main { Recipe, Site, exists, printed, recall, refused, with_site }
import ./sites { kettle, kettle_site }

test "a packed sweep has its readings and no corrections" with scenarios {
  expected = """
    Kettle K2, measured 2026-10-05
    band low: 3 points, 30 to 200 MHz
      antenna:BC1: not corrected
      cable:C17: not corrected
    MHz  stored dB  antenna:BC1  cable:C17
     30      20.00            -          -
    100      28.50            -          -
    200      25.00            -          -
    band high: 2 points, 200 to 300 MHz
      antenna:BC1: not corrected
      cable:C9: not corrected
    MHz  stored dB  antenna:BC1  cable:C9
    200      24.00            -         -
    300      30.00            -         -
    """
  with_site(kettle_site, () => {
    expect run_command("show kettle.raw --levels") == printed(expected)
  })
}

test "a file that can't be used is named, and none is overwritten" with scenarios {
  with_site(kettle_site, () => {
    write_file("bad.txt", "{kettle}\n400 loud")
    expect run_command("pack bad.txt --out x")
      == refused("bad.txt: line 10: expected a level in dB, with at most 2 decimal places")
    expect run_command("show x") == refused("x: no such file or folder")
    expect run_command("show kettle.txt") == refused("kettle.txt: it isn't a sweep file")
    expect not exists("x")
    expect run_command("pack kettle.txt --out kettle.txt")
      == refused("kettle.txt: it already exists")
    expect read_file("kettle.txt") == kettle
  })
}

test "pack refuses a band line that has no name, and doesn't lose its antenna" with scenarios {
  with_site(kettle_site, () => {
    write_file("unnamed.txt", kettle.replace("band low ", "band "))
    expect run_command("pack unnamed.txt --out x")
      == refused("unnamed.txt: line 3: expected the band's name, and then its cables and antennas")
    expect not exists("x")
  })
}

test "apply adds only what's missing, and says so" with scenarios {
  expected = """
    Kettle K2, measured 2026-10-05
    band low: 3 points, 30 to 200 MHz
      antenna:BC1: not corrected
      cable:C17: includes NOV, unknown at 1 point
    MHz  stored dB  antenna:BC1  cable:C17
     30      20.00            -    unknown
    100      30.50            -       2.00
    200      29.00            -       4.00
    band high: 2 points, 200 to 300 MHz
    """
  with_site(kettle_site, () => {
    write_file("c1.cal", "calibration X cable:C1\n30 1")
    expect run_command("apply kettle.raw new.cal new.cal c1.cal --out a") == printed(
      "cable:C17 NOV: added to 1 band\ncable:C17 NOV: already in 1 band\n"
        + "cable:C1 X: in no band's chain"
    )
    expect run_command("show a --levels").stdout.starts_with(expected)
    expect run_command("apply a new.cal --out b") == printed("cable:C17 NOV: already in 1 band")
    expect read_file_bytes("b") == read_file_bytes("a")
  })
}

test "apply won't put one calibration on top of another" with scenarios {
  with_site(kettle_site, () => {
    expect run_command("apply oct/kettle.sweep new.cal --out a") == refused(
      "can't apply new.cal to band low: it already includes another calibration of that equipment"
    )
    expect not exists("a")
  })
}

test "undo restores the earlier levels, and leaves a note in the ledger" with scenarios {
  with_site(kettle_site, () => {
    _ = run_command("apply kettle.raw new.cal --out a")
    expect run_command("undo a cable:C17 --out b") == printed("cable:C17: undone in 1 band")
    earlier = run_command("show kettle.raw --levels").stdout
    expect run_command("show b --levels").stdout
      == earlier.replace("C17: not corrected", "C17: not corrected (undone: NOV)")
    expect run_command("undo b cable:C17 --out c")
      == refused("no band includes a correction for cable:C17")
  })
}

test "undo writes nothing if any band refuses it" with scenarios {
  with_site(kettle_site, () => {
    write_file("loud.txt", "{kettle}\nband loud cable:C17 antenna:BC1\n30 21474836.47")
    write_file("gain.cal", "calibration GAIN cable:C17\n30 -10")
    _ = run_command("pack loud.txt --out a")
    expect run_command("apply a gain.cal bc1.cal --out b").exit_code == 0
    expect run_command("undo b cable:C17 --out c")
      == refused("band loud: a level would be too large to store")
    expect not exists("c")
  })
}

// The antenna's calibration and the replacement both slope, and the kettle is given one calibration
// twice and one that it has no use for.
const sloping_site = Site {
  files: [
    ("kettle.txt", kettle),
    ("bc1.cal", "calibration AF antenna:BC1\n30 10.00\n300 12.70\n"),
    ("c9.cal", "calibration JAN cable:C9\n30 1.00\n300 1.00\n"),
    ("old.cal", "calibration OCT cable:C17\n30 0.50\n300 0.50\n"),
    ("new.cal", "calibration NOV cable:C17\n50 1.00\n250 2.50\n"),
    ("spare.cal", "calibration MAY cable:C1\n30 1.00\n300 1.00\n"),
    ("limit.txt", "30 40.00\n230 40.00\n230 47.00\n1000 47.00\n"),
    ("oct/notes.txt", "October.\n"),
  ],
  sweeps: [
    Recipe {
      name: "kettle",
      calibrations: "bc1.cal c9.cal old.cal old.cal spare.cal",
      summary: """
        antenna:BC1 AF: added to 2 bands
        cable:C9 JAN: added to 1 band
        cable:C17 OCT: added to 1 band
        cable:C17 OCT: already in 1 band
        cable:C1 MAY: in no band's chain
        """,
    },
  ],
}

test "the ledger follows a sweep through a recall of its own day, and then an undo" with scenarios {
  report = """
    cable:C17: replaced OCT with NOV in 1 band, in 1 of 1 sweep

    Over the limit: 1 product
      Kettle K2 (passed before)
        kettle.sweep: 100 MHz: 0.58 dB over
        kettle.sweep: 30 MHz: unknown, not calibrated

    Unknown, and so can't pass: 0 products

    Pass: 0 products

    Bands through cable:C17:
      kettle.sweep, low: replaced

    Not read or copied:
      notes.txt
    """
  revised = """
    Kettle K2, measured 2026-10-05
    band low: 3 points, 30 to 200 MHz
      antenna:BC1: includes AF
      cable:C17: includes NOV, unknown at 1 point (undone: OCT)
    MHz  stored dB  antenna:BC1  cable:C17
     30      30.00        10.00    unknown
    100      40.58        10.70       1.38
    200      38.83        11.70       2.13
    band high: 2 points, 200 to 300 MHz
      antenna:BC1: includes AF
      cable:C9: includes JAN
    MHz  stored dB  antenna:BC1  cable:C9
    200      36.70        11.70      1.00
    300      43.70        12.70      1.00
    """
  undone = """
    Kettle K2, measured 2026-10-05
    band low: 3 points, 30 to 200 MHz
      antenna:BC1: includes AF
      cable:C17: not corrected (undone: OCT, NOV)
    MHz  stored dB  antenna:BC1  cable:C17
     30      30.00        10.00          -
    100      39.20        10.70          -
    200      36.70        11.70          -
    band high: 2 points, 200 to 300 MHz
      antenna:BC1: includes AF
      cable:C9: includes JAN
    MHz  stored dB  antenna:BC1  cable:C9
    200      36.70        11.70      1.00
    300      43.70        12.70      1.00
    """
  with_site(sloping_site, () => {
    expect run_command("apply oct/kettle.sweep new.cal --out twice.sweep") == refused(
      "can't apply new.cal to band low: it already includes another calibration of that equipment"
    )
    expect not exists("twice.sweep")

    command = "replace oct {recall} --limit limit.txt --out revised"
    expect run_command("{command} --from 2026-10-06") == refused(
      "no band measured on those dates includes calibration OCT of cable:C17, so nothing was written"
    )
    expect not exists("revised")

    expect run_command("{command} --from 2026-10-05 --through 2026-10-05")
      == CommandResult { exit_code: 1, stdout: "{report}\n" }
    expect run_command("show revised/kettle.sweep --levels") == printed(revised)
    expect run_command("undo revised/kettle.sweep cable:C17 --out undone.sweep")
      == printed("cable:C17: undone in 1 band")
    expect run_command("show undone.sweep --levels") == printed(undone)
  })
}
