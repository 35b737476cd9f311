// One sweep and its ledger: `pack`, `show`, `apply` and `undo`.
import server/scenarios { read_file, read_file_bytes, run_command, write_file }
import ../main { exists, printed, refused, with_site }
import ./sites { kettle, kettle_site }

test "a packed sweep has its readings and no corrections" with scenarios {
  expected = """
    Kettle K2, measured 2026-10-05
    band low: 3 points, 30 to 200 MHz
      antenna:BC1: not corrected
      cable:C17: not corrected
    MHz  stored dB  antenna:BC1  cable:C17
     30      20.00            -          -
    100      28.50            -          -
    200      25.00            -          -
    band high: 2 points, 200 to 300 MHz
      antenna:BC1: not corrected
      cable:C9: not corrected
    MHz  stored dB  antenna:BC1  cable:C9
    200      24.00            -         -
    300      30.00            -         -
    """
  with_site(kettle_site, () => {
    expect run_command("show kettle.raw --levels") == printed(expected)
  })
}

test "a file that can't be used is named, and none is overwritten" with scenarios {
  with_site(kettle_site, () => {
    write_file("bad.txt", "{kettle}\n400 loud")
    expect run_command("pack bad.txt --out x")
      == refused("bad.txt: line 10: expected a level in dB, with at most 2 decimal places")
    expect run_command("show x") == refused("x: no such file or folder")
    expect run_command("show kettle.txt") == refused("kettle.txt: it isn't a sweep file")
    expect not exists("x")
    expect run_command("pack kettle.txt --out kettle.txt")
      == refused("kettle.txt: it already exists")
    expect read_file("kettle.txt") == kettle
  })
}

test "pack refuses a band line that has no name, and doesn't lose its antenna" with scenarios {
  with_site(kettle_site, () => {
    write_file("unnamed.txt", kettle.replace("band low ", "band "))
    expect run_command("pack unnamed.txt --out x")
      == refused("unnamed.txt: line 3: expected the band's name, and then its cables and antennas")
    expect not exists("x")
  })
}

test "apply adds only what's missing, and says so" with scenarios {
  expected = """
    Kettle K2, measured 2026-10-05
    band low: 3 points, 30 to 200 MHz
      antenna:BC1: not corrected
      cable:C17: includes NOV, unknown at 1 point
    MHz  stored dB  antenna:BC1  cable:C17
     30      20.00            -    unknown
    100      30.50            -       2.00
    200      29.00            -       4.00
    band high: 2 points, 200 to 300 MHz
    """
  with_site(kettle_site, () => {
    write_file("c1.cal", "calibration X cable:C1\n30 1")
    expect run_command("apply kettle.raw new.cal new.cal c1.cal --out a") == printed(
      "cable:C17 NOV: added to 1 band\ncable:C17 NOV: already in 1 band\n"
        + "cable:C1 X: in no band's chain"
    )
    expect run_command("show a --levels").stdout.starts_with(expected)
    expect run_command("apply a new.cal --out b") == printed("cable:C17 NOV: already in 1 band")
    expect read_file_bytes("b") == read_file_bytes("a")
  })
}

test "apply won't put one calibration on top of another" with scenarios {
  with_site(kettle_site, () => {
    expect run_command("apply oct/kettle.sweep new.cal --out a") == refused(
      "can't apply new.cal to band low: it already includes another calibration of that equipment"
    )
    expect not exists("a")
  })
}

test "undo restores the earlier levels, and leaves a note in the ledger" with scenarios {
  with_site(kettle_site, () => {
    _ = run_command("apply kettle.raw new.cal --out a")
    expect run_command("undo a cable:C17 --out b") == printed("cable:C17: undone in 1 band")
    earlier = run_command("show kettle.raw --levels").stdout
    expect run_command("show b --levels").stdout
      == earlier.replace("C17: not corrected", "C17: not corrected (undone: NOV)")
    expect run_command("undo b cable:C17 --out c")
      == refused("no band includes a correction for cable:C17")
  })
}

test "undo writes nothing if any band refuses it" with scenarios {
  with_site(kettle_site, () => {
    write_file("loud.txt", "{kettle}\nband loud cable:C17 antenna:BC1\n30 21474836.47")
    write_file("gain.cal", "calibration GAIN cable:C17\n30 -10")
    _ = run_command("pack loud.txt --out a")
    expect run_command("apply a gain.cal bc1.cal --out b").exit_code == 0
    expect run_command("undo b cable:C17 --out c")
      == refused("band loud: a level would be too large to store")
    expect not exists("c")
  })
}
