// Replacing a calibration, and the requests that `replace` refuses.
import server/scenarios { CommandResult, read_file, read_file_bytes, run_command, write_file }
import ../main { bytes_of, exists, recall, refused, with_site }
import ./sites { add_lamp, kettle_site }

test "replace writes revised files, and lists the product that now crosses the limit"
    with scenarios {
  expected = """
    cable:C17: replaced OCT with NOV in 1 band, in 1 of 2 sweeps

    Over the limit: 1 product
      Kettle K2 (passed before)
        kettle.sweep: 100 MHz: 0.50 dB over
        kettle.sweep: 30 MHz: unknown, not calibrated

    Unknown, and so can't pass: 0 products

    Pass: 1 product
      Lamp (as before)

    Bands through cable:C17:
      kettle.sweep, low: replaced

    Not read or copied:
      notes.txt
      week 2/notes.txt
    """
  with_site(kettle_site, () => {
    add_lamp()
    original = read_file_bytes("oct/kettle.sweep")
    expect run_command("replace oct {recall} --limit limit.txt --out new")
      == CommandResult { exit_code: 1, stdout: "{expected}\n" }
    expect read_file("new/report.txt") == "{expected}\n"
    expect read_file_bytes("oct/kettle.sweep") == original
    expect read_file_bytes("new/week 2/LAMP.SWEEP") == read_file_bytes("oct/week 2/LAMP.SWEEP")

    // The levels are just what they'd be if the right calibration had been applied at first.
    _ = run_command("apply kettle.raw bc1.cal c9.cal new.cal --out direct")
    expect run_command("show new/kettle.sweep --levels").stdout.replace(" (undone: OCT)", "")
      == run_command("show direct --levels").stdout

    expect run_command("replace new {recall} --limit limit.txt --out again")
      == refused("no band includes calibration OCT of cable:C17, so nothing was written")
  })
}

test "replace exits with 1 for an unknown product, and with 0 only if all pass" with scenarios {
  with_site(kettle_site, () => {
    write_file("limit.txt", "30 99\n300 99")
    expect run_command("replace oct {recall} --limit limit.txt --out a").exit_code == 1
    write_file("new.cal", "calibration NOV cable:C17\n30 1\n200 5")
    expect run_command("replace oct {recall} --limit limit.txt --out b").exit_code == 0
  })
}

test "replace refuses a request that looks like a slip, and writes nothing" with scenarios {
  with_site(kettle_site, () => {
    expect run_command(
      "replace oct {recall.replace("new.cal", "c9.cal")} --limit limit.txt --out new"
    ) == refused("the replacement is for cable:C9, not cable:C17")
    expect run_command(
      "replace oct {recall.replace("new.cal", "old.cal")} --limit limit.txt --out new"
    ) == refused("the replacement needs another name than OCT")
    expect run_command("replace oct {recall.replace("OCT", "0CT")} --limit limit.txt --out new")
      == refused("no band includes calibration 0CT of cable:C17, so nothing was written")
    dates = each("--from 2026-10-06", "--through 2026-10-04")
    expect run_command("replace oct {recall} --limit limit.txt --out new {dates}") == refused(
      "no band measured on those dates includes calibration OCT of cable:C17, so nothing was written"
    )
    expect run_command("replace oct {recall} --limit limit.txt --out oct/new")
      == refused("oct/new: the revised sweeps can't go inside the folder that's read")
    expect run_command("replace oct {recall} --limit limit.txt --out kettle.raw")
      == refused("kettle.raw: it already exists")

    write_file("oct/zebra.sweep", bytes_of("kettle.raw")[..40])
    expect run_command("replace oct {recall} --limit limit.txt --out new")
      == refused("oct/zebra.sweep: it's damaged or cut short")
    expect not exists("new")
  })
}

test "replace stops at a band that has other amounts under the replacement's name" with scenarios {
  with_site(kettle_site, () => {
    write_file("draft.cal", "calibration NOV cable:C17\n30 1\n300 1")
    expect run_command("apply kettle.raw draft.cal --out oct/later.sweep").exit_code == 0
    expect run_command("replace oct {recall} --limit limit.txt --out new") == refused(
      "oct/later.sweep: band low: it already includes a calibration of that name, with other amounts"
    )
    expect not exists("new")
  })
}
