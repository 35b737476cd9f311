// Corrections that escape a recall only by the case of their names.
import server/scenarios { CommandResult, read_file_bytes, run_command, write_file }
import ../main { make_sweep, printed, recall, refused, with_site }
import ./sites { loud_fan_site }

// Adds oct/lamp.sweep, which was packed and corrected as cable:c17.
fn add_miscased_lamp() {
  write_file("lamp.txt", "product Lamp L5\ndate 2026-10-06\nband all cable:c17\n50 39.50\n")
  write_file("small.cal", "calibration OCT cable:c17\n0.15 0.00\n300 0.00\n")
  expect make_sweep("lamp", "small.cal", "oct/lamp.sweep")
    == printed("cable:c17 OCT: added to 1 band")
}

test "a correction that escapes the recall by its case is listed, and replace exits with 1"
    with scenarios {
  report = """
    cable:C17: replaced OCT with NOV in 2 bands, in 1 of 2 sweeps

    Not replaced, but differs only in case:
      lamp.sweep, all: cable:c17 OCT

    Named in the plan, but not measured:
      Class B average: Avg avg-nuetral
      Class A field: #1

    Over the limit: 0 products

    Unknown, and so can't pass: 0 products

    Pass: 2 products
      Fan F1 (as before)
        fan.sweep, Class B peak: margin 5.00 dB at 1 MHz (was 6.00)
      Lamp L5 (as before)
        lamp.sweep, Class A field: margin 0.50 dB at 50 MHz (was 0.50)

    Bands through cable:C17:
      fan.sweep, qp: replaced
      fan.sweep, avg: replaced

    Not read or copied:
      notes.txt
    """
  with_site(loud_fan_site, () => {
    add_miscased_lamp()
    expect run_command("replace oct {recall} --plan plan.txt --out both")
      == CommandResult { exit_code: 1, stdout: "{report}\n" }
    expect read_file_bytes("both/lamp.sweep") == read_file_bytes("oct/lamp.sweep")
  })
}

test "replace still refuses if every correction differs in case" with scenarios {
  with_site(loud_fan_site, () => {
    add_miscased_lamp()
    expect run_command("replace oct {recall.replace("OCT", "Oct")} --plan plan.txt --out new")
      == refused("no band includes calibration Oct of cable:C17, so nothing was written")
  })
}
