// These tests run the real main on a simulated machine.
import server/scenarios {
  CommandResult, check_all_or_nothing, check_concurrent, read_file, read_file_bytes, run_command,
  write_file,
}

const kettle = """
  product Kettle K2
  date 2026-10-05
  band low antenna:BC1 cable:C17
  30 20
  100 28.5
  200 25
  band high antenna:BC1 cable:C9
  200 24
  300 30
  """

// Runs a test's commands on a machine that has the kettle's readings as text, as raw.sweep, and
// with October's corrections as in/kettle.sweep.
fn with_tool(scene: fn()) {
  files: List<(Str, [u8])> = [
    ("kettle.txt", kettle),
    ("bc1.cal", "calibration AF antenna:BC1\n30 10\n300 10"),
    ("c9.cal", "calibration JAN cable:C9\n30 1\n300 1"),
    ("oct.cal", "calibration OCT cable:C17\n30 0.5\n300 0.5"),
    ("nov.cal", "calibration NOV cable:C17\n50 1\n250 5"),
    ("limit.txt", "30 40\n230 40\n230 47\n1000 47"),
    ("in/notes.txt", ""),
  ]
  scenarios.run(main, autostart: false, files: files, () => {
    expect run_command("pack kettle.txt --out raw.sweep") == CommandResult {}
    expect run_command("apply raw.sweep bc1.cal c9.cal oct.cal --out in/kettle.sweep").exit_code
      == 0
    scene()
  })
}

fn printed(lines: Str) -> CommandResult { CommandResult { stdout: "{lines}\n" } }

fn refused(message: Str) -> CommandResult {
  CommandResult { exit_code: 2, stderr: "sweeps: {message}\n" }
}

test "a packed sweep has its readings and no corrections" with scenarios {
  expected = """
    Kettle K2, measured 2026-10-05
    band low: 3 points, 30 to 200 MHz
      antenna:BC1: not corrected
      cable:C17: not corrected
    MHz  stored dB  antenna:BC1  cable:C17
     30      20.00            -          -
    100      28.50            -          -
    200      25.00            -          -
    band high: 2 points, 200 to 300 MHz
      antenna:BC1: not corrected
      cable:C9: not corrected
    MHz  stored dB  antenna:BC1  cable:C9
    200      24.00            -         -
    300      30.00            -         -
    """
  with_tool(() => {
    expect run_command("show raw.sweep --levels") == printed(expected)
  })
}

test "a file that can't be used is named, and none is overwritten" with scenarios {
  with_tool(() => {
    write_file("bad.txt", "{kettle}\n400 loud")
    expect run_command("pack bad.txt --out x")
      == refused("bad.txt: line 10: expected a level in dB, with at most 2 decimal places")
    expect run_command("show x") == refused("x: no such file or folder")
    expect run_command("show kettle.txt") == refused("kettle.txt: it isn't a sweep file")
    expect run_command("pack kettle.txt --out kettle.txt")
      == refused("kettle.txt: it already exists")
    expect read_file("kettle.txt") == kettle
  })
}

test "apply adds only what's missing, and says so" with scenarios {
  expected = """
    Kettle K2, measured 2026-10-05
    band low: 3 points, 30 to 200 MHz
      antenna:BC1: not corrected
      cable:C17: includes NOV, unknown at 1 point
    MHz  stored dB  antenna:BC1  cable:C17
     30      20.00            -    unknown
    100      30.50            -       2.00
    200      29.00            -       4.00
    band high: 2 points, 200 to 300 MHz
    """
  with_tool(() => {
    write_file("c1.cal", "calibration X cable:C1\n30 1")
    expect run_command("apply raw.sweep nov.cal nov.cal c1.cal --out a") == printed(
      "cable:C17 NOV: added to 1 band\ncable:C17 NOV: already in 1 band\n"
        + "cable:C1 X: in no band's chain"
    )
    expect run_command("show a --levels").stdout.starts_with(expected)
    expect run_command("apply a nov.cal --out b") == printed("cable:C17 NOV: already in 1 band")
    expect read_file_bytes("b") == read_file_bytes("a")
  })
}

test "apply won't put one calibration on top of another" with scenarios {
  with_tool(() => {
    expect run_command("apply in/kettle.sweep nov.cal --out a") == refused(
      "can't apply nov.cal to band low: it already includes another calibration of that equipment"
    )
    expect read_file_bytes("a") is none
  })
}

test "undo restores the earlier levels, and leaves a note in the ledger" with scenarios {
  with_tool(() => {
    _ = run_command("apply raw.sweep nov.cal --out a")
    expect run_command("undo a cable:C17 --out b") == printed("cable:C17: undone in 1 band")
    earlier = run_command("show raw.sweep --levels").stdout
    expect run_command("show b --levels").stdout
      == earlier.replace("C17: not corrected", "C17: not corrected (undone: NOV)")
    expect run_command("undo b cable:C17 --out c")
      == refused("no band includes a correction for cable:C17")
  })
}

test "trace joins the bands and judges each frequency" with scenarios {
  expected = """
    mhz,level_db,limit_db,result
    30,unknown,40.00,unknown
    100,40.50,40.00,over
    200,39.00,40.00,pass
    300,41.00,47.00,pass
    """
  with_tool(() => {
    _ = run_command("apply raw.sweep bc1.cal c9.cal nov.cal --out a")
    expect run_command("trace a --limit limit.txt") == printed(expected)

    _ = run_command("undo a cable:C17 --out b")
    write_file("short.txt", "30 40\n250 40")
    expect run_command("trace b --limit short.txt").stdout
      .ends_with("200,unknown (at least 35.00),40.00,unknown\n300,41.00,none,unknown\n")
  })
}

const recall = "--equipment cable:C17 --faulty OCT --replacement nov.cal --limit limit.txt"

// Adds a lamp that was measured through cable C9 alone.
fn add_lamp() {
  write_file("lamp.txt", "product Lamp\ndate 2026-10-09\nband all cable:C9\n30 39")
  _ = run_command("pack lamp.txt --out lamp.raw")
  write_file("in/week 2/notes.txt", "")
  expect run_command("apply lamp.raw c9.cal --out 'in/week 2/LAMP.SWEEP'").exit_code == 0
}

test "replace writes revised files, and lists the product that now crosses the limit"
    with scenarios {
  expected = """
    cable:C17: replaced OCT with NOV in 1 band, in 1 of 2 sweeps

    Over the limit: 1 product
      Kettle K2 (passed before)
        kettle.sweep: 100 MHz: 0.50 dB over
        kettle.sweep: 30 MHz: unknown, not calibrated

    Unknown, and so can't pass: 0 products

    Pass: 1 product
      Lamp (as before)

    Bands through cable:C17:
      kettle.sweep, low: replaced

    Not read or copied:
      notes.txt
      week 2/notes.txt
    """
  with_tool(() => {
    add_lamp()
    original = read_file_bytes("in/kettle.sweep")
    expect run_command("replace in {recall} --out new")
      == CommandResult { exit_code: 1, stdout: "{expected}\n" }
    expect read_file("new/report.txt") == "{expected}\n"
    expect read_file_bytes("in/kettle.sweep") == original
    expect read_file_bytes("new/week 2/LAMP.SWEEP") == read_file_bytes("in/week 2/LAMP.SWEEP")

    // The levels are just what they'd be if the right calibration had been applied at first.
    _ = run_command("apply raw.sweep bc1.cal c9.cal nov.cal --out direct")
    expect run_command("show new/kettle.sweep --levels").stdout.replace(" (undone: OCT)", "")
      == run_command("show direct --levels").stdout

    expect run_command("replace new {recall} --out again")
      == refused("no band includes calibration OCT of cable:C17, so nothing was written")
  })
}

test "replace exits with 1 for an unknown product, and with 0 only if all pass" with scenarios {
  with_tool(() => {
    write_file("limit.txt", "30 99\n300 99")
    expect run_command("replace in {recall} --out a").exit_code == 1
    write_file("nov.cal", "calibration NOV cable:C17\n30 1\n200 5")
    expect run_command("replace in {recall} --out b").exit_code == 0
  })
}

test "replace refuses a request that looks like a slip, and writes nothing" with scenarios {
  with_tool(() => {
    expect run_command("replace in {recall.replace("nov.cal", "c9.cal")} --out new")
      == refused("the replacement is for cable:C9, not cable:C17")
    expect run_command("replace in {recall.replace("nov.cal", "oct.cal")} --out new")
      == refused("the replacement needs another name than OCT")
    expect run_command("replace in {recall.replace("OCT", "0CT")} --out new")
      == refused("no band includes calibration 0CT of cable:C17, so nothing was written")
    expect run_command(
      "replace in {recall} --out new {each("--from 2026-10-06", "--through 2026-10-04")}"
    )
      == refused(
        "no band measured on those dates includes calibration OCT of cable:C17, so nothing was written"
      )
    expect run_command("replace in {recall} --out in/new")
      == refused("in/new: the revised sweeps can't go inside the folder that's read")
    expect run_command("replace in {recall} --out raw.sweep")
      == refused("raw.sweep: it already exists")

    write_file("in/zebra.sweep", (read_file_bytes("raw.sweep") else panic("it was packed"))[..40])
    expect run_command("replace in {recall} --out new")
      == refused("in/zebra.sweep: it's damaged or cut short")
    expect run_command("show new") == refused("new: no such file or folder")
  })
}

test "replace stops at a band that has other amounts under the replacement's name" with scenarios {
  with_tool(() => {
    write_file("draft.cal", "calibration NOV cable:C17\n30 1\n300 1")
    expect run_command("apply raw.sweep draft.cal --out in/later.sweep").exit_code == 0
    expect run_command("replace in {recall} --out new") == refused(
      "in/later.sweep: band low: it already includes a calibration of that name, with other amounts"
    )
    expect run_command("show new") == refused("new: no such file or folder")
  })
}

// Every command that writes. With the tables below, `replace` finds that all pass, and exits
// with 0.
table Writer | arguments: Str {
  pack       | "pack kettle.txt --out new"
  apply      | "apply raw.sweep nov.cal --out new"
  undo       | "undo in/kettle.sweep cable:C17 --out new"
  replace    | "replace in {recall} --out new"
}

fn with_passing_products(scene: fn()) {
  with_tool(() => {
    add_lamp()
    write_file("nov.cal", "calibration NOV cable:C17\n30 0\n300 1")
    scene()
  })
}

const written: List<Text> = [
  "show new --levels",
  "show new/kettle.sweep --levels",
  "show 'new/week 2/LAMP.SWEEP' --levels",
  "show in/kettle.sweep --levels",
]

test "whatever fails, all of the output is written or none of it" with scenarios {
  set_time_limit(120s)
  writer = each(Writer.all)
  with_passing_products(() => check_all_or_nothing(writer.arguments, reads: written))
}

test "two runs with the same output act as if one ran after the other" with scenarios {
  first = each(Writer.all)
  second = each(Writer.all)
  with_passing_products(() => check_concurrent(first.arguments, second.arguments, reads: written))
}

// ## A model
// It works from the receiver's readings and the right tables, and so never undoes or joins
// anything. Frequencies are whole MHz, and levels are hundredths of a dB. There are few, so that
// they often meet.
type Mhz = Int where 1 <= it <= 6
type Small = Int where -9 <= it <= 9
type Rows = Map<Mhz, Small> where it.size > 0
type Cable = faulty | other | uncorrected
type Product = kettle | lamp

data ModelBand { cable: Cable, readings: Rows }
data ModelSweep { product: Product, first: ModelBand, second: ModelBand }
type ModelSweeps = List<ModelSweep> where 1 <= it.size <= 3

const other_loss = 2
const model_limit = 8

// Tries every amount, and keeps the nearest to the line, or the higher of two.
fn model_amount(table: Rows, mhz: Int) -> Int? {
  low = try table.keys().filter(key => key <= mhz).max()
  high = try table.keys().filter(key => key >= mhz).min()
  if low == high { return table[low] }
  exact = table[low] * (high - mhz) + table[high] * (mhz - low)
  var best = -9
  for amount in -9..=9 {
    if (amount * (high - low) - exact).abs() <= (best * (high - low) - exact).abs() {
      best = amount
    }
  }

  best
}

// Returns what each band says of one frequency, where none is unknown.
fn model_levels(sweep: ModelSweep, table: Rows, mhz: Mhz) -> List<Int?> {
  var levels = List<Int?>()
  for band in [sweep.first, sweep.second] {
    reading = band.readings.get(mhz) else continue
    levels.push(match band.cable {
      :faulty => model_amount(table, mhz).map(amount => reading + amount)
      :other => reading + other_loss
      :uncorrected => none
    })
  }

  levels
}

fn model_trace(sweep: ModelSweep, table: Rows) -> Text {
  var text = "mhz,level_db,limit_db,result\n"
  for mhz in 1..=6 {
    levels = model_levels(sweep, table, mhz)
    if levels.is_empty() { continue }
    highest = levels.filter_map(level => level).max()
    is_unknown = levels.any(level => level is none)
    shown = match highest {
      none => "unknown"
      some(level) if is_unknown => "unknown (at least {db(level)})"
      some(level) => db(level)
    }

    verdict = if highest is some(level) and level > model_limit {
      "over"
    } else if is_unknown {
      "unknown"
    } else {
      "pass"
    }

    text.add("{mhz},{shown},{db(model_limit)},{verdict}\n")
  }

  text
}

fn db(hundredths: Int) -> Text { (F64(hundredths) / 100.0).to_fixed(2) }

fn rows_text(rows: Rows) -> Text {
  rows.keys().sorted().map(mhz => "{mhz} {db(rows[mhz])}\n").join("")
}

fn band_text(band: ModelBand) -> Text {
  "band b cable:{band.cable.name}\n{rows_text(band.readings)}"
}

// Returns the heading of the report's section that lists the product.
fn section_of(report: Str, product: Product) -> Text? {
  section = try report.split_text("\n\n").first_where(part => part.contains("\n  {product.name} ("))
  copy section.cut(':').0
}

test "replace agrees with correcting the readings rightly in the first place" (
  rest: ModelSweeps,
  readings: Rows,
  wrong: Rows,
  right: Rows,
) with scenarios {
  // There's always one band to replace.
  var all: List<ModelSweep> = copy rest
  all[0].first = ModelBand { cable: :faulty, readings }

  scenarios.run(main, autostart: false, files: [("in/notes.txt", "")], () => {
    write_file("wrong", "calibration OCT cable:faulty\n{rows_text(wrong)}")
    write_file("right", "calibration NOV cable:faulty\n{rows_text(right)}")
    write_file("other", "calibration OCT cable:other\n1 {db(other_loss)}\n6 {db(other_loss)}")
    write_file("limit", "1 {db(model_limit)}\n6 {db(model_limit)}")
    for i, sweep in all {
      heading = "product {sweep.product.name}\ndate 2026-10-05\n"
      write_file("readings", heading + band_text(sweep.first) + band_text(sweep.second))
      expect run_command("pack readings --out raw{i}").exit_code == 0
      expect run_command("apply raw{i} wrong other --out in/{i}.sweep").exit_code == 0
    }

    ran = run_command(
      "replace in --equipment cable:faulty --faulty OCT --replacement right --limit limit --out new"
    )
    for i, sweep in all {
      expect run_command("trace new/{i}.sweep --limit limit").stdout == model_trace(sweep, right)
    }

    var exit_code: u8 = 0
    for product in Product.all {
      rows = all
        .filter(sweep => sweep.product == product)
        .map(sweep => model_trace(sweep, right))
        .join("")
      expected: Text? = if rows.is_empty() {
        none
      } else if rows.contains(",over\n") {
        "Over the limit"
      } else if rows.contains(",unknown\n") {
        "Unknown, and so can't pass"
      } else {
        "Pass"
      }

      expect section_of(ran.stdout, product) == expected
      if expected is some(section) and section != "Pass" { exit_code = 1 }
    }

    expect ran.exit_code == exit_code
  })
}
