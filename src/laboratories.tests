// Draws laboratories that look like real ones, where most equipment is corrected and most tables
// cover every frequency. In arbitrary ones nearly every product is unknown, which hides mistakes.
import random { Rng }
import ./model {
  Band, BandName, Clause, Day, Ends, Gear, Issue, Laboratory, Limit, Mhz, Plan, Product, Rows, Run,
  Scale, Small, Standard, Sweep, Tables,
}

// How many seeds the comparison with the model tries.
pub const seeds = 150

// In a typical laboratory, no two names differ only in case.
const usual_gear: List<Gear> = [:cable, :patch_cable, :antenna]
const usual_issues: List<Issue> = [:oct, :nov, :dec]

pub fn typical(seed: Int) -> Laboratory {
  var rng = random.new(seed)
  tables = draw_tables(edit rng, seed)
  sweeps = List.filled_by(2 + rng.below(2), _ => draw_sweep(edit rng))

  var now = copy sweeps, runs = List<Run>()
  for _ in 0..3 {
    run = draw_run(edit rng, now)
    now = now.map(sweep => run.revised(sweep))
    runs.push(run)
  }

  Laboratory { tables, sweeps, runs }
}

// A typical laboratory whose runs have plans, and whose bands may share a name.
pub fn planned(seed: Int) -> Laboratory {
  var rng = random.new(seeds + seed), laboratory = typical(seed)
  for edit sweep in laboratory.sweeps {
    for edit band in sweep.bands { band.name = pick(edit rng, BandName.all) }
  }

  for edit run in laboratory.runs { run.plan = draw_plan(edit rng) }
  laboratory
}

// A typical laboratory whose runs have ambient ranges. For an odd seed, they have plans too.
pub fn on_open_site(seed: Int) -> Laboratory {
  var rng = random.new(2 * seeds + seed)
  var laboratory = if seed % 2 == 1 { planned(seed) } else { typical(seed) }
  for edit run in laboratory.runs {
    run.ambient = List.filled_by(1 + rng.below(3), _ => draw_ends(edit rng))
  }

  laboratory
}

// A typical laboratory where some cables and calibrations were typed in another case. For an odd
// seed, its runs have plans. The limit line is high, so that a slip is often all that's wrong.
pub fn with_slips_of_case(seed: Int) -> Laboratory {
  var rng = random.new(3 * seeds + seed)
  var laboratory = if seed % 2 == 1 { planned(seed) } else { typical(seed) }
  for edit sweep in laboratory.sweeps {
    sweep.applied[:small_cable] = pick(edit rng, [Issue.oct, :capital_oct, :nov])
    if rng.below(4) == 0 { sweep.applied[pick(edit rng, usual_gear)] = :capital_oct }
    for edit band in sweep.bands {
      if rng.below(3) == 0 { band.chain = Set.of(band.chain.keys() + [Gear.small_cable]) }
    }
  }

  for edit run in laboratory.runs {
    run.limit = Limit { scale: :unstated, rows: Map.of_pairs([(1, 9), (6, 9)]), steps: Map() }
  }

  laboratory
}

// One of a laboratory's runs, with the sweeps as the earlier runs have left them.
pub data Turn { run: Run, sweeps: List<Sweep>, tables: Tables }

pub fn turns(laboratory: Laboratory) -> List<Turn> {
  var sweeps: List<Sweep> = copy laboratory.sweeps, all = List<Turn>()
  for run in laboratory.runs {
    all.push(Turn { run, sweeps, tables: laboratory.tables })
    sweeps = sweeps.map(sweep => run.revised(sweep))
  }

  all
}

// Returns the turns of every seed's laboratory.
fn all_turns(draw: fn(Int) -> Laboratory) -> List<Turn> {
  List.filled_by(seeds, seed => turns(draw(seed))).join([])
}

fn pick<T: Copy>(edit rng: Rng, choices: [T]) -> T { copy choices[rng.below(choices.size)] }

// One time in eight, the rows stop short of an end.
fn draw_rows(edit rng: Rng, lowest: Small, highest: Small) -> Rows {
  var rows = Map<Mhz, Small>()
  for mhz in 1..=6 {
    is_given = if mhz is 1 | 6 {
      rng.below(16) > 0 or rows.is_empty() and mhz == 6
    } else {
      rng.below(2) == 0
    }

    if is_given { rows[mhz] = lowest + rng.below(highest - lowest + 1) }
  }

  rows
}

// The tables for names in another case have a generator of their own, so that they don't change
// what a seed draws next. Some cases that the tests below look for are rare.
fn draw_tables(edit rng: Rng, seed: Int) -> Tables {
  var spare = random.new(4 * seeds + seed)
  cable = draw_issues(edit rng, edit spare)
  patch_cable = draw_issues(edit rng, edit spare)
  antenna = draw_issues(edit rng, edit spare)
  small_cable = [
    draw_table(edit spare),
    draw_table(edit spare),
    draw_table(edit spare),
    draw_table(edit spare),
  ]
  Tables { rows: [cable, patch_cable, antenna, small_cable] }
}

fn draw_issues(edit rng: Rng, edit spare: Rng) -> [Rows; 4] {
  [draw_table(edit rng), draw_table(edit rng), draw_table(edit rng), draw_table(edit spare)]
}

fn draw_table(edit rng: Rng) -> Rows { draw_rows(edit rng, -4, 4) }

fn draw_band(edit rng: Rng, name: BandName) -> Band {
  chain = List.filled_by(1 + rng.below(4), _ => pick(edit rng, usual_gear))
  Band { name, chain: Set.of(chain), readings: draw_rows(edit rng, -4, 2) }
}

fn draw_sweep(edit rng: Rng) -> Sweep {
  var applied = Map<Gear, Issue>()
  for gear in usual_gear {
    if rng.below(12) > 0 {
      applied[gear] = pick(edit rng, [Issue.oct, :oct, :oct, :nov, :dec])
    }
  }

  bands = List.filled_by(1 + rng.below(3), at => draw_band(edit rng, BandName.all[at]))
  Sweep { product: pick(edit rng, Product.all), day: 1 + rng.below(3), bands, applied }
}

// One time in eight, the range covers every frequency.
fn draw_ends(edit rng: Rng) -> Ends {
  if rng.below(8) == 0 { return (1, 6) }
  low = 1 + rng.below(6)
  (low, min(low + rng.below(3), 6))
}

fn draw_bound(edit rng: Rng) -> Day? {
  if rng.below(3) == 0 { 1 + rng.below(3) } else { none }
}

// Recalls a calibration that was applied to one of the sweeps, if that has any for the gear.
fn draw_run(edit rng: Rng, sweeps: [Sweep]) -> Run {
  gear = pick(edit rng, usual_gear)
  faulty: Issue = pick(edit rng, sweeps).applied.get(gear) else :oct
  Run {
    gear,
    faulty,
    replacement: pick(edit rng, usual_issues.filter(issue => issue != faulty)),
    from: draw_bound(edit rng),
    through: draw_bound(edit rng),
    limit: draw_limit(edit rng),
  }
}

fn draw_limit(edit rng: Rng) -> Limit {
  Limit {
    scale: pick(edit rng, Scale.all),
    rows: draw_rows(edit rng, 1, 9),
    steps: draw_rows(edit rng, 1, 9),
  }
}

fn draw_standard(edit rng: Rng) -> Standard {
  List.filled_by(1 + rng.below(3), _ => {
    names = List.filled_by(1 + rng.below(4), _ => pick(edit rng, BandName.all))
    Clause { bands: Set.of(names), limit: draw_limit(edit rng) }
  })
}

// One time in eight, a product is left out.
fn draw_plan(edit rng: Rng) -> Plan {
  var plan = Plan { standards: [draw_standard(edit rng), draw_standard(edit rng)], products: Map() }
  for product in Product.all {
    if rng.below(8) > 0 { plan.products[product] = rng.below(2) }
  }

  plan
}

test "the seeds reach every change of result, and every kind of line in a report" {
  has_plans = each(false, true)
  var reports = "", exit_codes = Set<u8>()
  for turn in all_turns(seed => if has_plans { planned(seed) } else { typical(seed) }) {
    Turn { run, sweeps, tables } = turn
    exit_code = run.exit_code(sweeps, tables)
    exit_codes.add(exit_code)
    if exit_code != 2 { reports.add("{run.report(sweeps, tables, "")}\n") }
  }

  expect exit_codes.size == 3
  sections = reports.split_text("\n\n").list()
  for title in ["Over the limit", "Unknown", "Pass"] {
    listed = sections.filter(section => section.starts_with(title)).join("")
    headings = listed.lines().filter(line => not line.starts_with("    ")).join("\n")
    expect ["(as before)", "(passed before)", "(was unknown)", "(was over)"].count(
      change => headings.contains(change)
    ) == 3
  }

  for reason in ["unknown, not calibrated", "unknown, outside the limit line"] {
    expect reports.contains("MHz: {reason}") and reports.contains("points): {reason}")
  }

  expect reports.contains("MHz: 0.01 dB over") and reports.contains("points): up to")
  for note in ["already includes", "measured outside the dates", "includes", "not corrected"] {
    expect reports.contains("unchanged, {note}")
  }

  if not has_plans { return }
  for margin in ["0.00", "0.01", "-0.01", "at most 0.01", "at most -0.01", "unknown"] {
    expect reports.contains("margin {margin} ") and reports.contains("(was {margin})")
  }

  expect reports.contains("no limit in the plan") and reports.contains("product not in the plan")
  expect sections.any(section => {
    section.starts_with("Named in") and section.contains("Class 0") and section.contains("Class 1")
  })
}

test "the seeds reach limits that depend on their scale, on each scale" {
  var scales = Set<Scale>()
  for seed in 0..seeds {
    Laboratory { tables, sweeps, runs } = typical(seed)
    run = runs[0]
    by_log = Run { ..run, limit: Limit { ..run.limit, scale: :log } }
    straight = Run { ..run, limit: Limit { ..run.limit, scale: :linear } }
    if run.exit_code(sweeps, tables) != 2
        and by_log.report(sweeps, tables, "") != straight.report(sweeps, tables, "") {
      scales.add(run.limit.scale)
    }
  }

  expect scales.has_all(Set.of(Scale.all))
}

test "the seeds reach each way that ambient ranges change an answer" {
  var reports = "", changes = Set<(u8, u8)>()
  for turn in all_turns(on_open_site) {
    Turn { run, sweeps, tables } = turn
    exit_code = run.exit_code(sweeps, tables)
    changes.add((Run { ..run, ambient: [] }.exit_code(sweeps, tables), exit_code))
    if exit_code == 2 { continue }
    reports.add(run.report(sweeps, tables, ""))
    for sweep in sweeps { reports.add(run.trace(run.revised(sweep), tables)) }
  }

  expect changes.has((1, 0)) and changes.has((0, 1))
  expect reports.contains("points): unknown, all ambient")
  expect reports.lines().any(line => line.starts_with("      ") and line.ends_with("all ambient"))
  expect reports.contains("none,ambient")
  expect reports.lines().any(line => line.contains("unknown") and line.ends_with(",ambient"))
}

test "the seeds reach each slip of case, and runs where that's all that's wrong" {
  var reports = "", is_ever_all = false
  for turn in all_turns(with_slips_of_case) {
    Turn { run, sweeps, tables } = turn
    if run.exit_code(sweeps, tables) == 2 { continue }
    report = run.report(sweeps, tables, "")
    reports.add(report)
    if report.contains("only in case")
        and report.count(": 0 products") == 2
        and not report.contains("Pass: 0") {
      is_ever_all = true
    }
  }

  expect is_ever_all
  for slip in ["cable:c17 oct", "cable:C17 OCT", "cable:c17 OCT", "antenna:C17 OCT"] {
    expect reports.contains(": {slip}\n")
  }
}
