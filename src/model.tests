// A plain model of `replace`, which uses none of the program's code. It works from the receiver's
// readings and the names of the tables that apply, and so never undoes or joins anything.
// Frequencies are whole MHz, and levels are hundredths of a dB. There are few, so that they often
// meet.
pub type Mhz = Int where 1 <= it <= 6
pub type Small = Int where -9 <= it <= 9
pub type Rows = Map<Mhz, Small> where it.size > 0
pub type Day = Int where 1 <= it <= 3
pub type Product = kettle | lamp

pub table Gear | label: Str {
  cable        | "cable:C17"
  patch_cable  | "cable:C1"
  antenna      | "antenna:C17"
  small_cable  | "cable:c17"
}

// Every cable and antenna has a calibration of each of these names.
pub table Issue | label: Str {
  oct           | "oct"
  nov           | "nov"
  dec           | "dec"
  capital_oct   | "OCT"
}

// Indexed by gear, and then by issue.
pub data Tables { rows: [[Rows; 4]; 4] }

pub fn Tables.get(self, gear: Gear, issue: Issue) -> read Rows { @rows[Int(gear)][Int(issue)] }

pub type Chain = Set<Gear> where it.size > 0
pub type BandName = qp | avg | peak
pub data Band { name: BandName, chain: Chain, readings: Rows }
pub type Bands = List<Band> where 1 <= it.size <= 3
pub data Sweep { product: Product, day: Day, bands: Bands, applied: Map<Gear, Issue> }

pub table Scale | line: Str {
  unstated      | ""
  linear        | "scale linear\n"
  log           | "scale log\n"
}

// A row's frequency is given for a second time if it's in `steps`.
pub data Limit { scale: Scale, rows: Rows, steps: Map<Mhz, Small> }

// A plan's standards and limits are named by their places.
pub data Clause { bands: BandNames, limit: Limit }
pub type BandNames = Set<BandName> where it.size > 0
pub type Standard = List<Clause> where 1 <= it.size <= 3
pub type StandardNumber = Int where 0 <= it <= 1
pub data Plan { standards: [Standard; 2], products: Map<Product, StandardNumber> }

// An ambient range, whose ends may come in either order here.
pub type Ends = (Mhz, Mhz)

// One run of `replace`. It uses the plan if there is one, and otherwise the limit.
pub data Run {
  gear: Gear,
  faulty: Issue,
  replacement: Issue,
  from: Day?,
  through: Day?,
  limit: Limit,
  plan: Plan? = none,
  ambient: List<Ends> = [],
} where faulty != replacement

// Each run reads the folder that was written last.
pub data Laboratory { tables: Tables, sweeps: Sweeps, runs: Runs }
pub type Sweeps = List<Sweep> where 1 <= it.size <= 3
pub type Runs = List<Run> where 1 <= it.size <= 3

// ## The laboratory's files
fn db(hundredths: Int) -> Text { (F64(hundredths) / 100.0).to_fixed(2) }

// The days straddle a new year, so that no one part of a date puts them in order.
fn date(day: Day) -> Str { ["2026-11-30", "2026-12-31", "2027-01-01"][day - 1] }

fn rows_text(rows: Rows) -> Text {
  rows.keys().sorted().map(mhz => "{mhz} {db(rows[mhz])}\n").join("")
}

pub fn Tables.file(self, gear: Gear, issue: Issue) -> Text {
  "calibration {issue.label} {gear.label}\n{rows_text(@get(gear, issue))}"
}

pub fn Sweep.file(self) -> Text {
  var text = "product {@product.name}\ndate {date(@day)}\n"
  for band in @bands {
    chain = band.chain.keys().map(gear => gear.label).join(" ")
    text.add("band {band.name.name} {chain}\n{rows_text(band.readings)}")
  }

  text
}

fn Limit.points(self) -> List<(Int, Int)> {
  var points = List<(Int, Int)>()
  for mhz in @rows.keys().sorted() {
    points.push((mhz, @rows[mhz]))
    if @steps.get(mhz) is some(level) { points.push((mhz, level)) }
  }

  points
}

fn Limit.file(self) -> Text {
  @scale.line + @points().map(((mhz, level)) => "{mhz} {db(level)}\n").join("")
}

fn Plan.file(self) -> Text {
  var text = ""
  for number, standard in @standards {
    text.add("standard Class {number}\n")
    for product, own in @products {
      if own == number { text.add("product {product.name}\n") }
    }

    for at, clause in standard {
      text.add("limit L{at} {clause.bands.keys().map(band => band.name).join(" ")}\n")
      text.add(clause.limit.file())
    }
  }

  text
}

pub fn Run.criteria_file(self) -> Text { @plan?.file() else @limit.file() }

pub fn Run.criteria_option(self) -> Str {
  if @plan is none { "--limit" } else { "--plan" }
}

fn Run.ambient_ranges(self) -> List<Ends> { @ambient.map(((a, b)) => (min(a, b), max(a, b))) }

pub fn Run.ambient_options(self) -> Text {
  @ambient_ranges().map(((low, high)) => " --ambient {low}-{high}").join("")
}

fn Run.ambient_mhz(self) -> List<Int> {
  var all = List<Int>()
  for (low, high) in @ambient_ranges() {
    for mhz in low..=high { all.push(mhz) }
  }

  all
}

pub fn table_name(gear: Gear, issue: Issue) -> Text { "{gear.name}.{issue.name}" }

pub fn Run.options(self) -> Text {
  var text = "--equipment {@gear.label} --faulty {@faulty.label}"
  text.add(" --replacement {table_name(@gear, @replacement)}")
  if @from is some(day) { text.add(" --from {date(day)}") }
  if @through is some(day) { text.add(" --through {date(day)}") }
  text
}

// ## Levels
// Tries every amount, and keeps the nearest to the line, or the higher of two.
fn amount_at(table: Rows, mhz: Int) -> Int? {
  low = try table.keys().filter(key => key <= mhz).max()
  high = try table.keys().filter(key => key >= mhz).min()
  if low == high { return table[low] }
  exact = table[low] * (high - mhz) + table[high] * (mhz - low)
  var best = -9
  for amount in -9..=9 {
    if (amount * (high - low) - exact).abs() <= (best * (high - low) - exact).abs() {
      best = amount
    }
  }

  best
}

// Tries every level, and keeps the highest that's above no part of the line.
fn Limit.at(self, mhz: Int) -> Int? {
  points = @points()
  if points.filter(point => point.0 == mhz).map(point => point.1).min() is some(level) {
    return level
  }

  (low, left) = try points.last_where(point => point.0 < mhz)
  (high, right) = try points.first_where(point => point.0 > mhz)
  share = (F64(mhz) / F64(low)).log10() / (F64(high) / F64(low)).log10()
  millionths_by_log = ((F64(left) + F64(right - left) * share) * 1e4).round()
  var best = -9
  for level in -9..=9 {
    is_allowed = if @scale is :log {
      F64(level) * 1e4 <= millionths_by_log
    } else {
      level * (high - low) <= left * (high - mhz) + right * (mhz - low)
    }

    if is_allowed { best = level }
  }

  best
}

// Returns what each cable and antenna adds to the band's reading, where none is unknown.
fn Sweep.amounts(self, band: Band, tables: Tables, mhz: Mhz) -> List<Int?> {
  band.chain.keys().map(gear => amount_at(tables.get(gear, try @applied.get(gear)), mhz))
}

fn Sweep.level(self, band: Band, tables: Tables, mhz: Mhz) -> Int {
  band.readings[mhz] + @amounts(band, tables, mhz).sum(amount => amount else 0)
}

pub fn Sweep.stored_levels(self, tables: Tables) -> List<List<Int>> {
  @bands.map(band => band.readings.keys().sorted().map(mhz => @level(band, tables, mhz)))
}

data Row {
  mhz: Int,
  highest: Int?,
  is_unknown: Bool,
  limit: Int?,
  is_ambient: Bool,
  is_past_a_table: Bool,
  is_all_ambient: Bool,  // Whether every row that it's joined with is ambient too.
}

fn Sweep.rows(self, bands: [Band], tables: Tables, limit: Limit?, ambient: [Int]) -> List<Row> {
  var rows = List<Row>()
  for mhz in 1..=6 {
    measured = bands.filter(band => band.readings.has(mhz))
    if measured.is_empty() { continue }
    known = measured.filter(band => @amounts(band, tables, mhz).all(amount => amount is not none))
    rows.push(Row {
      mhz,
      highest: known.map(band => @level(band, tables, mhz)).max(),
      is_unknown: known.size < measured.size,
      limit: limit?.at(mhz),
      is_ambient: ambient.has(mhz),
      is_past_a_table: @applied.any((gear, issue) => {
        measured.any(band => band.chain.has(gear))
          and amount_at(tables.get(gear, issue), mhz) is none
      }),
      is_all_ambient: bands.all(band => band.readings.keys().all(key => ambient.has(key))),
    })
  }

  rows
}

// Returns the limits of the product's standard.
fn Plan.clauses(self, sweep: Sweep) -> [Clause] {
  @standards[@products.get(sweep.product) else return []]
}

fn Clause.rows(self, sweep: Sweep, tables: Tables, ambient: [Int]) -> List<Row> {
  sweep.rows(sweep.bands.filter(band => @bands.has(band.name)), tables, @limit, ambient)
}

fn Plan.left_out(self, sweep: Sweep) -> List<Band> {
  sweep.bands.filter(band => @clauses(sweep).all(clause => not clause.bands.has(band.name)))
}

// Returns every row that the run judges the sweep by.
fn Run.rows(self, sweep: Sweep, tables: Tables) -> List<Row> {
  plan = @plan else return sweep.rows(sweep.bands, tables, @limit, @ambient_mhz())
  plan.clauses(sweep).flat_map(clause => clause.rows(sweep, tables, @ambient_mhz()))
    + sweep.rows(plan.left_out(sweep), tables, none, [])
}

// Returns 0 if the row isn't over the limit.
fn Row.excess(self) -> Int {
  if @is_ambient { return 0 }
  if @highest is some(level) and @limit is some(limit) { max(level - limit, 0) } else { 0 }
}

fn Row.is_uncalibrated(self) -> Bool {
  if @is_ambient { @is_past_a_table } else { @is_unknown }
}

fn Row.is_unlimited(self) -> Bool { not @is_ambient and @limit is none }

table Grade | title: Str                   | past: Str {
  over      | "Over the limit"             | "was over"
  unknown   | "Unknown, and so can't pass" | "was unknown"
  pass      | "Pass"                       | "passed before"
}

fn grade(rows: [Row]) -> Grade {
  if rows.any(row => row.excess() > 0) { return :over }
  if rows.any(row => row.is_all_ambient) { return :unknown }
  if rows.any(row => row.is_uncalibrated() or row.is_unlimited()) { :unknown } else { :pass }
}

// Returns what `trace` prints.
pub fn Run.trace(self, sweep: Sweep, tables: Tables) -> Text {
  plan = @plan else return "mhz,level_db,limit_db,result\n" + csv("", @rows(sweep, tables))
  var text = "limit,mhz,level_db,limit_db,result\n"
  for at, clause in plan.clauses(sweep) {
    text.add(csv("L{at},", clause.rows(sweep, tables, @ambient_mhz())))
  }

  text + csv(",", sweep.rows(plan.left_out(sweep), tables, none, []))
}

fn csv(start: Str, rows: [Row]) -> Text {
  var text = ""
  for row in rows {
    level = match row.highest {
      none => "unknown"
      some(highest) if row.is_unknown => "unknown (at least {db(highest)})"
      some(highest) => db(highest)
    }

    allowed = row.limit.map(hundredths => db(hundredths)) else "none"
    outcome = if row.is_ambient and not row.is_past_a_table { "ambient" } else { grade([row]).name }
    text.add("{start}{row.mhz},{level},{allowed},{outcome}\n")
  }

  text
}

// ## A run
fn Run.covers(self, sweep: Sweep) -> Bool { (@from else 1) <= sweep.day <= (@through else 3) }

// Returns what the report says of each of the sweep's bands that has the run's gear.
fn Run.note(self, sweep: Sweep) -> Text {
  issue = sweep.applied.get(@gear) else return "unchanged, not corrected"
  if issue == @replacement { return "unchanged, already includes the replacement" }
  if issue != @faulty { return "unchanged, includes {issue.label}" }
  if @covers(sweep) { return "replaced" }
  "unchanged, measured outside the dates"
}

pub fn Run.replaced_bands(self, sweep: Sweep) -> Int {
  if @note(sweep) == "replaced" { sweep.bands.count(band => band.chain.has(@gear)) } else { 0 }
}

pub fn Run.revised(self, take sweep: Sweep) -> Sweep {
  if @replaced_bands(sweep) > 0 { sweep.applied[@gear] = @replacement }
  sweep
}

// Returns a line for each correction that's left, but that would be recalled if all names were in
// small letters. The replacement itself is never recalled.
fn Run.miscased(self, sweeps: [Sweep]) -> Text {
  recalled = "{@gear.label} {@faulty.label}".lower_ascii()
  var text = ""
  for i, sweep in sweeps {
    if not @covers(sweep) { continue }
    for band in sweep.bands {
      for gear in band.chain {
        issue = @revised(sweep).applied.get(gear) else continue
        correction = "{gear.label} {issue.label}"
        if correction.lower_ascii() == recalled and (gear, issue) != (@gear, @replacement) {
          text.add("  {i}.sweep, {band.name.name}: {correction}\n")
        }
      }
    }
  }

  text
}

pub fn Run.exit_code(self, sweeps: [Sweep], tables: Tables) -> u8 {
  if sweeps.all(sweep => @replaced_bands(sweep) == 0) { return 2 }
  if @miscased(sweeps) != "" { return 1 }
  if grade(sweeps.flat_map(sweep => @rows(@revised(sweep), tables))) is :pass { 0 } else { 1 }
}

pub fn Run.refusal(self) -> Text {
  dates = if @from is none and @through is none { "" } else { " measured on those dates" }
  "no band{dates} includes calibration {@faulty.label} of {@gear.label}, so nothing was written"
}

fn counted(count: Int, noun: Str) -> Text { "{count} {noun}{if count == 1 { "" } else { "s" }}" }

// Returns each longest run of neighboring rows that all pass the test.
fn runs_where(rows: [Row], is_wanted: fn(Row) -> Bool) -> List<List<Row>> {
  var runs = List<List<Row>>()
  for i, row in rows {
    if not is_wanted(row) { continue }
    if i == 0 or not is_wanted(rows[i - 1]) { runs.push([]) }
    runs[runs.size - 1].push(row)
  }

  runs
}

fn range(rows: [Row]) -> Text {
  if rows.size == 1 { return "{rows[0].mhz} MHz" }
  "{rows[0].mhz} to {rows[rows.size - 1].mhz} MHz ({rows.size} points)"
}

fn range_lines(rows: [Row]) -> List<Text> {
  if rows.all(row => row.is_ambient) { return ["{range(rows)}: unknown, all ambient"] }

  over = runs_where(rows, row => row.excess() > 0).map(run => {
    most = run.map(row => row.excess()).max() else panic("a run has a row")
    "{range(run)}: {if run.size > 1 { "up to " } else { "" }}{db(most)} dB over"
  })

  uncalibrated = runs_where(rows, row => row.is_uncalibrated())
  unlimited = runs_where(rows, row => row.is_unlimited())
  over
    + uncalibrated.map(run => "{range(run)}: unknown, not calibrated")
    + unlimited.map(run => "{range(run)}: unknown, outside the limit line")
}

// Tries every margin from the smallest up. Returns how it's written, and then where it falls.
fn margin(all: [Row]) -> (Text, Text) {
  rows = all.filter(row => not row.is_ambient)
  is_partial = rows.any(row => row.is_unknown or row.limit is none)
  for amount in -45..=45 {
    for row in rows {
      if row.highest is some(level) and row.limit == level + amount {
        return ("{if is_partial { "at most " } else { "" }}{db(amount)}", " dB at {row.mhz} MHz")
      }
    }
  }

  ("unknown", "")
}

// Returns the sweep's lines in the report.
fn Plan.lines(self, file: Str, was: Sweep, now: Sweep, tables: Tables, ambient: [Int]) -> Text {
  number = @products.get(now.product) else return "    {file}: unknown, product not in the plan\n"
  var text = ""
  for at, clause in @clauses(now) {
    rows = clause.rows(now, tables, ambient)
    if rows.is_empty() { continue }
    (amount, place) = margin(rows)
    (earlier, _) = margin(clause.rows(was, tables, ambient))
    text.add("    {file}, Class {number} L{at}: margin {amount}{place} (was {earlier})\n")
    for line in range_lines(rows) { text.add("      {line}\n") }
  }

  for band in @left_out(now) {
    line = "    {file}, band {band.name.name}: unknown, no limit in the plan\n"
    if not text.contains(line) { text.add(line) }
  }

  text
}

// Returns a line for each limit that names a band which no sweep under its standard has.
fn Plan.unmeasured(self, sweeps: [Sweep]) -> Text {
  var text = ""
  for number, standard in @standards {
    own = sweeps.filter(sweep => @products.get(sweep.product) == number)
    if own.is_empty() { continue }
    measured = own.flat_map(sweep => sweep.bands.map(band => band.name))
    for at, clause in standard {
      names = clause.bands.keys().filter(name => not measured.has(name)).map(band => band.name)
      if names.size > 0 { text.add("  Class {number} L{at}: {names.join(" ")}\n") }
    }
  }

  text
}

// Returns the product's lines in the report, or none if it doesn't belong in this section.
fn Run.entry(self, product: Product, section: Grade, sweeps: [Sweep], tables: Tables) -> Text? {
  var before = List<Row>(), after = List<Row>(), ranges = ""
  for i, sweep in sweeps {
    if sweep.product != product { continue }
    rows = @rows(@revised(sweep), tables)
    if @plan is some(plan) {
      ranges.add(plan.lines("{i}.sweep", sweep, @revised(sweep), tables, @ambient_mhz()))
    } else {
      for line in range_lines(rows) { ranges.add("    {i}.sweep: {line}\n") }
    }

    before.append(@rows(sweep, tables))
    after.append(rows)
  }

  if after.is_empty() or grade(after) != section { return none }
  change = if grade(before) == section { "as before" } else { grade(before).past }
  "  {product.name} ({change})\n{ranges}"
}

// Returns the report on a folder that has these sweeps, as 0.sweep, 1.sweep and so on.
pub fn Run.report(self, sweeps: [Sweep], tables: Tables, other_file: Str) -> Text {
  bands = counted(sweeps.sum(sweep => @replaced_bands(sweep)), "band")
  revised = sweeps.count(sweep => @replaced_bands(sweep) > 0)
  var text = "{@gear.label}: replaced {@faulty.label} with {@replacement.label} in {bands}"
  text.add(", in {revised} of {counted(sweeps.size, "sweep")}\n")
  for at, (low, high) in @ambient_ranges() {
    text.add("{if at == 0 { "Left out as ambient:" } else { "," }} {low} to {high} MHz")
    if at == @ambient.size - 1 { text.add("\n") }
  }

  miscased = @miscased(sweeps)
  if miscased != "" {
    text.add("\nNot replaced, but differs only in case:\n{miscased}")
  }

  unmeasured = @plan?.unmeasured(sweeps) else ""
  if unmeasured != "" {
    text.add("\nNamed in the plan, but not measured:\n{unmeasured}")
  }

  for section in Grade.all {
    entries = Product.all.filter_map(product => @entry(product, section, sweeps, tables))
    text.add("\n{section.title}: {counted(entries.size, "product")}\n")
    text.add(entries.filter(entry => not entry.contains("as before")).join(""))
    text.add(entries.filter(entry => entry.contains("as before")).join(""))
  }

  text.add("\nBands through {@gear.label}:\n")
  for i, sweep in sweeps {
    for band in sweep.bands {
      if band.chain.has(@gear) { text.add("  {i}.sweep, {band.name.name}: {@note(sweep)}\n") }
    }
  }

  "{text}\nNot read or copied:\n  {other_file}\n"
}
