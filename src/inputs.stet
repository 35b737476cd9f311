// Reads the text files that a laboratory supplies: readings, calibrations, limit lines and plans. A
// row is a frequency in MHz and a level in dB. Blank lines, and lines that start with #, are
// skipped.
import time
import ./bands { Band, Calibration }
import ./curves { CalibrationCurve, LimitLine, Point, Scale }
import ./names { Equipment, LimitName, Name }
import ./plans { Limit, Plan, Standard }
import ./sweeps { Sweep }
import ./units

pub data Mistake { line_number: Int?, message: Text }

Mistake is Shown {
  fn text(self) -> Text {
    if @line_number is some(number) { "line {number}: {@message}" } else { @message }
  }
}

//   product Kettle K2
//   date 2026-10-05
//   band low antenna:BC1 cable:C17
//   30 21.50
pub fn read_sweep(text: Str) -> Sweep {
  lines = lines_of(text)
  [product_line, date_line, first_band_line, ..] =
    lines[..] else fail mistake("expected a product line, a date line and at least one band")

  product = product_line.name(product_line.after("product").join(" "))
  date = time.Date.read(date_line.after("date").join(" "))
    else fail date_line.mistake("expected a date such as 2026-10-05")

  var found = List<Band>(), heading = first_band_line, rows = List<Point>()
  for line in lines[3..] {
    if line.words[0] == "band" {
      found.push(read_band(heading, rows))
      heading = line
      rows.clear()
    } else {
      rows.push(line.point())
    }
  }

  found.push(read_band(heading, rows))
  Sweep { product, date, bands: found }
}

fn read_band(heading: Line, rows: [Point]) -> Band {
  words = heading.after("band")

  // Equipment that was taken for the name would never be corrected, and the band could still pass.
  if names.mentions_equipment(words[0]) {
    fail heading.mistake("expected the band's name, and then its cables and antennas")
  }

  name = heading.name(words[0])
  chain = words[1..].map(word => heading.equipment(word))
  Band(name, chain, rows) catch bands.Refusal(refusal) {
    fail heading.mistake("band {name}: {refusal.message}")
  }
}

//   calibration 2026-11 cable:C17
//   30 0.45
pub fn read_calibration(text: Str) -> Calibration {
  lines = lines_of(text)
  heading = lines.first() else fail mistake("expected a calibration line")
  [name, equipment] = heading.after("calibration")
    else fail heading.mistake("expected a name, and then a cable or an antenna")

  Calibration {
    name: heading.name(name),
    equipment: heading.equipment(equipment),
    curve: CalibrationCurve.of(lines[1..].map(line => line.point()))
      else fail mistake("expected at least one row, with rising frequencies"),
  }
}

//   scale log
//   0.15 66
// Without a scale line, the scale is linear.
pub fn read_limit_line(text: Str) -> LimitLine {
  (scale, rows) = read_scale_and_rows(lines_of(text))
  LimitLine.of(rows, scale) else fail mistake(expected_limit_rows)
}

const expected_limit_rows = "expected at least one row, with rising frequencies (twice for a step)"

fn read_scale_and_rows(lines: [Line]) -> (Scale, List<Point>) {
  var scale = Scale.linear, rows = List<Point>()
  for at, line in lines {
    if line.words[0] == "scale" {
      if at > 0 {
        fail line.mistake("expected at most one scale line, before the first row")
      }

      scale = Scale.from_name(line.words[1..].join(" "))
        else fail line.mistake("expected scale log or scale linear")
    } else {
      row = line.point()
      if scale is :log and row.frequency == 0 {
        fail line.mistake("a log scale can't have a row at 0 MHz")
      }

      rows.push(row)
    }
  }

  (scale, rows)
}

//   standard Class B
//   product Fan F1
//   limit average avg-live avg-neutral
//   0.15 56
pub fn read_plan(text: Str) -> Plan {
  lines = lines_of(text)
  if lines.is_empty() { fail mistake("expected a standard line") }

  var plan = Plan { standards: [], standard_by_product: Map() }
  var standard_names = Set<Name>(), products = Set<Name>()
  for section in sections(lines, "standard") {
    heading = section[0]
    name = heading.name(heading.after("standard").join(" "))
    if not standard_names.add(name) { fail heading.mistake("standard {name} is named twice") }

    body = section[1..]
    first_limit = body.find_where(line => line.words[0] != "product") else body.size
    var own_products = List<Name>()
    for line in body[..first_limit] {
      product = line.name(line.after("product").join(" "))
      if not products.add(product) { fail line.mistake("product {product} is named twice") }
      own_products.push(product)
    }

    limits = read_limits(body[first_limit..])
    if limits.is_empty() { fail heading.mistake("standard {name} has no limit") }

    standard = Frozen.of(Standard { name, limits })
    for product in own_products { plan.standard_by_product[product] = standard }
    plan.standards.push(standard)
  }

  plan
}

// Reads the limits of one standard.
fn read_limits(lines: [Line]) -> List<Limit> {
  var limits = List<Limit>(), limit_names = Set<Name>()
  for section in sections(lines, "limit") {
    heading = section[0]
    words = heading.after("limit")

    // A remark's words would be taken for bands, and hold them to the wrong limit.
    if words.has("#") { fail heading.mistake("a remark needs a line of its own") }

    name = LimitName.of(heading.name(words[0]))
      else fail heading.mistake("a limit's name can't have a comma or a double quote")
    if not limit_names.add(name) {
      fail heading.mistake("limit {name} is named twice in its standard")
    }

    if words.size == 1 { fail heading.mistake("limit {name} has no band") }
    if words[1..].any(names.mentions_equipment) {
      fail heading.mistake("expected the names of bands, and not cables or antennas")
    }

    judged = Set.of(words[1..].map(word => heading.name(word)))
    limits.push(Limit { name, bands: judged, line: read_line_under(heading, section[1..]) })
  }

  limits
}

// Reads what a limit file would hold. A plan has many limit lines, so every mistake names a line.
fn read_line_under(heading: Line, lines: [Line]) -> LimitLine {
  if lines.first_where(line => line.words[0] == "product") is some(line) {
    fail line.mistake("expected a standard's products before its limits")
  }

  (scale, rows) = read_scale_and_rows(lines)

  // Whether a row is in order depends only on the two before it.
  for at, line in lines.last_items(rows.size) {
    if LimitLine.of(rows[..at + 1].last_items(3), scale) is none {
      fail line.mistake("expected rising frequencies (twice for a step)")
    }
  }

  LimitLine.of(rows, scale) else fail heading.mistake(expected_limit_rows)
}

// Cuts the lines before each one that begins with the keyword. No section is empty.
fn sections(lines: [Line], keyword: Str) -> List<[Line]> {
  var found = List<[Line]>(), start = 0
  for end in 1..=lines.size {
    if end == lines.size or lines[end].words[0] == keyword {
      found.push(lines[start..end])
      start = end
    }
  }

  found
}

type Line { number: Int, words: List<Str> } where words.size > 0

// A line ends with LF, CR LF or CR.
fn lines_of(text: Str) -> List<Line> {
  all = text.trim_prefix("\u{feff}").lines().flat_map(line => line.split('\r').list())
  var lines = List<Line>()
  for index, line in all {
    words = line.words().list()
    if words.first() is some(word) and not word.starts_with("#") {
      lines.push(Line { number: index + 1, words })
    }
  }

  lines
}

// Returns the words after the keyword, of which there's at least one.
fn Line.after(self, keyword: Str) -> [Str] {
  if @words[0] != keyword { fail @mistake("expected a {keyword} line") }
  if @words.size == 1 { fail @mistake("expected something after {keyword}") }
  @words[1..]
}

fn Line.name(self, text: Str) -> Name {
  Name.of(text) else fail @mistake("a name can't have control characters")
}

fn Line.equipment(self, word: Str) -> Equipment {
  Equipment.of(word) else fail @mistake("expected equipment such as cable:C17 or antenna:BC1")
}

fn Line.point(self) -> Point {
  [frequency, level] = @words[..] else fail @mistake("expected a frequency and a level")
  Point {
    frequency: units.read_megahertz(frequency)
      else fail @mistake("expected a frequency in MHz, with at most 6 decimal places"),
    level: units.read_decibels(level)
      else fail @mistake("expected a level in dB, with at most 2 decimal places"),
  }
}

fn Line.mistake(self, message: Str) -> Mistake { Mistake { line_number: @number, message } }

fn mistake(message: Str) -> Mistake { Mistake { line_number: none, message } }
