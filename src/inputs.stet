// Reads the text files that a laboratory supplies: readings, calibrations and limit lines. A row is
// a frequency in MHz and a level in dB. Blank lines, and lines that start with #, are skipped.
import time
import ./bands { Band, Calibration }
import ./curves { CalibrationCurve, LimitLine, Point, Scale }
import ./names { Equipment, Name }
import ./sweeps { Sweep }
import ./units

pub data Mistake { line_number: Int?, message: Text }

Mistake is Shown {
  fn text(self) -> Text {
    if @line_number is some(number) { "line {number}: {@message}" } else { @message }
  }
}

//   product Kettle K2
//   date 2026-10-05
//   band low antenna:BC1 cable:C17
//   30 21.50
pub fn read_sweep(text: Str) -> Sweep {
  lines = lines_of(text)
  [product_line, date_line, first_band_line, ..] =
    lines[..] else fail mistake("expected a product line, a date line and at least one band")

  product = product_line.name(product_line.after("product").join(" "))
  date = time.Date.read(date_line.after("date").join(" "))
    else fail date_line.mistake("expected a date such as 2026-10-05")

  var found = List<Band>(), heading = first_band_line, rows = List<Point>()
  for line in lines[3..] {
    if line.words[0] == "band" {
      found.push(read_band(heading, rows))
      heading = line
      rows.clear()
    } else {
      rows.push(line.point())
    }
  }

  found.push(read_band(heading, rows))
  Sweep { product, date, bands: found }
}

fn read_band(heading: Line, rows: [Point]) -> Band {
  words = heading.after("band")

  // Equipment that was taken for the name would never be corrected, and the band could still pass.
  if names.mentions_equipment(words[0]) {
    fail heading.mistake("expected the band's name, and then its cables and antennas")
  }

  name = heading.name(words[0])
  chain = words[1..].map(word => heading.equipment(word))
  Band(name, chain, rows) catch bands.Refusal(refusal) {
    fail heading.mistake("band {name}: {refusal.message}")
  }
}

//   calibration 2026-11 cable:C17
//   30 0.45
pub fn read_calibration(text: Str) -> Calibration {
  lines = lines_of(text)
  heading = lines.first() else fail mistake("expected a calibration line")
  [name, equipment] = heading.after("calibration")
    else fail heading.mistake("expected a name, and then a cable or an antenna")

  Calibration {
    name: heading.name(name),
    equipment: heading.equipment(equipment),
    curve: CalibrationCurve.of(lines[1..].map(line => line.point()))
      else fail mistake("expected at least one row, with rising frequencies"),
  }
}

//   scale log
//   0.15 66
// Without a scale line, the scale is linear.
pub fn read_limit_line(text: Str) -> LimitLine {
  var scale = Scale.linear, rows = List<Point>()
  for at, line in lines_of(text) {
    if line.words[0] == "scale" {
      if at > 0 {
        fail line.mistake("expected at most one scale line, before the first row")
      }

      scale = Scale.from_name(line.words[1..].join(" "))
        else fail line.mistake("expected scale log or scale linear")
    } else {
      row = line.point()
      if scale is :log and row.frequency == 0 {
        fail line.mistake("a log scale can't have a row at 0 MHz")
      }

      rows.push(row)
    }
  }

  LimitLine.of(rows, scale)
    else fail mistake("expected at least one row, with rising frequencies (twice for a step)")
}

type Line { number: Int, words: List<Str> } where words.size > 0

// A line ends with LF, CR LF or CR.
fn lines_of(text: Str) -> List<Line> {
  all = text.trim_prefix("\u{feff}").lines().flat_map(line => line.split('\r').list())
  var lines = List<Line>()
  for index, line in all {
    words = line.words().list()
    if words.first() is some(word) and not word.starts_with("#") {
      lines.push(Line { number: index + 1, words })
    }
  }

  lines
}

// Returns the words after the keyword, of which there's at least one.
fn Line.after(self, keyword: Str) -> [Str] {
  if @words[0] != keyword { fail @mistake("expected a {keyword} line") }
  if @words.size == 1 { fail @mistake("expected something after {keyword}") }
  @words[1..]
}

fn Line.name(self, text: Str) -> Name {
  Name.of(text) else fail @mistake("a name can't have control characters")
}

fn Line.equipment(self, word: Str) -> Equipment {
  Equipment.of(word) else fail @mistake("expected equipment such as cable:C17 or antenna:BC1")
}

fn Line.point(self) -> Point {
  [frequency, level] = @words[..] else fail @mistake("expected a frequency and a level")
  Point {
    frequency: units.read_megahertz(frequency)
      else fail @mistake("expected a frequency in MHz, with at most 6 decimal places"),
    level: units.read_decibels(level)
      else fail @mistake("expected a level in dB, with at most 2 decimal places"),
  }
}

fn Line.mistake(self, message: Str) -> Mistake { Mistake { line_number: @number, message } }

fn mistake(message: Str) -> Mistake { Mistake { line_number: none, message } }
