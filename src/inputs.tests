import ./samples { calibration, limit, limit_line, october, points }
import ./units { Hertz, Level }

const heading = "product Kettle  K2\ndate 2026-10-05\n"
const two_bands = "band low antenna:A1 cable:C17\n0.15 21.5\n30\t-3\n\nband high cable:C9\n30 7\n"

// Returns the message with which `reader` refuses the text, or "none".
fn mistake_in<T: Owned>(reader: fn(Str) -> T fails Mistake, text: Str) -> Text {
  _ = reader(text) catch e { return "{e}" }
  "none"
}

test "readings are read into bands" {
  expect read_sweep("# Chamber 2\n{heading}{two_bands}") == Sweep {
    product: "Kettle K2",
    date: october(5),
    bands: [
      Band("low", ["antenna:A1", "cable:C17"], points([(150_000, 2150), (30_000_000, -300)])),
      Band("high", ["cable:C9"], points([(30_000_000, 700)])),
    ],
  }
}

test "a calibration is read, even with a byte-order mark and CR LF" {
  expect read_calibration("\u{feff}calibration NOV cable:C17\r\n1 0.5\r\n2 0.75\r\n")
    == calibration("NOV", "cable:C17", [(1_000_000, 50), (2_000_000, 75)])
}

test "a comment that ends with a bare CR doesn't hide the reading after it" {
  sweep = read_sweep("{heading}band low cable:C17\n30 1\n# peak\r100 99\n200 1\n")
  expect sweep.bands[0].levels == [100, 9900, 100]
}

table Ending | written: Str {
  lf         | "\n"
  cr_lf      | "\r\n"
  cr         | "\r"
}

// How one line of a file ends, and how a comment after it does, if there is one.
data Layout { ending: Ending, comment: Ending? }

fn laid_out(lines: [Str], layouts: [Layout]) -> Text {
  var text = ""
  for at, line in lines {
    text.add(line + layouts[at].ending.written)
    if layouts[at].comment is some(ending) { text.add("# note{ending.written}") }
  }

  text
}

test "comments and line endings don't change what a file says" (layouts: [Layout; 6]) {
  readings = ["product A", "date 2026-10-05", "band a cable:1", "1 5", "band b cable:1", "2 6"]
  expect read_sweep(laid_out(readings, layouts)) == read_sweep(readings.join("\n"))

  table = ["calibration A cable:1", "1 5", "2 6", "3 7"]
  expect read_calibration(laid_out(table, layouts)) == read_calibration(table.join("\n"))
  expect read_limit_line(laid_out(table[1..], layouts)) == read_limit_line(table[1..].join("\n"))

  number = 3 + layouts[..2].count(layout => layout.comment is not none)
  expect mistake_in(read_sweep, laid_out(["product A", "date 2026-10-05", "30 1"], layouts))
    == "line {number}: expected a band line"
}

test "a limit line may have a step" {
  expect read_limit_line("1 40\n1 47") == limit_line([(1_000_000, 4000), (1_000_000, 4700)])
}

test "a limit line may begin with its scale, and is linear if it doesn't" {
  rows: List<(Hertz, Level)> = [(1_000_000, 4000), (2_000_000, 4700)]
  expect read_limit_line("\u{feff}# Class B\n\n scale\tlog\r\n# MHz\n1 40\n2 47")
    == limit_line(rows, :log)
  expect read_limit_line("{each("", "scale linear\n", "# scale log\n")}1 40\n2 47")
    == limit_line(rows, :linear)
  expect read_limit_line("{each("", "scale linear\n")}0 40") == limit_line([(0, 4000)])
}

test "a scale line with any other words is refused" {
  line = each("scale", "scale ln", "scale Log", "scale log 10", "scale log linear", "scale 1")
  expect mistake_in(read_limit_line, "# Class B\n{line}\n1 40")
    == "line 2: expected scale log or scale linear"
}

test "a scale line is refused after another, or after a row" {
  earlier = each("scale log", "scale linear", "1 40")
  expect mistake_in(read_limit_line, "{earlier}\n\nscale {each(Scale.all).name}\n2 40")
    == "line 3: expected at most one scale line, before the first row"
}

test "a log scale is refused with a row at 0 MHz, or with no row" {
  expect mistake_in(read_limit_line, "scale log\n{each("# MHz", "1 40")}\n0.000 40\n2 40")
    == "line 3: a log scale can't have a row at 0 MHz"
  expect read_limit_line("scale log") fails Mistake { line_number: none, .. }
}

test "a calibration takes no scale line" {
  scale = "scale {each(Scale.all).name}"
  expect read_calibration("{scale}\ncalibration A cable:1\n1 0") fails Mistake {
    line_number: 1,
    ..,
  }

  expect read_calibration("calibration A cable:1\n{scale}\n1 0") fails Mistake {
    line_number: 2,
    ..,
  }
}

test "a mistake in the readings is reported with its line" {
  expect mistake_in(read_sweep, heading)
    == "expected a product line, a date line and at least one band"
  expect mistake_in(read_sweep, "product\ndate 2026-10-05\n{two_bands}")
    == "line 1: expected something after product"
  expect mistake_in(read_sweep, "product A\u{7}\ndate 2026-10-05\n{two_bands}")
    == "line 1: a name can't have control characters"
  expect mistake_in(read_sweep, "product A\ndate 2026-02-30\n{two_bands}")
    == "line 2: expected a date such as 2026-10-05"
  expect mistake_in(read_sweep, "{heading}30 1\n") == "line 3: expected a band line"
  expect mistake_in(read_sweep, "{heading}band a C17\n30 1\n")
    == "line 3: expected equipment such as cable:C17 or antenna:BC1"
  expect mistake_in(read_sweep, "{heading}band a cable:C17\n30 1\n20 1\n")
    == "line 3: band a: its frequencies don't rise"
  expect mistake_in(read_sweep, "{heading}{two_bands}band c cable:C9\n")
    == "line 9: band c: it has no readings"
  expect mistake_in(read_sweep, "{heading}{two_bands}31 1 2\n")
    == "line 9: expected a frequency and a level"
  expect mistake_in(read_sweep, "{heading}{two_bands}31 1.005\n")
    == "line 9: expected a level in dB, with at most 2 decimal places"
  expect mistake_in(read_sweep, "{heading}{two_bands}31,5 1\n")
    == "line 9: expected a frequency in MHz, with at most 6 decimal places"
}

// The words of a band line. A slip in the case still shows what the writer meant.
table Word    | written: Str | is_equipment: Bool {
  low         | "low"        | false
  range       | "30:cable"   | false
  antenna     | "antenna:A1" | true
  cable       | "cable:C17"  | true
  capitalized | "Cable:C9"   | true
}

table Separator  | written: Str {
  space          | " "
  tab            | "\t"
  comma          | ","
  no_break_space | "\u{a0}"
}

test "however a band line begins, each cable and antenna on it is in the chain" {
  var words: List<Word> = [each(Word.all), each(Word.all)]
  if each(false, true) { words.push(each(Word.all)) }
  separator = each(Separator.all)
  line = words[0].written + separator.written + words[1..].map(word => word.written).join(" ")

  sweep = read_sweep("{heading}band {line}\n30 1") catch _ {
    is_well_formed = separator is :space | :tab
      and not words[0].is_equipment
      and words[1..] is [:antenna] | [:cable] | [:antenna, :cable] | [:cable, :antenna]
    expect not is_well_formed
    return
  }

  expect sweep.bands[0].chain.map(stage => stage.equipment[..])
    == words.filter(word => word.is_equipment).map(word => word.written)
}

test "a table that's empty or out of order is refused" {
  expect read_calibration(
    each("", "calibration A cable:1", "calibration A cable:1\n1 0\n1 0")
  ) fails Mistake { line_number: none, .. }
  expect read_calibration(each("1 0", "calibration A\n1 0")) fails Mistake { line_number: 1, .. }
  expect read_limit_line(each("", "2 0\n1 0")) fails Mistake { line_number: none, .. }
}

const two_standards = """
  # A peak scan is held to both limits.
  standard Class  B
  product Fan\tF1
  product Lamp
  limit quasi-peak qp peak
  scale log
  1 66
  2 56

  limit average avg peak avg
  1 56
  1 46
  standard Unused
  limit field probe
  0 40
  standard Class A
  product Drill
  limit average avg
  3 60
  """

test "a plan gives each product its own standard, whose limits each have their own scale" {
  class_b = Frozen.of(Standard {
    name: "Class B",
    limits: [
      limit("quasi-peak", ["qp", "peak"], limit_line([(1_000_000, 6600), (2_000_000, 5600)], :log)),
      limit("average", ["avg", "peak"], limit_line([(1_000_000, 5600), (1_000_000, 4600)])),
    ],
  })

  class_a = Frozen.of(Standard {
    name: "Class A",
    limits: [limit("average", ["avg"], limit_line([(3_000_000, 6000)]))],
  })

  plan = read_plan(two_standards.replace("\n", each(Ending.all).written))
  expect plan.standards.map(standard => standard.name[..]) == ["Class B", "Unused", "Class A"]
  expect plan.standard_by_product
    == Map.of_pairs([("Fan F1", class_b), ("Lamp", class_b), ("Drill", class_a)])
}

// Reads a plan that has a line for each part between semicolons.
fn read_brief(lines: Str) -> Plan { read_plan(lines.replace("; ", "\n")) }

test "a plan is refused if it's empty, or has a line out of place" {
  expect mistake_in(read_brief, each("", "# Later; ")) == "expected a standard line"
  expect mistake_in(read_brief, "{each("product P", "limit a b", "scale log", "1 40")}; standard A")
    == "line 1: expected a standard line"
  expect mistake_in(
    read_brief,
    "standard A; product P; {each("scale log", "1 40", "band b")}; limit a b",
  ) == "line 3: expected a limit line"
  expect mistake_in(
    read_brief,
    "standard A; limit a b; {each("#", "scale log", "1 40")}; product P; 2 40",
  ) == "line 4: expected a standard's products before its limits"
}

test "a plan is refused if it repeats a name" {
  start = "standard A; product P 1; limit a b; 1 40"
  expect mistake_in(read_brief, "{start}; standard A; limit a b; 1 40")
    == "line 5: standard A is named twice"
  expect mistake_in(read_brief, "{start}; standard B; product P  1; limit a b; 1 40")
    == "line 6: product P 1 is named twice"
  expect mistake_in(read_brief, "standard A; product P; product P; limit a b; 1 40")
    == "line 3: product P is named twice"
  expect mistake_in(read_brief, "{start}; limit c b; 1 40; limit a d; 1 40")
    == "line 7: limit a is named twice in its standard"
  expect mistake_in(read_brief, "{start}; limit A b; 1 40; standard a; product A; limit a a; 1 40")
    == "none"
}

test "a plan is refused if a name is missing, or can't be used" {
  expect mistake_in(read_brief, "standard") == "line 1: expected something after standard"
  expect mistake_in(read_brief, "standard A; product") == "line 2: expected something after product"
  expect mistake_in(read_brief, "standard A; limit; 1 40")
    == "line 2: expected something after limit"
  expect mistake_in(read_brief, "standard A; limit {each("a,b", "\"a")} b; 1 40")
    == "line 2: a limit's name can't have a comma or a double quote"
  expect mistake_in(read_brief, "standard A; limit a b {each("cable:C17", "Antenna:A1")}; 1 40")
    == "line 2: expected the names of bands, and not cables or antennas"

  line = each("standard \u{7}", "product \u{7}", "limit \u{7} b", "limit a b \u{7}")
  expect mistake_in(
    read_brief,
    "{if line.starts_with("standard") { "#" } else { "standard A" }}; {line}",
  ) == "line 2: a name can't have control characters"
}

test "a plan is refused if a standard has no limit, or a limit has no band or no row" {
  rest = each("", "; standard B; limit a b; 1 40")
  expect mistake_in(read_brief, "standard A{each("", "; product P")}{rest}")
    == "line 1: standard A has no limit"
  expect mistake_in(read_brief, "standard A; limit a; 1 40{rest}") == "line 2: limit a has no band"
  expect mistake_in(
    read_brief,
    "standard A; limit a b{each("", "; scale log", "; limit c d")}{rest}",
  ) == "line 2: expected at least one row, with rising frequencies (twice for a step)"
}

test "a limit line is refused if any word is just #, and otherwise names the bands as written" {
  words = List.filled_by(each(2..=4), _ => each("qp", "#", "#1", "avg#"))
  text = "standard A\nproduct P\nlimit {words.join(each(" ", "\t", "  "))}\n1 40"
  if words.has("#") {
    expect read_plan(text) fails Mistake { line_number: 3, .. }
  } else {
    found = read_plan(text).standard_by_product["P"].limits[0]
    expect found.name == words[0] and found.bands.size == Set.of(words[1..]).size
    expect words[1..].all(word => found.bands.has(word))
  }
}

test "a plan names the row that's out of order" {
  rows = each("1 40; 3 40; 2 40", "2 40; 2 41; 2 42", "scale log; 2 40; 1 40")
  expect mistake_in(read_brief, "standard A; limit a b; {rows}; 9 40")
    == "line 5: expected rising frequencies (twice for a step)"
}

test "a limit in a plan is read or refused just as a limit file is" {
  choices = ["#", "scale log", "scale ln", "0 40", "1 41", "2 42", "3 loud"]
  text = List.filled_by(4, _ => each(choices)).join("\n")
  in_plan = "standard A\nproduct P\nlimit a b\n{text}"
  line = read_limit_line(text) catch _ {
    expect read_plan(in_plan) fails Mistake { line_number: some(_), .. }
    return
  }

  expect read_plan(in_plan).standard_by_product["P"].limits == [limit("a", ["b"], line)]
}

test "no change to one byte makes the reader of plans panic" (position: u16, byte: u8) {
  var file = copy two_standards.bytes
  file[Int(position) % file.size] = byte
  _ = read_plan(file.utf8_lossy()) catch _ {}
}

test "no change to one byte makes a reader panic" (position: u16, byte: u8) {
  var file = concat([heading, two_bands])
  file[Int(position) % file.size] = byte
  text = file.utf8_lossy()
  _ = mistake_in(read_sweep, text)
  _ = read_calibration("calibration {text}") catch _ {}
  _ = read_limit_line(text) catch _ {}
}
