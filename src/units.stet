// Frequencies and levels are whole numbers, so that adding and removing a correction is exact.
// People read and write them as MHz and dB.

pub type Hertz = Int where it >= 0

// A reading, a correction or a limit, in hundredths of a decibel.
pub type Level = i32

type Megahertz = Decimal(6)
type Decibels = Decimal(2)

// Returns none for anything but a whole number of hertz. Nothing is rounded.
pub fn read_megahertz(text: Str) -> Hertz? { Hertz.of((try Megahertz.read(text)).units) }

// Returns none for anything but a whole number of hundredths. Nothing is rounded.
pub fn read_decibels(text: Str) -> Level? { Level.of((try Decibels.read(text)).units) }

pub fn megahertz(frequency: Hertz) -> Text {
  Megahertz.units(frequency).text().without_trailing_zeros()
}

pub fn decibels(hundredths: Int) -> Text { Decibels.units(hundredths).text() }

expect read_megahertz("0.15") == 150_000 and read_megahertz("1000") == 1_000_000_000
expect read_megahertz("-1") is none and read_megahertz("0.0000001") is none
expect read_decibels("-1.5") == -150
expect read_decibels("1.005") is none and read_decibels("21474836.48") is none
expect megahertz(30_000_000) == "30" and megahertz(150_000) == "0.15" and decibels(-5) == "-0.05"

test "what's printed reads back" (frequency: Hertz, level: Level) {
  expect read_megahertz(megahertz(frequency)) == frequency
  expect read_decibels(decibels(level)) == level
}
