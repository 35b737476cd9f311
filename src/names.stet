// Names are compared exactly as they're spelled, and are safe to print.

// The name of a product, a band, a calibration or a standard.
pub type Name = Text where is_name(it), "must be printable, with single spaces between its words"

// The name of a limit in a plan, which needs no quotes as a cell of CSV.
pub type LimitName = Name where not it.has(',') and not it.has('"')

// One physical cable or antenna.
pub type Equipment = Text where is_equipment(it), "must look like cable:C17 or antenna:BC1"

fn is_name(text: Str) -> Bool {
  not text.is_empty()
    and text.trim() == text
    and not text.contains("  ")
    and not text.char_list().any(character => character.is_unsafe_to_print())
}

const kinds: List<Text> = ["cable", "antenna"]

fn is_equipment(text: Str) -> Bool {
  (kind, some(serial)) = text.cut(':') else return false
  kinds.has(kind) and is_name(serial) and not serial.has(' ')
}

// Whether any part of the text looks like a cable or an antenna, even in the wrong case.
pub fn mentions_equipment(text: Str) -> Bool {
  kinds.any(kind => text.lower_ascii().contains("{kind}:"))
}

expect is_name("Kettle K2") and is_name("Fön")
expect not is_name(each("", " a", "a ", "a  b", "a\nb", "a\u{1b}[2J"))
expect is_equipment(each("cable:C17", "antenna:BC1"))
expect not is_equipment(each("C17", "cable:", "cable:C 17", "Cable:C17"))
