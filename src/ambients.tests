import ./samples { ambient }

test "a range's ends are in MHz, as in a row, and may be equal" {
  expect Range.read("87.5-108.00") == Range { low: 87_500_000, high: 108_000_000 }
  expect Range.read("0-0.000001") == Range { low: 0, high: 1 }
  expect Range.read("9e-3-15e-2") == Range { low: 9_000, high: 150_000 }
  expect Range.read("1100-1100") == Range { low: 1_100_000_000, high: 1_100_000_000 }
}

test "anything else is refused" {
  expect Range.read(each("", "-", "88", "88-", "-108", "-1-108", "88--108", "88-98-108")) is none
  expect Range.read(each("88 - 108", "88–108", "é-é", "88-108MHz", "87,5-108", "88-108,174-230"))
    is none
  expect Range.read(each("108-87.5", "1.000001-1", "1-1.0000001", "1-9999999999999")) is none
}

test "what's printed reads back" (range: Range) { expect Range.read("{range}") == range }

test "both ends are ambient, and ranges may overlap and come in any order" {
  site = ambient([(8, 8), (3, 4), (2, 2), (2, 5), (5, 6), (8, 8)])
  frequency: Hertz = each(0..=9)
  expect site.has(frequency) == (frequency is 2..=6 | 8)
  expect not Ambient([]).has(frequency)
}
