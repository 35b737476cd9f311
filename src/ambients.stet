// The frequencies that a test site picks up from elsewhere, such as broadcast stations.
import ./units { Hertz, megahertz, read_megahertz }

// Both ends are included.
pub data Range { low: Hertz, high: Hertz } where low <= high

pub Range is Shown {
  fn text(self) -> Text { "{megahertz(@low)}-{megahertz(@high)}" }
}

pub Range is FromText {
  misfit = "must be LOW-HIGH in MHz, such as 87.5-108, with LOW no higher than HIGH"

  // An end may have a dash of its own, as 9e-3 does.
  fn read(text: Str) -> Range? {
    for at, byte in text.bytes {
      if byte == '-'
          and read_megahertz(text[..at]) is some(low)
          and read_megahertz(text[at + 1..]) is some(high)
          and low <= high {
        return Range { low, high }
      }
    }

    none
  }
}

// The ranges are in the order that they were typed, and may overlap.
pub data Ambient { ranges: List<Range> = [] }

pub fn Ambient.has(self, frequency: Hertz) -> Bool {
  claim (not result) == every range in @ranges { frequency < range.low or frequency > range.high }

  @ranges.any(range => range.low <= frequency <= range.high)
}
