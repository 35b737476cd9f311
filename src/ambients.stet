// The frequencies that a test site picks up from elsewhere, such as broadcast stations.
import ./units { Hertz, megahertz, read_megahertz }

// Both ends are included.
pub data Range { low: Hertz, high: Hertz } where low <= high

pub Range is Shown {
  fn text(self) -> Text { "{megahertz(@low)}-{megahertz(@high)}" }
}

pub Range is FromText {
  misfit = "must be LOW-HIGH in MHz, such as 87.5-108, with LOW no higher than HIGH"

  // An end may have a dash of its own, as 9e-3 does.
  fn read(text: Str) -> Range? {
    for at, byte in text.bytes {
      if byte == '-'
          and read_megahertz(text[..at]) is some(low)
          and read_megahertz(text[at + 1..]) is some(high)
          and low <= high {
        return Range { low, high }
      }
    }

    none
  }
}

pub type Ambient {
  pub readonly ranges: List<Range>,  // In the order that they were typed. They may overlap.
  index: List<Range>,
}
  claim is_index_of(@index, @ranges)

// An index has just enough of the ranges to cover the rest, with both ends in order, so that a site
// can list every station and still be searched quickly.
spec fn is_index_of(index: [Range], ranges: [Range]) -> Bool {
  (every range in index { ranges.has(range) })
    and (every range in ranges {
      any outer in index { outer.low <= range.low and range.high <= outer.high }
    })
    and every i in 1..index.size {
      index[i - 1].low <= index[i].low and index[i - 1].high < index[i].high
    }
}

pub fn Ambient.new(ranges: [Range]) -> Ambient {
  claim result.ranges == ranges

  sorted = ranges.sorted_by(range => range.low)
  var index = List<Range>()
  for done, range in sorted {
    invariant every outer in index { done > 0 and outer.low <= sorted[done - 1].low }
    invariant every earlier in sorted[..done] {
      any outer in index { outer.low <= earlier.low and earlier.high <= outer.high }
    }

    if index.last() is some(last) and range.high <= last.high { continue }
    index.push(range)
  }

  Ambient { ranges, index }
}

pub fn Ambient.has(self, frequency: Hertz) -> Bool {
  claim result == any range in @ranges { range.low <= frequency <= range.high }

  next = @index.partition_point(range => range.high < frequency)
  @index.get(next) is some(range) and range.low <= frequency
}
