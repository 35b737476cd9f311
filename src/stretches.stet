// The ranges of frequencies that keep a trace from passing, as the report lists them.
import ./ambients { Ambient }
import ./curves { LimitLine }
import ./traces { Spot }
import ./units { Hertz }
import ./verdicts

// Neighboring frequencies of a trace that can't pass, all for the same reason.
pub data Stretch {
  reason: Reason,
  low: Hertz,
  high: Hertz,
  points: Size,
  excess: Int,  // The most that it's over, in hundredths of a decibel, or 0 for any other reason.
}

pub type Reason = over | uncalibrated | outside_line | all_ambient

pub fn Reason.applies_to(self, spot: Spot, line: LimitLine, ambient: Ambient) -> Bool {
  match self {
    :over => verdicts.verdict_at(spot, line, ambient) is some(:over)
    :uncalibrated =>
      spot.is_unknown and (spot.is_outside_calibration or not ambient.has(spot.frequency))
    :outside_line => line.at(spot.frequency) is none and not ambient.has(spot.frequency)
    :all_ambient => ambient.has(spot.frequency)
  }
}

pub spec fn Stretch.spans(self, frequency: Int) -> Bool { @low <= frequency <= @high }

pub spec fn is_reported(frequency: Int, reason: Reason, stretches: [Stretch]) -> Bool {
  any stretch in stretches { stretch.reason == reason and stretch.spans(frequency) }
}

// Whether the stretch has the run's ends, its size and its largest excess, and a reason that
// applies to all of it.
pub spec fn Stretch.describes(self, run: [Spot], line: LimitLine, ambient: Ambient) -> Bool {
  run.size > 0
    and @points == run.size
    and @low == run[0].frequency
    and @high == run[run.size - 1].frequency
    and (every spot in run { @reason.applies_to(spot, line, ambient) })
    and if @reason is :over {
      (every spot in run { overshoot(spot, line) <= @excess })
        and any spot in run { overshoot(spot, line) == @excess }
    } else {
      @excess == 0
    }
}

pub spec fn overshoot(spot: Spot, line: LimitLine) -> Int {
  (spot.highest else 0) - (line.at(spot.frequency) else 0)
}

pub spec fn between(trace: [Spot], low: Int, high: Int) -> [Spot] {
  trace.filter(spot => low <= spot.frequency <= high)
}

pub spec fn rises(trace: [Spot]) -> Bool {
  every i in 0..trace.size {
    every j in 0..i { trace[j].frequency < trace[i].frequency }
  }
}

// Whether the stretches cover each frequency for just the reasons that apply to it, and each has
// the right ends, size and excess. Being ambient is the only reason in a trace that's all ambient,
// and isn't one in any other.
pub spec fn are_exact(
  stretches: [Stretch],
  trace: [Spot],
  line: LimitLine,
  ambient: Ambient,
) -> Bool {
  (every spot in trace {
    every reason: Reason {
      is_reported(spot.frequency, reason, stretches)
        == (reason.applies_to(spot, line, ambient)
          and (reason is :all_ambient) == verdicts.is_all_ambient(trace, ambient))
    }
  })
    and every stretch in stretches {
      stretch.describes(between(trace, stretch.low, stretch.high), line, ambient)
    }
}

// A frequency may be in two stretches, as when one band is over the limit and another is unknown.
pub fn stretches_of(trace: [Spot], line: LimitLine, ambient: Ambient) -> List<Stretch> {
  proved require rises(trace)
  claim are_exact(result, trace, line, ambient)

  if verdicts.is_all_ambient(trace, ambient) {
    return stretches_for(:all_ambient, trace, line, ambient)
  }

  stretches_for(:over, trace, line, ambient)
    + stretches_for(:uncalibrated, trace, line, ambient)
    + stretches_for(:outside_line, trace, line, ambient)
}

fn stretches_for(
  reason: Reason,
  trace: [Spot],
  line: LimitLine,
  ambient: Ambient,
) -> List<Stretch> {
  proved require rises(trace)
  claim every spot in trace {
    if reason.applies_to(spot, line, ambient) { is_reported(spot.frequency, reason, result) }
  }

  claim every stretch in result {
    stretch.reason == reason
      and stretch.describes(between(trace, stretch.low, stretch.high), line, ambient)
  }

  // A run ends at a spot that the reason doesn't apply to, or at the end of the trace.
  var found = List<Stretch>(), start = 0
  for end in 0..trace.size + 1 {
    invariant 0 <= start <= end
    invariant every stretch in found {
      stretch.reason == reason
        and stretch.describes(between(trace, stretch.low, stretch.high), line, ambient)
    }

    invariant every i in start..end {
      i < trace.size and reason.applies_to(trace[i], line, ambient)
    }

    invariant every i in 0..min(start, trace.size) {
      if reason.applies_to(trace[i], line, ambient) {
        is_reported(trace[i].frequency, reason, found)
      }
    }

    if end < trace.size and reason.applies_to(trace[end], line, ambient) { continue }
    if start < end {
      proof run_is_between_its_ends(trace, start, end)
      found.push(summarize(reason, trace[start..end], line, ambient))
    }

    start = end + 1
  }

  found
}

fn summarize(reason: Reason, run: [Spot], line: LimitLine, ambient: Ambient) -> Stretch {
  proved require run.size > 0, every spot in run { reason.applies_to(spot, line, ambient) }
  claim result.describes(run, line, ambient) and result.reason == reason

  excess = if reason is :over {
    run.filter_map(spot => excess_at(spot, line)).max()
      else panic("a spot that's over has an excess")
  } else {
    0
  }

  high = run[run.size - 1].frequency
  Stretch { reason, low: run[0].frequency, high, points: run.size, excess }
}

fn excess_at(spot: Spot, line: LimitLine) -> Int? {
  Int(try spot.highest) - try line.at(spot.frequency)
}

proof fn run_is_between_its_ends(trace: [Spot], start: Int, end: Int) {
  require rises(trace), 0 <= start < end <= trace.size
  claim trace[start..end] == between(trace, trace[start].frequency, trace[end - 1].frequency)

  low = trace[start].frequency
  high = trace[end - 1].frequency

  // Nothing before or after the run is between its ends, and all of the run is.
  prove between(trace[..start], low, high).size == 0
  prove between(trace[start..end], low, high) == trace[start..end]
  prove between(trace[end..], low, high).size == 0
}
