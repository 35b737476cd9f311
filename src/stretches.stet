// The ranges of frequencies that keep a trace from passing, as the report lists them.
import ./ambients { Ambient }
import ./curves { LimitLine }
import ./traces { Spot }
import ./units { Hertz }

// Neighboring frequencies of a trace that can't pass, all for the same reason.
pub data Stretch { reason: Reason, low: Hertz, high: Hertz, points: Size }

// `over` holds the largest excess, in hundredths of a decibel.
pub type Reason = over(Int) | uncalibrated | no_limit | all_ambient

// A reason without its amount.
pub type Cause = over | uncalibrated | no_limit | all_ambient

pub fn Cause.applies_to(self, spot: Spot, line: LimitLine, ambient: Ambient) -> Bool {
  match self {
    :over => spot.verdict(line, ambient) is some(:over)
    :uncalibrated => spot.is_unknown and (spot.is_out_of_range or not ambient.has(spot.frequency))
    :no_limit => line.at(spot.frequency) is none and not ambient.has(spot.frequency)
    :all_ambient => ambient.has(spot.frequency)
  }
}

pub spec fn Reason.cause(self) -> Cause {
  match self {
    :over(_) => :over
    :uncalibrated => :uncalibrated
    :no_limit => :no_limit
    :all_ambient => :all_ambient
  }
}

pub spec fn Stretch.spans(self, frequency: Int) -> Bool { @low <= frequency <= @high }

pub spec fn is_reported(frequency: Int, cause: Cause, stretches: [Stretch]) -> Bool {
  any stretch in stretches { stretch.reason.cause() == cause and stretch.spans(frequency) }
}

// Whether the stretch has the run's ends, its size and its largest excess, and a reason that
// applies to all of it.
pub spec fn Stretch.describes(self, run: [Spot], line: LimitLine, ambient: Ambient) -> Bool {
  run.size > 0
    and @points == run.size
    and @low == run[0].frequency
    and @high == run[run.size - 1].frequency
    and (every spot in run { @reason.cause().applies_to(spot, line, ambient) })
    and if @reason is :over(most) {
      (every spot in run { overshoot(spot, line) <= most })
        and any spot in run { overshoot(spot, line) == most }
    }
}

pub spec fn overshoot(spot: Spot, line: LimitLine) -> Int {
  (spot.highest else 0) - (line.at(spot.frequency) else 0)
}

pub spec fn between(trace: [Spot], low: Int, high: Int) -> [Spot] {
  trace.filter(spot => low <= spot.frequency <= high)
}

pub spec fn rises(trace: [Spot]) -> Bool {
  every i in 0..trace.size {
    every j in 0..i { trace[j].frequency < trace[i].frequency }
  }
}

// Whether the stretches cover each frequency for just the causes that apply to it, and each has the
// right ends, size and excess. Being ambient is the only cause in a trace that's all ambient, and
// isn't one in any other.
pub spec fn are_exact(
  stretches: [Stretch],
  trace: [Spot],
  line: LimitLine,
  ambient: Ambient,
) -> Bool {
  (every spot in trace {
    every cause: Cause {
      is_reported(spot.frequency, cause, stretches)
        == (cause.applies_to(spot, line, ambient)
          and (cause is :all_ambient) == traces.is_all_ambient(trace, ambient))
    }
  })
    and every stretch in stretches {
      stretch.describes(between(trace, stretch.low, stretch.high), line, ambient)
    }
}

// A frequency may be in two stretches, as when one band is over the limit and another is unknown.
pub fn stretches_of(trace: [Spot], line: LimitLine, ambient: Ambient) -> List<Stretch> {
  proved require rises(trace)
  claim are_exact(result, trace, line, ambient)

  if traces.is_all_ambient(trace, ambient) {
    return stretches_for(:all_ambient, trace, line, ambient)
  }

  stretches_for(:over, trace, line, ambient)
    + stretches_for(:uncalibrated, trace, line, ambient)
    + stretches_for(:no_limit, trace, line, ambient)
}

fn stretches_for(cause: Cause, trace: [Spot], line: LimitLine, ambient: Ambient) -> List<Stretch> {
  proved require rises(trace)
  claim every spot in trace {
    if cause.applies_to(spot, line, ambient) { is_reported(spot.frequency, cause, result) }
  }

  claim every stretch in result {
    stretch.reason.cause() == cause
      and stretch.describes(between(trace, stretch.low, stretch.high), line, ambient)
  }

  // A run ends at a spot that the cause doesn't apply to, or at the end of the trace.
  var found = List<Stretch>(), start = 0
  for end in 0..trace.size + 1 {
    invariant 0 <= start <= end
    invariant every stretch in found {
      stretch.reason.cause() == cause
        and stretch.describes(between(trace, stretch.low, stretch.high), line, ambient)
    }

    invariant every i in start..end { i < trace.size and cause.applies_to(trace[i], line, ambient) }
    invariant every i in 0..min(start, trace.size) {
      if cause.applies_to(trace[i], line, ambient) { is_reported(trace[i].frequency, cause, found) }
    }

    if end < trace.size and cause.applies_to(trace[end], line, ambient) { continue }
    if start < end {
      proof run_is_between_its_ends(trace, start, end)
      found.push(summarize(cause, trace[start..end], line, ambient))
    }

    start = end + 1
  }

  found
}

fn summarize(cause: Cause, run: [Spot], line: LimitLine, ambient: Ambient) -> Stretch {
  proved require run.size > 0, every spot in run { cause.applies_to(spot, line, ambient) }
  claim result.describes(run, line, ambient) and result.reason.cause() == cause

  reason: Reason = match cause {
    :over => :over(
      run.filter_map(spot => excess(spot, line)).max()
        else panic("a spot that's over has an excess")
    )
    :uncalibrated => :uncalibrated
    :no_limit => :no_limit
    :all_ambient => :all_ambient
  }

  Stretch { reason, low: run[0].frequency, high: run[run.size - 1].frequency, points: run.size }
}

fn excess(spot: Spot, line: LimitLine) -> Int? {
  Int(try spot.highest) - try line.at(spot.frequency)
}

proof fn run_is_between_its_ends(trace: [Spot], start: Int, end: Int) {
  require rises(trace), 0 <= start < end <= trace.size
  claim trace[start..end] == between(trace, trace[start].frequency, trace[end - 1].frequency)

  low = trace[start].frequency
  high = trace[end - 1].frequency

  // Nothing before or after the run is between its ends, and all of the run is.
  prove between(trace[..start], low, high).size == 0
  prove between(trace[start..end], low, high) == trace[start..end]
  prove between(trace[end..], low, high).size == 0
}
