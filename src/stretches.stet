// The ranges of frequencies that keep a trace from passing, as the report lists them.
import ./curves { LimitLine }
import ./traces { Spot }
import ./units { Hertz }

// Neighboring frequencies of a trace that can't pass, all for the same reason.
pub data Stretch { reason: Reason, low: Hertz, high: Hertz, points: Size }

// `over` holds the largest excess, in hundredths of a decibel.
pub type Reason = over(Int) | uncalibrated | no_limit

// A reason without its amount.
pub type Cause = over | uncalibrated | no_limit

pub fn Cause.applies_to(self, spot: Spot, line: LimitLine) -> Bool {
  match self {
    :over => spot.verdict(line) is :over
    :uncalibrated => spot.is_unknown
    :no_limit => line.at(spot.frequency) is none
  }
}

pub spec fn Reason.cause(self) -> Cause {
  match self {
    :over(_) => :over
    :uncalibrated => :uncalibrated
    :no_limit => :no_limit
  }
}

pub spec fn Stretch.spans(self, frequency: Int) -> Bool { @low <= frequency <= @high }

pub spec fn is_reported(frequency: Int, cause: Cause, stretches: [Stretch]) -> Bool {
  any stretch in stretches { stretch.reason.cause() == cause and stretch.spans(frequency) }
}

// Whether the stretch has the run's ends, its size and its largest excess, and a reason that
// applies to all of it.
pub spec fn Stretch.describes(self, run: [Spot], line: LimitLine) -> Bool {
  run.size > 0
    and @points == run.size
    and @low == run[0].frequency
    and @high == run[run.size - 1].frequency
    and (every spot in run { @reason.cause().applies_to(spot, line) })
    and if @reason is :over(most) {
      (every spot in run { margin(spot, line) <= most })
        and any spot in run { margin(spot, line) == most }
    }
}

pub spec fn margin(spot: Spot, line: LimitLine) -> Int {
  (spot.highest else 0) - (line.at(spot.frequency) else 0)
}

pub spec fn between(trace: [Spot], low: Int, high: Int) -> [Spot] {
  trace.filter(spot => low <= spot.frequency <= high)
}

pub spec fn rises(trace: [Spot]) -> Bool {
  every i in 0..trace.size {
    every j in 0..i { trace[j].frequency < trace[i].frequency }
  }
}

// Whether the stretches cover each frequency for just the causes that apply to it, and each has the
// right ends, size and excess.
pub spec fn are_exact(stretches: [Stretch], trace: [Spot], line: LimitLine) -> Bool {
  (every spot in trace {
    every cause: Cause {
      is_reported(spot.frequency, cause, stretches) == cause.applies_to(spot, line)
    }
  })
    and every stretch in stretches {
      stretch.describes(between(trace, stretch.low, stretch.high), line)
    }
}

// A frequency may be in two stretches, as when one band is over the limit and another is unknown.
pub fn stretches_of(trace: [Spot], line: LimitLine) -> List<Stretch> {
  proved require rises(trace)
  claim are_exact(result, trace, line)

  stretches_for(:over, trace, line)
    + stretches_for(:uncalibrated, trace, line)
    + stretches_for(:no_limit, trace, line)
}

fn stretches_for(cause: Cause, trace: [Spot], line: LimitLine) -> List<Stretch> {
  proved require rises(trace)
  claim every spot in trace {
    if cause.applies_to(spot, line) { is_reported(spot.frequency, cause, result) }
  }

  claim every stretch in result {
    stretch.describes(between(trace, stretch.low, stretch.high), line)
  }

  proof runs_divide_trace(trace, spot => cause.applies_to(spot, line))
  runs = trace.chunks_by(spot => cause.applies_to(spot, line))
  var found = List<Stretch>()
  for done, run in runs {
    invariant every stretch in found {
      stretch.describes(between(trace, stretch.low, stretch.high), line)
    }

    invariant every earlier in 0..done {
      every spot in runs[earlier] {
        if cause.applies_to(spot, line) { is_reported(spot.frequency, cause, found) }
      }
    }

    prove run == between(trace, run[0].frequency, run[run.size - 1].frequency)
    prove every spot in run {
      run[0].frequency <= spot.frequency <= run[run.size - 1].frequency
    }

    if cause.applies_to(run[0], line) { found.push(summarize(cause, run, line)) }
  }

  found
}

fn summarize(cause: Cause, run: [Spot], line: LimitLine) -> Stretch {
  proved require run.size > 0, every spot in run { cause.applies_to(spot, line) }
  claim result.describes(run, line) and result.reason.cause() == cause

  reason: Reason = match cause {
    :over => :over(
      run.filter_map(spot => excess(spot, line)).max()
        else panic("a spot that's over has an excess")
    )
    :uncalibrated => :uncalibrated
    :no_limit => :no_limit
  }

  Stretch { reason, low: run[0].frequency, high: run[run.size - 1].frequency, points: run.size }
}

fn excess(spot: Spot, line: LimitLine) -> Int? {
  Int(try spot.highest) - try line.at(spot.frequency)
}

// Every spot is in a run that shares its key, and a run is all of the trace between its two ends.
proof fn runs_divide_trace(trace: [Spot], key: fn(Spot) -> Bool) {
  require rises(trace)
  claim every spot in trace {
    any run in trace.chunks_by(key) { run.has(spot) }
  }

  claim every run in trace.chunks_by(key) {
    every spot in run { key(spot) == key(run[0]) }
  }

  claim every run in trace.chunks_by(key) {
    run == between(trace, run[0].frequency, run[run.size - 1].frequency)
  }

  if trace.size > 0 {
    end = trace.chunks_by(key)[0].size
    first = trace[..end]
    rest = trace[end..]
    prove trace.chunks_by(key) == [first] + rest.chunks_by(key)
    prove every spot in first { key(spot) == key(first[0]) }
    runs_divide_trace(rest, key)
    prove trace == first + rest
    prove between(first, first[0].frequency, first[end - 1].frequency) == first
    prove every run in rest.chunks_by(key) {
      run == between(trace, run[0].frequency, run[run.size - 1].frequency)
    } by {
      prove rest.has(run[0])
      prove between(first, run[0].frequency, run[run.size - 1].frequency).size == 0
    }
  }
}
