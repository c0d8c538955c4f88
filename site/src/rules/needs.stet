// How many segments a schedule can't do without. Only claims use this, to check a refusal against
// the steps themselves, without merging them.
import ./segments { Segment }
import ./steps { longest_hold }

// All that matters about a step, or about a run of steps that share a segment.
pub spec data Stop { is_at_peak: Bool, minutes: Int, is_protected: Bool }

pub spec fn stop_for(segment: Segment, peak: Int) -> Stop {
  Stop {
    is_at_peak: segment.target == peak,
    minutes: segment.hold,
    is_protected: segment.is_protected,
  }
}

// Below the peak, each protected hold takes a segment. At the peak, each step does, unless it can
// share the one before.
pub spec fn slots_needed(stops: [Stop]) -> Int {
  claim result <= stops.count(it => it.is_protected or it.is_at_peak)

  last = stops.last() else return 0
  before = stops[..stops.size - 1]
  takes_one = if last.is_at_peak {
    not can_share(last_run(before), last)
  } else {
    last.is_protected
  }

  slots_needed(before) + Int(takes_one)
}

// Gives the last steps at the peak that share a segment, as one.
pub spec fn last_run(stops: [Stop]) -> Stop? {
  last = try stops.last()
  if not last.is_at_peak { return none }
  run = last_run(stops[..stops.size - 1]) else return last
  if not can_share(run, last) { return last }
  Stop {
    ..run,
    minutes: run.minutes + last.minutes,
    is_protected: run.is_protected or last.is_protected,
  }
}

// A protected hold shares only with a step that has no hold.
spec fn can_share(run: Stop?, next: Stop) -> Bool {
  earlier = run else return false
  match (earlier.is_protected, next.is_protected) {
    (true, true) => false
    (true, false) => next.minutes == 0
    (false, true) => earlier.minutes == 0
    (false, false) => earlier.minutes + next.minutes <= longest_hold
  }
}
