// A controller's segments. From here on, every number is in the controller's own scale.
import ./scales { PerHour, divide_to_nearest }
import ./steps { Minutes, Pace, Step }

pub type Speed = full | per_hour(PerHour)

// A segment stands for the notes' steps from `first_step` to `last_step`, which count from 0.
pub data Segment {
  speed: Speed,
  target: Int,
  hold: Minutes = 0,
  is_protected: Bool = false,
  first_step: Int = 0,
  last_step: Int = 0,
}

// The temperature and the minutes of each protected hold, in order.
pub spec fn protected_holds(segments: [Segment]) -> [(Int, Int)] {
  segments.flat_map(protected_hold)
}

pub spec fn protected_hold(segment: Segment) -> [(Int, Int)] {
  if segment.is_protected { [(segment.target, Int(segment.hold))] } else { [] }
}

// Each segment takes up the steps where the one before it left off, starting with the first step.
pub spec fn is_in_order(segments: [Segment]) -> Bool {
  every i, segment in segments {
    segment.first_step == steps_in(segments[..i]) and 0 <= segment.first_step <= segment.last_step
  }
}

// The same for a stretch of a firing, which may start with any step.
pub spec fn is_unbroken(segments: [Segment]) -> Bool {
  every i, segment in segments {
    0 <= segment.first_step <= segment.last_step
      and (i == 0 or segment.first_step == segments[i - 1].last_step + 1)
  }
}

pub spec fn steps_in(segments: [Segment]) -> Int {
  if segments.last() is some(last) { last.last_step + 1 } else { 0 }
}

pub spec fn has_one_step_each(segments: [Segment]) -> Bool {
  every i, segment in segments { segment.first_step == i and segment.last_step == i }
}

// Returns the temperature that the segment at `index` sets out from.
pub fn start_of(segments: [Segment], index: Int, room: Int) -> Int {
  if index == 0 { room } else { segments[index - 1].target }
}

// Returns the segments of a longer program that this one stands for.
pub fn Segment.originals(self, wanted: [Segment]) -> List<Segment> {
  wanted.filter(it => @first_step <= it.first_step <= @last_step)
}

// Gives each step a rate. The steps have to share a scale. A rate above `fastest` can't be keyed
// in, and becomes full speed.
pub fn from_steps(steps: [Step], room: Int, fastest: PerHour) -> List<Segment> {
  claim result.size == steps.size
  claim every i, step in steps {
    result[i].target == step.target.degrees
      and result[i].hold == step.hold
      and result[i].is_protected == step.is_protected
  }

  claim has_one_step_each(result)
  claim can_be_keyed(result, fastest)

  // A step sets out from the one before it, and the first from the room.
  claim every i, step in steps {
    degrees = (step.target.degrees - start_of(result, i, room)).abs()
    keeps_pace(result[i].speed, step.pace, degrees, fastest)
  }

  List.filled_by(steps.size, index => {
    step = steps[index]
    from = if index == 0 { room } else { steps[index - 1].target.degrees }
    Segment {
      speed: speed_for(step.pace, (step.target.degrees - from).abs()).at_most(fastest),
      target: step.target.degrees,
      hold: step.hold,
      is_protected: step.is_protected,
      first_step: index,
      last_step: index,
    }
  })
}

// Says whether `speed` is the one to key in, for a move of so many degrees at this pace.
pub spec fn keeps_pace(speed: Speed, pace: Pace, degrees: Int, fastest: Int) -> Bool {
  match (pace, speed) {
    (:full, _) => speed == :full
    (:rate(asked), :per_hour(rate)) => rate == asked.per_hour and rate <= fastest
    (:rate(asked), :full) => asked.per_hour > fastest
    (:over(minutes), :per_hour(rate)) =>
      degrees > 0 and minutes > 0 and rate <= fastest and is_nearest_rate(rate, degrees, minutes)
    // There's no way to go or no time to take, or the rate would round to more than the fastest.
    (:over(minutes), :full) => degrees == 0 or 2 * degrees * 60 >= (2 * fastest + 1) * minutes
  }
}

// The rate is within half a degree an hour of the exact one, unless that's below 1.
pub spec fn is_nearest_rate(rate: Int, degrees: Int, minutes: Int) -> Bool {
  if degrees * 60 < minutes {
    rate == 1
  } else {
    2 * (rate * minutes - degrees * 60).abs() <= minutes
  }
}

pub spec fn can_be_keyed(segments: [Segment], fastest: Int) -> Bool {
  every segment in segments { is_within(segment.speed, fastest) }
}

pub spec fn is_within(speed: Speed, fastest: Int) -> Bool {
  if speed is :per_hour(rate) { rate <= fastest } else { true }
}

fn speed_for(pace: Pace, degrees: Int) -> Speed {
  match pace {
    :full => :full
    :rate(rate) => :per_hour(rate.per_hour)
    :over(minutes) => speed_to_cover(degrees, minutes)
  }
}

// Gives the nearest whole rate, but never 0, which would stop the firing.
pub fn speed_to_cover(degrees: Int, minutes: Int) -> Speed {
  require degrees >= 0 and minutes >= 0
  claim (result is :full) == (degrees == 0 or minutes == 0)
  claim if result is :per_hour(rate) { is_nearest_rate(rate, degrees, minutes) }

  if degrees == 0 or minutes == 0 { return :full }
  :per_hour(max(1, divide_to_nearest(degrees * 60, minutes)))
}

pub fn Speed.at_most(self, fastest: PerHour) -> Speed {
  if self is :per_hour(rate) and rate > fastest { :full } else { self }
}

pub proof fn steps_ascend(segments: [Segment]) {
  require is_in_order(segments)
  claim every j, later in segments {
    every i in 0..j { segments[i].last_step < later.first_step }
  }

  if segments.size > 0 { steps_ascend(segments[..segments.size - 1]) }
}

pub proof fn has_segment_for(segments: [Segment], step: Int) {
  require is_in_order(segments) and 0 <= step < steps_in(segments)
  claim any it in segments { it.first_step <= step <= it.last_step }

  if step < segments[segments.size - 1].first_step {
    has_segment_for(segments[..segments.size - 1], step)
  }
}
