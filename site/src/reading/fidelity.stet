// What it means for steps to be true to the phrases that they were read from. Only claims use this.
import ../rules/scales { Scale, Temperature, ticks_in }
import ../rules/steps { Pace, Step }
import ./changes { size_of }
import ./noted { NotedStep }
import ./phrases { Phrase }
import ./quantities { Tag }
import ./remarks { Reason, Remark }
import ./tokens { Span }

// Nothing is invented: the step's temperature, hold and pace each come from a phrase. A hold by
// itself stays where the kiln is.
pub spec fn is_written(noted: [NotedStep], index: Int, phrases: [Phrase]) -> Bool {
  NotedStep { step, tag, .. } = noted.get(index) else return false
  before = noted.get(index - 1)?.step.target
  has_target = before == step.target or any it in phrases { gives_target(it, before, step.target) }
  has_pace = step.pace == :full
    or any it in phrases { gives_pace(it, step.pace) or times(it, step.pace) }
  has_hold = if tag is none {
    step.hold == 0
  } else {
    any it in phrases { gives_hold(it, step, tag) }
  }

  has_target and has_pace and has_hold
}

// Nothing is lost: a target, a rate, a ramp's time or a hold is in a step, or else it's pointed to.
// But the room's temperature may just end the firing, and a hold may round to no minutes.
pub spec fn is_heeded(phrase: Phrase, noted: [NotedStep], remarks: [Remark]) -> Bool {
  is_doubted = any it in remarks { it.span == phrase.span and it.reason.severity == :doubt }
  match phrase.meaning {
    :goal(:to(degrees) | :at(degrees)) => (any it in noted {
      is_outright(degrees, phrase, it.step.target)
    })
      or any scale in Scale.all {
        is_outright(degrees, phrase, Temperature { degrees: scale.room, scale })
      }
    :tempo(:per_hour(_) | :over(_)) => is_doubted
      or any it in noted { gives_pace(phrase, it.step.pace) }
    :hold(minutes) => is_doubted
      or minutes == 0.0
      or minutes.round().to_int() == 0
      or any it in noted { gives_hold(phrase, it.step, it.tag) }
    else => true
  }
}

// A hold of more than 12 hours is pointed to, however it's worded.
pub spec fn is_warned_if_long(phrase: Phrase, remarks: [Remark]) -> Bool {
  if phrase.meaning is :hold(minutes) and minutes > 720.0 {
    any it in remarks { it.span == phrase.span and it.reason.severity == :doubt }
  } else {
    true
  }
}

// A step that could spoil the firing is pointed to, however it's worded.
pub spec fn is_warned_if_risky(noted: [NotedStep], index: Int, remarks: [Remark]) -> Bool {
  source = noted.get(index)?.source else return false
  (not returns_to_peak(noted, index) or warns_of(:return_to_peak, source.target, remarks))
    and (not doubles_hold(noted, index) or warns_of(:doubled_hold, source.hold, remarks))
    and (not lingers_at_peak(noted, index) or warns_of(:long_at_peak, source.hold, remarks))
}

spec fn warns_of(reason: Reason, span: Span, remarks: [Remark]) -> Bool {
  reason.severity == :doubt and remarks.has(Remark { reason, span })
}

// The step starts more than 50°F below the hottest before it, and ends within 50°F of that or
// hotter.
spec fn returns_to_peak(noted: [NotedStep], index: Int) -> Bool {
  0 < index < noted.size and any hottest in noted[..index] {
    edge = hottest.step.target.ticks() - ticks_in(50, :fahrenheit)
    (every it in noted[..index] { it.step.target.ticks() <= hottest.step.target.ticks() })
      and noted[index - 1].step.target.ticks() < edge
      and noted[index].step.target.ticks() >= edge
  }
}

// The kiln has been within a degree of this hold's temperature since an earlier hold.
spec fn doubles_hold(noted: [NotedStep], index: Int) -> Bool {
  0 <= index < noted.size and noted[index].step.hold > 0 and any earlier in 0..index {
    noted[earlier].step.hold > 0 and every at in earlier..index {
      (noted[at].step.target.ticks() - noted[index].step.target.ticks()).abs()
        <= ticks_in(1, :celsius)
    }
  }
}

// The hold is of more than an hour, and no step is more than a degree hotter.
spec fn lingers_at_peak(noted: [NotedStep], index: Int) -> Bool {
  0 <= index < noted.size and noted[index].step.hold > 60 and every it in noted {
    it.step.target.ticks() <= noted[index].step.target.ticks() + ticks_in(1, :celsius)
  }
}

// A hold is protected if its tag says so, or if it has none and the peak has been reached.
pub spec fn is_to_be_protected(noted: [NotedStep], index: Int) -> Bool {
  tag = noted.get(index)?.tag else return false
  tag.is_protected else any at, peak in noted {
    at <= index and every it in noted { it.step.target.ticks() <= peak.step.target.ticks() }
  }
}

pub spec fn has_mistake(remarks: [Remark]) -> Bool {
  any it in remarks { it.reason.severity == :mistake }
}

// `before` is the last step's temperature.
pub spec fn gives_target(phrase: Phrase, before: Temperature?, target: Temperature) -> Bool {
  match phrase.meaning {
    :goal(:from(degrees)) if degrees == 0.0 and before is none =>
      target.degrees == target.scale.room
    :goal(:to(degrees) | :at(degrees) | :from(degrees)) => is_outright(degrees, phrase, target)
    :goal(:change(degrees)) if before is none and phrase.lacks is some(:by) and degrees >= 0.0 =>
      is_outright(degrees, phrase, target)
    :goal(:change(degrees)) => any scale in Scale.all {
      could_be_in(phrase, scale) and is_change(degrees, scale, before, target)
    }
    else => false
  }
}

// A temperature is never rounded up.
spec fn is_outright(degrees: F64, phrase: Phrase, target: Temperature) -> Bool {
  degrees.floor().to_int() == target.degrees and could_be_in(phrase, target.scale)
}

// A change is met to within a degree, with no shift between the scales. The first is from the room.
spec fn is_change(degrees: F64, scale: Scale, before: Temperature?, target: Temperature) -> Bool {
  from = before else Temperature { degrees: target.scale.room, scale: target.scale }
  size = size_of(degrees, scale) else return false
  error = ticks_in(target.degrees - from.degrees, target.scale) * 100 - size
  target.scale == from.scale and error.abs() < ticks_in(100, target.scale)
}

pub spec fn gives_pace(phrase: Phrase, pace: Pace) -> Bool {
  match (phrase.meaning, pace) {
    (:tempo(:per_hour(degrees)), :rate(rate)) =>
      degrees.round().to_int() == Int(rate.per_hour) and could_be_in(phrase, rate.scale)
    (:tempo(:over(written)), :over(minutes)) => written.round().to_int() == Int(minutes)
    else => false
  }
}

pub spec fn times(goal: Phrase, pace: Pace) -> Bool {
  (goal.estimate, pace) is (some(estimate), :over(minutes))
    and estimate.minutes.round().to_int() == Int(minutes)
}

pub spec fn gives_hold(phrase: Phrase, step: Step, tag: Tag?) -> Bool {
  phrase.meaning is :hold(minutes)
    and minutes.round().to_int() == Int(step.hold)
    and step.hold > 0
    and tag == phrase.tag
}

// A number's own scale wins.
pub spec fn could_be_in(phrase: Phrase, scale: Scale) -> Bool {
  phrase.scale is none or phrase.scale == scale
}
