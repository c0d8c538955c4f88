// Groups phrases into steps. They're gathered clause by clause first, so that in "to 600, at 150 an
// hour to 1000" the rate goes with the 1000.
import ./phrases { Phrase }
import ./speeds { Reach }

// The phrases that belong to one step. Any of them may be missing.
pub data Draft {
  origin: Phrase? = none,
  goal: Phrase? = none,
  tempo: Phrase? = none,
  hold: Phrase? = none,
  says_move: Bool = false,
  says_slowly: Bool = false,
  is_break: Bool = false,
}
  where goal?.meaning is none | some(:goal(_))
    and tempo?.meaning is none | some(:tempo(_))
    and hold?.meaning is none | some(:hold(_))

pub fn drafts_in(phrases: [Phrase]) -> List<Draft> {
  claim are_made_of(result, phrases)
  claim every phrase in phrases { is_kept(phrase, result) }

  var clauses = List<Draft>(), parts = List<Draft>()
  for at, phrase in phrases {
    invariant are_made_of(clauses, phrases) and are_made_of(parts, phrases)
    invariant every done in phrases[..at] { is_kept(done, clauses) or is_kept(done, parts) }

    match phrase.meaning {
      :goal(:from(_)) => parts.push(Draft { origin: phrase })
      :goal(_) => parts.push(Draft { goal: phrase })
      :tempo(_) => parts.push(Draft { tempo: phrase })
      :hold(_) => parts.push(Draft { hold: phrase })
      :lost_hold => parts.push(Draft { is_break: true })
      :move => parts.push(Draft { says_move: true })
      :slowly => parts.push(Draft { says_slowly: true })
      :pause => clauses.append(gather_clause(replace(edit parts, [])))
      :cone(_) | :scale | :nothing => continue
    }
  }

  gather(clauses + gather_clause(parts))
}

// In "cool quickly to 900 at 300 an hour", the number says what "quickly" means.
fn gather_clause(parts: [Draft]) -> List<Draft> {
  proved require are_single(parts)
  claim is_regrouping(result, parts)

  has_one_goal = parts.count(it => it.goal is not none) == 1
  has_number = parts.any(it => it.tempo is not none and not it.is_full_speed())
  var drafts = gather(parts.filter(it => not (has_one_goal and has_number and it.is_full_speed())))

  // The time in "150/h to 1280 in 8 hours" is left over, and isn't for the next step.
  is_left_over = drafts[..] is [.., before, last]
    and either(before.goal, before.hold) is not none
    and last.is_only_ramp_time()
  if is_left_over { drafts[drafts.size - 1].is_break = true }

  drafts
}

fn gather(parts: [Draft]) -> List<Draft> {
  claim is_regrouping(result, parts)

  var drafts = List<Draft>()
  for part in parts {
    if drafts.last() is some(last) and last.can_take(part) {
      drafts[drafts.size - 1] = last.joined_with(part)
    } else {
      drafts.push(part)
    }
  }

  drafts
}

// A hold ends its step, though "at 1100" may still say where it is.
fn Draft.can_take(self, next: Draft) -> Bool {
  if @is_break or next.is_break { return false }
  if @goal is none and @tempo?.reach == Reach.back { return false }
  if @goal is not none and next.tempo?.reach == Reach.ahead { return false }
  sets_out = next.says_move or next.origin is not none
  if @goal is not none and (next.goal is not none or next.says_move) { return false }
  if @origin is not none and next.origin is not none { return false }
  if @tempo is not none and next.tempo is not none { return false }
  if @hold is none { return true }
  stays_put = next.goal is none or next.goal?.meaning is some(:goal(:at(_)))
  stays_put and not sets_out and next.tempo is none and next.hold is none
}

fn Draft.joined_with(self, next: Draft) -> Draft {
  Draft {
    origin: either(@origin, next.origin),
    goal: either(@goal, next.goal),
    tempo: either(@tempo, next.tempo),
    hold: either(@hold, next.hold),
    says_move: @says_move or next.says_move,
    says_slowly: @says_slowly or next.says_slowly,
  }
}

fn either(first: Phrase?, second: Phrase?) -> Phrase? {
  if first is none { second } else { first }
}

fn Draft.is_only_ramp_time(self) -> Bool {
  @tempo?.meaning is some(:tempo(:over(_))) and self == Draft { tempo: @tempo }
}

pub fn Draft.is_full_speed(self) -> Bool { @tempo?.meaning is some(:tempo(:full)) }

// Gives where the step's first temperature is in the notes, or else its tempo.
pub fn Draft.start(self) -> Int? { either(@origin, either(@goal, @tempo))?.span.start }

// Each part of a draft is one of the phrases.
pub spec fn are_made_of(drafts: [Draft], phrases: [Phrase]) -> Bool {
  every draft in drafts { is_made_of(draft, phrases) }
}

pub spec fn is_made_of(draft: Draft, phrases: [Phrase]) -> Bool {
  is_among(draft.origin, phrases)
    and is_among(draft.goal, phrases)
    and is_among(draft.tempo, phrases)
    and is_among(draft.hold, phrases)
}

spec fn is_among(part: Phrase?, phrases: [Phrase]) -> Bool {
  if part is some(phrase) {
    any it in phrases { identical(it, phrase) }
  } else {
    true
  }
}

// No target, no number for a pace, and no hold is lost.
pub spec fn is_kept(phrase: Phrase, drafts: [Draft]) -> Bool {
  match phrase.meaning {
    :goal(:from(_)) => true
    :goal(_) => any draft in drafts { identical(draft.goal, some(phrase)) }
    :tempo(:per_hour(_) | :over(_)) => any draft in drafts { identical(draft.tempo, some(phrase)) }
    :hold(_) => any draft in drafts { identical(draft.hold, some(phrase)) }
    else => true
  }
}

spec fn is_regrouping(drafts: [Draft], parts: [Draft]) -> Bool {
  is_drawn = every draft in drafts {
    (draft.origin is none or any part in parts { identical(part.origin, draft.origin) })
      and (draft.goal is none or any part in parts { identical(part.goal, draft.goal) })
      and (draft.tempo is none or any part in parts { identical(part.tempo, draft.tempo) })
      and (draft.hold is none or any part in parts { identical(part.hold, draft.hold) })
  }

  is_drawn and every part in parts {
    (part.goal is none or any draft in drafts { identical(part.goal, draft.goal) })
      and (part.tempo is none
        or part.is_full_speed()
        or any draft in drafts { identical(part.tempo, draft.tempo) })
      and (part.hold is none or any draft in drafts { identical(part.hold, draft.hold) })
  }
}

spec fn are_single(parts: [Draft]) -> Bool {
  every part in parts {
    part.tempo is none or (part.goal is none and part.hold is none)
  }
}
