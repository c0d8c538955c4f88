// What a Reader keeps true as it goes, from which the claims on a Reading follow.
part of notes

spec fn Reader.has_only_remarked(self, before: Reader) -> Bool {
  @noted == before.noted and before.remarks.is_prefix_of(@remarks)
}

spec fn Reader.is_within_bounds(self) -> Bool { @noted.size <= most_steps or has_mistake(@remarks) }

spec fn Reader.is_sound(self, phrases: [Phrase]) -> Bool {
  @is_within_bounds()
    and (has_mistake(@remarks) or every i in 0..@noted.size { is_written(@noted, i, phrases) })
}

spec fn Reader.extends(self, before: Reader) -> Bool {
  before.noted.is_prefix_of(@noted) and before.remarks.is_prefix_of(@remarks)
}

// Only the draft's own steps have been added.
spec fn Reader.follows(self, before: Reader, draft: Draft) -> Bool {
  @is_within_bounds()
    and @extends(before)
    and (has_mistake(@remarks) or every i in before.noted.size..@noted.size {
      is_drafted(@noted[i].step, @noted[i].tag, @noted.get(i - 1)?.step.target, draft)
    })
}

spec fn is_drafted(step: Step, tag: Tag?, before: Temperature?, draft: Draft) -> Bool {
  has_target = before == step.target
    or (draft.origin is some(it) and gives_target(it, before, step.target))
    or (draft.goal is some(it) and gives_target(it, before, step.target))
  has_pace = step.pace == :full
    or (draft.tempo is some(it) and gives_pace(it, step.pace))
    or (draft.goal is some(it) and times(it, step.pace))
  has_hold = if tag is none {
    step.hold == 0
  } else {
    draft.hold is some(it) and gives_hold(it, step, tag)
  }

  has_target and has_pace and has_hold
}

spec fn Reader.has_heeded(self, draft: Draft) -> Bool {
  has_mistake(@remarks) or (@heeds(draft.goal) and @heeds(draft.tempo) and @heeds(draft.hold))
}

spec fn Reader.heeds(self, part: Phrase?) -> Bool {
  if part is some(phrase) { is_heeded(phrase, @noted, @remarks) } else { true }
}
