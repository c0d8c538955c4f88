// The page's state: what the potter has entered, and all that follows from it.
import json { Json }
import storage
import widgets/toasts
import ./examples { Example }
import ./firing { conversion_for }
import ./reading/notes { read_notes, with_protection }
import ./rules/compromises { compromises_in }
import ./rules/controller { Controller }
import ./rules/kiln { Kiln, Typical }
import ./rules/limit { Limit }

data Entries {
  notes: Text = Example.halos.notes,
  kiln: Kiln = Typical.studio.kiln(),
  controller: Controller = Controller { panel: :number_pad, scale: :celsius, slots: 8 },
  limit: Limit? = none,
}

Entries is Json

live saved = storage.slot("firing", Entries {})

pub live notes = @saved.value.notes
pub live kiln = @saved.value.kiln
pub live controller = @saved.value.controller
pub live limit = @saved.value.limit
pub live scale = @controller.scale
pub live is_kiln_measured = Typical.all.all(it => it.kiln() != @kiln)

pub live reading = read_notes(@notes)

pub live conversion = conversion_for(@reading, @kiln, @controller, @limit)
pub live compromises = if @conversion is some(it) { compromises_in(it) } else { [] }

pub fn set_controller(chosen: Controller) { @saved.change(it => it.controller = chosen) }
pub fn set_kiln(changed: Kiln) { @saved.change(it => it.kiln = changed) }
pub fn set_limit(typed: Limit?) { @saved.change(it => it.limit = typed) }
pub fn set_notes(text: Str) { @saved.change(it => it.notes = text) }

pub fn protect_hold(step: Int, is_protected: Bool) {
  tag = @reading.noted[step].tag else return
  set_notes(with_protection(@notes, tag, is_protected))
}

// Undo replaces whatever has been typed since, so it can be undone in turn.
pub action replace_notes(text: Text) {
  overlap if running

  var next = copy text
  loop {
    before = copy @notes
    set_notes(next)
    is_lost = before != next and not before.is_blank() and Example.all.all(it => it.notes != before)
    if not (is_lost and await toasts.show_with_button("Your notes were replaced.", "Undo")) {
      break
    }

    next = before
  }
}

pub action replace_kiln(changed: Kiln) {
  overlap if running

  var next = copy changed
  loop {
    before = copy @kiln
    is_lost = @is_kiln_measured and not before.bands.all(it => next.bands.has(it))
    set_kiln(next)
    if not (is_lost and await toasts.show_with_button("Your kiln's rates were changed.", "Undo")) {
      break
    }

    next = before
  }
}
