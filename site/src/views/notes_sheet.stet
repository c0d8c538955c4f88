import icons { Icon }
import widgets/menus
import ../bench
import ../examples { Example }
import ../reading/remarks { Remark }
import ../wording
import ./notes_field { NotesField }

// Something long that isn't a schedule could have thousands. All are marked in the notes, and the
// entry card lists every doubt.
const most_remarks_shown = 12

pub view NotesSheet() {
  <section class="sheet" aria-label="Notes">
    <header class="title-bar">
      <h2>"The notes"</h2>
      <div class="row">
        <menus.Menu class="ghost small">
          view label() { "Examples" <Icon name={icons.chevron_down}/> }
          for example in Example.all {
            <menus.MenuItem on.click={bench.replace_notes(example.notes)}>
              {example.title}
            </menus.MenuItem>
          }
        </menus.Menu>
        <button
          class="small"
          disabled={bench.notes.is_empty()}
          on.click={
            bench.replace_notes("")
            Window.focus("notes")
          }
        >
          "Clear"
        </button>
      </div>
    </header>
    <NotesField/>
    <Remarks remarks={bench.reading.remarks} most_shown={most_remarks_shown}/>
    <Holds/>
  </section>
}

pub view Remarks(remarks: [Remark], most_shown: Int) {
  if remarks.is_empty() { return }
  <ul class="remarks">
    for i, remark in remarks[..min(remarks.size, most_shown)] key i {
      <li data-severity={remark.reason.severity}>
        <b>"“{bench.notes[remark.span.start..remark.span.end]}”"</b>
        " {remark.reason.message}"
      </li>
    }
    if remarks.size > most_shown {
      <li>"And {remarks.size - most_shown} more."</li>
    }
  </ul>
}

view Holds() {
  if bench.reading.steps().all(step => step.hold == 0) { return }
  <div class="holds" role="group" aria-labelledby="holds-title">
    <h3 id="holds-title">"Protected holds"</h3>
    <p class="hint">
      "A locked hold keeps its temperature and its exact minutes. Unlock one to let it go if memory runs short."
    </p>
    <div class="locks">
      for index, step in bench.reading.steps() key index {
        if step.hold == 0 { continue }
        <button
          class="small lock"
          aria-pressed={step.is_protected}
          on.click={bench.protect_hold(index, not step.is_protected)}
        >
          <Icon name={if step.is_protected { icons.lock } else { icons.lock_open }}/>
          "{wording.duration(step.hold)} at {wording.temperature(step.target)}"
        </button>
      }
    </div>
  </div>
}
