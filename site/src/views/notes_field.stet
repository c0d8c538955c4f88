// A textarea can't color its own words, so a copy of the notes lies behind it and carries the
// marks.
import ../bench
import ../reading/notes { Reading }
import ../reading/phrases { Phrase }

type Ink = temperature | pace | hold | trouble

data Piece { text: Text, ink: Ink? }

pub view NotesField() {
  live pieces = pieces_of(bench.notes, bench.reading)

  <div class="notepaper">
    <div class="marks" aria-hidden="true">
      for i, piece in @pieces key i {
        if piece.ink is some(ink) { <mark data-ink={ink}>{piece.text}</mark> } else { {piece.text} }
      }
    </div>
    <textarea
      id="notes"
      aria-label="Firing notes"
      spellcheck="false"
      placeholder="Fire at 150°C/hr to 1280 and hold 10 minutes. Crash cool to 1100 and soak for 3 hours."
      value={bench.notes}
      on.input={bench.set_notes(value)}
    ></textarea>
  </div>
  <p class="hint inks">
    "Read as"
    <span data-ink="temperature">"temperature"</span>
    <span data-ink="pace">"speed"</span>
    <span data-ink="hold">"hold"</span>
    <span data-ink="trouble">"needs a look"</span>
  </p>
}

fn pieces_of(text: Str, reading: Reading) -> List<Piece> {
  troubled =
    Set.of(reading.remarks.filter(it => it.reason.severity != :guess).map(it => it.span.start))
  var pieces = List<Piece>(), done = 0
  for phrase in reading.phrases {
    ink: Ink? = if troubled.has(phrase.span.start) { :trouble } else { ink_for(phrase) }
    if ink is none { continue }
    pieces.push(Piece { text: text[done..phrase.span.start], ink: none })
    pieces.push(Piece { text: text[phrase.span.start..phrase.span.end], ink })
    done = phrase.span.end
  }

  // Without the space, an empty last line would have no height.
  pieces + [Piece { text: "{text[done..]} ", ink: none }]
}

fn ink_for(phrase: Phrase) -> Ink? {
  match phrase.meaning {
    :goal(_) => :temperature
    :tempo(_) => :pace
    :hold(_) => :hold
    :lost_hold | :cone(_) | :scale | :move | :slowly | :pause | :nothing => none
  }
}
