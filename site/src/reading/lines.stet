// Sorts the lines of the notes into headings, rows and prose, and the prose into sentences.
import ./asides { read_aside }
import ./headings { Heading, heading_in, no_heading }
import ./labels { Column }
import ./legend { Legend }
import ./phrases { Phrase, phrase_of }
import ./prose { read_sentence }
import ./quantities { Term }
import ./rows { read_heading, read_row }
import ./sentence { Sentence }
import ./tables { columns_by_cell, columns_by_order, follows_heading, is_in_cells }
import ./tokens { full_stop }

// Gives one phrase for each term.
pub fn read_lines(terms: [Term]) -> List<Phrase> {
  var phrases = List<Phrase>(), legend = Legend {}, above = no_heading, start = 0, end = 0
  for line in terms.chunks_by(it => it.place.line) {
    labels = line.filter(it => it.aside is none)
    heading = if labels.is_empty() { none } else { heading_in(labels, above) }
    columns = if heading is none { columns_in(line, legend.heading) } else { none }
    if heading is not none or columns is not none {
      phrases.append(read_prose(edit legend, terms[start..end]))
      start = end + line.size
    }

    if heading is some(found) {
      legend.heading = found
      phrases.append(read_heading(legend, line))
    } else if columns is some(found) {
      phrases.append(read_row(edit legend, Sentence { terms: line }, found))
    }

    // A heading's units may come after its underline.
    is_underline = above.has_cells() and line.all(it => it.text is "-" | "=" | "+" | ":" | ".")
    if not is_underline { above = heading else no_heading }
    end += line.size
  }

  phrases + read_prose(edit legend, terms[start..])
}

// A line of cells that doesn't fit its heading is read as any other line is. But if that would use
// a number as the heading rules out, the whole line is left out.
fn columns_in(line: [Term], heading: Heading) -> List<Column>? {
  if columns_by_cell(line, heading) is some(found) { return found }
  if not is_in_cells(line, heading) { return none }
  var trial = Legend { heading }
  if follows_heading(line, read_prose(edit trial, line), heading) { return none }
  List.filled(line.size, Column { part: :unused })
}

fn read_prose(edit legend: Legend, terms: [Term]) -> List<Phrase> {
  var phrases = List<Phrase>(), start = 0
  for end in 1..=terms.size {
    if end < terms.size and not starts_sentence(Sentence { terms }, end) { continue }
    sentence = Sentence { terms: terms[start..end] }
    start = end
    if columns_by_order(sentence, legend.heading) is some(columns) {
      phrases.append(read_row(edit legend, sentence, columns))
    } else {
      rest = sentence.terms.filter(it => it.aside is none)
      asides = sentence.terms.filter(it => it.aside is not none)
      phrases.append(
        read_sentence(edit legend, Sentence { terms: rest }, has_aside: not asides.is_empty())
      )
      phrases.append(asides.map(it => phrase_of(it, read_aside(it), it.quantity?.scale)))
    }
  }

  phrases
}

// The rate in "to 600 about 4 hours 150/h to 1280" mustn't close up with the step before.
fn starts_sentence(prose: Sentence, at: Int) -> Bool {
  follows_aside = prose.terms[at - 1].aside is not none and prose.terms[at].aside is none
  is_rate = prose.unit(at) == :per_hour or (prose.unit(at) == :bare and prose.leads_to_target(at))
  prose.word(at - 1) == full_stop or (follows_aside and is_rate)
}
