// What holds of any run of firing words, however little sense it makes.
import ../rules/scales { Temperature }
import ./helpers { doubted }
import ./joining { with_minutes_joined }
import ./notes { most_steps, read_notes, with_protection }
import ./quantities { terms_in }
import ./tokens { protected_tag, tokens_in }

const jumble = "to at for over from by hold cool up fast , . ( cone 6 0 50 1100 2300 1:30 hours min C F /h - never [flexible]"
  + " when around than ) an full 1/2 and pm total #2 1.5 2h, 30min then"
  + " two thirty half a third of"

test "any jumble of firing words can be read, and tagging a hold changes nothing else" (
  picks: List<u8>,
) {
  words = jumble.words().list()
  notes = "to 1200C hold 5 " + picks.map(pick => words[Int(pick) % words.size]).join(" ")
  reading = read_notes(notes)

  // Each try reads the notes again, so beyond the most steps that can be used, only some are tried.
  for index, step in reading.steps() {
    tag = reading.noted[index].tag else continue
    if index % reading.noted.size.ceil_div(most_steps) != 0 { continue }
    var expected = reading.steps()
    expected[index].is_protected = not step.is_protected
    expect read_notes(with_protection(notes, tag, not step.is_protected)).steps() == expected
  }
}

const loose_words =
  "to at for , . \n | then and if never ( cone hold wait off open vents cool lower it "
    + "room temp rate hours °F 20 50 300 1100 1100C 0:30 2h 90/h "
    + ") ) / or about takes total 2012F 50F/h 1100C(2012F) 90F(32C)/h [protected] "
    + "when after before than - full ramp time return max of a 1/2 1150C by below "
    + "fire #2 #50 # min 30min 1.5 1.100C/h 13h (sec) in "
    + "two thirty half third an heat the on way down from seg time duration \t"

type Picks = List<u8> where it.size <= 200

test "in any jumble, each temperature and hold is in a step, or is pointed to" (picks: Picks) {
  words = loose_words.split(' ').list()
  notes = "to 1200C. " + picks.map(pick => words[Int(pick) % words.size]).join(" ")
  reading = read_notes(notes)
  if not reading.is_usable() { return }

  for term in with_minutes_joined(terms_in(tokens_in(notes))) {
    quantity = term.quantity else continue
    phrase = reading.phrases.first_where(it => it.span == term.span) else panic("it was read")
    reasons = reading.remarks.filter(it => it.span == term.span).map(it => it.reason)
    is_pointed_to = reasons.any(it => it.severity == :doubt)
    is_used = match phrase.meaning {
      :hold(_) => reading.noted.any(it => it.tag == term.tag)
      :goal(_) | :tempo(_) => true
      :pause => false
      else => reasons.has(:description)
    }

    expect (notes, is_used or is_pointed_to) == (notes, true)
    for restatement in term.restatements {
      remark = reading.remarks.first_where(it => it.span == restatement.span)
      expect remark is some(it) and (is_used or it.reason.severity == :doubt)
    }
  }

  for tag in tokens_in(notes).filter(it => it.text == protected_tag) {
    phrase = reading.phrases.first_where(it => it.tag.span == tag.span or it.span == tag.span)
    is_pointed_to = reading.remarks.any(
      it => it.reason.severity == :doubt and (it.span == tag.span or it.span == phrase?.span)
    )
    is_used = reading.noted.any(it => it.tag?.span == tag.span)
    expect (notes, is_used or is_pointed_to) == (notes, true)
  }

  // The page marks the phrases in turn, so they mustn't overlap.
  for index in 1..reading.phrases.size {
    expect reading.phrases[index - 1].span.end <= reading.phrases[index].span.start
  }
}

test "in any jumble, an estimate after a temperature changes no hold" (
  before: Picks,
  after: Picks,
) {
  words = loose_words.split(' ').list()
  [start, end] = [before, after].map(
    picks => picks.first_items(12).map(pick => words[Int(pick) % words.size]).join(" ")
  ) else panic("there are two")
  plain = steps_without_paces("to 1200C. {start}. Cool to 900C and {end}")
  for aside in ["(about 7 hours)", "(7 hours total)", "(the drop takes 7 hours)"] {
    notes = "to 1200C. {start}. Cool to 900C {aside} and {end}"
    expect (notes, steps_without_paces(notes)) == (notes, plain) and doubted(notes).has("7 hours")
  }
}

fn steps_without_paces(notes: Str) -> List<(Temperature, Int, Bool)> {
  read_notes(notes).steps().map(it => (it.target, Int(it.hold), it.is_protected))
}
