import ../rules/controller { Controller }
import ../rules/conversion { convert }
import ../rules/kiln { Typical }
import ../wording
import ./notes { read_notes }
import ./remarks { Reason }

// These begin a set of notes. `to_growth` ends at the growing temperature, with no hold there yet.
pub const climb = "150C/hr to 1280C. "
pub const climb_and_soak = "150C/hr to 1280C, hold 10 min. "
pub const to_growth = climb_and_soak + "Cool fast to 1100C. "
pub const schedule = climb + "Cool fast to 1100C, hold 3 hours. "

// Writes the whole program for a controller in °C, with a number pad and 8 segments.
pub fn program_for(notes: Str) -> Text {
  controller = Controller { panel: :number_pad, scale: :celsius, slots: 8 }
  reading = read_notes(notes)
  if not reading.is_usable() { return "none" }
  plan = convert(reading.steps(), Typical.studio.kiln(), controller, none).plan() else return "none"
  segments = plan.segments.map(it => {
    hold = if it.hold == 0 { "" } else { ", hold {wording.duration(it.hold)}" }
    "{wording.speed(it.speed, :celsius)} to {it.target}°C{hold}"
  })

  segments.join("; ")
}

// These are marked as needing a look, and repeated on the entry card.
pub fn doubted(notes: Str) -> List<Text> {
  doubts = read_notes(notes).remarks.filter(it => it.reason.severity == :doubt)
  doubts.map(it => "{notes[it.span.start..it.span.end]}")
}

// These go by what the steps do, and hazards.tests says just where they're given.
pub fn is_hazard(reason: Reason) -> Bool {
  reason is :return_to_peak | :doubled_hold | :long_at_peak
}

// Gives the other doubts, which are about how the words were read.
pub fn doubted_wording(notes: Str) -> List<Text> {
  remarked(notes).filter(it => it.0.severity == :doubt and not is_hazard(it.0)).map(it => it.1)
}

// Writes each step briefly, with a ! after a protected hold.
pub fn outline(notes: Str) -> List<Text> {
  read_notes(notes).steps().map(step => {
    pace = match step.pace {
      :full => "full"
      :rate(rate) => "{rate.per_hour}{rate.scale.symbol}/h"
      :over(minutes) => "{minutes} min"
    }

    hold = if step.hold == 0 { "" } else { " hold {step.hold}" }
    "{pace} to {step.target.degrees}{step.target.scale.symbol}{hold}{if step.is_protected { "!" } else { "" }}"
  })
}

pub fn targets_in(notes: Str) -> List<Int> {
  read_notes(notes).steps().map(it => it.target.degrees)
}

// Gives each step's temperature and hold.
pub fn holds_in(notes: Str) -> List<(Int, Int)> {
  read_notes(notes).steps().map(it => (it.target.degrees, Int(it.hold)))
}

pub fn remarked(notes: Str) -> List<(Reason, Text)> {
  read_notes(notes).remarks.map(it => (it.reason, "{notes[it.span.start..it.span.end]}"))
}
