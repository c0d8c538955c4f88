// What the reader has to say about the notes. It never passes over a number without one of these,
// apart from the numbering of a list.
import ./tokens { Span }

// A mistake stops the conversion. A doubt is repeated on the entry card, and a guess isn't.
pub type Severity = mistake | doubt | guess

pub table Reason         | severity: Severity | message: Str {
  impossible_temperature | :mistake           | "A kiln can't be set to this. Temperatures go from 20°C (68°F) to 1400°C (2552°F)."
  impossible_rate        | :mistake           | "A rate has to be from 1 to 9999 degrees an hour."
  too_long               | :mistake           | "A controller can't time more than 99 hours and 59 minutes."
  too_many_steps         | :mistake           | "A schedule can have up to 60 steps."
  unread                 | :doubt             | "This was left out, since it doesn't read as an instruction."
  unsettled              | :doubt             | "This was left out, since the table's heading doesn't settle what it's for."
  other_start            | :doubt             | "This was left out. The row starts where the kiln is, which is somewhere else."
  repeat                 | :doubt             | "Nothing was repeated. Write out each round."
  title                  | :doubt             | "This was left out, since it reads as a title. If it's a step, give it a speed."
  no_temperature         | :doubt             | "This was left out, since no temperature goes with it."
  lost_temperature       | :doubt             | "This was left out, since it may belong to a temperature that was left out."
  wait                   | :doubt             | "This was left out, since it reads as a wait for the kiln to cool."
  may_be_wait            | :doubt             | "This is read as a hold, with the kiln on. If it's a wait for the kiln to cool, take it out."
  estimate               | :doubt             | "This was left out, since it reads as an estimate of how long something takes. If it's a hold, write “hold” in place of “about”, “takes” or “total”."
  timed_by_estimate      | :doubt             | "This reads as an estimate, and not as a hold. Its step has no speed, so the ramp is set to take this long."
  may_be_sum             | :doubt             | "This is read as a hold of its own. If it only adds up the holds before it, take it out."
  aside                  | :doubt             | "This was left out, since it's part of an aside."
  long_at_peak           | :doubt             | "This is read as a hold at the peak, and it's a long one. If it's for another temperature, put that before it. If it's a wait, take it out. If it's how long the climb takes, write it as in “(about 8 hours)”."
  long_hold              | :doubt             | "This is read as a hold of more than 12 hours, with the kiln on. If it's a wait, or isn't part of the firing, take it out."
  return_to_peak         | :doubt             | "This is read as a return to the peak, which could melt the crystals. If it's only a remark, take it out."
  doubled_hold           | :doubt             | "This is read as another hold, straight after one at the same temperature. If it's only a remark, take it out."
  second_firing          | :doubt             | "The notes go on after this, so the program waits here until the kiln is cold. It may be better run as two firings."
  wrong_way              | :doubt             | "To get here from the step before, the kiln goes the other way than the notes say. Check the number and its scale."
  limit                  | :doubt             | "This was left out, since it reads as a limit, and not as a temperature to go to."
  beside_target          | :doubt             | "This was left out, since its step has a temperature to go to. If it's a rate, put “an hour” after it."
  may_be_change          | :doubt             | "This is read as a temperature to cool to. If it's how far to move, write the temperature to reach."
  other_rate             | :doubt             | "This was left out, and the rate before it is used. The two differ by more than a tenth, so check which is meant."
  may_be_numbered        | :doubt             | "This is read as a rate with a decimal point. If it begins with the number of a list, put a space after the dot."
  other_choice           | :doubt             | "This was left out, since it reads as another choice of time, and only the first counts."
  placed_by_guess        | :doubt             | "This is read as a hold at the temperature after it. If it's at the one before, put “then” between them."
  second_time            | :doubt             | "This was left out, since its step already has a hold. If it's another one, put “hold” before it."
  other_unit             | :doubt             | "This was left out, since a hold has to be in hours or minutes."
  unclear_length         | :doubt             | "This was left out, since its length isn't clear. Write it as in “1 h 30 min”."
  uncounted              | :doubt             | "A number beside this time wasn't counted. If it's part of the time, write that as in “1 h 30 min”."
  may_be_temperature     | :doubt             | "This is read as a hold of so many minutes. If it's a temperature, put “at” before it."
  decimal_hours          | :doubt             | "This is read as hours, so 1.5 is an hour and a half. If it's minutes, put “min” after it."
  stray_tag              | :doubt             | "This was left out. To lock or unlock a hold, it has to come straight after the hold's time."
  no_hold_time           | :doubt             | "No length was found for this hold, so there is none."
  vague_speed            | :doubt             | "No rate was found, so this runs at full speed. Is that safe for the pots?"
  guessed_scale          | :doubt             | "The notes never name a scale, so they're read as Celsius. If they mean Fahrenheit, put an F after the first number."
  both_scales            | :doubt             | "The notes name both scales, so check the steps from here. A °C or °F on each number settles it."
  switched_scale         | :doubt             | "This takes its scale from a rate or a change, but the temperatures before it are in the other scale. Put a °C or °F on it."
  no_speed               | :guess             | "No rate was given, so this runs at full speed."
  fahrenheit             | :guess             | "This is too hot for Celsius, so the notes are read as Fahrenheit."
  range                  | :guess             | "The lower end of this range is used."
  cone                   | :guess             | "Read as an Orton self-supporting cone, heated at 60°C (108°F) an hour."
  per_hour               | :guess             | "Read as degrees an hour."
  minutes                | :guess             | "Read as minutes."
  hours_and_minutes      | :guess             | "Read as hours and minutes, as on a controller."
  description            | :guess             | "Read as a description, and not as a step of its own."
}

pub data Remark { reason: Reason, span: Span }
