// How the page writes figures.
import ./rules/prediction { whole }
import ./rules/scales { Scale, Temperature }
import ./rules/segments { Speed }
import ./rules/steps { Pace }

pub fn degrees(amount: Int, scale: Scale) -> Text { "{amount}{scale.symbol}" }
pub fn temperature(it: Temperature) -> Text { degrees(it.degrees, it.scale) }
pub fn rate(per_hour: Int, scale: Scale) -> Text { "{per_hour}{scale.symbol}/h" }

pub fn speed(it: Speed, scale: Scale) -> Text {
  if it is :per_hour(amount) { rate(amount, scale) } else { "full speed" }
}

pub fn pace(it: Pace) -> Text {
  match it {
    :full => "full speed"
    :rate(given) => rate(given.per_hour, given.scale)
    :over(minutes) => "over {duration(minutes)}"
  }
}

pub fn duration(minutes: Int) -> Text {
  match (minutes / 60, minutes % 60) {
    (0, rest) => "{rest} min"
    (hours, 0) => "{hours} h"
    (hours, rest) => "{hours} h {rest} min"
  }
}

pub fn rounded_duration(minutes: F64) -> Text { duration(whole(minutes)) }
