// What to key in at each of the controller's prompts.
import ./controller { Controller, Panel }
import ./conversion { Program }
import ./segments { Segment, is_within }
import ./steps { Minutes }

// The controller shows `prompt`, and should show `value` before the last of the `keys` is pressed.
pub data Entry { prompt: Text, value: Text, keys: List<Text> }
pub data CardLine { rate: Entry, target: Entry, hold: Entry }
pub data Card { count: Entry, lines: List<CardLine> }

pub fn card_for(program: Program) -> Card {
  spec panel = program.controller.panel
  claim result.count.value.to_int() == program.segments.size and gives_number(result.count, panel)
  claim result.lines.size == program.segments.size
  claim every i, segment in program.segments {
    reads_as(result.lines[i], segment, panel)
      and is_keyed(result.lines[i], panel)
      and is_prompted(result.lines[i], i + 1, program.controller)
  }

  segments = program.segments
  Card {
    count: number_entry("SEGS", segments.size, program.controller.panel),
    lines: List.filled_by(segments.size, i => line_for(i + 1, segments[i], program.controller)),
  }
}

fn line_for(number: Int, segment: Segment, controller: Controller) -> CardLine {
  proved require is_within(segment.speed, controller.panel.fastest)
  proved require 0 <= segment.target <= controller.scale.hottest
  claim reads_as(result, segment, controller.panel) and is_keyed(result, controller.panel)
  claim is_prompted(result, number, controller)

  panel = controller.panel
  CardLine {
    rate: match segment.speed {
      :per_hour(rate) => number_entry("rA {number}", rate, panel)
      // On a number pad, full speed is the number after the fastest rate.
      :full => Entry {
        prompt: "rA {number}",
        value: panel.full_speed,
        keys: keys_for(panel.fastest + 1, panel),
      }
    },
    target: number_entry("{controller.scale.symbol} {number}", segment.target, panel),
    hold: hold_entry("HLd {number}", segment.hold, panel),
  }
}

fn number_entry(prompt: Str, number: Int, panel: Panel) -> Entry {
  proved require 0 <= number <= 9999
  claim result.prompt == prompt and result.value.to_int() == number and gives_number(result, panel)

  Entry { prompt, value: "{number}", keys: keys_for(number, panel) }
}

// A controller shows an hour and a half as 1.30. A number pad has no point, and its digits slide in
// from the right.
fn hold_entry(prompt: Str, hold: Minutes, panel: Panel) -> Entry {
  claim result.prompt == prompt
    and minutes_in(result.value) == Int(hold)
    and gives_time(result, panel)

  (hours, minutes) = (hold / 60, hold % 60)
  Entry {
    prompt,
    value: "{hours}.{minutes.zero_pad(2)}",
    keys: keys_for(hours * 100 + minutes, panel),
  }
}

fn keys_for(number: Int, panel: Panel) -> List<Text> {
  proved require 0 <= number <= 9999
  claim if panel == :arrow_keys { are_arrows(result) } else { typed(result) == number }

  if panel == :arrow_keys { return ["▲▼", "Enter"] }
  "{number}".char_list().map(digit => "{digit}") + ["Enter"]
}

// A rate can't be mistaken for the number that means full speed.
pub spec fn reads_as(line: CardLine, segment: Segment, panel: Panel) -> Bool {
  has_rate = match segment.speed {
    :full => line.rate.value == panel.full_speed
    :per_hour(rate) => line.rate.value.to_int() == Int(rate) and line.rate.value != panel.full_speed
  }

  has_rate
    and line.target.value.to_int() == segment.target
    and minutes_in(line.hold.value) == Int(segment.hold)
}

pub spec fn minutes_in(shown: Str) -> Int? {
  (hours, some(rest)) = shown.cut('.') else return none
  minutes = try rest.to_int()
  if rest.size != 2 or not 0 <= minutes < 60 { return none }
  (try hours.to_int()) * 60 + minutes
}

spec fn is_prompted(line: CardLine, number: Int, controller: Controller) -> Bool {
  symbol = if controller.scale == :celsius { "°C" } else { "°F" }
  line.rate.prompt == "rA {number}"
    and line.target.prompt == "{symbol} {number}"
    and line.hold.prompt == "HLd {number}"
}

// Each entry's keys give the value beside them.
spec fn is_keyed(line: CardLine, panel: Panel) -> Bool {
  gives_number(line.rate, panel)
    and gives_number(line.target, panel)
    and gives_time(line.hold, panel)
}

spec fn gives_number(entry: Entry, panel: Panel) -> Bool {
  if panel == :arrow_keys { return are_arrows(entry.keys) }
  typed(entry.keys) is some(number) and entry.value.to_int() == number
}

// The last two digits are the minutes.
spec fn gives_time(entry: Entry, panel: Panel) -> Bool {
  if panel == :arrow_keys { return are_arrows(entry.keys) }
  typed(entry.keys) is some(number)
    and number % 100 < 60
    and minutes_in(entry.value) == number / 100 * 60 + number % 100
}

spec fn are_arrows(keys: [Text]) -> Bool {
  keys.size == 2 and keys[0] == "▲▼" and keys[1] == "Enter"
}

// Gives the number that a pad takes in, if the keys are from one to four digits and then Enter.
spec fn typed(keys: [Text]) -> Int? {
  if not 2 <= keys.size <= 5 or keys[keys.size - 1] != "Enter" { return none }
  digits = keys[..keys.size - 1]
  if not every key in digits { key.size == 1 and '0' <= key[0] <= '9' } { return none }
  value_of_digits(digits.map(key => key[0]), 10)
}
