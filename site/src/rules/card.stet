// What to key in at each of the controller's prompts.
import ./controller { Controller, Panel }
import ./conversion { Program }
import ./segments { Segment }
import ./steps { Minutes }

// The controller shows `prompt`, and should show `value` before Enter is pressed.
pub data Entry { prompt: Text, value: Text }
pub data CardLine { rate: Entry, target: Entry, hold: Entry }
pub data Card { count: Entry, lines: List<CardLine> }

pub fn card_for(program: Program) -> Card {
  claim result.count.value.to_int() == program.segments.size
  claim result.lines.size == program.segments.size
  claim every i, segment in program.segments {
    reads_as(result.lines[i], segment, program.controller.panel)
  }

  segments = program.segments
  Card {
    count: Entry { prompt: "SEGS", value: "{segments.size}" },
    lines: List.filled_by(segments.size, i => line_for(i + 1, segments[i], program.controller)),
  }
}

fn line_for(number: Int, segment: Segment, controller: Controller) -> CardLine {
  claim reads_as(result, segment, controller.panel)

  rate: Text = if segment.speed is :per_hour(it) { "{it}" } else { controller.panel.full_speed }
  CardLine {
    rate: Entry { prompt: "rA {number}", value: rate },
    target: Entry { prompt: "{controller.scale.symbol} {number}", value: "{segment.target}" },
    hold: Entry { prompt: "HLd {number}", value: hours_and_minutes(segment.hold) },
  }
}

// A controller shows an hour and a half as 1.30.
fn hours_and_minutes(minutes: Minutes) -> Text {
  claim minutes_in(result) == Int(minutes)

  "{minutes / 60}.{(minutes % 60).zero_pad(2)}"
}

spec fn reads_as(line: CardLine, segment: Segment, panel: Panel) -> Bool {
  has_rate = match segment.speed {
    :full => line.rate.value == panel.full_speed
    :per_hour(rate) => line.rate.value.to_int() == Int(rate)
  }

  has_rate
    and line.target.value.to_int() == segment.target
    and minutes_in(line.hold.value) == Int(segment.hold)
}

spec fn minutes_in(shown: Str) -> Int? {
  (hours, some(minutes)) = shown.cut('.') else return none
  (try hours.to_int()) * 60 + try minutes.to_int()
}

// A number pad has no point, and its digits slide in from the right.
pub fn Entry.keys(self, panel: Panel) -> List<Text> {
  if panel == :arrow_keys { return ["▲▼", "Enter"] }
  digits = @value.replace(".", "").to_int() else panic("a number pad's values are all numbers")
  "{digits}".char_list().map(digit => "{digit}") + ["Enter"]
}
