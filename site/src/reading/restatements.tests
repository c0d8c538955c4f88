import ../rules/scales { Scale }
import ./helpers { doubted, outline, program_for }
import ./notes { read_notes }

const book_program = "150°C/h to 1260°C, hold 15 min; 100°C/h to 1100°C, hold 4 h"

test "a rate in both scales is one rate" {
  rate = each(
    "270°F (150°C) per hour",
    "270°F (150°C)/hr",
    "270°F/hr (150°C)",
    "270°F/150°C per hour",
    "150°C (270°F) an hour",
  )
  notes = "Ramp {rate} to 2300°F (1260°C), hold 15 minutes. "
    + "Cool to 2012°F (1100°C) at 180°F (100°C) per hour and hold 4 hours."
  expect program_for(notes) == book_program and doubted(notes) == []
}

test "a table's cells can be in both scales" {
  (up, down): (Str, Str) = each(("270°F (150°C)", "180°F (100°C)"), ("270", "180"))
  notes = """
    Rate | Temp | Hold
    {up} | 2300°F (1260°C) | 15 min
    {down} | 2012°F (1100°C) | 4 hours
    """
  expect program_for(notes) == book_program and doubted(notes) == []
}

test "a rate that was converted as a temperature is doubted" {
  (second, doubts): (Str, List<Text>) = each(("38°C", ["38°C"]), ("60°C", []))
  notes = "Ramp 100°F ({second}) per hour to 2300°F."
  expect program_for(notes) == "56°C/h to 1260°C" and doubted(notes) == doubts
}

// R stands for a rate, T and U for temperatures, and D for a change. A ! follows each of them
// where a restatement could go.
table Wording | words: Str {
  rate_first  | "Ramp R! per hour to T!, hold 10 min"
  rate_last   | "Go to T! at R! an hour and hold 10 min"
  slashed     | "R!/hr to T! for 10 min"
  rate_whole  | "Go at R/hr! to T!. Hold 10 min"
  unlabeled   | "R! to T! hold 10"
  trailing    | "To T! at R!, hold 10 min"
  ends        | "From U! to T! over 2 hours"
  dashed      | "U!-T! at R!/hr"
  placed      | "Hold 10 min at T!"
  timed       | "T! for 10 min"
  change      | "Go to T!. Drop D! in 5 min, hold 10 min"
  compared    | "Go to T!, then D! lower"
  advice      | "Go to T!. Never pass U! or hold 10 min"
  row         | "Rate | Temp | Hold\nR! | T! | 10"
  spaced_row  | "Hold  Temp  Rate\n10  T!  R!"
}

type Degrees = Int where 200 <= it <= 1300
type Climb = Int where 20 <= it <= 400

data Stage {
  wording: Wording,
  scale: Scale,
  has_symbol: Bool,
  rate: Climb,
  from: Degrees,
  to: Degrees,
}

type Stages = List<Stage> where it.size <= 3

// Each amount is restated if the next bit of `picks` is set.
fn Stage.written(self, edit picks: u16) -> Text {
  symbol = if @has_symbol { @scale.symbol } else { "" }
  var text = "{@scale.symbol} from here on.\n", last = 'T'
  for index, letter in @wording.words.bytes {
    is_amount = letter is 'R' | 'T' | 'U' | 'D' and @wording.words.get(index + 1) is some('!' | '/')
    if is_amount { last = Char(letter) }
    (amount, shift) = match last {
      'R' => (@rate, 0)
      'D' => (@rate / 4, 0)
      'U' => (@from, 32)
      else => (@to, 32)
    }

    if is_amount {
      text += "{amount}{symbol}"
    } else if letter != '!' {
      text.push_char(Char(letter))
    } else {
      other = match @scale {
        :celsius => "{(amount * 18 + 5) / 10 + shift}°F"
        :fahrenheit => "{((amount - shift) * 10 + 9) / 18}°C"
      }

      if picks % 2 == 1 { text += " ({other})" }
      picks /= 2
    }
  }

  text + ".\n"
}

test "adding the other scale in brackets never changes the steps" (stages: Stages, omitted: u16) {
  var plain = "", restated = "", none_picked: u16 = 0, picks = ~omitted
  for stage in stages {
    plain += stage.written(edit none_picked)
    restated += stage.written(edit picks)
  }

  expect (restated, read_notes(restated).steps()) == (restated, read_notes(plain).steps())
}

test "the first of two rates is used, and the second is doubted if it's over a tenth out" {
  // X and Y stand for the two numbers.
  wording = each(
    "Ramp X (Y) per hour to 2300°F",
    "Ramp X [Y] per hour to 2300°F",
    "Ramp X (about Y)/hr to 2300°F",
    "Ramp X/hr (Y) to 2300°F",
    "Ramp X (Y/hr) to 2300°F",
    "Ramp X/hr (Y/hr) to 2300°F",
    "Ramp X/Y per hour to 2300°F",
    "Ramp X/hr / Y to 2300°F",
    "Ramp X/hr / Y/hr to 2300°F",
    "Go to 2300°F at X (Y/hr)",
    "Go to 2300°F at X/Y an hour",
    "X (Y) to 2300°F",
    "Rate | Temp | Hold\nX (Y) | 2300°F | 0",
    "Rate | Temp | Hold\nX/Y | 2300°F/1260°C | 0",
    "Rate  Temp  Hold\nX (Y)  2300°F  0",
  )
  for second in [20, 82, 89, 90, 100, 110, 111, 300] {
    notes = wording.replace("X", "180°F").replace("Y", "{second}°C")
    doubts = doubted(notes).map(it => "{it.cut_text("°").0}")
    expect (notes, outline(notes)) == (notes, ["180°F/h to 2300°F"])
    expect (notes, doubts) == (notes, if 90 <= second <= 110 { [] } else { ["{second}"] })
  }
}

test "a step or a row isn't a restatement, though it has brackets or slashes" {
  (notes, step): (Str, Text) = each(
    ("Fire to 1280C (150C/hr)", "150°C/h to 1280°C"),
    ("Heat to 180F (100C/hr)", "100°C/h to 180°F"),
    ("Preheat by 180F (100C/hr)", "100°C/h to 248°F"),
    ("1112F (150C/hr)", "150°C/h to 1112°F"),
    ("150C/hr (1280C)", "150°C/h to 1280°C"),
    ("150C/hr (2300F)", "150°C/h to 2300°F"),
    ("Step 1 (60F/hr) to 220F", "60°F/h to 220°F"),
    ("150/300/10", "150°C/h to 300°C hold 10!"),
    ("100C/hr / 600F / 10", "100°C/h to 600°F hold 10!"),
  )
  expect outline(notes) == [step]
}

test "ranges, other periods and bare numbers can be restated" {
  notes = each(
    "20-1280C (68-2336F) at 120C/hr",
    "120C/hr from 20 to 1280 (68F to 2336F)",
    "120-130C (216-234F) per hour to 1280C",
    "2C/min (3.6F) to 1280C",
    "30C (54F) every 15 minutes to 1280C",
    "2C/min (216F/hr) to 1280C",
    "120 (216F) per hour to 1280",
    "120 (216) per hour to 1280C (2336)",
    "Rate | Temp °C (°F) | Hold\n120 (216) | 1280 (2336) | 0",
    "Rate  Temp °C/°F  Hold\n120  1280C/2336F  0",
    "Rate  Temp °C/°F  Hold\n120  1280/2336  0",
  )
  expect outline(notes) == ["120°C/h to 1280°C"] and doubted(notes) == []
}

test "a restatement is pointed to if what it restates is left out, or isn't a temperature" {
  expect doubted("150C/hr to 1280C. Never pass 1300C (2372F).") == ["1300C", "2372F"]
  expect doubted("Rate | Temp | Hold\n150 | 1280C (1270) | 20 (30)") == ["1270", "30"]
}
