// The first step has no earlier one to go by, so it has rules of its own.
import ../rules/scales { Scale, Temperature }
import ./helpers { doubted, outline, program_for, remarked, targets_in }
import ./notes { read_notes }

test "a preheat stays below boiling" {
  notes = each("Preheat", "Preheat the kiln") + " 194F for 2 hours. 270F/hr to 2300F, hold 10 min."
  expect program_for(notes) == "full speed to 90°C, hold 2 h; 150°C/h to 1260°C, hold 10 min"
}

type Warmth = Int where 70 <= it <= 400

test "the first step goes to its number, unless it says \"by\"" (amount: Warmth, scale: Scale) {
  (number, room) = ("{amount}{scale.symbol}", "{scale.room}{scale.symbol}")
  for before in ["", "Glaze notes\n", "Never pass 1300. ", "Start at {room}. ", "From {room}, "] {
    for verb in ["Preheat", "Warm it", "Heat the kiln", "Raise the temperature", "Go up"] {
      start = "{before}{verb}"
      expect targets_in("{start} {number} for 1 hour. {verb} {number}") == [amount, 2 * amount]
      expect targets_in("{start} by about {number} for 1 hour") == [scale.room + amount]
    }
  }
}

test "a firing can start from zero" {
  start = each("0-600C", "0 to 600C", "From 0C to 600C")
  expect program_for("{start} at 100C/hr") == "100°C/h to 600°C"
  expect program_for(start) == "full speed to 600°C"
}

// Z stands for the zero, and X for the target.
table ColdStart | words: Str {
  dashed        | "Z-X at 100/hr"
  spaced        | "Z - X, 100/hr"
  rate_first    | "100/hr: Z-X"
  rate_after    | "Z-X, 100/hr"
  to            | "Z to X, 100/hr"
  verb          | "Heat Z to X, 100/hr"
  ramp          | "Ramp Z up to X at 100/hr"
  from          | "100/hr from Z to X"
  from_dashed   | "From Z-X, 100/hr"
  apart         | "From Z, go 100/hr to X"
  start         | "Start at Z, then 100/hr to X"
}

type Target = Int where 100 <= it <= 1400

test "zero means from cold just at the start of the first step" (target: Target, scale: Scale) {
  for start in ColdStart.all {
    for zero in ["0", "0°C", "0°F", "0°C (32°F)", "0°F (-18°C)"] {
      step = start.words.replace("Z", zero).replace("X", "{target}{scale.symbol}")
      reading = read_notes("{step}, hold 5 min")
      steps = reading.steps().map(it => (it.target, it.pace is :rate(_), Int(it.hold)))
      expect (step, steps) == (step, [(Temperature { degrees: target, scale }, true, 5)])
      expect reading.is_usable() and doubted(step) == []
    }
  }
}

test "zero is still a mistake as a target or a rate, or as a later step's start" {
  notes = each(
    "Cool to 0C",
    "Preheat 0F",
    "Hold 1 hour at 0C",
    "Go to 0-100C",
    "From 600C to 0C over 2 hours",
    "Go at 0 to 600C",
    "150 0 10",
    "100C/hr to 600C. 0-900C at 100C/hr",
    "100C/hr to 600C, 0 to 900C",
    "100C/hr to 600C. From 0C to 900C",
  )
  expect remarked(notes).any(it => it.0.severity == :mistake)
}

expect outline("The pyrometer's range is 0-1300C. 100C/hr to 600C") == ["100°C/h to 600°C"]
