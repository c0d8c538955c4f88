import ./helpers { climb_and_soak, doubted, doubted_wording, outline, program_for, remarked }
import ./notes { read_notes }

test "a number has the scale that was named last, and a change converts as a rate does" {
  expect outline("100/h to 600C. 200/h to 2000F. 90/h to 2200. Drop 50C.")
    == ["100°C/h to 600°C", "200°F/h to 2000°F", "90°F/h to 2200°F", "full to 2110°F"]
  expect outline("60C/h to cone 6. Drop to 1050.") == ["60°C/h to 2232°F", "full to 1050°C"]
  expect outline("100C/h to 600. 200F/h to 1300.") == ["100°C/h to 600°C", "200°F/h to 1300°F"]
}

test "notes that name no scale get one, and are told so" {
  expect outline("300/h to 1000, 100/h to 2200") == ["300°F/h to 1000°F", "100°F/h to 2200°F"]
  expect remarked("300/h to 1000, 100/h to 2200") == [(:fahrenheit, "2200")]
  expect remarked("300/h to 1000") == [(:guessed_scale, "300/h")]
}

test "a scale can be named away from any number" {
  notes = "All temperatures are in Fahrenheit. 270/hr to 1112, hold 10 min."
  expect program_for(notes) == "150°C/h to 600°C, hold 10 min" and remarked(notes) == []
}

type Target = Int where 100 <= it <= 1400

table spellings(scale: Scale) -> List<Text> {
  :celsius    => ["°C", "℃", "Celsius", "degrees C", "deg. C", "CENTIGRADE"]
  :fahrenheit => ["°F", "℉", "Fahrenheit", "degrees F", "deg. F", "degrees fahrenheit"]
}

test "numbers are read in the scale that the notes name, wherever it stands" (
  scale: Scale,
  target: Target,
) {
  step = "120/h to {target}"
  for name in spellings(scale) {
    wordings = [
      "Temperatures below are in {name}.\n{step}",
      "Blue crystals ({name})\n{step}",
      "{step}. Don't forget that this is all {name}.",
      "In {name}, go {step}",
      "{step} in {name}",
      "90C/h to 90. The rest is {name}. {step}",
      "90F/h to 90. The rest is {name}. {step}",
      "90C/h to 90. {step} ({name})",
    ]
    for notes in wordings {
      expect outline(notes).last() == "120{scale.symbol}/h to {target}{scale.symbol}"
      expect remarked(notes) == []
    }
  }
}

test "a number's own scale beats a stated one, and a restatement changes neither" {
  start = "All temperatures are in Fahrenheit. "
  expect outline(start + "270/h to 600C") == ["270°F/h to 600°C"]
  restated = each("1112 (600C)", "1112F (600C)", "1112°/600°C", "1112F (600)")
  expect outline(start + "270/h to {restated}. 90/h to 1300")
    == ["270°F/h to 1112°F", "90°F/h to 1300°F"]
  expect outline("270/h to {restated}") == ["270°F/h to 1112°F"]
}

test "notes that name both scales say which they mean, or are doubted" {
  (statement, doubts): (Str, List<(Reason, Text)>) = each(
    ("Fahrenheit, not Celsius", []),
    ("Not in °C but in °F", []),
    ("Converted from Celsius to Fahrenheit", [(:both_scales, "Fahrenheit")]),
    ("Converted to Fahrenheit from Celsius", [(:both_scales, "Fahrenheit")]),
    ("All in Fahrenheit (Celsius in brackets)", [(:both_scales, "Fahrenheit")]),
  )
  notes = "{statement}. 270/h to 1112"
  expect outline(notes) == ["270°F/h to 1112°F"] and remarked(notes) == doubts
  expect remarked("All in Fahrenheit. 90/h to 100C. 90/h to 900.") == [(:both_scales, "900")]
}

expect remarked("Glaze F (c) Jo. 300/h to 1000") == [(:guessed_scale, "300/h")]

test "a rate doesn't switch a temperature's scale unseen" {
  expect program_for(climb_and_soak + "Cool at 200F/hr to 1100.").ends_with("111°C/h to 593°C")
  expect doubted(climb_and_soak + "Cool at 200F/hr to 1100.") == ["1100"]
  expect doubted(climb_and_soak + "Cool at 200F/hr to 1100C. Hold 12 hours.") == []
}

// Each of these names a scale, apart from a plain target.
type Naming = target(Scale) | rate(Scale) | change(Scale) | plain_target | cone
type Namings = List<Naming> where it.size <= 12

test "a temperature is marked just if it's read in another scale than the last that named one" (
  first: Scale,
  namings: Namings,
) {
  var notes = "Go fast to 1000{first.symbol}.", named = first, plain = List<(Int, Scale)>()
  for index, naming in namings {
    degrees = 900 + index
    notes += match naming {
      :target(scale) => " Go fast to {degrees}{scale.symbol}."
      :rate(scale) => " 90{scale.symbol}/h to {degrees}."
      :change(scale) => " Drop fast by 30{scale.symbol}."
      :plain_target => " Go fast to {degrees}."
      :cone => " Go fast to cone 04."
    }

    if naming is :target(scale) { named = scale }
    if naming is :rate(_) | :plain_target { plain.push((index + 1, named)) }
  }

  steps = read_notes(notes).steps()
  switched = plain.filter(((step, scale)) => steps[step].target.scale != scale)
  expect (notes, doubted_wording(notes))
    == (notes, switched.map(it => "{steps[it.0].target.degrees}"))
}

test "a scale that's stated settles it, and one that's left out counts only if it's the first" {
  (notes, doubts): (Str, List<Text>) = each(
    ("150C/h to 1280C. The rest is in °F. 200F/h to 1100.", []),
    ("150C/h to 1280. 200F/h to 1100.", []),
    ("150C/h to 1280C. Never pass 2400F. 200F/h to 1100.", ["2400F", "1100"]),
    ("270F/h to 2300F. Never pass 1300C. 200F/h to 1100.", ["1300C"]),
    ("Crystals like 1100C. 200F/h to 1100.", ["1100C", "1100"]),
    ("Never pass 150C/h. Go 200F/h to 1100.", ["150C/h"]),
    ("Preheat 200F. 150C/h to 1280.", ["200F", "1280"]),
    ("Rate | Temp (C) | Hold\n150 | 1280 | 0\nGo 200F/h to 1100.", ["1100"]),
    ("150C/h to 1280C.\nRate (°F/h) | Temp | Hold\n200 | 1100 | 0", ["1100"]),
    ("150C/h to 1280C.\nRate (°F/h) | Temp (°F) | Hold\n200 | 1100 | 0", []),
  )
  expect (notes, doubted(notes)) == (notes, doubts)
}

test "a switch of scale that turns a step round is marked once, or twice beside a mistake" {
  start = "150C/h to 1100C. Climb "
  expect remarked(start + "108F/h to 1280.") == [(:switched_scale, "1280")]
  expect remarked(start + "0F/h to 1280.")
    == [(:impossible_rate, "0F/h"), (:switched_scale, "1280"), (:wrong_way, "1280")]
}
