import ./helpers { doubted, outline, program_for, remarked, targets_in }

test "one schedule reads the same however it's worded" {
  notes = each(
    "Fire at 150°C/hr to 1280 and hold 10 minutes. Crash cool to 1100, then soak for 2 hours.",
    "150C/h > to 1280 hold 10 9999 to 1100 hold 2:00",
    "Heat to 1280C, at 150 degrees an hour. Hold ten minutes. AFAP to 1100 for two hours.",
    "Rate Temp Hold\n1. 150 1280C 0:10\n2. FULL 1100 2:00",
    "Rate: 150\nTemp: 1280C\nHold: 10 min\n\nRate: 9999\nTemp: 1100\nHold: 120 min",
    "→ 1280°C @ 150, 10 minute hold; drop 180 degrees, 2h soak",
    "From room temperature climb 150C per hour to\n1280, hold for\n10 min. Hold 2 hours at 1100.\nCool naturally to room temperature.",
  )
  expect outline(notes) == ["150°C/h to 1280°C hold 10!", "full to 1100°C hold 120!"]
  expect read_notes(notes).remarks.all(it => it.reason.severity == :guess)
}

test "a rate goes with its own clause, and a number beats a word" {
  expect outline("Heat to 600C, at 150/h to 1000") == ["full to 600°C", "150°C/h to 1000°C"]
  expect outline("Heat quickly to 900C at 300/h") == ["300°C/h to 900°C"]
  expect outline("Fast to 1200C. Cool from 1100 to 1000 over 2 hours.")
    == ["full to 1200°C", "full to 1100°C", "120 min to 1000°C"]
}

test "a number has the scale that was named last, and a change converts as a rate does" {
  expect outline("100/h to 600C. 200/h to 2000F. 90/h to 2200. Drop 50C.")
    == ["100°C/h to 600°C", "200°F/h to 2000°F", "90°F/h to 2200°F", "full to 2110°F"]
  expect outline("60C/h to cone 6. Drop to 1050.") == ["60°C/h to 2232°F", "full to 1050°C"]
  expect outline("100C/h to 600. 200F/h to 1300.") == ["100°C/h to 600°C", "200°F/h to 1300°F"]
}

test "notes that name no scale get one, and are told so" {
  expect outline("300/h to 1000, 100/h to 2200") == ["300°F/h to 1000°F", "100°F/h to 2200°F"]
  expect remarked("300/h to 1000, 100/h to 2200") == [(:fahrenheit, "2200")]
  expect remarked("300/h to 1000") == [(:guessed_scale, "300/h")]
}

test "holds are protected from the peak on, unless a tag says otherwise" {
  notes = "Hold 1h at 90C. Fire to 1280. Hold 2 hours at 1100."
  expect outline(notes) == ["full to 90°C hold 60", "full to 1280°C", "full to 1100°C hold 120!"]
  [some(first), none, some(last)] = read_notes(notes).tags else panic("two steps have holds")
  swapped = with_protection(with_protection(notes, last, false), first, true)
  expect swapped == "Hold 1h [protected] at 90C. Fire to 1280. Hold 2 hours [flexible] at 1100."
  expect outline(swapped) == ["full to 90°C hold 60!", "full to 1280°C", "full to 1100°C hold 120"]
}

test "a tag that isn't on a hold's time is pointed to, since it locks nothing" {
  step = each(
    "Hold 1 hour at 600C [protected]",
    "To 600C (1112F) [protected], hold 1 hour",
    "100C/h [protected] to 600C, hold 1 hour",
    "To 600C, [protected] hold 1 hour",
    "To 600C, hold 1 hour if damp [protected]",
    "100 | 600C [protected] | 60",
  )
  notes = "{step}\n100C/h to 1280"
  expect remarked(notes).filter(it => it.0 == :stray_tag) == [(:stray_tag, "[protected]")]
  expect read_notes(notes).steps.map(it => (Int(it.hold), it.is_protected))
    == [(60, false), (0, false)]
}

test "a ramp can be given by its two ends" {
  notes =
    each("20-600C at 100/h, 600-1280 over 4 hours", "1 - 600C at 100/h\nRamp 2: 600 -> 1280 in 4h")
  expect outline(notes) == ["100°C/h to 600°C", "240 min to 1280°C"] and remarked(notes) == []
}

test "a hold doesn't land on an earlier temperature" {
  expect outline("100C/h to 1280\n1050 - 1 hour\n1000 (30 min)")[1..]
    == ["full to 1050°C hold 60!", "full to 1000°C hold 30!"]
  expect outline("100C/h to 1280, then 1050 or so, hold 1 hour") == ["100°C/h to 1280°C"]
}

expect remarked("Load the kiln full. Heat slowly to 600C.") == [(:vague_speed, "600C")]

test "chat doesn't quietly become a hotter peak" {
  expect remarked("100C/h to 1280. My kiln goes to 1320.") == [(:unread, "1320")]
  expect remarked("100C/h to 1280. Some fire to 1320.") == [(:vague_speed, "1320")]
}

test "a mistake makes the notes unusable" {
  (notes, reason, text): (Str, Reason, Text) = each(
    ("100C/h to 900. 100/h to 2345", :impossible_temperature, "2345"),
    ("0C/h to 900", :impossible_rate, "0C/h"),
    ("100C/h to 900, hold 100 hours", :too_long, "100 hours"),
  )
  expect remarked(notes) == [(reason, text)] and not read_notes(notes).is_usable()
}

expect read_notes("9C/h to 900. ".repeat(60)).is_usable()
expect remarked("9C/h to 900. ".repeat(61)) == [(:too_many_steps, "900")]

test "whatever is left out is pointed to" {
  start = "100C/h to 1200. "
  expect remarked(start + "Go back up and hold 20 min.") == [(:no_temperature, "20 min")]
  expect remarked(start + "Cool at 50/h.") == [(:no_temperature, "50/h")]
  expect remarked(start + "Soak overnight.") == [(:no_hold_time, "Soak")]
  expect remarked(start + "Repeat 3 times.") == [(:repeat, "Repeat"), (:unread, "3")]
  expect remarked(start + "Cool slowly to 900.") == [(:vague_speed, "900")]
}

const jumble = "to at for over from by hold cool up fast , . ( cone 6 0 50 1100 2300 1:30 hours min C F /h - never [flexible]"
  + " when around than ) an full 1/2 and pm total #2 1.5 2h, 30min then"
  + " two thirty half a third of"

test "any jumble of firing words can be read, and tagging a hold changes nothing else" (
  picks: List<u8>,
) {
  words = jumble.words().list()
  notes = "to 1200C hold 5 " + picks.map(pick => words[Int(pick) % words.size]).join(" ")
  reading = read_notes(notes)

  // Each try reads the notes again, so beyond the most steps that can be used, only some are tried.
  for index, step in reading.steps {
    tag = reading.tags[index] else continue
    if index % reading.steps.size.ceil_div(most_steps) != 0 { continue }
    var expected = copy reading.steps
    expected[index].is_protected = not step.is_protected
    expect read_notes(with_protection(notes, tag, not step.is_protected)).steps == expected
  }
}

test "a scale can be named away from any number" {
  notes = "All temperatures are in Fahrenheit. 270/hr to 1112, hold 10 min."
  expect program_for(notes) == "150°C/h to 600°C, hold 10 min" and remarked(notes) == []
}

type Target = Int where 100 <= it <= 1400

table spellings(scale: Scale) -> List<Text> {
  :celsius    => ["°C", "℃", "Celsius", "degrees C", "deg. C", "CENTIGRADE"]
  :fahrenheit => ["°F", "℉", "Fahrenheit", "degrees F", "deg. F", "degrees fahrenheit"]
}

test "numbers are read in the scale that the notes name, wherever it stands" (
  scale: Scale,
  target: Target,
) {
  step = "120/h to {target}"
  for name in spellings(scale) {
    wordings = [
      "Temperatures below are in {name}.\n{step}",
      "Blue crystals ({name})\n{step}",
      "{step}. Don't forget that this is all {name}.",
      "In {name}, go {step}",
      "{step} in {name}",
      "90C/h to 90. The rest is {name}. {step}",
      "90F/h to 90. The rest is {name}. {step}",
      "90C/h to 90. {step} ({name})",
    ]
    for notes in wordings {
      expect outline(notes).last() == "120{scale.symbol}/h to {target}{scale.symbol}"
      expect remarked(notes) == []
    }
  }
}

test "a number's own scale beats a stated one, and a restatement changes neither" {
  start = "All temperatures are in Fahrenheit. "
  expect outline(start + "270/h to 600C") == ["270°F/h to 600°C"]
  restated = each("1112 (600C)", "1112F (600C)", "1112°/600°C", "1112F (600)")
  expect outline(start + "270/h to {restated}. 90/h to 1300")
    == ["270°F/h to 1112°F", "90°F/h to 1300°F"]
  expect outline("270/h to {restated}") == ["270°F/h to 1112°F"]
}

test "notes that name both scales say which they mean, or are doubted" {
  (statement, doubts): (Str, List<(Reason, Text)>) = each(
    ("Fahrenheit, not Celsius", []),
    ("Not in °C but in °F", []),
    ("Converted from Celsius to Fahrenheit", [(:both_scales, "Fahrenheit")]),
    ("Converted to Fahrenheit from Celsius", [(:both_scales, "Fahrenheit")]),
    ("All in Fahrenheit (Celsius in brackets)", [(:both_scales, "Fahrenheit")]),
  )
  notes = "{statement}. 270/h to 1112"
  expect outline(notes) == ["270°F/h to 1112°F"] and remarked(notes) == doubts
  expect remarked("All in Fahrenheit. 90/h to 100C. 90/h to 900.") == [(:both_scales, "900")]
}

expect remarked("Glaze F (c) Jo. 300/h to 1000") == [(:guessed_scale, "300/h")]

const loose_words =
  "to at for , . \n | then and if never ( cone hold wait off open vents cool lower it "
    + "room temp rate hours °F 20 50 300 1100 1100C 0:30 2h 90/h "
    + ") ) / or about takes total 2012F 50F/h 1100C(2012F) 90F(32C)/h [protected] "
    + "when after before than - full ramp time return max of a 1/2 1150C by below "
    + "fire #2 #50 # min 30min 1.5 1.100C/h 13h (sec) in "
    + "two thirty half third an heat the on way down from seg time duration \t"

type Picks = List<u8> where it.size <= 200

test "in any jumble, each temperature and hold is in a step, or is pointed to" (picks: Picks) {
  words = loose_words.split(' ').list()
  notes = "to 1200C. " + picks.map(pick => words[Int(pick) % words.size]).join(" ")
  reading = read_notes(notes)
  if not reading.is_usable() { return }

  for term in with_minutes_joined(terms_in(tokens_in(notes))) {
    quantity = term.quantity else continue
    phrase = reading.phrases.first_where(it => it.span == term.span) else panic("it was read")
    reasons = reading.remarks.filter(it => it.span == term.span).map(it => it.reason)
    is_pointed_to = reasons.any(it => it.severity == :doubt)
    is_used = match phrase.meaning {
      :hold(_) => reading.tags.has(term.tag)
      :goal(_) | :tempo(_) => true
      :pause => false
      else => reasons.has(:description)
    }

    expect (notes, is_used or is_pointed_to) == (notes, true)
    for restatement in term.restatements {
      remark = reading.remarks.first_where(it => it.span == restatement.span)
      expect remark is some(it) and (is_used or it.reason.severity == :doubt)
    }
  }

  for tag in tokens_in(notes).filter(it => it.text == protected_tag) {
    phrase = reading.phrases.first_where(it => it.tag.span == tag.span or it.span == tag.span)
    is_pointed_to = reading.remarks.any(
      it => it.reason.severity == :doubt and (it.span == tag.span or it.span == phrase?.span)
    )
    is_used = reading.tags.any(it => it?.span == tag.span)
    expect (notes, is_used or is_pointed_to) == (notes, true)
  }

  // The page marks the phrases in turn, so they mustn't overlap.
  for index in 1..reading.phrases.size {
    expect reading.phrases[index - 1].span.end <= reading.phrases[index].span.start
  }
}

test "in any jumble, an estimate after a temperature changes no hold" (
  before: Picks,
  after: Picks,
) {
  words = loose_words.split(' ').list()
  [start, end] = [before, after].map(
    picks => picks.first_items(12).map(pick => words[Int(pick) % words.size]).join(" ")
  ) else panic("there are two")
  plain = steps_without_paces("to 1200C. {start}. Cool to 900C and {end}")
  for aside in ["(about 7 hours)", "(7 hours total)", "(the drop takes 7 hours)"] {
    notes = "to 1200C. {start}. Cool to 900C {aside} and {end}"
    expect (notes, steps_without_paces(notes)) == (notes, plain) and doubted(notes).has("7 hours")
  }
}

fn steps_without_paces(notes: Str) -> List<(Temperature, Int, Bool)> {
  read_notes(notes).steps.map(it => (it.target, Int(it.hold), it.is_protected))
}

test "a tag doesn't turn an abbreviation's dot into a full stop" {
  expect outline("to 1200C, hold 5 hrs [flexible]. for 1:30")
    == ["full to 1200°C hold 300", "full to 1200°C hold 90!"]
}

expect outline("Go to 1000C top temp. 150/h to 1280") == ["full to 1000°C", "150°C/h to 1280°C"]

test "a ramp time that follows its step's rate is left out, and doesn't slow the next step" {
  lead = each("in about", "over", "within", "(ready in about")
  for rest in [". Cool to 1100C.", ", then cool to 1100C.", "\n1100C for 0 min"] {
    notes = "150C/hr to 1280C {lead} 8 hours{rest}"
    expect outline(notes) == ["150°C/h to 1280°C", "full to 1100°C"]
    expect doubted(notes) == ["8 hours"]
  }

  expect program_for("150C/hr to 1280C {lead} 8 hours, hold 10 min")
    == "150°C/h to 1280°C, hold 10 min"
  expect outline("150C/hr to 1280C, hold 10 min {lead} 8 hours. Cool to 1100C")[1..]
    == ["full to 1100°C"]
}

test "a preheat stays below boiling" {
  notes = each("Preheat", "Preheat the kiln") + " 194F for 2 hours. 270F/hr to 2300F, hold 10 min."
  expect program_for(notes) == "full speed to 90°C, hold 2 h; 150°C/h to 1260°C, hold 10 min"
}

type Warmth = Int where 70 <= it <= 400

test "the first step goes to its number, unless it says \"by\"" (amount: Warmth, scale: Scale) {
  (number, room) = ("{amount}{scale.symbol}", "{scale.room}{scale.symbol}")
  for before in ["", "Glaze notes\n", "Never pass 1300. ", "Start at {room}. ", "From {room}, "] {
    for verb in ["Preheat", "Warm it", "Heat the kiln", "Raise the temperature", "Go up"] {
      start = "{before}{verb}"
      expect targets_in("{start} {number} for 1 hour. {verb} {number}") == [amount, 2 * amount]
      expect targets_in("{start} by about {number} for 1 hour") == [scale.room + amount]
    }
  }
}

test "a firing can start from zero" {
  start = each("0-600C", "0 to 600C", "From 0C to 600C")
  expect program_for("{start} at 100C/hr") == "100°C/h to 600°C"
  expect program_for(start) == "full speed to 600°C"
}

// Z stands for the zero, and X for the target.
table ColdStart | words: Str {
  dashed        | "Z-X at 100/hr"
  spaced        | "Z - X, 100/hr"
  rate_first    | "100/hr: Z-X"
  rate_after    | "Z-X, 100/hr"
  to            | "Z to X, 100/hr"
  verb          | "Heat Z to X, 100/hr"
  ramp          | "Ramp Z up to X at 100/hr"
  from          | "100/hr from Z to X"
  from_dashed   | "From Z-X, 100/hr"
  apart         | "From Z, go 100/hr to X"
  start         | "Start at Z, then 100/hr to X"
}

test "zero means from cold just at the start of the first step" (target: Target, scale: Scale) {
  for start in ColdStart.all {
    for zero in ["0", "0°C", "0°F", "0°C (32°F)", "0°F (-18°C)"] {
      step = start.words.replace("Z", zero).replace("X", "{target}{scale.symbol}")
      reading = read_notes("{step}, hold 5 min")
      steps = reading.steps.map(it => (it.target, it.pace is :rate(_), Int(it.hold)))
      expect (step, steps) == (step, [(Temperature { degrees: target, scale }, true, 5)])
      expect reading.is_usable() and doubted(step) == []
    }
  }
}

test "zero is still a mistake as a target or a rate, or as a later step's start" {
  notes = each(
    "Cool to 0C",
    "Preheat 0F",
    "Hold 1 hour at 0C",
    "Go to 0-100C",
    "From 600C to 0C over 2 hours",
    "Go at 0 to 600C",
    "150 0 10",
    "100C/hr to 600C. 0-900C at 100C/hr",
    "100C/hr to 600C, 0 to 900C",
    "100C/hr to 600C. From 0C to 900C",
  )
  expect remarked(notes).any(it => it.0.severity == :mistake)
}

expect outline("The pyrometer's range is 0-1300C. 100C/hr to 600C") == ["100°C/h to 600°C"]
