import ./helpers { doubted, outline, program_for, remarked }

test "a speed that's left over at a sentence's end doesn't go to the next step" {
  (rest, speed): (Str, Text) = each((", in 8 hours", "8 hours"), (", or 50C/h if thick", "50C/h"))
  notes = "150C/h to 1280C{rest}. Cool to 1100C."
  expect outline(notes) == ["150°C/h to 1280°C", "full to 1100°C"] and doubted(notes) == [speed]
}

// X stands for a temperature, # for the step's own rate, and Z for a speed that it has no use for.
table Wording | words: Str                              | has_rate: Bool {
  plain       | "Go to X"                               | false
  rate_first  | "# to X"                                | true
  rate_last   | "Go to X, at #"                         | true
  wrapped     | "Go to 650C at 99C/h, #\nto X"          | true
  labeled     | "Rate: #\nTemp: X"                      | true
  second      | "# to X, Z"                             | true
  choice      | "Go to X at #, or Z for big pots"       | true
  after_hold  | "Go to X, hold 5 min, Z"                | false
  with_hold   | "Go to X and hold 5 min at a pace of Z" | false
  then        | "# to X, Z, then go to 650C"            | true
}

type Degrees = Int where 700 <= it <= 1300
type Stages = List<(Wording, Degrees, Bool)> where it.size <= 6

test "each step has its own speed or none, and any other is pointed to" (stages: Stages) {
  var notes = "", wanted = List<Text>(), spares = List<Text>()

  // A first stage with no speed could be a title, so another step leads it.
  if stages.first() is some((:plain, first, _))
      and stages[1..].any(it => it.1 <= first or it.0 == :wrapped) {
    notes = "Go fast to 50C.\n"
    wanted.push("full to 50°C")
  }

  for index, (wording, degrees, is_time) in stages {
    (rate, spare) = ("{100 + index}", if is_time { "{index + 2} hours" } else { "{index + 2}C/h" })
    notes += wording.words
      .replace("X", "{degrees}C")
      .replace("Z", if is_time { "in {spare}" } else { spare })
      .replace("#", "{rate}C/h")
    notes += ".\n"
    wanted.push(if wording.has_rate { "{rate}°C/h to {degrees}°C" } else { "full to {degrees}°C" })
    if wording.words.has('Z') { spares.push(spare) }
  }

  steps =
    outline(notes).map(it => "{it.cut_text(" hold").0}").filter(it => not it.ends_with(" 650°C"))
  expect (notes, steps) == (notes, wanted) and spares.all(it => doubted(notes).has(it))
}

test "a word that only looks like full speed doesn't hide a climb with no rate" {
  words = each("With a full load,", "When the kiln is full", "Keep the shelves flat and")
  expect doubted("100C/h to 600C. {words} go to 1280C.") == ["1280C"]
}

test "full speed has many names" {
  words = each("at full speed", "on full power", "flat out", "full on", "at full", "FULL")
  expect doubted("100C/h to 600C. Go to 1280C {words}.") == []
}

test "a labeled rate goes with its own label, whichever comes first" {
  rest = each(
    "Drop to 1100C.\nRate: 50C/h\nTemp: 1000C",
    "Temp: 1100C\nRate: FULL\nTemp: 1000C\nRate: 50C/h",
  )
  expect outline("150C/h to 1280C. {rest}")[1..] == ["full to 1100°C", "50°C/h to 1000°C"]
}

test "a rate goes with its own clause, and a number beats a word" {
  expect outline("Heat to 600C, at 150/h to 1000") == ["full to 600°C", "150°C/h to 1000°C"]
  expect outline("Heat quickly to 900C at 300/h") == ["300°C/h to 900°C"]
  expect outline("Fast to 1200C. Cool from 1100 to 1000 over 2 hours.")
    == ["full to 1200°C", "full to 1100°C", "120 min to 1000°C"]
}

test "a ramp time that follows its step's rate is left out, and doesn't slow the next step" {
  lead = each("in about", "over", "within", "(ready in about")
  for rest in [". Cool to 1100C.", ", then cool to 1100C.", "\n1100C for 0 min"] {
    notes = "150C/hr to 1280C {lead} 8 hours{rest}"
    expect outline(notes) == ["150°C/h to 1280°C", "full to 1100°C"]
    expect doubted(notes) == ["8 hours"]
  }

  expect program_for("150C/hr to 1280C {lead} 8 hours, hold 10 min")
    == "150°C/h to 1280°C, hold 10 min"
  expect outline("150C/hr to 1280C, hold 10 min {lead} 8 hours. Cool to 1100C")[1..]
    == ["full to 1100°C"]
}

expect remarked("Load the kiln full. Heat slowly to 600C.") == [(:vague_speed, "600C")]
