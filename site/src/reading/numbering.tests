import ./helpers { doubted, outline }

test "a hold's label isn't its minutes" {
  notes =
    "150C/hr to 1280C, hold 10 min. " + "Hold #1 at 1100C for 2 hours. Hold #2 at 1050C for 1 hour."
  expect outline(notes)
    == ["150°C/h to 1280°C hold 10!", "full to 1100°C hold 120!", "full to 1050°C hold 60!"]
  expect doubted(notes) == []
}

// @ stands for a label.
const labeled: List<Text> = [
  "Hold @ at 1100C for 2 hours.",
  "Hold @: 1100C, 2 hours.",
  "Soak @ for 30 at 1100C.",
  "Hold @ - 3 hours at 1100C.",
  "Hold @ 1/2 hour.",
  "Hold @ an hour.",
  "Drop @ to 1100C.",
  "Ramp @ 90 to 1100.",
  "\n@ 90C/h to 1100.",
  "\n@ 90 1100 30\n",
  "\nSeg | Rate | Temp | Hold\n@ | 90 | 1100 | 30\n",
  "Use glaze @. Hold 3 hours.",
  "Go to 1100C. Same as in pot @\n3 hours at 1000C.",
]

type Label = Int where 0 <= it <= 3000

test "a label changes no step, and needs no look" (number: Label) {
  for words in labeled {
    plain = "150C/h to 1280C. " + words.replace("@", "")
    notes = "150C/h to 1280C. " + words.replace("@", "#{number}")
    expect (notes, outline(notes), doubted(notes)) == (notes, outline(plain), doubted(plain))
  }
}

test "it may have a space, and it joins nothing together" {
  (rest, steps): (Str, List<Text>) = each(
    ("Hold # 1 at 1100C for 2 hours", ["full to 1100°C hold 120!"]),
    ("As in #2\n3 hours at 1100C", ["full to 1100°C hold 180!"]),
    ("#1 1100C 2 hours #2 30 min at 900C", ["full to 1100°C hold 120!", "full to 900°C hold 30!"]),
    ("To 900C hold 5 [protected] #2 hold 9", ["full to 900°C hold 5!", "full to 900°C hold 9!"]),
    ("To 900C hold 5 [protected] #2 1:30", ["full to 900°C hold 5!"]),
    ("#1 to 900C #2 an hour there", ["full to 900°C hold 60!"]),
  )
  expect outline("150C/h to 1280C. {rest}")[1..] == steps
}

test "a cone's number, an amount with its unit and a Markdown heading aren't labels" {
  (notes, step): (Str, Text) = each(
    ("150C/h to cone #6", "150°C/h to 2232°F"),
    ("#150C/h to 600C", "150°C/h to 600°C"),
    ("#150/h to 600C", "150°C/h to 600°C"),
    ("## 150 to 600C", "150°C/h to 600°C"),
    ("Seg | Rate | Temp (C) | Hold\n# | 150 | 600 | 0", "150°C/h to 600°C"),
  )
  expect outline(notes) == [step]
}

test "a list's number that runs into a rate is pointed to" {
  expect doubted("1.100C/h to 600C\n2.150C/h to 1280C") == ["1.100C/h", "2.150C/h"]
}

// Z stands for a rate's number, and U for the part of the line that's the rate.
table Line | rate: Str           | words: Str {
  unit     | "ZC/h"              | "U to 600C"
  spelled  | "Z degrees an hour" | "U to 600C"
  bare     | "Z"                 | "U to 600C"
  indented | "ZC/h"              | "  * U to 600C"
  row      | "Z"                 | "U 600C 0"
  ruled    | "Z"                 | "Rate | Temp (C) | Hold\n| U | 600 | 0"
}

type Number = Int where 1 <= it <= 60
type Speed = Int where 10 <= it <= 9999

test "a numbered line has the rate that was meant, or else its rate is pointed to" (
  number: Number,
  speed: Speed,
) {
  for line in Line.all {
    rate = line.rate.replace("Z", "{number}.{speed}")
    notes = "Go fast to 90C.\n" + line.words.replace("U", rate)
    expect (notes, doubted(notes)) == (notes, [rate])
  }

  spaced = "{number}. {speed % 989 + 10}C/h to 600C"
  expect outline(spaced) == ["{speed % 989 + 10}°C/h to 600°C"]
}

test "other decimal rates need no look" {
  notes = each(
    "82.5C/h to 600C",
    "1,100C/h to 600C",
    "Climb at 82.25C/h to 600C",
    "1. 82.25C/h to 600C",
    "1.25C/min to 600C",
    "Rate (°C/min) | Temp | Hold\n1.25 | 600 | 0",
    "1.25 hours to 600C",
  )
  expect outline(notes).size == 1 and doubted(notes) == []
}
