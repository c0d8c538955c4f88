import ./helpers { climb, climb_and_soak, doubted, is_hazard, outline, schedule }
import ./notes { read_notes }
import ./remarks { Reason }

test "a remark that reheats to the peak is kept, and marked" {
  (remark, target): (Str, Text) = each(
    ("Last time I went to 1300C at 200C/hr and the glaze ran off.", "1300C"),
    ("Peak temperature: 1280C.", "1280C"),
    ("No need to go fast to 1300C.", "1300C"),
    ("Do not, under any circumstances, go fast to 1300C.", "1300C"),
  )
  expect outline(schedule + remark).size == 3 and doubted(schedule + remark) == [target]
}

test "so is a schedule that's written out twice" {
  expect outline(schedule + schedule).size == 4 and doubted(schedule + schedule) == ["1280C"]
}

test "a return starts more than 50°F below the peak, and ends within 50°F of it" {
  start = "270F/hr to 2300F. Cool fast to "
  expect doubted(start + "2000F, hold 3 hours. Reheat at 200F/hr to 2250F.") == ["2250F"]
  expect doubted(start + "2000F, hold 3 hours. Reheat at 200F/hr to 2249F.") == []
  expect doubted(start + "2250F. Reheat at 200F/hr to 2300F.") == []
}

test "a remark that adds a hold is kept, and marked" {
  notes = schedule + "A 5 hour hold gives bigger crystals."
  expect outline(notes)[1..] == ["full to 1100°C hold 180!", "full to 1100°C hold 300!"]
  expect doubted(notes) == ["5 hour"]
  soaks = climb_and_soak + "The 10 minute soak melts the seeds. "
  expect doubted(soaks + "Cool fast to 1100C, hold 3 hours.") == ["10 minute"]
}

expect doubted(schedule + "Dip fast to 1000C. Reheat fast to 1100C, hold 1 hour.") == []

test "a long hold that lands on the peak is kept there, and marked" {
  (rest, hold, steps): (Str, Text, List<Text>) = each(
    (
      "Growth hold: 3 hours. Growth temperature: 1100C.",
      "3 hours",
      ["150°C/h to 1280°C hold 180!", "full to 1100°C"],
    ),
    (
      "Hold 3 hours following a crash cool to 1100C.",
      "3 hours",
      ["150°C/h to 1280°C hold 180!", "full to 1100°C"],
    ),
    ("Wait 8 hours. Open the kiln.", "8 hours", ["150°C/h to 1280°C hold 480!"]),
  )
  expect outline(climb + rest) == steps and doubted(climb + rest) == [hold]
}

test "so is any hold of more than an hour there" {
  expect doubted("Rate | Temp (°C) | Hold (min)\n150 | 1280 | 10:00") == ["10:00"]
  expect doubted("150C/hr to 1280C, hold 61 min.") == ["61 min"]
  expect doubted("150C/hr to 1280C, hold 60 min.") == []
}

// Each is at the edge of a rule, for a peak of 2300°F, which is 1260°C.
table Level  | words: Str | tenths_fahrenheit: Int {
  above      | "1290C"    | 23540
  peak       | "2300F"    | 23000
  peak_too   | "1260C"    | 23000
  degree_off | "1259C"    | 22982
  two_off    | "2298F"    | 22980
  close      | "2250F"    | 22500
  below      | "1232C"    | 22496
  growth     | "1100C"    | 20120
  growth_too | "2013F"    | 20130
}

// X stands for a temperature, and Y for a time.
table Wording | words: Str                        | moves: Bool | holds: Bool {
  order       | "Go 90C/h to X, hold Y."          | true        | true
  placed      | "Soak Y at X."                    | true        | true
  row         | "90 | X | Y"                      | true        | true
  memory      | "Last time I went to X at 90C/h." | true        | false
  label       | "Temperature: X."                 | true        | false
  remark      | "My Y hold gives big crystals."   | false       | true
}

type Minutes = Int where 55 <= it <= 65
type Stages = List<(Wording, Level, Minutes)> where it.size <= 8

test "a step is marked just if it's a hazard, on its own words, however it's worded" (
  stages: Stages,
) {
  var lines: List<Text> = ["270F/h to 2300F."], wanted = List<(Int, Text, Reason)>()
  var kiln = Level.peak.tenths_fahrenheit, hottest = kiln

  // These are the last hold's temperature, and all that the kiln has gone to since.
  var since_hold = List<Int>(), long_holds = List<(Int, Text, Int)>()
  for (wording, level, minutes) in stages {
    (line, hold) = (lines.size, "{minutes} min")
    lines.push(wording.words.replace("X", level.words).replace("Y", hold))
    if wording.moves {
      if kiln < hottest - 500 <= level.tenths_fahrenheit {
        wanted.push((line, level.words, :return_to_peak))
      }

      kiln = level.tenths_fahrenheit
      hottest = max(hottest, kiln)
      if not since_hold.is_empty() { since_hold.push(kiln) }
    }

    if wording.holds {
      if not since_hold.is_empty() and since_hold.all(it => (it - kiln).abs() <= 18) {
        wanted.push((line, hold, :doubled_hold))
      }

      since_hold = [kiln]
      if minutes > 60 { long_holds.push((line, hold, kiln)) }
    }
  }

  for (line, hold, level) in long_holds {
    if hottest - level <= 18 { wanted.push((line, hold, :long_at_peak)) }
  }

  notes = lines.join("\n")
  found = read_notes(notes).remarks
    .filter(it => is_hazard(it.reason))
    .map(
      it => (
        notes.bytes[..it.span.start].count(byte => byte == '\n'),
        "{notes[it.span.start..it.span.end]}",
        it.reason,
      )
    )
  expect found.size == wanted.size and wanted.all(it => found.has(it))
}
