import ../rules/scales { Scale }
import ./helpers { climb_and_soak, doubted, outline, program_for, targets_in }
import ./notes { read_notes }

test "a title isn't a firing of its own" {
  (title, peak): (Str, Text) =
    each(("Fire to cone 10. ", "cone 10"), ("Peak temperature: 1280C\n", "1280C"))
  notes = "{title}100C/hr to 600C. {climb_and_soak}"
  expect program_for(notes) == "100°C/h to 600°C; 150°C/h to 1280°C, hold 10 min"
  expect doubted(notes) == [peak]
}

expect outline("Fire to cone 10. {climb_and_soak}") == ["150°C/h to 1280°C hold 10!"]

test "a first step stays if the next one cools, or is hotter" {
  expect outline("Fire to 1280C. Cool to 1100C, hold 2 hours. Reheat to 1260C.")
    == ["full to 1280°C", "full to 1100°C hold 120!", "full to 1260°C"]
  expect outline("Fire to 1260C, then 60C/hr to 1280C.") == ["full to 1260°C", "60°C/h to 1280°C"]
}

// X stands for a temperature, and ° gets the letter of the notes' scale.
table Opening | words: Str {
  rate        | "100/hr to X"
  fast        | "Go fast to X"
  no_speed    | "Heat to X"
  rate_clause | "At 100/hr, heat to X"
  time_clause | "Over 4 hours, heat to X"
  hold_clause | "For 2 hours, stay at X"
  wrapped     | "100/hr\nto X"
  labeled     | "Rate: 100\nTemp: X\nHold: 5 min"
  row         | "Rate | Temp (°) | Hold\n100 | X | 5"
  numbered    | "1. 100/hr to X"
  held        | "Candle at X for 2 hours"
  estimated   | "It takes 4 hours to reach X"
  preheat     | "Preheat 200° for 2 hours. 100/hr to X"
  raise       | "Raise by 100°. 100/hr to X"
  zero        | "0-X at 100/hr"
  origin      | "From 150°, go 100/hr to X"
  room        | "Start at room temperature. 100/hr to X"
  cool_name   | "Slow cool crystals\n100/hr to X"
  fast_name   | "Full schedule:\n100/hr to X"
  rate_line   | "Ramp 100/hr\nHeat to X"
  an_hour     | "An hour at X"
  lid_down    | "With the lid down, 100/hr to X"
  cool_kiln   | "Load a cool kiln and go 100/hr to X"
  cool_held   | "Slow cool\nHold at X for 1 hour"
  candle      | "Candle for 2 hours. 100/hr to X"
  nowhere     | "Warm up and hold 2 hours. 100/hr to X"
  fast_word   | "Fast and simple\n100/hr to X"
  then_cool   | "100/hr to X, then let it cool naturally"
}

type Degrees = Int where 300 <= it <= 1300
type Later = List<Degrees> where it.size <= 4

test "saying what its peak is never changes a schedule" (
  first: Degrees,
  later: Later,
  scale: Scale,
  is_line: Bool,
) {
  peak = "{(later + [first]).max() else first}{scale.symbol}"
  for opening in Opening.all {
    var schedule = opening.words.replace("X", "{first}°").replace("°", scale.symbol) + ".\n"
    for degrees in later { schedule += "90/hr to {degrees}, hold 5 min.\n" }
    notes = "Fire to {peak}{if is_line { "\n" } else { ". " }}{schedule}"
    expect (notes, read_notes(notes).steps()) == (notes, read_notes(schedule).steps())
    expect read_notes(notes).is_usable() and doubted(notes).first() == peak
  }
}

// X stands for a temperature.
table First | words: Str                          | is_bare: Bool {
  fire      | "Fire to X"                         | true
  label     | "Peak temperature: X"               | true
  slowly    | "Fire slowly to X"                  | true
  estimated | "Fire to X (about 9 hours)"         | true
  rate      | "Fire to X at 90F/hr"               | false
  fast      | "Fire fast to X"                    | false
  timed     | "Fire to X in 9 hours"              | false
  rate_next | "Fire to X. Rate: 90F/hr"           | false
  fast_next | "Fire to X. As fast as possible"    | false
  held      | "Fire to X, hold 5 min"             | false
  held_next | "Fire to X. Hold 5 min"             | false
  held_late | "Fire to X, hold 9 sec. Hold 5 min" | false
}

table Next | words: Str                         | cools: Bool {
  rate     | "99F/hr to X"                      | false
  held     | "Hold 2 hours at X"                | false
  heat     | "Lower the lid and heat fast to X" | false
  cool     | "Cool to X"                        | true
  lower    | "Lower the heat to X"              | true
  down     | "99F/hr down to X"                 | true
  crash    | "Crash to X"                       | true
  clause   | "Let it cool, then hold 1h at X"   | true
  cooled   | "Once it has cooled to X, hold 1h" | true
  dropping | "Keep dropping to X"               | true
  after    | "Hold 1h at X after cooling"       | true
  off      | "Switch off and wait until X"      | true
  trailing | "Go to X, cooling at 99F/hr"       | true
}

test "the first step is left out and marked just if it's a title, and no other step is" {
  (first, next) = (each(First.all), each(Next.all))
  for second in [1500, 1949, 1950, 2000, 2001] {
    for third in [1949, 1950, 2050, 2051] {
      notes = [first.words.replace("X", "2000F"), next.words.replace("X", "{second}F")].join(". ")
        + ". 60F/hr to {third}F."
      comes_close = [second, third].any(it => (it - 2000).abs() <= 50)

      // A lone speed may be part of the rest, and then the first sentence only names the peak.
      is_loose = first == :fast_next or (first == :rate_next and next == :held)
      names_peak = is_loose and max(second, third) == 2000
      is_title = (first.is_bare or names_peak) and second <= 2000 and not next.cools and comes_close
      steps = read_notes(notes).steps()
      targets = steps.map(it => it.target.degrees)
      expect (notes, targets.last_items(2)) == (notes, [second, third][..])
      expect (notes, targets.size == 2) == (notes, is_title)
      expect not is_title or doubted(notes).has("2000F")
    }
  }
}

test "notes can have two titles, in either order" {
  titles = each("Fire to cone 10\nPeak temperature: 1280C", "Fire to 1280C\nFire to cone 10")
  notes = "{titles}\n0-600C at 100C/hr. {climb_and_soak}"
  expect outline(notes) == ["100°C/h to 600°C", "150°C/h to 1280°C hold 10!"]
  expect doubted(notes).sorted() == ["1280C", "cone 10"]
}

test "a title's restatement is marked with it" {
  expect doubted("Fire to 1280C (2336F). {climb_and_soak}") == ["1280C", "2336F"]
}

test "a title's scale counts only if it's the first that's named" {
  expect outline("Fire to 1300F. 100/hr to 1300") == ["100°F/h to 1300°F"]
  expect outline("All in °F. Fire to 700C. 100/hr to 1290") == ["100°F/h to 1290°F"]
}

expect outline("Fire to 1222C. 150C/hr to cone 6") == ["150°C/h to 2232°F"]

test "a first step stays if the notes go on from it" {
  (notes, targets): (Str, List<Int>) = each(
    ("Fire to 1200C. Raise 50 degrees. Cool to 1190C.", [1200, 1250, 1190]),
    ("Fire to 1200C. Raise 10 degrees. 60C/hr to 1190C.", [1200, 1210, 1190]),
    ("Heat to 100C. Raise 100 degrees. {climb_and_soak}", [100, 200, 1280]),
    ("Preheat 200F. Raise 200F.", [200, 400]),
    ("Fire to 1280C. Drop 180 degrees. {climb_and_soak}", [1280, 1100, 1280]),
    ("Fire to 1290C. Let it cool. At 1100C, hold 2 hours. {climb_and_soak}", [1290, 1100, 1280]),
    ("Fire to 1290C. 150C/hr. Hold 2 hours at 1100C. {climb_and_soak}", [1290, 1100, 1280]),
    ("Temp: 1280C\nRate: 90\nTemp: 1100\nRate: 80\nTemp: 1280\nRate: 70", [1280, 1100, 1280]),
    ("Go to 600C. 600-1280C at 150C/hr.", [600, 1280]),
    ("From 600C, fire to 1280C. Go to 1100C. {climb_and_soak}", [600, 1280, 1100, 1280]),
    ("Heat to 600C. Heat to 1280C. Go to 1100C. {climb_and_soak}", [600, 1280, 1100, 1280]),
    ("Fire to 1260C. Fire to 1280C. Go to 1100C. {climb_and_soak}", [1260, 1280, 1100, 1280]),
  )
  expect targets_in(notes) == targets
}

test "a title doesn't take the first rate of a labeled schedule" {
  notes = "Peak temperature: 1280C\nRate: 100\nTemp: 600\nRate: 150\nTemp: 1280"
  expect outline(notes) == ["100°C/h to 600°C", "150°C/h to 1280°C"] and doubted(notes) == ["1280C"]
}

expect doubted("Fire to cone 10\nSlow cool\nCandle at 90C for 1 hour. {climb_and_soak}")
  == ["cone 10", "90C"]
