import ./phrases { Meaning }
import ./quantities { terms_in }
import ./tokens { tokens_in }

fn meanings(notes: Str) -> List<Meaning> {
  phrases_in(terms_in(tokens_in(notes)))
    .map(it => it.meaning)
    .filter(it => it is :goal(_) | :tempo(_) | :hold(_))
}

test "a time is a ramp's or a hold's, by the words around it" {
  expect meanings("cool to 900 over 2 hours") == [:goal(:to(900.0)), :tempo(:over(120.0))]
  expect meanings("2 hours down to 900") == [:tempo(:over(120.0)), :goal(:to(900.0))]
  expect meanings("cool to 900 for 2 hours") == [:goal(:to(900.0)), :hold(120.0)]
  expect meanings("2 hours at 900 to grow") == [:hold(120.0), :goal(:at(900.0))]
  expect meanings("The whole firing takes 14 hours.") == []
}

test "a drop of 50 isn't a drop to 50" {
  expect meanings(each("drop 50 degrees", "cool it by 50", "go 50° lower"))
    == [:goal(:change(-50.0))]
  expect meanings("back up 50") == [:goal(:change(50.0))]
  expect meanings("drop to 50") == [:goal(:to(50.0))]
}

test "numbers without units are read by their places" {
  notes = each(
    "150 to 600 hold 90",
    "3) 150 600 1:30",
    "| 3 | 150 | 600 | 1.30 |",
    "Seg 3: rate 150, temp 600, hold 90",
  )
  expect meanings(notes) == [:tempo(:per_hour(150.0)), :goal(:to(600.0)), :hold(90.0)]
}

test "a temperature that's given twice counts once" {
  notes = each("to 1285C (2345F)", "to 1285C/2345F", "to cone 10 (1285C)", "to 1285C (cone 10)")
  expect meanings(notes) == [:goal(:to(1285.0))]
}

test "advice and titles aren't instructions" {
  notes = each(
    "Never go above 1300C.",
    "If it runs, fire to 1270C.",
    "Don’t open until 100C",
    "Crystals grow best at 1100C.",
    "Cone 6 slow cool",
  )
  expect meanings(notes) == []
}

test "a number that fits two readings gets the more particular" {
  (notes, first): (Str, Meaning) = each(
    ("Go at 9999", :tempo(:full)),
    ("No higher than 1290C, go to 1280C", :goal(:to(1280.0))),
    ("600 to 900 over 2 hours", :goal(:from(600.0))),
    ("50 to 600", :tempo(:per_hour(50.0))),
    ("Hold 2: 1100C", :goal(:to(1100.0))),
    ("Hold 30", :hold(30.0)),
  )
  expect meanings(notes).first() == first
}
