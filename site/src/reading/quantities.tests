import ./tokens { tokens_in }

fn amounts(notes: Str) -> List<(F64, Unit)> {
  terms_in(tokens_in(notes)).filter_map(term => term.quantity.map(it => (it.amount, it.unit)))
}

test "there are many ways to write 90 minutes" {
  notes = each(
    "90 min",
    "1.5 hrs",
    "1,5 h",
    "1:30",
    "1h30",
    "1 hr. 30 min.",
    "1½ hours",
    "1 1/2 hours",
    "an hour and a half",
    "one and a half hours",
    "1 hour and 30 minutes",
    "ninety minutes",
    "90-minute",
    "90\nminutes",
  )
  expect amounts(notes) == [(90.0, :minutes)]
}

test "and 120 degrees an hour" {
  notes = each(
    "120°C/h",
    "120 deg. F per hour",
    "120 degrees an hour",
    "120dph",
    "2℃/min",
    "30° every 15 minutes",
  )
  expect amounts(notes) == [(120.0, :per_hour)]
}

expect amounts("forty-five minutes, or .5 hours") == [(45.0, :minutes), (30.0, :minutes)]
expect amounts("2 hours and a half") == [(150.0, :minutes)]
expect amounts("2,345°F") == [(2345.0, :degrees)]
expect amounts("1100°C/2h") == [(1100.0, :degrees), (120.0, :minutes)]
expect amounts("150,600,10") == [(150.0, :bare), (600.0, :bare), (10.0, :bare)]
expect amounts("this one is my favorite") == []
expect amounts("^6, cone 06") == [(2232.0, :cone), (1828.0, :cone)]

test "a range gives its lower end" {
  expect amounts(each("3-4 hours", "3 to 4 hours", "three or four hours")) == [(180.0, :minutes)]
  expect amounts("1100–1050C") == [(1050.0, :degrees)]
  expect amounts("150 to 600") == [(150.0, :bare), (600.0, :bare)]
  expect amounts("1100 - 2 hours") == [(1100.0, :bare), (120.0, :minutes)]
}

test "terms stay in order, and never cut a character in two" (notes: Text) {
  var end = 0
  for term in terms_in(tokens_in(notes)) {
    expect end <= term.span.start and notes.slice(term.span.start, term.span.end) is not none
    end = term.tag.span.end
  }
}
