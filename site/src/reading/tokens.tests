import ./helpers { outline }

test "a tag doesn't turn an abbreviation's dot into a full stop" {
  expect outline("to 1200C, hold 5 hrs [flexible]. for 1:30")
    == ["full to 1200°C hold 300", "full to 1200°C hold 90!"]
}

expect outline("Go to 1000C top temp. 150/h to 1280") == ["full to 1000°C", "150°C/h to 1280°C"]
