fn degrees_in(scale: Scale, degrees: Int, from: Scale) -> Int {
  Temperature { degrees, scale: from }.to(scale).degrees
}

test "a temperature shifts by 32 degrees, and a rate doesn't" {
  expect degrees_in(:fahrenheit, 100, :celsius) == 212
  expect Rate { per_hour: 100, scale: :celsius }.to(:fahrenheit).per_hour == 180
  expect degrees_in(:celsius, 108, :fahrenheit) == 42
  expect Rate { per_hour: 108, scale: :fahrenheit }.to(:celsius).per_hour == 60
}

test "2350°F is 1287.8°C, which rounds either way" {
  peak = Temperature { degrees: 2350, scale: :fahrenheit }
  expect peak.to(:celsius).degrees == 1288
  expect peak.rounded_down_to(:celsius).degrees == 1287
}

test "the slowest rate doesn't round to a standstill" {
  expect Rate { per_hour: 1, scale: :fahrenheit }.to(:celsius).per_hour == 1
}

test "a temperature has to be one that a kiln could reach" {
  expect Temperature.checked(2345, :celsius) is none
  expect Temperature.checked(2345, :fahrenheit) is not none
  expect Temperature.checked(67, :fahrenheit) is none
}
