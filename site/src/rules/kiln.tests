import ./shorthand { band, plain_kiln }

test "a band that's given a new top moves to its place" {
  moved = plain_kiln().with_band(0, band(1200, 300, 60))
  expect moved?.bands == some([band(1100, 120, 180), band(1200, 300, 60), band(1300, 60, 360)])
}

test "two bands can't end at one temperature, and the last can't be removed" {
  expect plain_kiln().with_band(0, band(1100, 300, 60)) is none
  expect Kiln.from_bands([band(1300, 100, 100)]) is some(kiln) and kiln.without_band(0) is none
}

test "another band halves the widest" {
  expect plain_kiln().with_another_band()?.bands == some([band(310, 300, 60)] + plain_kiln().bands)
}
