import ./fixtures { at, cove, squares }

test "rock, eggs and what lies beyond the den aren't water" {
  expect cove().is_water(at(each("a2", "b2", "g5")))
  expect not cove().is_water(at(each("a1", "e3", "g2", "i2", "b7")))
}

test "the mother fits only where four squares of water meet" {
  expect cove().spots().map(spot => spot.corner) == squares("b2 c2 b3 c3 c4 d4 e4 f4")
}
