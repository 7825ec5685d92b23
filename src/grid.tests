import ./fixtures { at, spot_at, squares }

test "a square's name reads back" (square: Square) { expect Square.parse("{square}") == square }

test "names count from a1 at the top left" {
  expect Square.parse("a1") == Square { column: 0, row: 0 }
  expect Square.parse("c12") == Square { column: 2, row: 11 }
}

test "other words aren't squares" {
  name = each("", "a", "7", "a0", "a17", "q1", "a-1", "a+1", "1a", "é1", "a99999999999999999999")
  expect Square.parse(name) is none
}

test "a corner has two neighbors" {
  expect at("a1").neighbors() == squares("b1 a2")
  expect at("p16").neighbors() == squares("p15 o16")
}

test "a spot is two squares by two" {
  expect spot_at("c2").squares() == squares("c2 d2 c3 d3")
  expect spot_at("c2").nearest(at("h3")) == at("d3")
  expect Spot.at(at("p1")) is none
}
