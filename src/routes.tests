import ./fixtures { at, spot_at, squares }

test "a route can be given by its bends, by every square, or from her body" {
  waypoints = squares(each("f2 f4", "d2 e2 f2 f3 f4", "c2 f2 f2 f4"))
  expect route_through(spot_at("b2"), waypoints) == squares("d2 e2 f2 f3 f4")
}

test "each waypoint has to be in line with the one before" {
  expect route_through(spot_at("b2"), squares("d4")) fails NotInLine { .. }
  expect route_through(spot_at("b2"), squares("f2 g3")) fails NotInLine { .. }
}
