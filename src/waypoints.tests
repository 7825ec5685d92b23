import ./area { Area }
import ./fixtures { cove, spot_at, squares }
import ./layout { count_bends }
import ./routes { all_routes }

test "a route can be given by its bends, by every square, or from her body" {
  waypoints = squares(each("f2 f4", "d2 e2 f2 f3 f4", "c2 f2 f2 f4"))
  expect route_through(spot_at("b2"), waypoints) == squares("d2 e2 f2 f3 f4")
}

test "each waypoint has to be in line with the one before" {
  expect route_through(spot_at("b2"), squares("d4")) fails NotInLine { .. }
  expect route_through(spot_at("b2"), squares("f2 g3")) fails NotInLine { .. }
}

test "a route's waypoints lead back to the same route" {
  spot = spot_at("b2")
  open = cove().squares().filter(square => cove().is_water(square) and not spot.covers(square))
  routes = all_routes(spot, Area.of(open), cove().arms)
  expect routes.size > 100
  for route in routes {
    waypoints = waypoints_of(spot, route)
    expect waypoints.size == count_bends(spot, route) + 1
    expect route_through(spot, waypoints) == route
  }
}
