// Lists the ways in which an arm could lie.
import ./area { Area }
import ./den { Arm }
import ./grid { Direction, Spot, Square }
import ./layout { Route, count_bends }

// Every route from the spot through open water that at least one of the arms could follow.
pub fn all_routes(spot: Spot, open: Area, arms: [Arm]) -> List<Route> {
  var found = List<Route>()
  var waiting = spot.squares().flat_map(square => steps_from(square, [], open))
  while waiting.pop() is some(route) {
    if arms.any(arm => fits(arm, spot, route)) {
      waiting.append(steps_from(route[route.size - 1], route, open))
      found.push(route)
    }
  }

  found
}

pub fn fits(arm: Arm, spot: Spot, route: [Square]) -> Bool {
  route.size <= arm.length and count_bends(spot, route) <= arm.bends
}

// The route with one more square, in each direction that is free.
fn steps_from(tip: Square, route: [Square], open: Area) -> List<Route> {
  tip.neighbors().filter(next => open.has(next) and not route.has(next)).map(next => route + [next])
}
