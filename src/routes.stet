// Works out routes for arms: all that are possible, or the one that the player means.
import ./area { Area }
import ./den { Arm }
import ./grid { Direction, Spot, Square }
import ./layout { Route, count_bends, previous_square }

// Every route from the spot through open water that at least one of the arms could follow.
pub fn all_routes(spot: Spot, open: Area, arms: [Arm]) -> List<Route> {
  var found = List<Route>()
  var waiting = spot.squares().flat_map(square => steps_from(square, [], open))
  while waiting.pop() is some(route) {
    if arms.any(arm => fits(arm, spot, route)) {
      waiting.append(steps_from(route[route.size - 1], route, open))
      found.push(route)
    }
  }

  found
}

pub fn fits(arm: Arm, spot: Spot, route: [Square]) -> Bool {
  route.size <= arm.length and count_bends(spot, route) <= arm.bends
}

// The route with one more square, in each direction that is free.
fn steps_from(tip: Square, route: [Square], open: Area) -> List<Route> {
  tip.neighbors().filter(next => open.has(next) and not route.has(next)).map(next => route + [next])
}

pub data NotInLine { from: Square, to: Square }

// The squares on the way from her body to each waypoint in turn, going straight between them.
pub fn route_through(spot: Spot, waypoints: [Square]) -> Route {
  var route = List<Square>()
  for waypoint in waypoints {
    var at = route.last() else spot.nearest(waypoint)
    if not at.is_in_line_with(waypoint) { fail NotInLine { from: at, to: waypoint } }
    while at != waypoint {
      at = Square {
        column: at.column + (waypoint.column - at.column).sign(),
        row: at.row + (waypoint.row - at.row).sign(),
      }

      route.push(at)
    }
  }

  route
}

// The squares where the route bends, and its tip.
pub fn waypoints_of(spot: Spot, route: [Square]) -> List<Square> {
  var waypoints = List<Square>()
  for index, square in route {
    from = previous_square(spot, route, index)
    goes_straight_on = route.get(index + 1) is some(next) and from.is_in_line_with(next)
    if not goes_straight_on { waypoints.push(square) }
  }

  waypoints
}
