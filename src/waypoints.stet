// Turns the squares that the player names, which are waypoints, into an arm's route, and back.
import ./grid { Spot, Square }
import ./layout { Layout, Route, previous_square, square_before }

part proofs/waypoints

pub data NotInLine { from: Square, to: Square }

// The squares on the way from her body to each waypoint in turn, going straight between them.
pub fn route_through(spot: Spot, waypoints: [Square]) -> Route {
  claim succeeds == are_in_line(spot, waypoints)
  claim if succeeds { result == meant_route(spot, waypoints) }

  // No square that the player names is missed, and the arm stops at the last one.
  claim if succeeds {
    every waypoint in waypoints { result.has(waypoint) or spot.covers(waypoint) }
  }

  claim if succeeds and not result.is_empty() { result.last() == waypoints.last() }

  var route = List<Square>()
  for index, waypoint in waypoints {
    invariant route == meant_route(spot, waypoints[..index])
    invariant route.is_empty() == every named in waypoints[..index] { spot.covers(named) }
    invariant route.is_empty() or route.last() == waypoints[..index].last()
    invariant every named in waypoints[..index] { route.has(named) or spot.covers(named) }

    var at = route.last() else spot.nearest(waypoint)
    if not at.is_in_line_with(waypoint) { fail NotInLine { from: at, to: waypoint } }
    spec from = at
    spec earlier = route
    while at != waypoint {
      invariant from.distance(at) + at.distance(waypoint) == from.distance(waypoint)
      invariant route == earlier + straight_run(from, waypoint)[..from.distance(at)]

      at = Square {
        column: at.column + (waypoint.column - at.column).sign(),
        row: at.row + (waypoint.row - at.row).sign(),
      }

      route.push(at)
    }
  }

  route
}

// Whether the waypoints give a route, and the arm may be laid along it.
pub spec fn can_trace(layout: Layout, arm: Size, waypoints: [Square]) -> Bool {
  layout.spot is some(spot)
    and are_in_line(spot, waypoints)
    and layout.can_lay(arm, meant_route(spot, waypoints))
}

// A straight run to each waypoint in turn.
pub spec fn meant_route(spot: Spot, waypoints: [Square]) -> [Square] {
  tip = waypoints.last() else return []
  earlier = waypoints[..waypoints.size - 1]
  meant_route(spot, earlier) + straight_run(leg_start(spot, earlier, tip), tip)
}

pub spec fn are_in_line(spot: Spot, waypoints: [Square]) -> Bool {
  every index, waypoint in waypoints {
    leg_start(spot, waypoints[..index], waypoint).is_in_line_with(waypoint)
  }
}

// The arm hasn't set out until a waypoint is off her body.
spec fn leg_start(spot: Spot, earlier: [Square], waypoint: Square) -> Square {
  if earlier.all(named => spot.covers(named)) {
    spot.nearest(waypoint)
  } else {
    earlier[earlier.size - 1]
  }
}

// The squares after `from`, up to and including `to`, which is in line with it.
spec fn straight_run(from: Square, to: Square) -> [Square] {
  range_list(1, from.distance(to) + 1).map(steps => Square {
    column: to.column.clamp(from.column - steps, from.column + steps),
    row: to.row.clamp(from.row - steps, from.row + steps),
  })
}

// The squares where the route bends, and its tip.
pub fn waypoints_of(spot: Spot, route: [Square]) -> List<Square> {
  // Typing them lays that same route, so a hint's command is the move that it found.
  claim if is_unbroken(spot, route) {
    are_in_line(spot, result) and meant_route(spot, result) == route
  }

  var waypoints = List<Square>()
  spec var named = 0
  for index, square in route {
    invariant 0 <= named <= index and (named == index or index < route.size)
    invariant if is_unbroken(spot, route) { names_start(spot, waypoints, route, named) }
    invariant if is_unbroken(spot, route) and index < route.size {
      is_straight(spot, route, named, index)
    }

    from = previous_square(spot, route, index)
    goes_straight_on = route.get(index + 1) is some(next) and from.is_in_line_with(next)
    proof if is_unbroken(spot, route) {
      if goes_straight_on {
        stays_straight(spot, route, named, index)
      } else {
        names_next_run(spot, waypoints, route, named, index)
      }
    }

    if not goes_straight_on {
      waypoints.push(square)
      spec named = index + 1
    }
  }

  waypoints
}

// One line from her side that never runs into her or into itself, as every laid arm is.
pub spec fn is_unbroken(spot: Spot, route: [Square]) -> Bool {
  every index, square in route {
    square_before(spot, route, index).touches(square)
      and not spot.covers(square)
      and not route[..index].has(square)
  }
}
