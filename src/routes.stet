// Lists every route that an arm could take.
import ./area { Area }
import ./den { Arm }
import ./grid { Spot, Square }
import ./layout { Route, bends_in, find_excess, square_before, turns_before }

part proofs/routes

// Every route from the spot through open water that at least one of the arms could follow.
// Their order must not change, since the builder and the solver pick each den by it.
pub fn all_routes(spot: Spot, open: Area, arms: [Arm]) -> List<Route> {
  claim every route: Route {
    if is_possible(spot, open, arms, route) { result.has(route) }
  }

  claim every route in result {
    every square in route { open.has(square) }
  }

  var found = List<Route>()
  var waiting = spot.squares().flat_map(square => steps_from(square, [], open))
  while waiting.pop() is some(route) {
    invariant every wanted: Route {
      if is_possible(spot, open, arms, wanted) {
        found.has(wanted) or has_start_of(waiting, wanted)
      }
    }

    invariant every laid in found {
      every square in laid { open.has(square) }
    }

    invariant every laid in waiting {
      every square in laid { open.has(square) }
    }

    prove every wanted: Route {
      if is_possible(spot, open, arms, wanted)
          and route.is_prefix_of(wanted)
          and not route.is_empty() {
        is_possible(spot, open, arms, route)
      }
    } by {
      start_is_possible(spot, open, arms, route, wanted)
    }

    if arms.any(arm => fits(arm, spot, route)) {
      waiting.append(steps_from(route[route.size - 1], route, open))
      found.push(route)
    }
  }

  found
}

pub spec fn is_possible(spot: Spot, open: Area, arms: [Arm], route: [Square]) -> Bool {
  (any arm in arms { can_follow(arm, spot, route) }) and every square in route { open.has(square) }
}

// Whether the arm could take this shape, if nothing were in its way.
pub spec fn can_follow(arm: Arm, spot: Spot, route: [Square]) -> Bool {
  1 <= route.size <= arm.length
    and bends_in(spot, route) <= arm.bends
    and every index, square in route {
      square_before(spot, route, index).touches(square) and not route[..index].has(square)
    }
}

pub fn fits(arm: Arm, spot: Spot, route: [Square]) -> Bool {
  claim if can_follow(arm, spot, route) { result }

  find_excess(spot, arm, route) is none
}

// The route with one more square, in each direction that is free.
fn steps_from(tip: Square, route: [Square], open: Area) -> List<Route> {
  claim every wanted: Route {
    if route.is_prefix_of(wanted)
        and wanted.get(route.size) is some(next)
        and tip.touches(next)
        and open.has(next)
        and not route.has(next) {
      has_start_of(result, wanted)
    }
  }

  claim every longer in result {
    every square in longer { route.has(square) or open.has(square) }
  }

  tip.neighbors().filter(next => open.has(next) and not route.has(next)).map(next => route + [next])
}
