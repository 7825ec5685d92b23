// Why naming a route's bends, or all of its squares, leads back to it, and naming more keeps it.
part of waypoints

// Whether the waypoints stand for the first `size` squares of the route.
spec fn names_start(spot: Spot, waypoints: [Square], route: [Square], size: Int) -> Bool {
  0 <= size <= route.size
    and are_in_line(spot, waypoints)
    and meant_route(spot, waypoints) == route[..size]
    and waypoints.last() == route[..size].last()
}

spec fn is_straight(spot: Spot, route: [Square], first: Int, last: Int) -> Bool {
  if not (0 <= first <= last < route.size) { return false }
  from = square_before(spot, route, first)
  from.is_in_line_with(route[last]) and every index in first..last + 1 {
    from.distance(route[index]) == index + 1 - first
      and route[index].distance(route[last]) == last - index
  }
}

proof fn stays_straight(spot: Spot, route: [Square], first: Int, last: Int) {
  require is_unbroken(spot, route), is_straight(spot, route, first, last), last + 1 < route.size
  require square_before(spot, route, last).is_in_line_with(route[last + 1])
  claim is_straight(spot, route, first, last + 1)
}

proof fn names_next_run(spot: Spot, waypoints: [Square], route: [Square], first: Int, last: Int) {
  require is_unbroken(spot, route), is_straight(spot, route, first, last)
  require names_start(spot, waypoints, route, first)
  claim names_start(spot, waypoints + [route[last]], route, last + 1)

  from = square_before(spot, route, first)
  prove leg_start(spot, waypoints, route[last]) == from
  prove straight_run(from, route[last]) == route[first..last + 1]
}

// An arm's own squares, named one by one, stand for that same route.
pub proof fn names_itself(spot: Spot, route: [Square]) {
  require is_unbroken(spot, route)
  claim are_in_line(spot, route) and meant_route(spot, route) == route
  decreases route.size

  if not route.is_empty() {
    last = route.size - 1
    names_itself(spot, route[..last])
  }
}

// Naming more squares after an arm's own takes none of those back.
pub proof fn keeps_its_start(spot: Spot, laid: [Square], more: [Square]) {
  require is_unbroken(spot, laid)
  claim laid.is_prefix_of(meant_route(spot, laid + more))
  decreases more.size

  if more.is_empty() {
    names_itself(spot, laid)
  } else {
    keeps_its_start(spot, laid, more[..more.size - 1])
  }
}
