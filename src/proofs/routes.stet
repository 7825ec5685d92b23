// Why no route is missed: the start of a possible route is possible too.
part of routes

spec fn has_start_of(routes: [Route], wanted: [Square]) -> Bool {
  any route in routes { route.is_prefix_of(wanted) }
}

// An arm that stops short makes no more bends.
pub proof fn can_stop_short(arm: Arm, spot: Spot, start: [Square], route: [Square]) {
  require can_follow(arm, spot, route), start.is_prefix_of(route), not start.is_empty()
  claim can_follow(arm, spot, start)

  count_same(
    range_list(1, start.size),
    index => turns_before(spot, start, index),
    index => turns_before(spot, route, index),
  )
}

proof fn start_is_possible(spot: Spot, open: Area, arms: [Arm], start: [Square], route: [Square]) {
  require is_possible(spot, open, arms, route), start.is_prefix_of(route), not start.is_empty()
  claim is_possible(spot, open, arms, start)

  if arms.first_where(arm => can_follow(arm, spot, route)) is some(arm) {
    can_stop_short(arm, spot, start, route)
  }
}
