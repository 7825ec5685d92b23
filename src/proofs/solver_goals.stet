// Why every solution is a Goal of the search, once the idle tips of its arms are cut off.
part of solver

// An arrangement of the kind that `arrange` looks for.
spec fn is_wanted(wanted: Layout, start: Layout, avoided: [Square], watered: Area) -> Bool {
  wanted.builds_on(start)
    and not wanted.has_arm_through(avoided)
    and waters_all(wanted, watered)
    and every egg in start.den.eggs { eggs.is_touched(wanted, egg) }
}

spec fn is_neglected(layout: Layout, egg: Square) -> Bool {
  layout.den.eggs.has(egg) and not eggs.is_touched(layout, egg)
}

spec fn newly_tends(route: [Square], egg: Square, start: Layout) -> Bool {
  is_neglected(start, egg) and any square in route { square.touches(egg) }
}

spec fn has_working_tip(route: [Square], start: Layout) -> Bool {
  not route.is_empty() and any egg: Square {
    newly_tends(route, egg, start) and not newly_tends(route[..route.size - 1], egg, start)
  }
}

spec fn without_idle_tip(route: [Square], start: Layout) -> [Square] {
  claim result.is_prefix_of(route) and (result.is_empty() or has_working_tip(result, start))
  claim every egg: Square {
    if newly_tends(route, egg, start) { newly_tends(result, egg, start) }
  }

  if route.is_empty() or has_working_tip(route, start) { return route }
  without_idle_tip(route[..route.size - 1], start)
}

spec fn starts_with_arm(start: Layout, arm: Int, route: [Square]) -> Bool {
  0 <= arm < start.routes.size and start.routes[arm].is_prefix_of(route)
}

// Whether the arm could follow the route by going on from its tip through open water.
spec fn can_take(start: Layout, arm: Int, route: [Square]) -> Bool {
  starts_with_arm(start, arm, route)
    and start.spot is some(spot)
    and can_follow(start.den.arms[arm], spot, route)
    and every square in route {
      water.is_open(start, square) or start.routes[arm].has(square)
    }
}

spec fn begins_an_arm(route: [Square], wanted: Layout, start: Layout) -> Bool {
  any arm, whole in wanted.routes { route.is_prefix_of(whole) and can_take(start, arm, route) }
}

spec fn is_worth_laying(route: [Square], start: Layout, avoided: [Square], watered: Area) -> Bool {
  has_working_tip(route, start) and any wanted: Layout {
    is_wanted(wanted, start, avoided, watered) and begins_an_arm(route, wanted, start)
  }
}

// Whether the placement takes no more room than the route, and has all of its clusters and its
// arms.
spec fn Placement.stands_for(self, route: [Square], start: Layout) -> Bool {
  @lies_on(route)
    and (every egg: Square {
      if newly_tends(route, egg, start) { @tends.has(egg) }
    })
    and (every square: Square {
      if @area.has(square) { water.is_open(start, square) }
    })
    and every arm in 0..start.routes.size {
      if can_take(start, arm, route) { @arms.has(arm) }
    }
}

spec fn has_work(route: [Square], start: Layout) -> Bool {
  any egg: Square { newly_tends(route, egg, start) }
}

spec fn has_placements_for(placements: [Placement], wanted: Layout, start: Layout) -> Bool {
  every route in wanted.routes {
    if has_work(route, start) {
      any placement in placements { placement.stands_for(route, start) }
    }
  }
}

proof fn worthwhile_route_is_possible(
  route: [Square],
  start: Layout,
  avoided: [Square],
  watered: Area,
  spot: Spot,
  room: Area,
) {
  require is_worth_laying(route, start, avoided, watered), start.spot == spot
  require every square: Square {
    room.has(square) == (water.is_open(start, square) or start.has_arm_on(square))
  }

  claim is_possible(spot, room, start.den.arms, route)
}

proof fn can_take_later_route(later: Layout, start: Layout, arm: Int) {
  require later.builds_on(start), 0 <= arm < later.routes.size, not later.routes[arm].is_empty()
  claim can_take(start, arm, later.routes[arm])
}

// What is laid already tends nothing new, so cutting off an idle tip never cuts into it.
proof fn can_leave_off_idle_tip(start: Layout, arm: Int, route: [Square]) {
  spec short = without_idle_tip(route, start)

  require can_take(start, arm, route), has_work(route, start)

  claim can_take(start, arm, short)

  if start.spot is some(spot) { can_stop_short(start.den.arms[arm], spot, short, route) }
}

proof fn idle_tips_are_not_missed(
  placements: [Placement],
  wanted: Layout,
  start: Layout,
  avoided: [Square],
  watered: Area,
) {
  require is_wanted(wanted, start, avoided, watered)
  require every route: Route {
    if is_worth_laying(route, start, avoided, watered) {
      any placement in placements { placement.stands_for(route, start) }
    }
  }

  claim has_placements_for(placements, wanted, start)

  prove every arm, route in wanted.routes {
    if has_work(route, start) {
      is_worth_laying(without_idle_tip(route, start), start, avoided, watered)
    }
  } by {
    can_take_later_route(wanted, start, arm)
    can_leave_off_idle_tip(start, arm, route)
  }

  prove every route in wanted.routes {
    every placement in placements {
      if has_work(route, start) and placement.stands_for(without_idle_tip(route, start), start) {
        placement.stands_for(route, start)
      }
    }
  } by {
    stands_for_whole_route(placement, route, start)
  }
}

proof fn stands_for_whole_route(placement: Placement, route: [Square], start: Layout) {
  spec short = without_idle_tip(route, start)

  require has_work(route, start), placement.stands_for(short, start)

  claim placement.stands_for(route, start)

  prove every arm in 0..start.routes.size {
    if can_take(start, arm, route) { can_take(start, arm, short) }
  } by {
    can_leave_off_idle_tip(start, arm, route)
  }
}

spec fn Plan.starts_from(self, start: Layout) -> Bool {
  (every square: Square { @open.has(square) == water.is_open(start, square) })
    and (every egg: Square { @neglected.has(egg) == is_neglected(start, egg) })
    and every held in @placement_by_arm { held is none }
}

spec fn Search.goal_for(self, solution: Layout, start: Layout) -> Goal {
  Goal { solution, placement_by_arm: solution.routes.map(route => @placement_for(route, start)) }
}

spec fn Search.placement_for(self, route: [Square], start: Layout) -> PlacementId? {
  if not has_work(route, start) { return none }
  PlacementId(try @placements.find_where(placement => placement.stands_for(route, start)))
}

proof fn starts_on_course(
  search: Search,
  wanted: Layout,
  start: Layout,
  plan: Plan,
  choices: [PlacementId],
) {
  spec goal = search.goal_for(wanted, start)

  require wanted.builds_on(start), every egg in start.den.eggs { eggs.is_touched(wanted, egg) }
  require waters_all(wanted, search.watered), search.entrance == start.den.entrance
  require has_placements_for(search.placements, wanted, start), plan.starts_from(start)
  require choices.size == search.placements.size, every index, id in choices { id == index }

  claim search.leads_to(goal, plan, choices)

  prove every arm, route in wanted.routes {
    if has_work(route, start) { can_take(start, arm, route) }
  } by {
    can_take_later_route(wanted, start, arm)
  }

  prove search.suits_arms(goal.placement_by_arm)
  prove plan.open.has_water_of(wanted)
  prove every arm, route in wanted.routes {
    every egg: Square {
      if newly_tends(route, egg, start) {
        goal.placement_by_arm[arm] is some(id)
          and search.is_left_to_tend(choices[id], egg, goal, plan)
      }
    }
  }
}
