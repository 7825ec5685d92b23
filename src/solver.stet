// Finds a way to make every cluster safe, or shows by a full search that there is none.
//
// The order of the search must not change. puzzle.stet picks a den by the first arrangements that
// are found, so another order would make a number give another den (rule 8 in NOTES.md), and would
// change the hints too. The claims would still hold: it's test/same-dens.sh that checks this.
import ./area { Area }
import ./eggs
import ./grid { Spot, Square }
import ./layout { Layout, Route, runs_through }
import ./routes { all_routes, can_follow, can_stop_short, fits, is_possible }
import ./water

part proofs/solver_goals, proofs/solver_search

// A way to win from `start` in which no arm runs through the passage to avoid.
pub spec fn is_solution(solution: Layout, start: Layout, avoiding: [Square]) -> Bool {
  solution.builds_on(start) and eggs.is_won(solution) and not solution.has_arm_through(avoiding)
}

// Lays arms or makes them longer, none of them on all of the passage to avoid, until every cluster
// is safe. The mother stays where she is, and no square of an arm is taken back.
pub fn finish(layout: Layout, avoiding: [Square] = []) -> Layout? {
  proved require not layout.has_arm_through(avoiding)
  claim if result is some(finished) { is_solution(finished, layout, avoiding) }

  // It misses no solution, which is what lets a hint call a passage forced or a position lost.
  claim if result is none {
    every other: Layout { not is_solution(other, layout, avoiding) }
  }

  finished = try arrange(layout, avoided: avoiding, watered: Area.of(layout.den.eggs))
  if not eggs.are_all_safe(finished) { panic("the solver left a cluster unsafe") }
  finished
}

// Touches every cluster, as a player might who has forgotten about the water.
pub fn finish_carelessly(layout: Layout) -> Layout? {
  arrange(layout, avoided: [], watered: Area.new())
}

// Touches every cluster, and leaves fresh water to those in `watered`.
fn arrange(layout: Layout, avoided: [Square], watered: Area) -> Layout? {
  proved require not layout.has_arm_through(avoided)
  claim every wanted: Layout {
    if is_wanted(wanted, layout, avoided, watered) { result is not none }
  }

  claim if result is some(arranged) {
    arranged.builds_on(layout) and not arranged.has_arm_through(avoided)
  }

  search = Search.new(layout, try layout.spot, avoided, watered)
  choices = List.filled_by(search.placements.size, id => PlacementId(id))
  start = Plan.new(layout)
  prove every wanted: Layout {
    if is_wanted(wanted, layout, avoided, watered) {
      search.leads_to(search.goal_for(wanted, layout), start, choices)
    }
  } by {
    starts_on_course(search, wanted, layout, start, choices)
  }

  plan = try search.complete(start, choices)
  var arranged = layout
  for arm, placement in plan.placement_by_arm {
    if placement is some(id) {
      arranged.lay(arm, search.placements[id].route) catch _ { panic("the solver broke a rule") }
    }
  }

  arranged
}

// A route that is worth laying, with the open water that it fills, the neglected clusters that it
// tends and the arms that can take it.
type Placement { route: Route, area: Area, tends: Area, arms: List<Size> }

// A position in `Search.placements`.
type PlacementId = Size

type Search { placements: List<Placement>, eggs: List<Square>, watered: Area, entrance: Square }

// The placements that have been chosen so far, and what they leave.
type Plan { open: Area, neglected: Area, placement_by_arm: List<PlacementId?> }

fn Plan.new(layout: Layout) -> Plan {
  claim result.starts_from(layout)

  touched = Area.of(layout.routes.flat_map(route => route)).neighbors()
  Plan {
    open: Area.of(layout.den.squares().filter(square => water.is_open(layout, square))),
    neglected: Area.of(layout.den.eggs).without(touched),
    placement_by_arm: List.filled(layout.routes.size, none),
  }
}

fn Search.new(layout: Layout, spot: Spot, avoided: [Square], watered: Area) -> Search {
  proved require layout.spot == spot
  claim every placement in result.placements { placement.is_allowed(layout, avoided) }
  claim result.watered == watered and result.entrance == layout.den.entrance
  claim every wanted: Layout {
    if is_wanted(wanted, layout, avoided, watered) {
      has_placements_for(result.placements, wanted, layout)
    }
  }

  den = layout.den
  Plan { open, neglected, .. } = Plan.new(layout)
  var placements = List<Placement>()

  // Every route starts at her side, so one that makes an arm longer begins on that arm's squares.
  room = open.union(Area.of(layout.routes.flat_map(route => route)))
  possible = all_routes(spot, room, den.arms)
  for tried, route in possible {
    invariant every earlier in possible[..tried] {
      if is_worth_laying(earlier, layout, avoided, watered) {
        any placement in placements { placement.stands_for(earlier, layout) }
      }
    }

    area = Area.of(route)
    tends = neglected.intersection(area.neighbors())

    // A tip that tends nothing new is only in the way, so no solution is lost without it.
    has_idle_tip = Area.of(route[..route.size - 1]).neighbors().has_all(tends)
    prove every egg: Square { tends.has(egg) == newly_tends(route, egg, layout) }
    prove if has_working_tip(route, layout) { not has_idle_tip }
    prove every wanted: Layout {
      if begins_an_arm(route, wanted, layout) and wanted.builds_on(layout) {
        open.without(area).has_water_of(wanted)
      }
    }

    is_avoided = not avoided.is_empty() and avoided.all(square => area.has(square))
    if has_idle_tip or is_avoided { continue }

    arms = arms_that_can_take(layout, spot, open, route)
    if not arms.is_empty() and open.without(area).waters(watered, den.entrance) {
      placement = Placement { route, area: area.intersection(open), tends, arms }
      prove placement.stands_for(route, layout)
      placements.push(placement)
    }
  }

  // Short routes are tried first, and ties keep the order of `all_routes`. That decides which
  // arrangement is found, and so which den a number gives. It must not change.
  placements.sort_by(placement => placement.route.size)
  prove every route: Route {
    if is_worth_laying(route, layout, avoided, watered) { possible.has(route) }
  } by {
    worthwhile_route_is_possible(route, layout, avoided, watered, spot, room)
  }

  prove every wanted: Layout {
    if is_wanted(wanted, layout, avoided, watered) {
      has_placements_for(placements, wanted, layout)
    }
  } by {
    idle_tips_are_not_missed(placements, wanted, layout, avoided, watered)
  }

  Search { placements, eggs: den.eggs, watered, entrance: den.entrance }
}

// The arms that could be laid along the route with nothing taken back.
fn arms_that_can_take(layout: Layout, spot: Spot, open: Area, route: [Square]) -> List<Size> {
  proved require layout.spot == spot
  proved require every square: Square { open.has(square) == water.is_open(layout, square) }
  claim every arm in result { starts_with_arm(layout, arm, route) }
  claim every arm in 0..layout.routes.size {
    if can_take(layout, arm, route) { result.has(arm) }
  }

  List.filled_by(layout.routes.size, arm => Size(arm)).filter(arm => {
    laid = layout.routes[arm]
    route.starts_with(laid)
      and route.all(square => open.has(square) or laid.has(square))
      and fits(layout.den.arms[arm], spot, route)
  })
}

// `choices` are the placements that still lie in open water and tend a neglected cluster.
fn Search.complete(self, plan: Plan, choices: [PlacementId]) -> Plan? {
  proved require @suits_arms(plan.placement_by_arm)
  claim if result is some(complete) { @suits_arms(complete.placement_by_arm) }
  claim every goal: Goal {
    if @leads_to(goal, plan, choices) { result is not none }
  }

  // More arms never bring water back.
  if not plan.open.waters(@watered, @entrance) { return none }

  // The dens depend on this order too: fewest choices first, and of equals, the first in `eggs`.
  neglected = @eggs.filter(egg => plan.neglected.has(egg))
  hardest =
    neglected.min_by(egg => choices.count(id => @placements[id].tends.has(egg))) else return plan
  candidates = choices.filter(id => @placements[id].tends.has(hardest))
  for tried, chosen in candidates {
    invariant every goal: Goal {
      if @leads_to(goal, plan, choices) {
        every id in candidates[..tried] { not @is_left_to_tend(id, hardest, goal, plan) }
      }
    }

    next = @with_placement(copy plan, chosen) else continue
    remaining = choices.filter(id => {
      next.open.has_all(@placements[id].area) and next.neglected.overlaps(@placements[id].tends)
    })

    prove every goal: Goal {
      if @leads_to(goal, plan, choices) and @is_left_to_tend(chosen, hardest, goal, plan) {
        @leads_to(goal, next, remaining)
      }
    } by {
      stays_on_course(self, goal, plan, choices, chosen, next, remaining)
    }

    if @complete(next, remaining) is some(complete) { return complete }
  }

  none
}

// Returns none if no arm can be spared for the placement.
fn Search.with_placement(self, take plan: Plan, id: PlacementId) -> Plan? {
  proved require @suits_arms(plan.placement_by_arm)
  claim if result is some(next) { @suits_arms(next.placement_by_arm) }
  claim if result is some(next) { @adds_placement(next, plan, id) }
  claim every goal: Goal {
    if @has_arm_to_spare(goal, plan, id) { result is not none }
  }

  var asked = List<Size>()
  if not @assign(id, edit plan.placement_by_arm, edit asked) {
    prove every goal: Goal { not @has_arm_to_spare(goal, plan, id) } by {
      too_few_arms(self, plan.placement_by_arm, asked, id, goal.placement_by_arm)
    }

    return none
  }

  plan.open = plan.open.without(@placements[id].area)
  plan.neglected = plan.neglected.without(@placements[id].tends)
  plan
}

// Finds an arm for the placement, passing other placements on to other arms if need be. This is
// bipartite matching, and it spares the search from trying every order of the arms.
fn Search.assign(
  self,
  id: PlacementId,
  edit placement_by_arm: List<PlacementId?>,
  edit asked: List<Size>,
) -> Bool {
  proved require @suits_arms(placement_by_arm), asked.all_distinct(arm => arm)
  claim @suits_arms(placement_by_arm)
  claim (old asked).is_prefix_of(asked) and asked.all_distinct(arm => arm)
  claim every arm in old asked { placement_by_arm.get(arm) == (old placement_by_arm).get(arm) }
  claim if result { has_gained(placement_by_arm, old placement_by_arm, id) }

  // It gives up only when each arm that could help holds a placement that has nowhere else to go.
  claim if not result {
    placement_by_arm == old placement_by_arm
      and (every arm in @arms_for(id) { asked.has(arm) })
      and every arm in asked {
        (old asked).has(arm) or @is_stuck(placement_by_arm, asked, arm)
      }
  }

  for arm in @placements[id].arms {
    invariant placement_by_arm == old placement_by_arm
    invariant (old asked).is_prefix_of(asked) and asked.all_distinct(other => other)

    if asked.has(arm) { continue }
    asked.push(arm)
    if placement_by_arm[arm] is some(held)
        and not @assign(held, edit placement_by_arm, edit asked) {
      continue
    }

    placement_by_arm[arm] = id
    return true
  }

  false
}
