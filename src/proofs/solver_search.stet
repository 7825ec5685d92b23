// Why the search keeps to the arms that it may use, and never passes over a Goal.
part of solver

spec fn Placement.is_allowed(self, start: Layout, avoided: [Square]) -> Bool {
  (every arm in @arms { starts_with_arm(start, arm, @route) }) and not runs_through(@route, avoided)
}

// Whether each arm that has a placement is one that the placement fits.
spec fn Search.suits_arms(self, placement_by_arm: [PlacementId?]) -> Bool {
  every arm, held in placement_by_arm {
    if held is some(id) {
      any fitting in @arms_for(id) { fitting == arm }
    }
  }
}

spec fn Search.arms_for(self, id: PlacementId) -> [Size] {
  if id < @placements.size { @placements[id].arms } else { [] }
}

spec fn has_gained(after: [PlacementId?], before: [PlacementId?], id: PlacementId) -> Bool {
  every other: PlacementId {
    holders(after, other) == holders(before, other) + Int(other == id)
  }
}

spec fn holders(placement_by_arm: [PlacementId?], id: PlacementId) -> Int {
  claim result >= 0 and (result > 0) == placement_by_arm.has(id)

  placement_by_arm.count(held => held == id)
}

// Whether `part` holds only placements that `whole` does, each just once, though maybe in other
// arms.
spec fn is_part_of(part: [PlacementId?], whole: [PlacementId?]) -> Bool {
  every id: PlacementId { holders(part, id) <= Int(whole.has(id)) }
}

// Whether the arm holds a placement that fits only the arms that were asked.
spec fn Search.is_stuck(self, placement_by_arm: [PlacementId?], asked: [Size], arm: Size) -> Bool {
  arm < placement_by_arm.size
    and placement_by_arm[arm] is some(held)
    and every other in @arms_for(held) { asked.has(other) }
}

// The stuck arms' placements use up all of those arms in any matching, which leaves none for
// another.
proof fn too_few_arms(
  search: Search,
  now: [PlacementId?],
  stuck: [Size],
  id: PlacementId,
  matching: [PlacementId?],
) {
  require stuck.all_distinct(arm => arm), every arm in stuck { search.is_stuck(now, stuck, arm) }
  require every arm in search.arms_for(id) { stuck.has(arm) }
  require search.suits_arms(matching), is_part_of(now, matching), matching.has(id)
  claim now.has(id)

  prove every arm in stuck {
    now[arm] is some(held) and holders(now, held) == 1 and matching.has(held)
  }

  // They hold different placements, which need as many different arms.
  prove every arm in stuck {
    every other in stuck { arm == other or now[arm] != now[other] }
  }

  pigeonhole(stuck, arm => holder(matching, now[arm]), stuck)
  prove stuck.has(holder(matching, id))
}

spec fn holder(matching: [PlacementId?], held: PlacementId?) -> Int { matching.find(held) else -1 }

// Any one solution, with the placement that stands for each of its arms that has work to do.
spec data Goal { solution: Layout, placement_by_arm: List<PlacementId?> }

spec fn Search.is_goal(self, goal: Goal) -> Bool {
  @suits_arms(goal.placement_by_arm)
    and goal.solution.den.entrance == @entrance
    and waters_all(goal.solution, @watered)
    and every arm, held in goal.placement_by_arm {
      if held is some(id) {
        id < @placements.size
          and arm < goal.solution.routes.size
          and @placements[id].lies_on(goal.solution.routes[arm])
      }
    }
}

spec fn waters_all(layout: Layout, clusters: Area) -> Bool {
  every egg: Square {
    if clusters.has(egg) { eggs.is_watered(layout, egg) }
  }
}

spec fn Placement.lies_on(self, route: [Square]) -> Bool {
  every square: Square {
    if @area.has(square) { route.has(square) }
  }
}

spec fn Placement.lies_in(self, open: Area) -> Bool {
  every square: Square {
    if @area.has(square) { open.has(square) }
  }
}

// Whether the plan is a part of the goal, and the rest of the goal is still among the choices.
spec fn Search.leads_to(self, goal: Goal, plan: Plan, choices: [PlacementId]) -> Bool {
  @is_goal(goal)
    and is_part_of(plan.placement_by_arm, goal.placement_by_arm)
    and plan.open.has_water_of(goal.solution)
    and every egg: Square {
      if plan.neglected.has(egg) {
        any id in choices { @is_left_to_tend(id, egg, goal, plan) }
      }
    }
}

spec fn Search.is_left_to_tend(self, id: PlacementId, egg: Square, goal: Goal, plan: Plan) -> Bool {
  id < @placements.size
    and goal.placement_by_arm.has(id)
    and not plan.placement_by_arm.has(id)
    and @placements[id].tends.has(egg)
    and @placements[id].lies_in(plan.open)
}

// Whether the goal shows that the arms can hold all of the plan's placements, and this one too.
spec fn Search.has_arm_to_spare(self, goal: Goal, plan: Plan, id: PlacementId) -> Bool {
  @suits_arms(goal.placement_by_arm)
    and is_part_of(plan.placement_by_arm, goal.placement_by_arm)
    and goal.placement_by_arm.has(id)
    and not plan.placement_by_arm.has(id)
}

spec fn Search.adds_placement(self, next: Plan, plan: Plan, id: PlacementId) -> Bool {
  id < @placements.size
    and has_gained(next.placement_by_arm, plan.placement_by_arm, id)
    and (every square: Square {
      next.open.has(square) == (plan.open.has(square) and not @placements[id].area.has(square))
    })
    and every egg: Square {
      next.neglected.has(egg) == (plan.neglected.has(egg) and not @placements[id].tends.has(egg))
    }
}

// One of a goal's placements is never in the way of the others, since a Layout's arms lie apart.
proof fn stays_on_course(
  search: Search,
  goal: Goal,
  plan: Plan,
  choices: [PlacementId],
  chosen: PlacementId,
  next: Plan,
  remaining: [PlacementId],
) {
  require search.leads_to(goal, plan, choices), goal.placement_by_arm.has(chosen)
  require search.adds_placement(next, plan, chosen)
  require every id in choices {
    every egg: Square {
      if next.neglected.has(egg) and search.is_left_to_tend(id, egg, goal, next) {
        remaining.has(id)
      }
    }
  }

  require not plan.placement_by_arm.has(chosen)
  claim search.leads_to(goal, next, remaining)

  prove next.open.has_water_of(goal.solution)
  prove every id in choices {
    every egg: Square {
      if next.neglected.has(egg) and search.is_left_to_tend(id, egg, goal, plan) {
        search.is_left_to_tend(id, egg, goal, next)
      }
    }
  }
}
