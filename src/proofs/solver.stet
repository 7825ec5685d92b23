// Why the search keeps to the arms that it may use, and never passes over a Goal.
part of solver

spec fn Reach.is_allowed(self, start: Layout, avoided: [Square]) -> Bool {
  (every arm in @arms { starts_with_arm(start, arm, @route) }) and not runs_through(@route, avoided)
}

// Whether each arm that has a reach is one that the reach fits.
spec fn Search.suits_arms(self, reach_by_arm: [ReachId?]) -> Bool {
  every arm, held in reach_by_arm {
    if held is some(id) {
      any fitting in @arms_for(id) { fitting == arm }
    }
  }
}

spec fn Search.arms_for(self, id: ReachId) -> [Size] {
  if id < @reaches.size { @reaches[id].arms } else { [] }
}

spec fn has_gained(after: [ReachId?], before: [ReachId?], id: ReachId) -> Bool {
  every other: ReachId {
    holders(after, other) == holders(before, other) + Int(other == id)
  }
}

spec fn holders(reach_by_arm: [ReachId?], id: ReachId) -> Int {
  claim result >= 0 and (result > 0) == reach_by_arm.has(id)

  reach_by_arm.count(held => held == id)
}

// Whether `part` holds only reaches that `whole` does, each just once, though maybe in other arms.
spec fn is_part_of(part: [ReachId?], whole: [ReachId?]) -> Bool {
  every id: ReachId { holders(part, id) <= Int(whole.has(id)) }
}

// Whether the arm holds a reach that fits only the arms that were asked.
spec fn Search.is_stuck(self, reach_by_arm: [ReachId?], asked: [Size], arm: Size) -> Bool {
  arm < reach_by_arm.size
    and reach_by_arm[arm] is some(held)
    and every other in @arms_for(held) { asked.has(other) }
}

// The stuck arms' reaches use up all of those arms in any matching, which leaves none for another.
proof fn too_few_arms(
  search: Search,
  now: [ReachId?],
  stuck: [Size],
  id: ReachId,
  matching: [ReachId?],
) {
  require stuck.all_distinct(arm => arm), every arm in stuck { search.is_stuck(now, stuck, arm) }
  require every arm in search.arms_for(id) { stuck.has(arm) }
  require search.suits_arms(matching), is_part_of(now, matching), matching.has(id)
  claim now.has(id)

  prove every arm in stuck {
    now[arm] is some(held) and holders(now, held) == 1 and matching.has(held)
  }

  // They hold different reaches, which need as many different arms.
  prove every arm in stuck {
    every other in stuck { arm == other or now[arm] != now[other] }
  }

  pigeonhole(stuck, arm => holder(matching, now[arm]), stuck)
  prove stuck.has(holder(matching, id))
}

spec fn holder(matching: [ReachId?], held: ReachId?) -> Int { matching.find(held) else -1 }

// Any one solution, with the reach that stands for each of its arms that has work to do.
spec data Goal { solution: Layout, reach_by_arm: List<ReachId?> }

spec fn Search.is_goal(self, goal: Goal) -> Bool {
  @suits_arms(goal.reach_by_arm)
    and goal.solution.den.entrance == @entrance
    and waters_all(goal.solution, @watered)
    and every arm, held in goal.reach_by_arm {
      if held is some(id) {
        id < @reaches.size
          and arm < goal.solution.routes.size
          and @reaches[id].lies_on(goal.solution.routes[arm])
      }
    }
}

spec fn waters_all(layout: Layout, clusters: Area) -> Bool {
  every egg: Square {
    if clusters.has(egg) { eggs.is_watered(layout, egg) }
  }
}

spec fn Reach.lies_on(self, route: [Square]) -> Bool {
  every square: Square {
    if @area.has(square) { route.has(square) }
  }
}

spec fn Reach.lies_in(self, open: Area) -> Bool {
  every square: Square {
    if @area.has(square) { open.has(square) }
  }
}

// Whether the plan is a part of the goal, and the rest of the goal is still among the choices.
spec fn Search.leads_to(self, goal: Goal, plan: Plan, choices: [ReachId]) -> Bool {
  @is_goal(goal)
    and is_part_of(plan.reach_by_arm, goal.reach_by_arm)
    and plan.open.has_water_of(goal.solution)
    and every egg: Square {
      if plan.neglected.has(egg) {
        any id in choices { @is_left_to_tend(id, egg, goal, plan) }
      }
    }
}

spec fn Search.is_left_to_tend(self, id: ReachId, egg: Square, goal: Goal, plan: Plan) -> Bool {
  id < @reaches.size
    and goal.reach_by_arm.has(id)
    and not plan.reach_by_arm.has(id)
    and @reaches[id].tends.has(egg)
    and @reaches[id].lies_in(plan.open)
}

// Whether the goal shows that the arms can hold all of the plan's reaches, and this one too.
spec fn Search.has_arm_to_spare(self, goal: Goal, plan: Plan, id: ReachId) -> Bool {
  @suits_arms(goal.reach_by_arm)
    and is_part_of(plan.reach_by_arm, goal.reach_by_arm)
    and goal.reach_by_arm.has(id)
    and not plan.reach_by_arm.has(id)
}

spec fn Search.adds_reach(self, next: Plan, plan: Plan, id: ReachId) -> Bool {
  id < @reaches.size
    and has_gained(next.reach_by_arm, plan.reach_by_arm, id)
    and (every square: Square {
      next.open.has(square) == (plan.open.has(square) and not @reaches[id].area.has(square))
    })
    and every egg: Square {
      next.neglected.has(egg) == (plan.neglected.has(egg) and not @reaches[id].tends.has(egg))
    }
}

// One of a goal's reaches is never in the way of the others, since a Layout's arms lie apart.
proof fn stays_on_course(
  search: Search,
  goal: Goal,
  plan: Plan,
  choices: [ReachId],
  chosen: ReachId,
  next: Plan,
  remaining: [ReachId],
) {
  require search.leads_to(goal, plan, choices), goal.reach_by_arm.has(chosen)
  require search.adds_reach(next, plan, chosen)
  require every id in choices {
    every egg: Square {
      if next.neglected.has(egg) and search.is_left_to_tend(id, egg, goal, next) {
        remaining.has(id)
      }
    }
  }

  require not plan.reach_by_arm.has(chosen)
  claim search.leads_to(goal, next, remaining)

  prove next.open.has_water_of(goal.solution)
  prove every id in choices {
    every egg: Square {
      if next.neglected.has(egg) and search.is_left_to_tend(id, egg, goal, plan) {
        search.is_left_to_tend(id, egg, goal, next)
      }
    }
  }
}
