part of solver

spec fn keeps_off(later: Layout, start: Layout, avoided: Area) -> Bool {
  every square: Square {
    if avoided.has(square) { start.has_arm_on(square) or not later.has_arm_on(square) }
  }
}

spec fn Reach.is_allowed(self, start: Layout, avoided: Area) -> Bool {
  (every arm in @arms { start.routes.get(arm) is some(laid) and laid.is_empty() })
    and every square in @route { not avoided.has(square) }
}

// Whether each arm that has a reach is one that the reach fits.
spec fn Search.suits_arms(self, reach_by_arm: [ReachId?]) -> Bool {
  every arm, held in reach_by_arm {
    if held is some(id) { @arms_for(id).has(arm) }
  }
}

spec fn Search.arms_for(self, id: ReachId) -> [Size] {
  if id < @reaches.size { @reaches[id].arms } else { [] }
}

spec fn has_gained(after: [ReachId?], before: [ReachId?], id: ReachId) -> Bool {
  every other: ReachId {
    holders(after, other) == holders(before, other) + Int(other == id)
  }
}

spec fn holders(reach_by_arm: [ReachId?], id: ReachId) -> Int {
  claim result >= 0 and (result > 0) == reach_by_arm.has(id)

  reach_by_arm.count(held => held == id)
}

// Whether `part` holds only reaches that `whole` does, each just once, though maybe in other arms.
spec fn is_part_of(part: [ReachId?], whole: [ReachId?]) -> Bool {
  every id: ReachId { holders(part, id) <= Int(whole.has(id)) }
}

// Whether the arm holds a reach that fits only the arms that were asked.
spec fn Search.is_stuck(self, reach_by_arm: [ReachId?], asked: [Size], arm: Size) -> Bool {
  arm < reach_by_arm.size
    and reach_by_arm[arm] is some(held)
    and every other in @arms_for(held) { asked.has(other) }
}

// The stuck arms' reaches use up all of those arms in any matching, which leaves none for another.
proof fn too_few_arms(
  search: Search,
  now: [ReachId?],
  stuck: [Size],
  id: ReachId,
  matching: [ReachId?],
) {
  require stuck.all_distinct(arm => arm), every arm in stuck { search.is_stuck(now, stuck, arm) }
  require every arm in search.arms_for(id) { stuck.has(arm) }
  require search.suits_arms(matching), is_part_of(now, matching), matching.has(id)
  claim now.has(id)

  prove every arm in stuck {
    now[arm] is some(held) and holders(now, held) == 1 and matching.has(held)
  }

  prove every arm in stuck {
    every other in stuck { arm == other or now[arm] != now[other] }
  }

  pigeonhole(stuck, arm => holder(matching, now[arm]), stuck)
  prove stuck.has(holder(matching, id))
}

spec fn holder(matching: [ReachId?], held: ReachId?) -> Int { matching.find(held) else -1 }
