part of solver

spec fn keeps_off(later: Layout, start: Layout, avoided: Area) -> Bool {
  every square: Square {
    if avoided.has(square) { start.has_arm_on(square) or not later.has_arm_on(square) }
  }
}

spec fn Reach.is_allowed(self, start: Layout, avoided: Area) -> Bool {
  (every arm in @arms { start.routes.get(arm) is some(laid) and laid.is_empty() })
    and every square in @route { not avoided.has(square) }
}

// Whether each arm that has a reach is one that the reach fits.
spec fn Search.suits_arms(self, reach_by_arm: [ReachId?]) -> Bool {
  every arm, held in reach_by_arm {
    if held is some(id) { @arms_for(id).has(arm) }
  }
}

spec fn Search.arms_for(self, id: ReachId) -> [Size] {
  if id < @reaches.size { @reaches[id].arms } else { [] }
}
