// Why what is out of reach can't be part of a win, and why the water is the same in equal layouts.
part of reach

spec fn lists_growths(growths_by_arm: [List<Route>], layout: Layout) -> Bool {
  growths_by_arm.size == layout.routes.size and every arm, routes in growths_by_arm {
    every route: Route { routes.has(route) == is_growth(layout, arm, route) }
  }
}

// The other arms only take up more room later, so this arm could have grown alone.
proof fn could_grow_alone(later: Layout, layout: Layout, arm: Int) {
  require later.builds_on(layout), 0 <= arm < later.routes.size, not later.routes[arm].is_empty()
  claim is_growth(layout, arm, later.routes[arm])
}

proof fn touched_later_is_in_reach(later: Layout, layout: Layout, egg: Square) {
  require later.builds_on(layout), is_touched(later, egg)
  claim any arm in 0..layout.routes.size { can_reach(layout, arm, egg) }

  prove every arm, route in later.routes {
    if any square in route { square.touches(egg) } { is_way_to(egg, layout, arm, route) }
  } by {
    could_grow_alone(later, layout, arm)
  }
}

proof fn has_same_water(one: Layout, other: Layout, layout: Layout, arm: Int, route: [Square]) {
  require is_laid_so(one, layout, arm, route), is_laid_so(other, layout, arm, route)
  claim every egg: Square { is_watered(one, egg) == is_watered(other, egg) }

  prove one.routes == other.routes
  prove identical(one, other)
}

// With every arm curled up, each legal route is a growth.
proof fn curled_arms_reach_alike(opening: Layout, spot: Spot) {
  require opening.spot == spot, every route in opening.routes { route.is_empty() }
  claim every egg: Square {
    is_in_reach(opening.den.value, spot, egg)
      == any arm in 0..opening.routes.size { can_reach(opening, arm, egg) }
  }

  prove every arm, limits in opening.den.arms {
    every route: Route {
      is_growth(opening, arm, route) == is_legal(opening.den.value, spot, limits, route)
    }
  }
}
