// Why each growth can be typed, why trying a route on one layout settles its water, and why a
// spot's reach depends on no layout.
part of reach

// Each route that `reach` counts on is a legal `grow`: the one that names all of its new squares.
pub proof fn every_growth_can_be_typed(layout: Layout, arm: Size, route: [Square]) {
  require is_growth(layout, arm, route)

  spec laid = layout.routes[arm]
  spec rest = route[laid.size..]
  claim can_trace(layout, arm, laid + rest)
  claim layout.spot is some(spot) and meant_route(spot, laid + rest) == route

  if layout.spot is some(spot) { names_itself(spot, route) }
}

spec fn lists_growths(growths_by_arm: [List<Route>], layout: Layout) -> Bool {
  growths_by_arm.size == layout.routes.size and every arm, routes in growths_by_arm {
    every route: Route { routes.has(route) == is_growth(layout, arm, route) }
  }
}

proof fn has_same_water(one: Layout, other: Layout, layout: Layout, arm: Int, route: [Square]) {
  require is_laid_so(one, layout, arm, route), is_laid_so(other, layout, arm, route)
  claim every egg: Square { is_watered(one, egg) == is_watered(other, egg) }

  prove one.routes == other.routes
}

// With every arm curled up, each legal route is a growth.
proof fn curled_arms_reach_alike(opening: Layout, spot: Spot) {
  require opening.spot == spot, every route in opening.routes { route.is_empty() }
  claim every egg: Square {
    is_in_reach(opening.den.value, spot, egg)
      == any arm in 0..opening.routes.size { can_reach(opening, arm, egg) }
  }

  prove every arm, limits in opening.den.arms {
    every route: Route {
      is_growth(opening, arm, route) == is_legal(opening.den.value, spot, limits, route)
    }
  }
}
