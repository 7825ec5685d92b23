// What each arm can get to by growing alone, with nothing taken back and the others where they lie.
import ./area { Area }
import ./grid { Square }
import ./layout { Layout, Route }
import ./routes { all_routes }
import ./water

// Whether the arm could be grown to lie along the route. The route includes what is laid already.
pub spec fn is_growth(layout: Layout, arm: Int, route: [Square]) -> Bool {
  layout.can_lay(arm, route) and layout.routes[arm].is_prefix_of(route)
}

// The squares that some legal grow of the arm would newly cover.
pub fn squares_for(layout: Layout, arm: Size) -> List<Square> {
  require arm < layout.routes.size
  claim every square: Square {
    result.has(square)
      == (not layout.has_arm_on(square)
        and any route: Route { is_growth(layout, arm, route) and route.has(square) })
  }

  covered = Area.of(growths(layout, arm).flat_map(route => route))
  layout.den.squares().filter(square => covered.has(square) and not layout.routes[arm].has(square))
}

fn growths(layout: Layout, arm: Size) -> List<Route> {
  require arm < layout.routes.size
  claim every route: Route { result.has(route) == is_growth(layout, arm, route) }

  spot = layout.spot else return []
  laid = layout.routes[arm]
  room = layout.den.squares().filter(square => water.is_open(layout, square) or laid.has(square))
  var routes = all_routes(spot, Area.of(room), [layout.den.arms[arm]])
  routes.retain(route => route.starts_with(laid) and layout.allows(arm, route))
  routes
}
