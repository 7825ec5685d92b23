// What each arm can get to by growing alone, with nothing taken back and the others where they lie.
import ./area { Area }
import ./den { Den }
import ./eggs { is_touched, is_watered }
import ./grid { Spot, Square }
import ./layout { Layout, Route, is_legal }
import ./routes { all_routes }
import ./water
import ./waypoints { can_trace, meant_route, names_itself }

part proofs/reach

// Whether the arm could be grown to lie along the route. The route includes what is laid already.
pub spec fn is_growth(layout: Layout, arm: Int, route: [Square]) -> Bool {
  layout.can_lay(arm, route) and layout.routes[arm].is_prefix_of(route)
}

pub spec fn is_way_to(egg: Square, layout: Layout, arm: Int, route: [Square]) -> Bool {
  is_growth(layout, arm, route) and any square in route { square.touches(egg) }
}

pub spec fn can_reach(layout: Layout, arm: Int, egg: Square) -> Bool {
  any route: Route { is_way_to(egg, layout, arm, route) }
}

// Whether some cluster that has fresh water now would have none, with the arm along the route.
pub spec fn would_smother(layout: Layout, arm: Int, route: [Square]) -> Bool {
  any later: Layout {
    is_laid_so(later, layout, arm, route)
      and any egg in layout.den.eggs { is_watered(layout, egg) and not is_watered(later, egg) }
  }
}

spec fn is_laid_so(later: Layout, layout: Layout, arm: Int, route: [Square]) -> Bool {
  identical(later.den, layout.den)
    and later.spot == layout.spot
    and every other, now in later.routes {
      if other == arm { now == route } else { layout.routes.get(other) == now }
    }
}

// A neglected cluster, and the arms that can reach it.
pub data Prospect { egg: Square, options: List<ArmOption> }

pub data ArmOption { arm: Size, must_smother: Bool }

// Whether these are just the arms that can reach the cluster, in rising order and rightly marked.
pub spec fn are_options_for(options: [ArmOption], layout: Layout, egg: Square) -> Bool {
  (every arm in 0..layout.routes.size {
    can_reach(layout, arm, egg) == any option in options { option.arm == arm }
  })
    and (every index in 1..options.size { options[index - 1].arm < options[index].arm })
    and every option in options { option.is_right(layout, egg) }
}

spec fn ArmOption.is_right(self, layout: Layout, egg: Square) -> Bool {
  @arm < layout.routes.size
    and @must_smother == every route: Route {
      if is_way_to(egg, layout, @arm, route) { would_smother(layout, @arm, route) }
    }
}

pub fn prospects(layout: Layout) -> List<Prospect> {
  claim result.map(prospect => prospect.egg)
    == layout.den.eggs.filter(egg => not is_touched(layout, egg))
  claim every prospect in result { are_options_for(prospect.options, layout, prospect.egg) }

  // A cluster with no arm listed means that there is no win without taking something back.
  claim if any prospect in result { prospect.options.is_empty() } {
    every later: Layout { not (later.builds_on(layout) and eggs.is_won(later)) }
  }

  growths_by_arm = List.filled_by(layout.routes.size, arm => growths(layout, arm))

  // The other arms only take up more room later, so the one that touches it could have grown alone.
  prove every later: Layout {
    every egg: Square {
      if later.builds_on(layout) and is_touched(later, egg) {
        any arm in 0..layout.routes.size { can_reach(layout, arm, egg) }
      }
    }
  }

  eggs.neglected(layout)
    .map(egg => Prospect { egg, options: options_for(layout, growths_by_arm, egg) })
}

fn options_for(layout: Layout, growths_by_arm: [List<Route>], egg: Square) -> List<ArmOption> {
  proved require lists_growths(growths_by_arm, layout)
  claim are_options_for(result, layout, egg)

  var options = List<ArmOption>()
  for arm, routes in growths_by_arm {
    invariant every option in options { option.arm < arm and option.is_right(layout, egg) }
    invariant every earlier in 0..arm {
      can_reach(layout, earlier, egg) == any option in options { option.arm == earlier }
    }

    ways = routes.filter(route => route.any(square => square.touches(egg)))
    prove every route: Route { ways.has(route) == is_way_to(egg, layout, arm, route) }
    if not ways.is_empty() {
      options.push(ArmOption { arm, must_smother: ways.all(way => smothers(layout, arm, way)) })
    }
  }

  options
}

fn smothers(layout: Layout, arm: Size, route: [Square]) -> Bool {
  proved require layout.can_lay(arm, route)
  claim result == would_smother(layout, arm, route)

  var later = copy layout
  later.lay(arm, route) catch _ { panic("a growth broke a rule") }
  prove every other: Layout {
    if is_laid_so(other, layout, arm, route) {
      every egg: Square { is_watered(other, egg) == is_watered(later, egg) }
    }
  } by {
    has_same_water(other, later, layout, arm, route)
  }

  before = eggs.survey(layout)
  for index, cluster in eggs.survey(later) {
    if before[index].has_water and not cluster.has_water { return true }
  }

  false
}

// The squares that some legal grow of the arm would newly cover.
pub fn squares_for(layout: Layout, arm: Size) -> List<Square> {
  require arm < layout.routes.size
  claim every square: Square {
    result.has(square)
      == (not layout.has_arm_on(square)
        and any route: Route { is_growth(layout, arm, route) and route.has(square) })
  }

  covered = range_of(layout, arm)
  layout.den.squares().filter(square => covered.has(square) and not layout.routes[arm].has(square))
}

// Whether some arm could be laid from the spot to each cluster, if it were the only one.
pub spec fn has_all_in_reach(den: Den, spot: Spot) -> Bool {
  every egg in den.eggs { is_in_reach(den, spot, egg) }
}

spec fn is_in_reach(den: Den, spot: Spot, egg: Square) -> Bool {
  any arm in den.arms {
    any route: Route {
      is_legal(den, spot, arm, route) and any square in route { square.touches(egg) }
    }
  }
}

// The spots with every cluster in reach, wherever she and her arms are now.
pub fn spots(layout: Layout) -> List<Spot> {
  claim every spot: Spot {
    result.has(spot) == (layout.den.has_room(spot) and has_all_in_reach(layout.den.value, spot))
  }

  claim result.map(spot => (spot.corner.column, spot.corner.row)).is_sorted()

  // No spot that can win is left out.
  claim every win: Layout {
    if identical(win.den, layout.den) and eggs.is_won(win) and win.spot is some(spot) {
      result.has(spot)
    }
  }

  layout.den.spots()
    .filter(spot => reaches_all_from(layout, spot))
    .sorted_by(spot => (spot.corner.column, spot.corner.row))
}

fn reaches_all_from(layout: Layout, spot: Spot) -> Bool {
  claim result == (layout.den.has_room(spot) and has_all_in_reach(layout.den.value, spot))

  var opening = copy layout
  opening.sit(spot) catch _ { return false }
  var covered = Area.new()
  for arm in 0..opening.routes.size {
    invariant every square: Square {
      covered.has(square) == any earlier in 0..arm {
        any route: Route { is_growth(opening, earlier, route) and route.has(square) }
      }
    }

    covered = covered.union(range_of(opening, arm))
  }

  prove every egg: Square {
    covered.neighbors().has(egg)
      == any arm in 0..opening.routes.size { can_reach(opening, arm, egg) }
  }

  proof curled_arms_reach_alike(opening, spot)
  covered.neighbors().has_all(Area.of(opening.den.eggs))
}

// Each square that the arm lies on, or could grow onto.
fn range_of(layout: Layout, arm: Size) -> Area {
  require arm < layout.routes.size
  claim every square: Square {
    result.has(square) == any route: Route { is_growth(layout, arm, route) and route.has(square) }
  }

  Area.of(growths(layout, arm).flat_map(route => route))
}

fn growths(layout: Layout, arm: Size) -> List<Route> {
  require arm < layout.routes.size
  claim every route: Route { result.has(route) == is_growth(layout, arm, route) }

  spot = layout.spot else return []
  laid = layout.routes[arm]
  room = layout.den.squares().filter(square => water.is_open(layout, square) or laid.has(square))
  var routes = all_routes(spot, Area.of(room), [layout.den.arms[arm]])
  routes.retain(route => route.starts_with(laid) and layout.allows(arm, route))
  routes
}
