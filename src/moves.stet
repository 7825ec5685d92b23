// The layout that each of the player's moves leads to.
//
// A move with several faults is refused for the first. The order differs by move, and has to stay:
//   arm    she is seated, the squares are in line and leave her body, the den has the arm, the route
//   grow   she is seated, the den has the arm, and then as for arm
//   trim   she is seated, the den has the arm, the arm lies on the square
//   swap   she is seated, the den has both arms, their limits
//   lift   the den has the arm
import ./eggs
import ./grid { Spot, Square }
import ./layout { Layout, Refusal }
import ./routes { can_stop_short }
import ./waypoints { keeps_its_start, route_through }

pub fn seated(take layout: Layout, corner: Square) -> Layout {
  layout.sit(Spot.at(corner) else fail Refusal.no_room)
  layout
}

pub fn traced(take layout: Layout, arm: Size, waypoints: [Square]) -> Layout {
  route = route_through(layout.seat(), waypoints)
  if route.is_empty() { fail Refusal.under_mother(waypoints[0]) }
  layout.lay(arm, route)  // Only here does `arm` refuse an arm that the den lacks.
  layout
}

pub fn grown(take layout: Layout, arm: Size, waypoints: [Square]) -> Layout {
  layout.check_can_use(arm)
  whole = layout.routes[arm] + waypoints
  proof if layout.spot is some(spot) { keeps_its_start(spot, layout.routes[arm], waypoints) }
  traced(layout, arm, whole)
}

pub fn trimmed(take layout: Layout, arm: Size, tip: Square?) -> Layout {
  layout.check_can_use(arm)
  laid = layout.routes[arm]
  size = match tip {
    some(square) => (laid.find(square) else fail Refusal.not_on_arm(square, arm)) + 1
    none => max(laid.size - 1, 0)
  }

  proof if size > 0 { can_cut_back(layout, arm, size) }
  if size == 0 { layout.lift(arm) } else { layout.lay(arm, laid[..size]) }
  layout
}

pub fn lifted(take layout: Layout, arm: Size) -> Layout {
  layout.lift(arm)
  layout
}

pub fn swapped(take layout: Layout, first: Size, second: Size) -> Layout {
  layout.swap(first, second)
  proof eggs.any_arm_will_do(layout, old layout)
  layout
}

pub proof fn can_cut_back(layout: Layout, arm: Int, size: Int) {
  require 0 <= arm < layout.routes.size, 1 <= size <= layout.routes[arm].size
  claim layout.can_lay(arm, layout.routes[arm][..size])

  if layout.spot is some(spot) {
    can_stop_short(layout.den.arms[arm], spot, layout.routes[arm][..size], layout.routes[arm])
  }
}
