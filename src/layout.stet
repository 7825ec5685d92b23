// Where the mother and her arms lie. No Layout can break the rules for arms.
import ./den { Arm, Den }
import ./grid { Spot, Square }

// An arm's squares, from the one at her side to its tip. It's empty while the arm is curled up.
pub type Route = List<Square>

pub type Layout {
  pub readonly den: Frozen<Den>,  // Shared, since undo keeps a Layout for every move.
  pub readonly spot: Spot?,
  pub readonly routes: List<Route>,
}
  claim @routes.size == @den.arms.size
  // Each arm that is laid starts at her one spot, and keeps to the water and to its own limits.
  claim every arm, route in @routes {
    route.is_empty() or (@spot is some(spot) and is_legal(@den.value, spot, @den.arms[arm], route))
  }
  // No two arms share a square. As arms only step across sides, that also rules out crossing.
  claim every arm, route in @routes { is_clear(@routes, arm, route) }
  claim if @spot is some(spot) { @den.has_room(spot) }
  // No cluster is ever crushed, by her body or by an arm.
  claim every egg in @den.eggs {
    not (@spot is some(spot) and spot.covers(egg)) and every route in @routes { not route.has(egg) }
  }

pub spec fn is_legal(den: Den, spot: Spot, arm: Arm, route: [Square]) -> Bool {
  1 <= route.size <= arm.length
    and bends_in(spot, route) <= arm.bends
    and every index, square in route {
      square_before(spot, route, index).touches(square)
        and den.is_water(square)
        and not spot.covers(square)
        and not route[..index].has(square)
    }
}

// An arm's first square follows a square of her body.
pub spec fn square_before(spot: Spot, route: [Square], index: Int) -> Square {
  require 0 <= index < route.size

  if index == 0 { spot.nearest(route[0]) } else { route[index - 1] }
}

pub spec fn bends_in(spot: Spot, route: [Square]) -> Int {
  range_list(1, route.size).count(index => turns_before(spot, route, index))
}

pub spec fn turns_before(spot: Spot, route: [Square], index: Int) -> Bool {
  1 <= index < route.size and heading(spot, route, index) != heading(spot, route, index - 1)
}

spec fn heading(spot: Spot, route: [Square], index: Int) -> (Int, Int) {
  require 0 <= index < route.size

  from = square_before(spot, route, index)
  (route[index].column - from.column, route[index].row - from.row)
}

// Whether the route avoids every arm but this one.
pub spec fn is_clear(routes: [Route], arm: Int, route: [Square]) -> Bool {
  every other, laid in routes {
    other == arm or every square in route { not laid.has(square) }
  }
}

pub type Refusal =
  | no_room
  | not_seated
  | no_such_arm
  | gap(Square)
  | not_water(Square)
  | under_mother(Square)
  | crosses_itself(Square)
  | taken(square: Square, arm: Size)
  | not_on_arm(square: Square, arm: Size)
  | over_limit(Excess)
  | misfit(Misfit)

// How a route exceeds one of an arm's limits.
pub type Excess = too_long(needed: Int, limit: Int) | too_bent(needed: Int, limit: Int)

// In a swap, the route that `holder` lies on exceeds one of the limits of `taker`.
pub data Misfit { holder: Size, taker: Size, excess: Excess }

pub fn Layout.new(take den: Den) -> Layout {
  claim identical(result.den.value, old den) and result.spot is none

  routes = List.filled(den.arms.size, List<Square>())
  Layout { den: Frozen.of(den), spot: none, routes }
}

// Her spot, for whatever is refused until she is seated.
pub fn Layout.seat(self) -> Spot { @spot else fail Refusal.not_seated }

fn Layout.check_has_arm(self, arm: Size) {
  if arm >= @routes.size { fail Refusal.no_such_arm }
}

// That she isn't seated is refused before an arm that the den lacks.
pub fn Layout.check_can_use(self, arm: Size) {
  _ = @seat()
  @check_has_arm(arm)
}

// Moves her to the spot, with every arm curled up.
pub fn Layout.sit(edit self, spot: Spot) {
  claim succeeds == @den.has_room(spot)
  claim if succeeds {
    @spot == spot and every route in @routes { route.is_empty() }
  }

  claim if fails { identical(self, old self) }
  claim identical(@den, old @den)

  if not @den.has_room(spot) { fail Refusal.no_room }
  @routes = List.filled(@den.arms.size, List<Square>())
  @spot = spot
}

// Lays the arm along the route, in place of wherever it lay.
pub fn Layout.lay(edit self, arm: Size, route: [Square]) {
  require not route.is_empty()
  claim succeeds == (old self).can_lay(arm, route)
  claim if succeeds { @routes[arm] == route }
  claim every other, laid in old @routes { other == arm or @routes[other] == laid }
  claim if fails { identical(self, old self) }
  claim identical(@den, old @den) and @spot == old @spot

  @check_lay(arm, route)
  @routes[arm] = copy route
}

pub spec fn Layout.can_lay(self, arm: Int, route: [Square]) -> Bool {
  @spot is some(spot)
    and 0 <= arm < @den.arms.size
    and is_legal(@den.value, spot, @den.arms[arm], route)
    and is_clear(@routes, arm, route)
}

// Whether `lay` would accept the route.
pub fn Layout.allows(self, arm: Size, route: [Square]) -> Bool {
  claim result == @can_lay(arm, route)

  if route.is_empty() { return false }
  @check_lay(arm, route) catch _ { return false }
  true
}

fn Layout.check_lay(self, arm: Size, route: [Square]) {
  require not route.is_empty()
  claim succeeds == @can_lay(arm, route)

  @check_can_use(arm)
  check_route(@den.value, @seat(), @den.arms[arm], route)
  check_clear(@routes, arm, route)
}

// Curls the arm up.
pub fn Layout.lift(edit self, arm: Size) {
  claim succeeds == (arm < @den.arms.size)
  claim if succeeds { @routes[arm].is_empty() }
  claim every other, laid in old @routes { other == arm or @routes[other] == laid }
  claim identical(@den, old @den) and @spot == old @spot

  @check_has_arm(arm)
  @routes[arm] = []
}

// Makes the two arms trade routes, if each route is within its new arm's limits.
pub fn Layout.swap(edit self, first: Size, second: Size) {
  claim succeeds
    == ((old self).can_take_over(first, second) and (old self).can_take_over(second, first))
  claim if succeeds {
    @routes[first] == old @routes[second] and @routes[second] == old @routes[first]
  }

  claim every other, laid in old @routes {
    other == first or other == second or @routes[other] == laid
  }

  claim if fails { identical(self, old self) }
  claim if fails Refusal(reason) { reason.is_true_of_swap(self, first, second) }
  claim @covers_the_same_as(old self)

  (lower, higher) = (min(first, second), max(first, second))
  @check_can_use(higher)

  // The lower arm is checked first, so that either order gets the same refusal.
  @check_fit(holder: higher, taker: lower)
  @check_fit(holder: lower, taker: higher)
  @routes.swap(lower, higher)
}

// The route is laid already, so its new arm's limits are the only rules that it could break.
fn Layout.check_fit(self, holder: Size, taker: Size) {
  if find_excess(@seat(), @den.arms[taker], @routes[holder]) is some(excess) {
    fail Refusal.misfit(Misfit { holder, taker, excess })
  }
}

// Whether the arm could lie just as the other does now, within its own limits.
pub spec fn Layout.can_take_over(self, arm: Size, other: Size) -> Bool {
  @spot is some(spot)
    and @den.arms.get(arm) is some(limits)
    and @routes.get(other) is some(route)
    and (route.is_empty() or is_legal(@den.value, spot, limits, route))
}

// What each refusal of a swap tells the player.
pub spec fn Refusal.is_true_of_swap(self, layout: Layout, first: Size, second: Size) -> Bool {
  match self {
    :not_seated => layout.spot is none
    :no_such_arm => max(first, second) >= layout.den.arms.size
    :misfit(misfit) => misfit.names_arms_of_swap(layout, first, second)
      and layout.spot is some(spot)
      and layout.routes.get(misfit.holder) is some(route)
      and layout.den.arms.get(misfit.taker) is some(arm)
      and misfit.excess.is_true_of(spot, arm, route)
    else => false
  }
}

// Bends are only blamed if the length fits.
spec fn Excess.is_true_of(self, spot: Spot, arm: Arm, route: [Square]) -> Bool {
  match self {
    :too_long(needed, limit) => needed == route.size and limit == arm.length and needed > limit
    :too_bent(needed, limit) => needed == bends_in(spot, route)
      and limit == arm.bends
      and needed > limit
      and route.size <= arm.length
  }
}

// Whichever is given first, the higher arm is only the taker if the lower one could take its route.
spec fn Misfit.names_arms_of_swap(self, layout: Layout, first: Size, second: Size) -> Bool {
  ((@holder, @taker) == (first, second) or (@holder, @taker) == (second, first))
    and (@taker < @holder or layout.can_take_over(@holder, @taker))
}

// A new start from each spot where she fits.
pub fn Layout.openings(self) -> List<Layout> {
  claim every opening in result {
    identical(opening.den, @den) and every route in opening.routes { route.is_empty() }
  }

  claim every spot: Spot {
    @den.has_room(spot) == any opening in result { opening.spot == spot }
  }

  @den.spots().map(spot => {
    var seated = copy self
    seated.sit(spot) catch _ { panic("she fits in each of the den's spots") }
    seated
  })
}

pub spec fn Layout.is_curled(self, arm: Int) -> Bool {
  0 <= arm < @routes.size and @routes[arm].is_empty()
}

pub fn Layout.curled_arms(self) -> List<Size> {
  claim every arm: Size { result.has(arm) == @is_curled(arm) }

  List.filled_by(@routes.size, arm => Size(arm)).filter(arm => @routes[arm].is_empty())
}

pub fn Layout.arm_at(self, square: Square) -> Size? {
  @routes.find_where(route => route.has(square))
}

pub spec fn Layout.has_arm_on(self, square: Square) -> Bool {
  any route in @routes { route.has(square) }
}

// Whether she and her arms lie on the same squares of the same den, whichever arm is where.
pub spec fn Layout.covers_the_same_as(self, other: Layout) -> Bool {
  identical(@den, other.den)
    and @spot == other.spot
    and every square: Square { @has_arm_on(square) == other.has_arm_on(square) }
}

pub spec fn Layout.has_arm_through(self, passage: [Square]) -> Bool {
  any route in @routes { runs_through(route, passage) }
}

// Whether the route lies on all of the passage. An empty list is no passage.
pub spec fn runs_through(route: [Square], passage: [Square]) -> Bool {
  not passage.is_empty() and every square in passage { route.has(square) }
}

// Whether it comes from `start` with nothing taken back, by laying arms or making them longer.
pub spec fn Layout.builds_on(self, start: Layout) -> Bool {
  identical(@den, start.den)
    and start.spot is not none
    and @spot == start.spot
    and every arm, route in start.routes {
      @routes.get(arm) is some(now) and route.is_prefix_of(now)
    }
}

pub fn Layout.is_under_mother(self, square: Square) -> Bool {
  @spot is some(spot) and spot.covers(square)
}

fn check_route(den: Den, spot: Spot, arm: Arm, route: [Square]) {
  require not route.is_empty()
  claim succeeds == is_legal(den, spot, arm, route)

  for index, square in route {
    if not previous_square(spot, route, index).touches(square) { fail Refusal.gap(square) }
    if not den.is_water(square) { fail Refusal.not_water(square) }
    if spot.covers(square) { fail Refusal.under_mother(square) }
    if route[..index].has(square) { fail Refusal.crosses_itself(square) }
  }

  if find_excess(spot, arm, route) is some(excess) { fail Refusal.over_limit(excess) }
}

pub fn find_excess(spot: Spot, arm: Arm, route: [Square]) -> Excess? {
  if route.size > arm.length { return :too_long(route.size, arm.length) }
  bends = count_bends(spot, route)
  if bends > arm.bends { return :too_bent(bends, arm.bends) }
  none
}

fn check_clear(routes: [Route], arm: Size, route: [Square]) {
  claim succeeds == is_clear(routes, arm, route)

  for other, laid in routes {
    if other != arm and route.first_where(square => laid.has(square)) is some(common) {
      fail Refusal.taken(common, other)
    }
  }
}

// Where the arm comes from as it enters `route[index]`.
pub fn previous_square(spot: Spot, route: [Square], index: Size) -> Square {
  require index < route.size

  if index == 0 { spot.nearest(route[0]) } else { route[index - 1] }
}

pub fn count_bends(spot: Spot, route: [Square]) -> Size {
  claim if every index, square in route { square_before(spot, route, index).touches(square) } {
    result == bends_in(spot, route)
  }

  var bends = 0
  for index in 1..route.size {
    from = previous_square(spot, route, index - 1)
    if from == route[index] or not from.is_in_line_with(route[index]) { bends += 1 }
  }

  bends
}
