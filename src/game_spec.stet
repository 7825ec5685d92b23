// When each command is allowed, and what it does. The claims in game.stet hold the game to this.
part of game

spec fn is_allowed(layout: Layout, command: Command) -> Bool {
  match command {
    :sit(corner) => any spot: Spot { spot.corner == corner and layout.den.has_room(spot) }
    :lay(arm, waypoints) => can_trace(layout, arm, waypoints)
    :grow(arm, waypoints) =>
      layout.routes.get(arm) is some(laid) and can_trace(layout, arm, laid + waypoints)
    :trim(arm, tip) => layout.spot is not none
      and layout.routes.get(arm) is some(laid)
      and if tip is some(square) { laid.has(square) }
    :lift(arm) => arm < layout.den.arms.size
    :swap(first, second) =>
      layout.can_take_over(first, second) and layout.can_take_over(second, first)
    :reach(none) => layout.spot is not none
    :reach(some(arm)) => layout.spot is not none and arm < layout.den.arms.size
    :undo | :look | :spots | :hint | :solution | :new(_, _) | :help | :quit => true
  }
}

// What each command does to the game as it `was`.
spec fn Game.has_obeyed(self, was: Game, command: Command) -> Bool {
  match command {
    :sit(corner) => @is_a_move_on(was)
      and @layout.spot?.corner == corner
      and every route in @layout.routes { route.is_empty() }
    :lay(arm, waypoints) =>
      was.layout.spot is some(spot) and @has_moved_one_arm(was, arm, meant_route(spot, waypoints))
    :grow(arm, waypoints) => was.layout.spot is some(spot)
      and was.layout.routes.get(arm) is some(laid)
      and @has_moved_one_arm(was, arm, meant_route(spot, laid + waypoints))
      and @layout.builds_on(was.layout)
    :trim(arm, tip) => was.layout.routes.get(arm) is some(laid)
      and @layout.routes.get(arm) is some(kept)
      and @has_moved_one_arm(was, arm, kept)
      and is_cut_back(kept, laid, tip)
    :lift(arm) => @has_moved_one_arm(was, arm, [])
    :swap(first, second) => @has_traded_routes(was, first, second)
      and @layout.covers_the_same_as(was.layout)
      and eggs.fare_the_same(@layout, was.layout)
    :undo if was.earlier.is_empty() => identical(self, was)
    :undo => identical(@earlier + [@layout], was.earlier)
      and identical(@puzzle, was.puzzle)
      and identical(@tried_spots, was.tried_spots)
      and not @was_hinted
    :hint => identical(self, Game { ..was, was_hinted: true })
    :new(size, number) => @puzzle.size == (size else was.puzzle.size)
      and @puzzle.number == (number else (was.puzzle.number +% 1))
      and @layout.spot is none
      and @earlier.is_empty()
      and @tried_spots.is_empty()
      and not @was_hinted
    :look | :reach(_) | :spots | :solution | :help | :quit => identical(self, was)
  }
}

spec fn Game.has_moved_one_arm(self, was: Game, arm: Size, route: [Square]) -> Bool {
  @is_a_move_on(was)
    and @layout.spot == was.layout.spot
    and @layout.routes.get(arm) is some(moved)
    and moved == route
    and every other, laid in was.layout.routes { other == arm or @layout.routes.get(other) == laid }
}

spec fn Game.has_traded_routes(self, was: Game, first: Size, second: Size) -> Bool {
  @is_a_move_on(was)
    and @layout.spot == was.layout.spot
    and @layout.routes.get(first) == was.layout.routes.get(second)
    and @layout.routes.get(second) == was.layout.routes.get(first)
    and every other, laid in was.layout.routes {
      other == first or other == second or @layout.routes.get(other) == laid
    }
}

spec fn is_cut_back(kept: [Square], laid: [Square], tip: Square?) -> Bool {
  kept.is_prefix_of(laid)
    and if tip is none { kept.size == max(laid.size - 1, 0) } else { kept.last() == tip }
}

// A move is kept for undo, unless it changed nothing.
spec fn Game.is_a_move_on(self, was: Game) -> Bool {
  if @layout == was.layout { return identical(self, was) }
  identical(@earlier, was.earlier + [was.layout])
    and identical(@puzzle, was.puzzle)
    and not @was_hinted
    and every spot: Spot {
      @tried_spots.has(spot) == (was.tried_spots.has(spot) or @layout.spot == spot)
    }
}
