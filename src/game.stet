// A game in progress, which answers each line that the player types.
import ./commands { Command, Mistake }
import ./eggs
import ./grid { Spot, Square }
import ./hints
import ./layout { Layout, Refusal }
import ./moves
import ./puzzle { Puzzle }
import ./reach
import ./view
import ./waypoints { NotInLine, can_trace, meant_route }
import ./wording

pub type Game {
  puzzle: Puzzle,
  layout: Layout,
  earlier: List<Layout> = [],
  was_hinted: Bool = false,        // Whether a hint has been given since the last move.
  tried_spots: Set<Spot> = Set(),  // Where she has sat in this den. Undo leaves it alone.
}
  // The den in play is always the one that the puzzle has a solution for.
  claim identical(@layout.den, @puzzle.solution.den)
  claim every layout in @earlier { identical(layout.den, @puzzle.solution.den) }
  claim if @layout.spot is some(spot) { @tried_spots.has(spot) }
  claim every layout in @earlier {
    if layout.spot is some(spot) { @tried_spots.has(spot) }
  }

pub type Reply = say(Text) | silence | quit

pub fn Game.new(take puzzle: Puzzle) -> Game {
  layout = Layout.new(puzzle.solution.den.value)
  Game { puzzle, layout }
}

pub fn Game.opening(self) -> Text { "{@look()}\n{wording.first_steps}" }

pub fn Game.respond(edit self, line: Str) -> Reply {
  // Each command that the rules allow is carried out, and no other line changes anything.
  claim if commands.parse(line) returns some(command) and is_allowed(old @layout, command) {
    @has_obeyed(old self, command)
  } else {
    identical(self, old self)
  }

  @obey(commands.parse(line) else return :silence) catch problem {
    :say(match problem {
      Mistake(mistake) => mistake.message
      Refusal(reason) => wording.refusal(@layout.den.value, reason)
      NotInLine(gap) =>
        "{gap.to} isn't straight on from {gap.from}. Name each square where the arm bends."
    })
  }
}

spec fn is_allowed(layout: Layout, command: Command) -> Bool {
  match command {
    :sit(corner) => any spot: Spot { spot.corner == corner and layout.den.has_room(spot) }
    :lay(arm, waypoints) => can_trace(layout, arm, waypoints)
    :grow(arm, waypoints) =>
      layout.routes.get(arm) is some(laid) and can_trace(layout, arm, laid + waypoints)
    :trim(arm, tip) => layout.spot is not none
      and layout.routes.get(arm) is some(laid)
      and if tip is some(square) { laid.has(square) }
    :lift(arm) => arm < layout.den.arms.size
    :swap(first, second) =>
      layout.can_take_over(first, second) and layout.can_take_over(second, first)
    :reach(none) => layout.spot is not none
    :reach(some(arm)) => layout.spot is not none and arm < layout.den.arms.size
    :undo | :look | :spots | :hint | :solution | :new(_, _) | :help | :quit => true
  }
}

// What each command does to the game as it `was`.
spec fn Game.has_obeyed(self, was: Game, command: Command) -> Bool {
  match command {
    :sit(corner) => @is_a_move_on(was)
      and @layout.spot?.corner == corner
      and every route in @layout.routes { route.is_empty() }
    :lay(arm, waypoints) =>
      was.layout.spot is some(spot) and @has_moved_one_arm(was, arm, meant_route(spot, waypoints))
    :grow(arm, waypoints) => was.layout.spot is some(spot)
      and was.layout.routes.get(arm) is some(laid)
      and @has_moved_one_arm(was, arm, meant_route(spot, laid + waypoints))
      and @layout.builds_on(was.layout)
    :trim(arm, tip) => was.layout.routes.get(arm) is some(laid)
      and @layout.routes.get(arm) is some(kept)
      and @has_moved_one_arm(was, arm, kept)
      and is_cut_back(kept, laid, tip)
    :lift(arm) => @has_moved_one_arm(was, arm, [])
    :swap(first, second) => @has_traded_routes(was, first, second)
      and @layout.covers_the_same_as(was.layout)
      and eggs.fare_the_same(@layout, was.layout)
    :undo if was.earlier.is_empty() => identical(self, was)
    :undo => identical(@earlier + [@layout], was.earlier)
      and identical(@puzzle, was.puzzle)
      and identical(@tried_spots, was.tried_spots)
      and not @was_hinted
    :hint => identical(self, Game { ..was, was_hinted: true })
    :new(size, number) => @puzzle.size == (size else was.puzzle.size)
      and @puzzle.number == (number else (was.puzzle.number +% 1))
      and @layout.spot is none
      and @earlier.is_empty()
      and @tried_spots.is_empty()
      and not @was_hinted
    :look | :reach(_) | :spots | :solution | :help | :quit => identical(self, was)
  }
}

spec fn Game.has_moved_one_arm(self, was: Game, arm: Size, route: [Square]) -> Bool {
  @is_a_move_on(was)
    and @layout.spot == was.layout.spot
    and @layout.routes.get(arm) is some(moved)
    and moved == route
    and every other, laid in was.layout.routes { other == arm or @layout.routes.get(other) == laid }
}

spec fn Game.has_traded_routes(self, was: Game, first: Size, second: Size) -> Bool {
  @is_a_move_on(was)
    and @layout.spot == was.layout.spot
    and @layout.routes.get(first) == was.layout.routes.get(second)
    and @layout.routes.get(second) == was.layout.routes.get(first)
    and every other, laid in was.layout.routes {
      other == first or other == second or @layout.routes.get(other) == laid
    }
}

spec fn is_cut_back(kept: [Square], laid: [Square], tip: Square?) -> Bool {
  kept.is_prefix_of(laid)
    and if tip is none { kept.size == max(laid.size - 1, 0) } else { kept.last() == tip }
}

// A move is kept for undo, unless it changed nothing.
spec fn Game.is_a_move_on(self, was: Game) -> Bool {
  if @layout == was.layout { return identical(self, was) }
  identical(@earlier, was.earlier + [was.layout])
    and identical(@puzzle, was.puzzle)
    and not @was_hinted
    and every spot: Spot {
      @tried_spots.has(spot) == (was.tried_spots.has(spot) or @layout.spot == spot)
    }
}

fn Game.obey(edit self, command: Command) -> Reply {
  claim succeeds == is_allowed(old @layout, command)
  claim if succeeds { @has_obeyed(old self, command) }
  claim if fails { identical(self, old self) }
  claim if command is :swap(first, second) and fails {
    fails Refusal(reason) and reason.is_true_of_swap(@layout, first, second)
  }

  :say(match command {
    :sit(corner) => @play(moves.seated(@layout, corner))
    :lay(arm, waypoints) => @play(moves.traced(@layout, arm, waypoints))
    :grow(arm, waypoints) => @play(moves.grown(@layout, arm, waypoints))
    :trim(arm, tip) => @play(moves.trimmed(@layout, arm, tip))
    :lift(arm) => @play(moves.lifted(@layout, arm))
    :swap(first, second) => @play(moves.swapped(@layout, first, second))
    :undo => @undo()
    :look => @look()
    :reach(none) => @list_reach()
    :reach(some(arm)) => @mark_reach(arm)
    :spots => wording.spot_list(reach.spots(@layout), @tried_spots)
    :hint => @hint()
    :solution =>
      "{view.describe(@puzzle.solution)}\nThat is one way. Type look to see your own again."
    :new(size, number) => {
      // After the last number comes the first.
      self = Game.new(Puzzle.new(size else @puzzle.size, number else (@puzzle.number +% 1)))
      @opening()
    }
    :help => "{wording.help}\n\n{view.legend}"
    :quit => return :quit
  })
}

fn Game.play(edit self, take next: Layout) -> Text {
  proved require identical(next.den, @layout.den)

  if next != @layout {
    if next.spot is some(spot) { @tried_spots.add(spot) }
    @earlier.push(replace(edit @layout, next))
    @was_hinted = false
  }

  @status()
}

fn Game.undo(edit self) -> Text {
  @layout = @earlier.pop() else return "There is no move to take back."
  @was_hinted = false
  @status()
}

// The first hint is a nudge, and asking again gives the move.
fn Game.hint(edit self) -> Text {
  hint = hints.suggest(@layout)
  advice = if @was_hinted { wording.answer(@layout, hint) } else { wording.nudge(@layout, hint) }
  @was_hinted = true
  if hint is :passage(squares, _) { "{view.describe(@layout, squares)}\n{advice}" } else { advice }
}

fn Game.list_reach(self) -> Text {
  if @layout.spot is none { fail Refusal.not_seated }
  wording.reach_list(reach.prospects(@layout))
}

fn Game.mark_reach(self, arm: Size) -> Text {
  moves.check_arm(@layout, arm)
  view.describe(@layout, reach.squares_for(@layout, arm), :in_reach)
}

fn Game.look(self) -> Text {
  "Den: {@puzzle.size.name} {@puzzle.number}\n{view.legend}\n\n{@status()}"
}

fn Game.status(self) -> Text {
  description = view.describe(@layout)
  if eggs.are_all_safe(@layout) { "{description}\n{wording.victory}" } else { description }
}
