// Works out what to suggest next. A hint is about every way to finish from where the player is,
// and not just the arrangement that the den was built around.
import ./eggs
import ./grid { Spot, Square }
import ./layout { Layout, Route, runs_through }
import ./solver { is_solution }

// A passage is cut to this many squares, which leaves the player most of an arm to work out.
const longest_passage = 3

// The route is the arm's whole route, with any part of it that is laid already.
pub data Move { arm: Size, route: Route }

pub type Hint =
  | solved
  | sit(Spot)                             // She isn't seated, or has no solution where she is.
  | lift(arms: List<Size>)                // There is no solution unless these arms are taken back.
  | passage(squares: List<Square>, Move)  // Every solution has one arm on all of these squares.
  | free_choice(Move)                     // No square is in every solution.

// What each kind of hint promises the player.
pub spec fn Hint.is_true_of(self, layout: Layout) -> Bool {
  match self {
    :solved => eggs.is_won(layout)
    :sit(spot) =>
      is_good_spot(layout, spot) and not (layout.spot is some(seat) and is_good_spot(layout, seat))
    :lift(arms) => not can_win_by_moving(layout, [])
      and can_win_by_moving(layout, arms)
      and every kept in arms { not can_win_by_moving(layout, all_but(arms, kept)) }
    :passage(squares, move) => move.leads_to_a_win(layout)
      and 1 <= squares.size <= 3
      and is_forced(layout, squares)
      and runs_through(move.route, squares)
    :free_choice(move) => move.leads_to_a_win(layout)
      and every square: Square { not is_forced(layout, [square]) }
  }
}

spec fn is_good_spot(layout: Layout, spot: Spot) -> Bool {
  any win: Layout {
    identical(win.den, layout.den) and win.spot == spot and eggs.is_won(win)
  }
}

// Whether she can win where she sits, if these are the only arms that may be taken back.
spec fn can_win_by_moving(layout: Layout, arms: [Size]) -> Bool {
  any win: Layout { eggs.is_won(win) and moves_only(win, layout, arms) }
}

spec fn moves_only(later: Layout, layout: Layout, arms: [Size]) -> Bool {
  identical(later.den, layout.den)
    and layout.spot is not none
    and later.spot == layout.spot
    and every arm, route in layout.routes {
      arms.has(arm) or (later.routes.get(arm) is some(now) and route.is_prefix_of(now))
    }
}

spec fn all_but(arms: [Size], kept: Size) -> [Size] { arms.filter(arm => arm != kept) }

// Whether the passage is still free, and every way to finish lays one arm on all of it.
spec fn is_forced(layout: Layout, passage: [Square]) -> Bool {
  (every square in passage { not layout.has_arm_on(square) }) and every win: Layout {
    if is_solution(win, layout, []) { win.has_arm_through(passage) }
  }
}

spec fn Move.leads_to_a_win(self, layout: Layout) -> Bool {
  layout.routes.get(@arm) is some(laid) and laid.size < @route.size and any win: Layout {
    is_solution(win, layout, []) and win.routes.get(@arm) == @route
  }
}

// The den has to have a solution.
pub fn suggest(layout: Layout) -> Hint {
  claim result.is_true_of(layout)
  claim (result is :solved) == eggs.is_won(layout)

  // A player who can still win is never told to take anything back.
  claim if any win: Layout { is_solution(win, layout, []) } { result is not :sit(_) | :lift(_) }

  if eggs.are_all_safe(layout) { return :solved }
  if solver.finish(layout) is some(finished) { return next_step(layout, finished) }

  good_spots = layout.openings().filter_map(opening => solver.finish(opening)?.spot)
  if layout.spot is some(spot) and good_spots.has(spot) { return :lift(misplaced_arms(layout)) }
  :sit(good_spots.first() else panic("the den has no solution"))
}

fn is_needed(layout: Layout, passage: [Square]) -> Bool {
  claim result == is_forced(layout, passage)

  passage.all(square => layout.arm_at(square) is none)
    and solver.finish(layout, avoiding: passage) is none
}

// A square that every solution needs has to be in this one, so only its squares are tried.
fn next_step(layout: Layout, finished: Layout) -> Hint {
  proved require is_solution(finished, layout, [])
  claim result is :passage(_, _) | :free_choice(_)
  claim result.is_true_of(layout)

  moves = List
    .filled_by(layout.routes.size, arm => Move { arm, route: finished.routes[arm] })
    .filter(move => move.route.size > layout.routes[move.arm].size)
  runs = moves.map(move => longest_needed_run(layout, move.route))
  best = runs.find_max_by(run => run.size) else panic("an unsolved den needs another move")
  run = runs[best]

  // If even the longest run is empty, no move has a forced square.
  prove every index, move in moves {
    if run.is_empty() {
      runs[index].is_empty() and every square in move.route { not is_forced(layout, [square]) }
    }
  }

  // A forced square is on one of the moves, so none is missed.
  prove every square: Square {
    if is_forced(layout, [square]) {
      any move in moves { move.route.has(square) }
    }
  }

  if run.is_empty() { return :free_choice(moves[best]) }

  start = max(run.size - longest_passage, 0) / 2
  :passage(run[start..].first_items(longest_passage), moves[best])
}

// Two arms might share out a run of needed squares, so each run is tried as a whole.
fn longest_needed_run(layout: Layout, route: [Square]) -> List<Square> {
  claim if result.is_empty() {
    every square in route { not is_forced(layout, [square]) }
  } else {
    is_forced(layout, result) and runs_through(route, result)
  }

  // Any part of a needed run is needed too. So a needed run that ends at `index` is at most one
  // square longer than the longest before it, and only the slice of that size could be a new best.
  // The slice grows when it's needed, and otherwise slides on by a square.
  var longest = List<Square>()
  for index in 0..route.size {
    longer = route[index - longest.size..index + 1]
    if is_needed(layout, longer) { longest = copy longer }
  }

  longest
}

// Arms whose lifting lets the den be finished, none of which could be left as well.
fn misplaced_arms(layout: Layout) -> List<Size> {
  proved require layout.spot is some(spot) and is_good_spot(layout, spot)
  claim can_win_by_moving(layout, result)
  claim every kept in result { not can_win_by_moving(layout, all_but(result, kept)) }

  var misplaced = List.filled_by(layout.routes.size, arm => Size(arm))
  for arm in 0..layout.routes.size {
    // An arm stays only if she can still win with it there.
    invariant can_win_by_moving(layout, misplaced)
    invariant every kept in misplaced { kept < layout.routes.size }
    invariant every kept in misplaced {
      kept >= arm or not can_win_by_moving(layout, all_but(misplaced, kept))
    }

    others = misplaced.filter(other => other != arm)
    prove every kept in others {
      if can_win_by_moving(layout, all_but(others, kept)) {
        can_win_by_moving(layout, all_but(misplaced, kept))
      }
    } by {
      moving_more_never_hurts(layout, all_but(others, kept), all_but(misplaced, kept))
    }

    if solver.finish(without_arms(copy layout, others)) is not none { misplaced = others }
  }

  misplaced
}

fn without_arms(take layout: Layout, arms: [Size]) -> Layout {
  claim every later: Layout {
    later.builds_on(result) == moves_only(later, old layout, arms)
  }

  for done, arm in arms {
    invariant every other, route in (old layout).routes {
      if arms[..done].has(other) {
        layout.routes[other].is_empty()
      } else {
        layout.routes[other] == route
      }
    }

    layout.lift(arm) catch _ { panic("the den has no such arm") }
  }

  layout
}

proof fn moving_more_never_hurts(layout: Layout, few: [Size], more: [Size]) {
  require can_win_by_moving(layout, few), every arm in few { more.has(arm) }
  claim can_win_by_moving(layout, more)
}
