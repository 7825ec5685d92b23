// Works out what to suggest next. A hint is about every way to finish from where the player is,
// and not just the arrangement that the den was built around.
import ./eggs
import ./grid { Spot, Square }
import ./layout { Layout, Route }
import ./solver

// A passage is cut to this many squares, which leaves the player most of an arm to work out.
const longest_passage = 3

pub data Move { arm: Size, route: Route }

pub type Hint =
  | solved
  | sit(Spot)                             // She isn't seated, or has no solution where she is.
  | lift(arms: List<Size>)                // There is no solution unless these arms change.
  | passage(squares: List<Square>, Move)  // Every solution covers these squares, as the move does.
  | free_choice(Move)                     // No square is in every solution.

// The den has to have a solution.
pub fn suggest(layout: Layout) -> Hint {
  if eggs.are_all_safe(layout) { return :solved }
  if solver.finish(layout) is some(finished) { return next_step(layout, finished) }

  good_spots = layout.openings().filter_map(opening => solver.finish(opening)?.spot)
  if layout.spot is some(spot) and good_spots.has(spot) { return :lift(misplaced_arms(layout)) }
  :sit(good_spots.first() else panic("the den has no solution"))
}

fn is_needed(layout: Layout, square: Square) -> Bool {
  solver.finish(layout, avoiding: [square]) is none
}

// A square that every solution needs has to be in this one, so only its squares are tried.
fn next_step(layout: Layout, finished: Layout) -> Hint {
  moves = layout.curled_arms()
    .map(arm => Move { arm, route: finished.routes[arm] })
    .filter(move => not move.route.is_empty())
  runs = moves.map(move => longest_needed_run(layout, move.route))
  best = runs.find_max_by(run => run.size) else panic("an unsolved den needs another arm")
  run = runs[best]
  if run.is_empty() { return :free_choice(moves[best]) }

  start = max(run.size - longest_passage, 0) / 2
  :passage(run[start..].first_items(longest_passage), moves[best])
}

fn longest_needed_run(layout: Layout, route: [Square]) -> List<Square> {
  var longest = List<Square>(), start = 0
  for index, square in route {
    if not is_needed(layout, square) {
      start = index + 1
    } else if index - start >= longest.size {
      longest = copy route[start..index + 1]
    }
  }

  longest
}

// Arms whose lifting lets the den be finished, none of which could be left as well.
fn misplaced_arms(layout: Layout) -> List<Size> {
  var misplaced = List.filled_by(layout.routes.size, arm => Size(arm))
  for arm in 0..layout.routes.size {
    others = misplaced.filter(other => other != arm)
    if solver.finish(without_arms(copy layout, others)) is not none { misplaced = others }
  }

  misplaced
}

fn without_arms(take layout: Layout, arms: [Size]) -> Layout {
  for arm in arms {
    layout.lift(arm) catch _ { panic("the den has no such arm") }
  }

  layout
}
