// A size and a number name a den, so that a player can come back to it or share it.
//
// They must give the same den in every later build (rule 8 in NOTES.md). Which den that is depends
// on the builder's draws, on `candidates` and `ease` here, and on the solver's order of search.
import random
import ./builder { DenSize }
import ./eggs
import ./layout { Layout }
import ./solver

// How many dens are built for each one that is played. Changing this would change the dens.
const candidates = 16

pub type Puzzle {
  pub readonly size: DenSize,
  pub readonly number: u32,
  pub readonly solution: Layout,
}
  claim eggs.is_won(@solution)

pub fn Puzzle.new(size: DenSize, number: u32) -> Puzzle {
  claim result.size == size and result.number == number

  var rng = random.new(number)
  var hardest = builder.build(size, edit rng)
  var least_ease = ease(hardest)
  for _ in 1..candidates {
    candidate = builder.build(size, edit rng)
    candidate_ease = ease(candidate)
    if candidate_ease < least_ease {
      hardest = candidate
      least_ease = candidate_ease
    }
  }

  Puzzle { size, number, solution: hardest }
}

// What makes a den dull, with the worst faults first. `arms_left_curled` only covers the first win
// that the solver finds from each spot, so a den may have an arm to spare even if it's 0.
type Ease { has_no_trap: Bool, arms_left_curled: Int, good_spots: Int }

Ease is Ordered

// The first candidate with the least ease is played. Changing what is measured, or the order of
// Ease's fields, would change the dens.
fn ease(solution: Layout) -> Ease {
  openings = solution.openings()
  wins = openings.filter_map(opening => solver.finish(opening))
  Ease {
    has_no_trap: not openings.any(opening => is_trap(opening)),
    arms_left_curled: wins.map(win => win.curled_arms().size).max()
      else panic("the solver missed a solution"),
    good_spots: wins.size,
  }
}

// Whether the obvious way to touch every cluster from here smothers one.
fn is_trap(opening: Layout) -> Bool {
  solver.finish_carelessly(opening) is some(careless) and not eggs.are_all_safe(careless)
}
