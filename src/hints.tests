import ./builder { DenSize }
import ./model { every_solution, tiny_layout }
import ./puzzle { Puzzle }

fn is_in_all(solutions: [Layout], passage: [Square]) -> Bool {
  solutions.all(solution => solution.routes.any(route => passage.all(square => route.has(square))))
}

fn is_in_any(solutions: [Layout], move: Move) -> Bool {
  solutions.any(solution => solution.routes[move.arm] == move.route)
}

fn has_solution_from(take layout: Layout, spot: Spot) -> Bool {
  layout.sit(spot)
  not every_solution(layout).is_empty()
}

// Returns the kind of hint that it checked.
fn check_hint(layout: Layout) -> Text {
  solutions = every_solution(layout)
  match suggest(layout) {
    :solved => {
      expect solutions.has(layout)
      "solved"
    }
    :sit(spot) => {
      expect layout.spot is some(now) and not has_solution_from(layout, now)
      expect has_solution_from(layout, spot)
      "sit"
    }
    :lift(arms) => {
      expect solutions.is_empty()
      expect not every_solution(without_arms(layout, arms)).is_empty()
      for kept in arms {
        expect every_solution(without_arms(copy layout, arms.filter(arm => arm != kept))).is_empty()
      }

      "lift"
    }
    :passage(squares, move) => {
      expect not squares.is_empty() and is_in_any(solutions, move)
      expect is_in_all(solutions, squares) and squares.all(square => move.route.has(square))
      "passage"
    }
    :free_choice(move) => {
      expect is_in_any(solutions, move)
      free = layout.den.squares().filter(square => layout.arm_at(square) is none)
      expect not free.any(square => is_in_all(solutions, [square]))
      "free choice"
    }
  }
}

test "each kind of hint is true of every solution that trying everything finds" {
  set_time_limit(120s)
  var kinds = Set<Text>()
  for seed in 0..500 {
    layout = tiny_layout(seed)
    if layout.openings().any(opening => solver.finish(opening) is not none) {
      kinds.add(check_hint(layout))
    }
  }

  expect kinds.size == 5
}

test "in real dens, no hint contradicts the arrangement that the den was built around" {
  solution = Puzzle.new(each(DenSize.all), u32(each(0..4))).solution
  var layout = copy solution
  for arm in 0..solution.routes.size {
    layout.lift(arm)
    hint = suggest(layout)
    expect hint is :solved | :passage(_, _) | :free_choice(_)
    if hint is :passage(squares, _) { expect is_in_all([solution], squares) }
  }
}

test "in real dens, arms that stop short on their right routes are never called misplaced" {
  solution = Puzzle.new(each(DenSize.all), 7).solution
  var layout = copy solution
  for arm, route in solution.routes {
    layout.lay(arm, route[..route.size / 2])
    hint = suggest(layout)
    expect hint is :passage(_, _) | :free_choice(_)
    if hint is :passage(squares, _) { expect is_in_all([solution], squares) }
  }
}
