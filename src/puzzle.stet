// A size and a number name a den, so that a player can come back to it or share it.
import random
import ./builder { DenSize }
import ./eggs
import ./layout { Layout }

pub type Puzzle {
  pub readonly size: DenSize,
  pub readonly number: u32,
  pub readonly solution: Layout,
}
  claim every egg in @solution.den.eggs {
    eggs.is_touched(@solution, egg) and eggs.is_watered(@solution, egg)
  }

pub fn Puzzle.new(size: DenSize, number: u32) -> Puzzle {
  var rng = random.new(number)
  Puzzle { size, number, solution: builder.build(size, edit rng) }
}
