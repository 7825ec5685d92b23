// Counts the dens that have an arm to spare, and checks what README.md says of them. It takes
// several minutes: stet run slow/spare-arms.stet
import /src/builder { DenSize }
import /src/den { Den }
import /src/layout { Layout }
import /src/puzzle { Puzzle }
import /src/solver

data WrongCount { size: DenSize, found: Int, expected: Int }

fn can_win_without(take den: Den, arm: Size) -> Bool {
  _ = den.arms.remove(arm)
  Layout.new(den).openings().any(opening => solver.finish(opening) is not none)
}

fn has_arm_to_spare(den: Den) -> Bool {
  for arm in 0..den.arms.size {
    if can_win_without(copy den, arm) { return true }
  }

  false
}

fn check_count(size: DenSize, tried: u32, expected: Int) {
  var found = 0
  for number in 0..tried {
    if has_arm_to_spare(Puzzle.new(size, number).solution.den.value) { found += 1 }
  }

  if found != expected { fail WrongCount { size, found, expected } }
}

fn main() {
  check_count(:small, tried: 1000, expected: 158)
  check_count(:medium, tried: 300, expected: 104)
  check_count(:large, tried: 100, expected: 58)
}
