test "the dens that are picked need every arm, a careful spot and an eye on the water" {
  rating = ease(Puzzle.new(each(DenSize.small, DenSize.medium), u32(each(0..10))).solution)
  expect not rating.has_no_trap and rating.spare_arms == 0 and rating.good_spots <= 2
}

test "a number always gives the same den, and the next gives another" {
  expect Puzzle.new(:small, 5) == Puzzle.new(:small, 5)
  expect Puzzle.new(:small, 5).solution != Puzzle.new(:small, 6).solution
}
