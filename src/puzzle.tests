import ./view

test "picked dens have a trap and at most two good spots, and the solver's own wins lay every arm" {
  rating = ease(Puzzle.new(each(DenSize.small, DenSize.medium), u32(each(0..10))).solution)
  expect not rating.has_no_trap and rating.arms_left_curled == 0 and rating.good_spots <= 2
}

test "a number always gives the same den, and the next gives another" {
  expect Puzzle.new(:small, 5) == Puzzle.new(:small, 5)
  expect Puzzle.new(:small, 5).solution != Puzzle.new(:small, 6).solution
}

fn picture(size: DenSize, number: u32) -> Text {
  view.describe(Layout.new(Puzzle.new(size, number).solution.den.value))
}

// Small 3 is pinned in main.tests, and many more by test/same-dens.sh.
test "medium 7 is the den that it has always been" {
  expect picture(:medium, 7) == """
        a  b  c  d  e  f  g  h  i  j  k  l  m  n
     1 ██████████████████████████████████████████ 1
     2 ████████████ ~  ~  ~ (o)███ ~ (o)█████████ 2
     3 ████████████ ~  ~ (o) ~  ~  ~  ~ █████████ 3
     4 ██████ ~  ~  ~  ~ ███ ~  ~  ~  ~ █████████ 4
     5 ██████ ~ ███ ~ (o)███ ~  ~  ~  ~  ~  ~ SEA 5
     6 ███ ~  ~  ~ ███ ~  ~  ~  ~  ~  ~ (o) ~ ███ 6
     7 ███ ~ ███(o) ~  ~  ~  ~  ~  ~  ~ ███ ~ ███ 7
     8 ███ ~  ~  ~  ~  ~  ~ ██████ ~  ~  ~  ~ ███ 8
     9 ███ ~ ███ ~ ███ ~ (o)███(o) ~  ~ (o) ~ ███ 9
    10 ██████ ~  ~ ███ ~  ~  ~  ~  ~  ~  ~  ~ ███ 10
    11 ██████████████████████████████████████████ 11
    Arm        1     2     3     4     5     6
    Length   0/3   0/3   0/3   0/4   0/4   0/5
    Bends    0/0   0/0   0/1   0/2   0/2   0/2
    Safe: 0 of 9
    Neglected (no arm): d7 f5 g3 g9 h2 i9 k2 l6 l9
    """
}

test "large 7 is the den that it has always been" {
  expect picture(:large, 7) == """
        a  b  c  d  e  f  g  h  i  j  k  l  m  n  o  p
     1 ████████████████████████████████████████████████ 1
     2 ████████████ ~  ~ ███████████████ ~ (o)█████████ 2
     3 ██████(o) ~  ~  ~ ██████ ~  ~  ~  ~  ~ █████████ 3
     4 ███ ~  ~  ~  ~  ~  ~  ~  ~  ~ ███(o) ~ █████████ 4
     5 ███ ~  ~  ~  ~ ██████ ~  ~  ~  ~ (o) ~ █████████ 5
     6 ███ ~ (o)(o) ~  ~  ~  ~  ~  ~  ~ (o) ~  ~ ██████ 6
     7 ███ ~  ~  ~ ███ ~  ~  ~  ~  ~  ~  ~ ███ ~ ██████ 7
     8 ███ ~  ~  ~  ~  ~ ███ ~  ~  ~  ~  ~ (o) ~  ~ ███ 8
     9 ███ ~  ~ ███ ~ ███ ~  ~  ~  ~  ~  ~  ~  ~ ██████ 9
    10 ███ ~  ~  ~ (o) ~  ~  ~ (o) ~ (o)(o) ~ ███ ~ ███ 10
    11 ███ ~  ~ (o) ~ ███ ~  ~ ███ ~  ~ ███ ~  ~  ~ SEA 11
    12 ███ ~  ~  ~  ~  ~  ~  ~  ~  ~  ~  ~  ~ █████████ 12
    13 ████████████████████████████████████████████████ 13
    Arm        1     2     3     4     5     6     7     8
    Length   0/3   0/4   0/5   0/5   0/6   0/7   0/7   0/9
    Bends    0/1   0/1   0/1   0/1   0/2   0/2   0/2   0/3
    Safe: 0 of 13
    Neglected (no arm): c3 c6 d6 d11 e10 i10 k10 l4 l5 l6 l10 m2 m8
    """
}
