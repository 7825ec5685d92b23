import ./fixtures { cove, layout_of }

test "an empty den" {
  expect describe(Layout.new(cove())) == """
        a  b  c  d  e  f  g  h
     1 ████████████████████████ 1
     2 SEA ~  ~  ~  ~  ~ (o)███ 2
     3 ███ ~  ~  ~ ███ ~ ██████ 3
     4 ███ ~  ~  ~  ~  ~  ~ ███ 4
     5 ███(o) ~  ~  ~  ~  ~ ███ 5
     6 ████████████████████████ 6
    Arm        1     2     3
    Length   0/2   0/5   0/9
    Bends    0/0   0/1   0/4
    Safe: 0 of 2
    Neglected (no arm): g2 b5
    """
}

test "arms, stale water, and a cluster that is touched but smothered" {
  expect describe(layout_of(cove(), "d4", ["c5", "", "d3 d2 e2 f2 f3 f4 g4"])) == """
        a  b  c  d  e  f  g  h
     1 ████████████████████████ 1
     2 SEA ~  ~  ┏━━━━━┓ (x)███ 2
     3 ███ ~  ~  ┃ ███ ┃ ██████ 3
     4 ███ ~  ~ ╭────╮ ┗━━3 ███ 4
     5 ███(@) 1━╰─••─╯ .  . ███ 5
     6 ████████████████████████ 6
    Arm        1     2     3
    Length   1/2   0/5   7/9
    Bends    0/0   0/1   3/4
    Safe: 1 of 2
    Smothered (no fresh water): g2
    """
}

test "a cluster that lacks both an arm and water is in both lists" {
  expect egg_report(eggs.survey(layout_of(cove(), "b2", ["b4"]))) == """
    Safe: 0 of 2
    Neglected (no arm): g2
    Smothered (no fresh water): g2 b5
    """
}
