// Games that ask reach and spots.
import /src/game { TestGame, small_3_after }

test "reach marks where a curled arm could go, and where a laid one could go on to" {
  var game = small_3_after(["sit h3"])
  game.expect_no_change(
    "reach 3",
    """
          a  b  c  d  e  f  g  h  i  j  k
       1 █████████████████████████████████ 1
       2 ███(o) ~  ~  ~  +  + ███ + ██████ 2
       3 ███ ~  ~  ~  +  +  + ╭────╮██████ 3
       4 ███ ~ (o)(o) +  +  + ╰─••─╯██████ 4
       5 ███ ~  ~  ~  ~ (o)███ +  +  + ███ 5
       6 ██████ ~  ~  ~ (o) +  +  +  + ███ 6
       7 ███ ~  ~  ~  ~  ~  ~  +  + (o)███ 7
       8 ██████ ~ ███ ~ ███ ~ ████████████ 8
       9 ██████████████████SEA████████████ 9
      Arm        1     2     3     4
      Length   0/3   0/3   0/3   0/6
      Bends    0/0   0/1   0/1   0/1
      Safe: 0 of 6
      Neglected (no arm): b2 c4 d4 f5 f6 j7
      """,
  )
  _ = game.enter("arm 4 e3")
  game.expect_no_change(
    "reach 4",
    """
          a  b  c  d  e  f  g  h  i  j  k
       1 █████████████████████████████████ 1
       2 ███(o) +  +  +  ~  ~ ███ . ██████ 2
       3 ███ +  +  +  4━━━━━━━╭────╮██████ 3
       4 ███ ~ (o)(o) +  ~  ~ ╰─••─╯██████ 4
       5 ███ ~  ~  ~  + (o)███ ~  ~  ~ ███ 5
       6 ██████ ~  ~  + (o) ~  ~  ~  ~ ███ 6
       7 ███ ~  ~  ~  ~  ~  ~  ~  ~ (o)███ 7
       8 ██████ ~ ███ ~ ███ ~ ████████████ 8
       9 ██████████████████SEA████████████ 9
      Arm        1     2     3     4
      Length   0/3   0/3   0/3   3/6
      Bends    0/0   0/1   0/1   0/1
      Safe: 0 of 6
      Neglected (no arm): b2 c4 d4 f5 f6 j7
      """,
  )
  game.expect_no_change("reach 5", "In this den she uses arms 1 to 4.")
  full_length = game.enter("arm 1 e4")
  game.expect_no_change("reach 1", full_length)
}

test "reach marks the entrance and stale water like any other square" {
  var game = small_3_after([])
  game.expect_no_change(each("reach", "reach 1", "reach 5"), "Pick her spot first, with sit.")
  _ = game.enter("sit g6")
  game.expect_no_change(
    "reach 2",
    """
          a  b  c  d  e  f  g  h  i  j  k
       1 █████████████████████████████████ 1
       2 ███(x) .  .  .  .  . ███ . ██████ 2
       3 ███ .  .  .  .  .  .  +  . ██████ 3
       4 ███ . (x)(x) .  .  +  +  + ██████ 4
       5 ███ .  .  .  . (x)███ +  +  + ███ 5
       6 ██████ .  .  + (x)╭────╮ +  + ███ 6
       7 ███ .  .  +  +  + ╰─••─╯ + (x)███ 7
       8 ██████ . ███ + ███ + ████████████ 8
       9 ██████████████████ + ████████████ 9
      Arm        1     2     3     4
      Length   0/3   0/3   0/3   0/6
      Bends    0/0   0/1   0/1   0/1
      Safe: 0 of 6
      Neglected (no arm): b2 c4 d4 f5 f6 j7
      Smothered (no fresh water): b2 c4 d4 f5 f6 j7
      """,
  )
}

test "reach doesn't announce a win" {
  var game = small_3_after(["sit h3", "arm 4 c3 c2", "arm 1 e4", "arm 3 h6 g6", "arm 2 i6 j6"])
  expect game.enter("reach 1").ends_with("Safe: 6 of 6")
  game.expect_no_change("reach", "No cluster is neglected.")
}

test "reach lists the arms for each neglected cluster, as the arms are laid" {
  var game = small_3_after([])
  for (move, list) in [
    ("sit h3", "b2: 4\nc4: 4\nd4: 1 2 3 4\nf5: 1 2 3 4\nf6: 2 3 4\nj7: (1) 2 3 4"),
    ("arm 4 d3", "b2: 4\nc4: 4\nf5: 1 2 3\nf6: 2 3\nj7: (1) 2 3"),
    ("arm 1 i7", "b2: 4\nc4: 4\nf5: 2 3\nf6: 2 3"),
    ("arm 4 e3 e2", "b2: none\nc4: none\nd4: 2 3\nf5: 2 3\nf6: 2 3"),
  ] {
    _ = game.enter(move)
    _ = game.enter("hint")
    game.expect_no_change("reach", list)
  }
}

test "spots stars where she has sat, even if that was undone, until the next new" {
  unstarred = "Spots with every cluster in reach: c5 d5 d6 e3 f2 f3 g3 h3"
  starred = "Spots with every cluster in reach: c5 d5* d6 e3 f2 f3 g3 h3*"
  var game = small_3_after([])
  game.expect_no_change("spots", unstarred)
  _ = game.enter("solution")
  game.expect_no_change("spots", unstarred)
  game.enter_all(["sit d5", "sit g6", "sit h3", "arm 4 b3", "hint"])
  game.expect_no_change("spots", starred)
  game.enter_all(["undo", "undo", "sit c4"])
  game.expect_no_change("spots", starred)
  _ = game.enter("new 3")
  game.expect_no_change("spots", unstarred)
}

test "a large den can be worked out with spots and reach" {
  var game = TestGame.new(:large, 7)
  expect game.enter("spots") == "Spots with every cluster in reach: f6 g6 h6 h7 h8 i7"
  _ = game.enter("sit h6")
  expect game.enter("reach") == """
    c3: 6 7 8
    c6: 5 6 7 8
    d6: 1 2 3 4 5 6 7 8
    d11: 8
    e10: 3 4 5 6 7 8
    i10: 1 2 3 4 5 6 7 8
    k10: 2 3 4 5 6 7 8
    l4: 5 6 7 8
    l5: 1 2 3 4 5 6 7 8
    l6: 1 2 3 4 5 6 7 8
    l10: 3 4 5 6 7 8
    m2: 6 7 8
    m8: 2 3 4 5 6 7 8
    """
  _ = game.enter("grow 8 e6")
  expect game.enter("reach 8") == """
        a  b  c  d  e  f  g  h  i  j  k  l  m  n  o  p
     1 ████████████████████████████████████████████████ 1
     2 ████████████ +  + ███████████████ ~ (o)█████████ 2
     3 ██████(o) +  +  + ██████ ~  ~  ~  ~  ~ █████████ 3
     4 ███ +  +  +  +  +  +  +  +  ~ ███(o) ~ █████████ 4
     5 ███ +  +  +  + ██████ +  ~  ~  ~ (o) ~ █████████ 5
     6 ███ + (o)(@) 8━━━━━━━╭────╮ ~  ~ (o) ~  ~ ██████ 6
     7 ███ +  ~  ~ ███ ~  ~ ╰─••─╯ ~  ~  ~ ███ ~ ██████ 7
     8 ███ ~  ~  ~  ~  ~ ███ ~  ~  ~  ~  ~ (o) ~  ~ ███ 8
     9 ███ ~  ~ ███ ~ ███ ~  ~  ~  ~  ~  ~  ~  ~ ██████ 9
    10 ███ ~  ~  ~ (o) ~  ~  ~ (o) ~ (o)(o) ~ ███ ~ ███ 10
    11 ███ ~  ~ (o) ~ ███ ~  ~ ███ ~  ~ ███ ~  ~  ~ SEA 11
    12 ███ ~  ~  ~  ~  ~  ~  ~  ~  ~  ~  ~  ~ █████████ 12
    13 ████████████████████████████████████████████████ 13
    Arm        1     2     3     4     5     6     7     8
    Length   0/3   0/4   0/5   0/5   0/6   0/7   0/7   3/9
    Bends    0/1   0/1   0/1   0/1   0/2   0/2   0/2   0/3
    Safe: 1 of 13
    Neglected (no arm): c3 c6 d11 e10 i10 k10 l4 l5 l6 l10 m2 m8
    """
  expect game.enter("reach") == """
    c3: 6 7 8
    c6: 8
    d11: none
    e10: 3 4 5 6 7
    i10: 1 2 3 4 5 6 7
    k10: 2 3 4 5 6 7
    l4: 5 6 7
    l5: 1 2 3 4 5 6 7
    l6: 1 2 3 4 5 6 7
    l10: 3 4 5 6 7
    m2: 6 7
    m8: 2 3 4 5 6 7
    """
}
