// Games that lay, grow and trim arms, take moves back, and go on to a new den.
import /src/builder { DenSize }
import /src/game { TestGame, small_3_after, small_den_after }
import /src/wording

test "a den can be played to the end, and taken back move by move" {
  var game = TestGame.new(each(DenSize.all), 1)
  var screens: List<Text> = [game.status()]
  for move in game.winning_moves() {
    screens.push(game.enter(move))
    _ = game.enter(move)  // This changes nothing, so it leaves nothing to undo.
  }

  expect screens.pop() is some(last) and last.ends_with(wording.victory)
  expect not screens[1].contains(wording.victory)
  for screen in reverse screens { expect game.enter("undo") == screen }
  expect game.enter("undo") == "There is no move to take back."
}

test "a den can be won a piece at a time" {
  var game = small_3_after(["sit h3"])
  game.expect_same([
    ("grow 4 e3", "arm 4 e3"),
    ("grow 4 c3", "arm 4 c3"),
    ("grow 4 c2", "arm 4 c3 c2"),
    ("grow 4 c2", "arm 4 c3 c2"),
  ])

  expect game.enter("undo").contains("Length   0/3   0/3   0/3   5/6\n")
  game.expect_same([
    ("grow 4 c2", "arm 4 c3 c2"),
    ("grow 1 e4", "arm 1 e4"),
    ("grow 3 h6", "arm 3 h6"),
    ("grow 3 g6", "arm 3 h6 g6"),
    ("grow 2 i6 j6", "arm 2 i6 j6"),
  ])

  expect game.status().ends_with(wording.victory)
}

test "a den may be won with an arm to spare" {
  var game = small_den_after(0, ["sit c5", "arm 2 b5 b2", "arm 3 g5 g4"])
  expect game.enter("arm 4 d8 h8").ends_with(wording.victory)
  expect game.layout().curled_arms() == [0]
}

test "grow is refused by the rules for the whole arm" {
  var game = small_3_after([])
  game.expect_no_change(each("grow 4 e3", "grow 5 e3"), "Pick her spot first, with sit.")
  game = small_3_after(["sit h3", "arm 4 e3 e2"])
  game.expect_no_change("grow 4 d2", "That takes 2 bends, and this arm's limit is 1.")
  game.expect_no_change("grow 4 e3", "The arm would cross itself on e3.")
  game.expect_no_change(
    "grow 4 c3",
    "c3 isn't straight on from e2. Name each square where the arm bends.",
  )

  game.enter_all(["arm 1 f4", "arm 2 h6", "arm 3 i7"])
  game.expect_no_change("grow 2 f6", "There are eggs on f6. Lay the arm beside them.")
  game.expect_no_change("grow 3 h7", "That takes 4 squares, and this arm's length is 3.")
  game.expect_no_change("grow 2 i6", "Arm 3 already lies on i6.")
  game.expect_no_change("grow 5 e3", "In this den she uses arms 1 to 4.")
  game.expect_no_change("grow 5 a1", "In this den she uses arms 1 to 4.")
}

test "grow to any square does what arm does with the present squares first" {
  present = each("", "g3", "g3 f3 e3", "g3 f3 e3 e2")
  start = small_3_after(["sit h3", "arm 1 e4", "arm 4 {present}", "hint"])
  for square in start.layout().den.squares() {
    var game = copy start
    game.expect_same([("grow 4 {square}", "arm 4 {present} {square}")])
  }
}

test "an arm can be trimmed by a square or to a square, until it is curled up" {
  var game = small_3_after(["sit h3", "arm 4 b3"])
  game.expect_same([("trim 4", "arm 4 c3")])
  game.expect_no_change("trim 4 c2", "Arm 4 doesn't lie on c2.")
  game.expect_same([("trim 4 g3", "arm 4 g3")])
  game.expect_no_change("trim 4 g3", game.status())
  game.expect_same([("trim 4", "lift 4")])
  game.expect_no_change("trim 4", game.status())
  expect game.enter("undo").contains("Length   0/3   0/3   0/3   1/6\n")
  expect game.enter("undo").contains("Length   0/3   0/3   0/3   5/6\n")
}

test "trim needs her seated, an arm of the den, and a square of that arm" {
  var game = small_3_after([])
  for line in ["trim 4", "trim 4 g3", "trim 5"] {
    game.expect_no_change(line, "Pick her spot first, with sit.")
  }

  game = small_3_after(["sit h3", "arm 4 e3", "hint"])
  game.expect_no_change("trim 5", "In this den she uses arms 1 to 4.")
  game.expect_no_change("trim 5 g3", "In this den she uses arms 1 to 4.")
  game.expect_no_change("trim 1 g3", "Arm 1 doesn't lie on g3.")
  game.expect_no_change("trim 4 h3", "Arm 4 doesn't lie on h3.")
}

test "new keeps the size and counts on, unless it's told otherwise" {
  var game = small_den_after(4294967295, [])
  expect game.enter("new").starts_with("Den: small 0\n")
  expect game.enter("new medium").starts_with("Den: medium 1\n")
  _ = game.enter(game.winning_sit())
  _ = game.enter("new 40")
  expect game == TestGame.new(:medium, 40)
}
