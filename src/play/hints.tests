// Games that ask for hints.
import random
import /src/builder { DenSize }
import /src/game { TestGame, small_3_after, small_den_after }
import /src/hints
import /src/wording

fn TestGame.follow_hints(edit self) {
  var moves = 0
  while @enter("hint") != wording.victory {
    for line in @enter("hint").lines() {
      if line.strip_prefix("Try: ") is some(move) { expect @enter(move).contains("Safe: ") }
    }

    moves += 1
    expect moves <= @layout().routes.size + 1
  }
}

// Asks for both hints and then enters the line, after which the next hint has to be a nudge.
fn TestGame.expect_hints_to_restart(edit self, line: Str) {
  expect not @enter("hint").contains("Try: ")
  expect @enter("hint").contains("Try: ")
  _ = @enter(line)
  var later = copy self
  nudge = later.enter("hint")
  expect nudge.ends_with("Type hint again for the move.") and not nudge.contains("Try: ")
}

test "what the hints say before she sits, on a bad spot and in a lost position" {
  (moves, clue, answer) = each(
    ("", "There is a good spot in rows 3 and 4.", "Try: sit h3"),
    (
      "sit c5",
      "She can't save every cluster from here. There is a good spot in rows 3 and 4.",
      "Try: sit h3",
    ),
    (
      "sit h3\narm 4 b3\narm 1 e4",
      "The spot is good, but the den can't be finished with the arms as they lie.",
      "Try: lift 4",
    ),
  )

  var game = small_3_after(moves.lines())
  expect game.enter("hint") == "{clue}\nType hint again for the move."
  expect game.enter("hint") == answer
}

test "both hints put stars on the passage, and nowhere else" {
  var game = small_3_after([])
  starred = game.enter("sit h3").replace(" 3 ███ ~  ~  ~  ~  ~ ", " 3 ███ ~  ~ *********")
  expect game.enter("hint") == """
    {starred}
    To finish from here, an arm must use the passage at f3 e3 d3 (***).
    Type hint again for the move.
    """
  expect game.enter("hint") == "{starred}\nTry: arm 4 c3 c2"
}

test "after a move, an undo or new, the next hint is only a nudge again" {
  var game = small_den_after(1, [])
  for line in [game.winning_sit(), "undo", "new"] { game.expect_hints_to_restart(line) }
  for (laid, line) in [
    ("arm 4 f3", "grow 4 e3"),
    ("arm 4 f3", "trim 4"),
    ("arm 4 f3", "trim 4 g3"),
    ("arm 1 e3", "swap 1 4"),
  ] {
    game = small_3_after(["sit h3", laid])
    game.expect_hints_to_restart(line)
  }
}

test "squares that two arms can share out between them aren't hinted as one passage" {
  var game = small_den_after(105, ["sit g4"])
  :passage(passage, _) = hints.suggest(game.layout()) else panic("no passage was hinted")

  // Every win covers f5, e5 and e6, but in this one arm 1 ends on e5 and arm 4 goes by on e6.
  game.enter_all(["arm 1 e5", "arm 2 h2 i2", "arm 3 g2 e2", "arm 4 g6 e6 e7"])
  expect game.status().ends_with(wording.victory)
  expect game.layout().routes.any(route => passage.all(square => route.has(square)))
}

test "an arm that is laid to the end of the stars is taken on from there, and not called lost" {
  var game = small_3_after(["sit h3"])
  expect game.enter("hint").contains("an arm must use the passage at f3 e3 d3 ")
  _ = game.enter("arm 4 d3")
  expect game.enter("hint").contains("an arm must use the passage at i5 i6 j6 ")
  game.enter_all(["arm 2 i6 j6", "arm 3 h6 g6", "arm 1 e4"])
  expect game.enter("hint").contains("an arm must use the passage at c3 c2 ")
  expect game.enter("hint").ends_with("Try: arm 4 c3 c2")
}

test "following the hints wins, from no spot or any, with an arm laid anyhow" {
  fresh = TestGame.new(each(DenSize.small, DenSize.medium), u32(each(0..2)))
  var starts: List<TestGame> = [fresh]
  for spot in fresh.layout().den.spots() {
    var game = copy fresh
    _ = game.enter("sit {spot.corner}")
    for side in spot.corner.neighbors() { _ = game.enter("arm 4 {side}") }
    starts.push(game)
  }

  for edit game in starts { game.follow_hints() }
}

// The claims on hints say nothing of a search that panics or never ends.
test "following the hints wins a large den, with several arms laid at random" {
  set_time_limit(120s)
  fresh = TestGame.new(:large, 7)
  var rng = random.new(1)
  for _ in 0..12 {
    var game = copy fresh
    _ = game.enter(game.winning_sit())
    for arm in 0..game.layout().routes.size {
      if rng.chance(0.5) { game.lay_at_random(arm, edit rng) }
    }

    game.follow_hints()
  }
}
