import ./fixtures { at, cove, layout_of, spot_at, squares }

test "a refusal says what is in the way" {
  expect refusal(cove(), :not_water(at("e3"))) == "There is rock on e3."
  expect refusal(cove(), :not_water(at("g2"))) == "There are eggs on g2. Lay the arm beside them."
  expect refusal(cove(), :not_water(at("i2"))) == "i2 is outside the den."
  expect refusal(cove(), :taken(at("c4"), 0)) == "Arm 1 already lies on c4."
  expect refusal(cove(), :over_limit(:too_long(4, 3)))
    == "That takes 4 squares, and this arm's length is 3."
  expect refusal(cove(), :over_limit(:too_bent(1, 0)))
    == "That takes 1 bend, and this arm's limit is 0."
}

test "a refusal names the square where the route goes wrong" {
  expect refusal(cove(), :gap(at("e2"))) == "The arm isn't joined up at e2."
  expect refusal(cove(), :under_mother(at("c2"))) == "She is sitting on c2."
  expect refusal(cove(), :crosses_itself(at("e4"))) == "The arm would cross itself on e4."
}

// What the first hint says, less the line that every nudge ends with.
fn clue(layout: Layout, hint: Hint) -> Text? {
  nudge(layout, hint).strip_suffix("\nType hint again for the move.")
}

test "a hint gives a good spot's rows, and only calls a spot bad if she is on one" {
  hint = Hint.sit(spot_at("f4"))
  seated = layout_of(cove(), "b2", [])
  expect clue(Layout.new(cove()), hint) == "There is a good spot in rows 4 and 5."
  expect clue(seated, hint)
    == "She can't save every cluster from here. There is a good spot in rows 4 and 5."
  expect answer(each(Layout.new(cove()), seated), hint) == "Try: sit f4"
}

test "a lost position is called lost, and then each arm to lift is named" {
  layout = layout_of(cove(), "b2", ["c4", "d3", "d2"])
  expect clue(layout, :lift([0, 2]))
    == "The spot is good, but the den can't be finished with the arms as they lie."
  expect answer(layout, :lift([0, 2])) == "Try: lift 1\nTry: lift 3"
}

test "only a forced passage is called forced, and a move is given by its bends and its tip" {
  layout = layout_of(cove(), "b2", [])
  move = hints.Move { arm: 1, route: squares("d2 e2 f2 f3 f4") }
  forced = Hint.passage(squares("e2 f2 f3"), move)
  free = Hint.free_choice(move)
  expect clue(layout, forced)
    == "To finish from here, an arm must use the passage at e2 f2 f3 (***)."
  expect clue(layout, free)
    == "No passage is forced: there is more than one way to finish from here."
  expect answer(layout, each(forced, free)) == "Try: arm 2 f2 f4"
}

test "once the den is won, a hint only says so" {
  layout = layout_of(cove(), "b2", [])
  expect nudge(layout, :solved) == victory and answer(layout, :solved) == victory
}
