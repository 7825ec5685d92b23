// The warnings in help, and that they are true.
import /src/game { small_3_after, small_den_after }
import /src/wording

test "spots may list just the winning spot, and help warns of that" {
  var game = small_den_after(2, [])
  expect game.enter("spots") == "Spots with every cluster in reach: f3"
  expect game.enter("help").contains(
    "A listed spot may still not win.\nSometimes spots lists only one, which gives the answer away.\n"
  )
}

test "new can't be undone, and help warns of that" {
  var game = small_3_after(["sit h3", "arm 4 c3 c2"])
  expect game.enter("new").starts_with("Den: small 4\n")
  game.expect_no_change("undo", "There is no move to take back.")
  expect game.enter("help").contains(
    "\n  new           leave this game and go on to the next den (undo can't bring it back)\n"
  )
}

// Some of the moves in help don't fit this den, but it's proved that undo takes a move back.
test "help warns of just the commands whose examples replace the position for good" {
  start = small_3_after(["sit h3", "arm 2 h6", "arm 4 e3"])
  var lasting = Set<Text>(), warned = Set<Text>()
  for line in wording.help.lines() {
    (example, some(meaning)) = line.trim().cut_text("  ") else continue
    (verb, _) = example.cut(' ')
    if meaning.contains("undo can't bring it back") { warned.add(verb) }

    var game = copy start
    _ = game.respond(example)
    if verb == "undo" or game.layout() == start.layout() { continue }
    _ = game.enter("undo")
    if game.layout() != start.layout() { lasting.add(verb) }
  }

  expect warned == lasting
  expect not lasting.is_empty()
}
