// Games with lines that are refused, or that make no sense.
import /src/game { small_3_after, small_den_after }
import /src/grid { Square }
import /src/view

test "each command has its own order of refusals, before she sits and after" {
  not_seated = "Pick her spot first, with sit."
  no_such_arm = "In this den she uses arms 1 to 4."
  var before = small_3_after([]), after = small_3_after(["sit h3"])
  for (line, first, second) in [
    ("arm 5 a1", not_seated, "a1 isn't straight on from h3. Name each square where the arm bends."),
    ("arm 5 h3", not_seated, "She is sitting on h3."),
    ("arm 5 a3", not_seated, no_such_arm),
    ("grow 5 a1", not_seated, no_such_arm),
    ("grow 5 h3", not_seated, no_such_arm),
    ("trim 5 a1", not_seated, no_such_arm),
    ("swap 1 5", not_seated, no_such_arm),
    ("reach 5", not_seated, no_such_arm),
    ("lift 5", no_such_arm, no_such_arm),
  ] {
    before.expect_no_change(line, first)
    after.expect_no_change(line, second)
  }
}

type Typed =
  | sit(Square)
  | arm(u8, List<Square>)
  | grow(u8, List<Square>)
  | trim(u8, Square?)
  | lift(u8)
  | swap(u8, u8)
  | reach(u8?)
  | spots
  | undo
  | noise(Text)

test "mistakes and questions leave the game as it was" {
  var game = small_den_after(1, [])
  expect game.enter("arm 1 b2") == "Pick her spot first, with sit."
  _ = game.enter(game.winning_sit())
  before = game
  (line, reply) = each(
    ("sit a1", "She needs 2x2"),
    ("sit p16", "She needs 2x2"),
    ("arm 1 a1", "a1 isn't straight on"),
    ("lift 5", "arms 1 to 4"),
    ("swim", "Type help"),
    ("help", "lift 2"),
    ("help", "swap 1 4"),
    ("look", "Den: small 1"),
    ("solution", "Safe: 6 of 6"),
  )

  expect game.enter(line).contains(reply)
  expect game == before
}

test "nothing that is typed crashes the game" (lines: List<Typed>) {
  var game = small_den_after(1, [])
  _ = game.enter(game.winning_sit())
  for line in lines {
    _ = game.respond(match line {
      :sit(square) => "sit {square}"
      :arm(arm, waypoints) => "arm {arm} {view.names(waypoints)}"
      :grow(arm, waypoints) => "grow {arm} {view.names(waypoints)}"
      :trim(arm, some(tip)) => "trim {arm} {tip}"
      :trim(arm, none) => "trim {arm}"
      :lift(arm) => "lift {arm}"
      :swap(first, second) => "swap {first} {second}"
      :reach(some(arm)) => "reach {arm}"
      :reach(none) => "reach"
      :spots => "spots"
      :undo => "undo"
      :noise(text) => text
    })
  }
}
