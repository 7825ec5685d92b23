// The helpers for playing a game by typing lines. The tests that use them are in play/.
import random
import ./area { Area }
import ./builder { DenSize }
import ./fixtures { cove, layout_of, squares }
import ./routes { all_routes }
import ./water

// Wraps a Game, since other tests couldn't see methods that were added to Game itself.
pub type TestGame { game: Game }

pub fn TestGame.new(size: DenSize, number: u32) -> TestGame {
  TestGame.of(Puzzle.new(size, number))
}

pub fn TestGame.of(take puzzle: Puzzle) -> TestGame { TestGame { game: Game.new(puzzle) } }

pub fn small_den_after(number: u32, lines: [Str]) -> TestGame {
  var game = TestGame.new(:small, number)
  game.enter_all(lines)
  game
}

pub fn small_3_after(lines: [Str]) -> TestGame { small_den_after(3, lines) }

pub fn TestGame.puzzle(self) -> Puzzle { @game.puzzle }

pub fn TestGame.layout(self) -> Layout { @game.layout }

pub fn TestGame.status(self) -> Text { @game.status() }

pub fn TestGame.respond(edit self, line: Str) -> Reply { @game.respond(line) }

pub fn TestGame.enter(edit self, line: Str) -> Text {
  :say(text) = @respond(line) else panic("no reply")
  text
}

pub fn TestGame.enter_all(edit self, lines: [Str]) {
  for line in lines { _ = @enter(line) }
}

// The command that seats her on the spot that the den was built around.
pub fn TestGame.winning_sit(self) -> Text {
  spot = @game.puzzle.solution.spot else panic("she isn't seated")
  "sit {spot.corner}"
}

// The commands that lay the arrangement that the den was built around.
pub fn TestGame.winning_moves(self) -> List<Text> {
  var moves: List<Text> = [@winning_sit()]
  for arm, route in @game.puzzle.solution.routes { moves.push("arm {arm + 1} {view.names(route)}") }
  moves
}

pub fn TestGame.lay_at_random(edit self, arm: Size, edit rng: random.Rng) {
  layout = @layout()
  spot = layout.spot else panic("she isn't seated")
  open = Area.of(layout.den.squares().filter(square => water.is_open(layout, square)))
  if rng.choice(all_routes(spot, open, [layout.den.arms[arm]])) is some(route) {
    expect @enter("arm {arm + 1} {view.names(route)}").contains("Safe: ")
  }
}

// Each line has to have the same reply and the same effect as the one that is paired with it.
pub fn TestGame.expect_same(edit self, pairs: [(Str, Str)]) {
  for (line, equivalent) in pairs {
    var other = copy self
    expect @enter(line) == other.enter(equivalent)
    expect self == other
  }
}

pub fn TestGame.expect_no_change(edit self, line: Str, reply: Str) {
  before = copy self
  expect @enter(line) == reply
  expect self == before
}

test "a den can be played to the end, and taken back move by move" {
  var game = TestGame.new(each(DenSize.all), 1)
  var screens: List<Text> = [game.status()]
  for move in game.winning_moves() {
    screens.push(game.enter(move))
    _ = game.enter(move)  // This changes nothing, so it leaves nothing to undo.
  }

  expect screens.pop() is some(last) and last.ends_with(wording.victory)
  expect not screens[1].contains(wording.victory)
  for screen in reverse screens { expect game.enter("undo") == screen }
  expect game.enter("undo") == "There is no move to take back."
}

test "mistakes and questions leave the game as it was" {
  var game = small_den_after(1, [])
  expect game.enter("arm 1 b2") == "Pick her spot first, with sit."
  _ = game.enter(game.winning_sit())
  before = game
  (line, reply) = each(
    ("sit a1", "She needs 2x2"),
    ("sit p16", "She needs 2x2"),
    ("arm 1 a1", "a1 isn't straight on"),
    ("lift 5", "arms 1 to 4"),
    ("swim", "Type help"),
    ("help", "lift 2"),
    ("help", "swap 1 4"),
    ("look", "Den: small 1"),
    ("solution", "Safe: 6 of 6"),
  )

  expect game.enter(line).contains(reply)
  expect game == before
}

test "an arm that never leaves her body is refused" {
  expect traced(layout_of(cove(), "b2", []), 0, squares("c2")) fails Refusal.under_mother(_)
}

test "new keeps the size and counts on, unless it's told otherwise" {
  var game = small_den_after(4294967295, [])
  expect game.enter("new").starts_with("Den: small 0\n")
  expect game.enter("new medium").starts_with("Den: medium 1\n")
  _ = game.enter(game.winning_sit())
  _ = game.enter("new 40")
  expect game == TestGame.new(:medium, 40)
}

type Typed =
  | sit(Square)
  | arm(u8, List<Square>)
  | grow(u8, List<Square>)
  | trim(u8, Square?)
  | lift(u8)
  | swap(u8, u8)
  | reach(u8?)
  | spots
  | undo
  | noise(Text)

test "nothing that is typed crashes the game" (lines: List<Typed>) {
  var game = small_den_after(1, [])
  _ = game.enter(game.winning_sit())
  for line in lines {
    _ = game.respond(match line {
      :sit(square) => "sit {square}"
      :arm(arm, waypoints) => "arm {arm} {view.names(waypoints)}"
      :grow(arm, waypoints) => "grow {arm} {view.names(waypoints)}"
      :trim(arm, some(tip)) => "trim {arm} {tip}"
      :trim(arm, none) => "trim {arm}"
      :lift(arm) => "lift {arm}"
      :swap(first, second) => "swap {first} {second}"
      :reach(some(arm)) => "reach {arm}"
      :reach(none) => "reach"
      :spots => "spots"
      :undo => "undo"
      :noise(text) => text
    })
  }
}

test "a den can be won a piece at a time" {
  var game = small_3_after(["sit h3"])
  game.expect_same([
    ("grow 4 e3", "arm 4 e3"),
    ("grow 4 c3", "arm 4 c3"),
    ("grow 4 c2", "arm 4 c3 c2"),
    ("grow 4 c2", "arm 4 c3 c2"),
  ])

  expect game.enter("undo").contains("Length   0/3   0/3   0/3   5/6\n")
  game.expect_same([
    ("grow 4 c2", "arm 4 c3 c2"),
    ("grow 1 e4", "arm 1 e4"),
    ("grow 3 h6", "arm 3 h6"),
    ("grow 3 g6", "arm 3 h6 g6"),
    ("grow 2 i6 j6", "arm 2 i6 j6"),
  ])

  expect game.status().ends_with(wording.victory)
}

test "a den may be won with an arm to spare" {
  var game = small_den_after(0, ["sit c5", "arm 2 b5 b2", "arm 3 g5 g4"])
  expect game.enter("arm 4 d8 h8").ends_with(wording.victory)
  expect game.layout().curled_arms() == [0]
}

test "grow is refused by the rules for the whole arm" {
  var game = small_3_after([])
  game.expect_no_change(each("grow 4 e3", "grow 5 e3"), "Pick her spot first, with sit.")
  game = small_3_after(["sit h3", "arm 4 e3 e2"])
  game.expect_no_change("grow 4 d2", "That takes 2 bends, and this arm's limit is 1.")
  game.expect_no_change("grow 4 e3", "The arm would cross itself on e3.")
  game.expect_no_change(
    "grow 4 c3",
    "c3 isn't straight on from e2. Name each square where the arm bends.",
  )

  game.enter_all(["arm 1 f4", "arm 2 h6", "arm 3 i7"])
  game.expect_no_change("grow 2 f6", "There are eggs on f6. Lay the arm beside them.")
  game.expect_no_change("grow 3 h7", "That takes 4 squares, and this arm's length is 3.")
  game.expect_no_change("grow 2 i6", "Arm 3 already lies on i6.")
  game.expect_no_change("grow 5 e3", "In this den she uses arms 1 to 4.")
  game.expect_no_change("grow 5 a1", "In this den she uses arms 1 to 4.")
}

test "grow to any square does what arm does with the present squares first" {
  present = each("", "g3", "g3 f3 e3", "g3 f3 e3 e2")
  start = small_3_after(["sit h3", "arm 1 e4", "arm 4 {present}", "hint"])
  for square in start.layout().den.squares() {
    var game = copy start
    game.expect_same([("grow 4 {square}", "arm 4 {present} {square}")])
  }
}

test "an arm can be trimmed by a square or to a square, until it is curled up" {
  var game = small_3_after(["sit h3", "arm 4 b3"])
  game.expect_same([("trim 4", "arm 4 c3")])
  game.expect_no_change("trim 4 c2", "Arm 4 doesn't lie on c2.")
  game.expect_same([("trim 4 g3", "arm 4 g3")])
  game.expect_no_change("trim 4 g3", game.status())
  game.expect_same([("trim 4", "lift 4")])
  game.expect_no_change("trim 4", game.status())
  expect game.enter("undo").contains("Length   0/3   0/3   0/3   1/6\n")
  expect game.enter("undo").contains("Length   0/3   0/3   0/3   5/6\n")
}

test "trim needs her seated, an arm of the den, and a square of that arm" {
  var game = small_3_after([])
  for line in ["trim 4", "trim 4 g3", "trim 5"] {
    game.expect_no_change(line, "Pick her spot first, with sit.")
  }

  game = small_3_after(["sit h3", "arm 4 e3", "hint"])
  game.expect_no_change("trim 5", "In this den she uses arms 1 to 4.")
  game.expect_no_change("trim 5 g3", "In this den she uses arms 1 to 4.")
  game.expect_no_change("trim 1 g3", "Arm 1 doesn't lie on g3.")
  game.expect_no_change("trim 4 h3", "Arm 4 doesn't lie on h3.")
}
