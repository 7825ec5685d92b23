// The helpers for playing a game by typing lines. The tests that use them are in play/.
import random
import ./area { Area }
import ./builder { DenSize }
import ./routes { all_routes }
import ./water

// Wraps a Game, since other tests couldn't see methods that were added to Game itself.
pub type TestGame { game: Game }

pub fn TestGame.new(size: DenSize, number: u32) -> TestGame {
  TestGame.of(Puzzle.new(size, number))
}

pub fn TestGame.of(take puzzle: Puzzle) -> TestGame { TestGame { game: Game.new(puzzle) } }

pub fn small_den_after(number: u32, lines: [Str]) -> TestGame {
  var game = TestGame.new(:small, number)
  game.enter_all(lines)
  game
}

pub fn small_3_after(lines: [Str]) -> TestGame { small_den_after(3, lines) }

pub fn TestGame.puzzle(self) -> Puzzle { @game.puzzle }

pub fn TestGame.layout(self) -> Layout { @game.layout }

pub fn TestGame.status(self) -> Text { @game.status() }

pub fn TestGame.respond(edit self, line: Str) -> Reply { @game.respond(line) }

pub fn TestGame.enter(edit self, line: Str) -> Text {
  :say(text) = @respond(line) else panic("no reply")
  text
}

pub fn TestGame.enter_all(edit self, lines: [Str]) {
  for line in lines { _ = @enter(line) }
}

// The command that seats her on the spot that the den was built around.
pub fn TestGame.winning_sit(self) -> Text {
  spot = @game.puzzle.solution.spot else panic("she isn't seated")
  "sit {spot.corner}"
}

// The commands that lay the arrangement that the den was built around.
pub fn TestGame.winning_moves(self) -> List<Text> {
  var moves: List<Text> = [@winning_sit()]
  for arm, route in @game.puzzle.solution.routes { moves.push("arm {arm + 1} {view.names(route)}") }
  moves
}

pub fn TestGame.lay_at_random(edit self, arm: Size, edit rng: random.Rng) {
  layout = @layout()
  spot = layout.spot else panic("she isn't seated")
  open = Area.of(layout.den.squares().filter(square => water.is_open(layout, square)))
  if rng.choice(all_routes(spot, open, [layout.den.arms[arm]])) is some(route) {
    expect @enter("arm {arm + 1} {view.names(route)}").contains("Safe: ")
  }
}

// Each line has to have the same reply and the same effect as the one that is paired with it.
pub fn TestGame.expect_same(edit self, pairs: [(Str, Str)]) {
  for (line, equivalent) in pairs {
    var other = copy self
    expect @enter(line) == other.enter(equivalent)
    expect self == other
  }
}

pub fn TestGame.expect_no_change(edit self, line: Str, reply: Str) {
  before = copy self
  expect @enter(line) == reply
  expect self == before
}
