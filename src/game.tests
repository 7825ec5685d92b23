// The helpers for playing a game by typing lines. The tests that use them are in play/.
import random
import ./area { Area }
import ./builder { DenSize }
import ./fixtures { cove, layout_of, squares }
import ./routes { all_routes }
import ./water

// Wraps a Game, since other tests couldn't see methods that were added to Game itself.
pub type TestGame { game: Game }

pub fn TestGame.new(size: DenSize, number: u32) -> TestGame {
  TestGame.of(Puzzle.new(size, number))
}

pub fn TestGame.of(take puzzle: Puzzle) -> TestGame { TestGame { game: Game.new(puzzle) } }

pub fn small_den_after(number: u32, lines: [Str]) -> TestGame {
  var game = TestGame.new(:small, number)
  game.enter_all(lines)
  game
}

pub fn small_3_after(lines: [Str]) -> TestGame { small_den_after(3, lines) }

pub fn TestGame.puzzle(self) -> Puzzle { @game.puzzle }

pub fn TestGame.layout(self) -> Layout { @game.layout }

pub fn TestGame.status(self) -> Text { @game.status() }

pub fn TestGame.respond(edit self, line: Str) -> Reply { @game.respond(line) }

pub fn TestGame.enter(edit self, line: Str) -> Text {
  :say(text) = @respond(line) else panic("no reply")
  text
}

pub fn TestGame.enter_all(edit self, lines: [Str]) {
  for line in lines { _ = @enter(line) }
}

// The command that seats her on the spot that the den was built around.
pub fn TestGame.winning_sit(self) -> Text {
  spot = @game.puzzle.solution.spot else panic("she isn't seated")
  "sit {spot.corner}"
}

// The commands that lay the arrangement that the den was built around.
pub fn TestGame.winning_moves(self) -> List<Text> {
  var moves: List<Text> = [@winning_sit()]
  for arm, route in @game.puzzle.solution.routes { moves.push("arm {arm + 1} {view.names(route)}") }
  moves
}

pub fn TestGame.lay_at_random(edit self, arm: Size, edit rng: random.Rng) {
  layout = @layout()
  spot = layout.spot else panic("she isn't seated")
  open = Area.of(layout.den.squares().filter(square => water.is_open(layout, square)))
  if rng.choice(all_routes(spot, open, [layout.den.arms[arm]])) is some(route) {
    expect @enter("arm {arm + 1} {view.names(route)}").contains("Safe: ")
  }
}

// Each line has to have the same reply and the same effect as the one that is paired with it.
pub fn TestGame.expect_same(edit self, pairs: [(Str, Str)]) {
  for (line, equivalent) in pairs {
    var other = copy self
    expect @enter(line) == other.enter(equivalent)
    expect self == other
  }
}

pub fn TestGame.expect_no_change(edit self, line: Str, reply: Str) {
  before = copy self
  expect @enter(line) == reply
  expect self == before
}

test "a den can be played to the end, and taken back move by move" {
  var game = TestGame.new(each(DenSize.all), 1)
  var screens: List<Text> = [game.status()]
  for move in game.winning_moves() {
    screens.push(game.enter(move))
    _ = game.enter(move)  // This changes nothing, so it leaves nothing to undo.
  }

  expect screens.pop() is some(last) and last.ends_with(wording.victory)
  expect not screens[1].contains(wording.victory)
  for screen in reverse screens { expect game.enter("undo") == screen }
  expect game.enter("undo") == "There is no move to take back."
}

test "mistakes and questions leave the game as it was" {
  var game = small_den_after(1, [])
  expect game.enter("arm 1 b2") == "Pick her spot first, with sit."
  _ = game.enter(game.winning_sit())
  before = game
  (line, reply) = each(
    ("sit a1", "She needs 2x2"),
    ("sit p16", "She needs 2x2"),
    ("arm 1 a1", "a1 isn't straight on"),
    ("lift 5", "arms 1 to 4"),
    ("swim", "Type help"),
    ("help", "lift 2"),
    ("help", "swap 1 4"),
    ("look", "Den: small 1"),
    ("solution", "Safe: 6 of 6"),
  )

  expect game.enter(line).contains(reply)
  expect game == before
}

test "an arm that never leaves her body is refused" {
  expect traced(layout_of(cove(), "b2", []), 0, squares("c2")) fails Refusal.under_mother(_)
}

test "new keeps the size and counts on, unless it's told otherwise" {
  var game = small_den_after(4294967295, [])
  expect game.enter("new").starts_with("Den: small 0\n")
  expect game.enter("new medium").starts_with("Den: medium 1\n")
  _ = game.enter(game.winning_sit())
  _ = game.enter("new 40")
  expect game == TestGame.new(:medium, 40)
}

type Typed =
  | sit(Square)
  | arm(u8, List<Square>)
  | grow(u8, List<Square>)
  | trim(u8, Square?)
  | lift(u8)
  | swap(u8, u8)
  | reach(u8?)
  | spots
  | undo
  | noise(Text)

test "nothing that is typed crashes the game" (lines: List<Typed>) {
  var game = small_den_after(1, [])
  _ = game.enter(game.winning_sit())
  for line in lines {
    _ = game.respond(match line {
      :sit(square) => "sit {square}"
      :arm(arm, waypoints) => "arm {arm} {view.names(waypoints)}"
      :grow(arm, waypoints) => "grow {arm} {view.names(waypoints)}"
      :trim(arm, some(tip)) => "trim {arm} {tip}"
      :trim(arm, none) => "trim {arm}"
      :lift(arm) => "lift {arm}"
      :swap(first, second) => "swap {first} {second}"
      :reach(some(arm)) => "reach {arm}"
      :reach(none) => "reach"
      :spots => "spots"
      :undo => "undo"
      :noise(text) => text
    })
  }
}

fn TestGame.follow_hints(edit self) {
  var moves = 0
  while @enter("hint") != wording.victory {
    for line in @enter("hint").lines() {
      if line.strip_prefix("Try: ") is some(move) { expect @enter(move).contains("Safe: ") }
    }

    moves += 1
    expect moves <= @layout().routes.size + 1
  }
}

// Asks for both hints and then enters the line, after which the next hint has to be a nudge.
fn TestGame.expect_hints_to_restart(edit self, line: Str) {
  expect not @enter("hint").contains("Try: ")
  expect @enter("hint").contains("Try: ")
  _ = @enter(line)
  var later = copy self
  nudge = later.enter("hint")
  expect nudge.ends_with("Type hint again for the move.") and not nudge.contains("Try: ")
}

test "following the hints wins, from no spot or any, with an arm laid anyhow" {
  fresh = TestGame.new(each(DenSize.small, DenSize.medium), u32(each(0..2)))
  var starts: List<TestGame> = [fresh]
  for spot in fresh.layout().den.spots() {
    var game = copy fresh
    _ = game.enter("sit {spot.corner}")
    for side in spot.corner.neighbors() { _ = game.enter("arm 4 {side}") }
    starts.push(game)
  }

  for edit game in starts { game.follow_hints() }
}

// The claims on hints say nothing of a search that panics or never ends.
test "following the hints wins a large den, with several arms laid at random" {
  set_time_limit(120s)
  fresh = TestGame.new(:large, 7)
  var rng = random.new(1)
  for _ in 0..12 {
    var game = copy fresh
    _ = game.enter(game.winning_sit())
    for arm in 0..game.layout().routes.size {
      if rng.chance(0.5) { game.lay_at_random(arm, edit rng) }
    }

    game.follow_hints()
  }
}

test "after a move, an undo or new, the next hint is only a nudge again" {
  var game = small_den_after(1, [])
  for line in [game.winning_sit(), "undo", "new"] { game.expect_hints_to_restart(line) }
  for (laid, line) in [
    ("arm 4 f3", "grow 4 e3"),
    ("arm 4 f3", "trim 4"),
    ("arm 4 f3", "trim 4 g3"),
    ("arm 1 e3", "swap 1 4"),
  ] {
    game = small_3_after(["sit h3", laid])
    game.expect_hints_to_restart(line)
  }
}

test "what the hints say before she sits, on a bad spot and in a lost position" {
  (moves, clue, answer) = each(
    ("", "There is a good spot in rows 3 and 4.", "Try: sit h3"),
    (
      "sit c5",
      "She can't save every cluster from here. There is a good spot in rows 3 and 4.",
      "Try: sit h3",
    ),
    (
      "sit h3\narm 4 b3\narm 1 e4",
      "The spot is good, but the den can't be finished with the arms as they lie.",
      "Try: lift 4",
    ),
  )

  var game = small_3_after(moves.lines())
  expect game.enter("hint") == "{clue}\nType hint again for the move."
  expect game.enter("hint") == answer
}

test "both hints put stars on the passage, and nowhere else" {
  var game = small_3_after([])
  starred = game.enter("sit h3").replace(" 3 ███ ~  ~  ~  ~  ~ ", " 3 ███ ~  ~ *********")
  expect game.enter("hint") == """
    {starred}
    To finish from here, an arm must use the passage at f3 e3 d3 (***).
    Type hint again for the move.
    """
  expect game.enter("hint") == "{starred}\nTry: arm 4 c3 c2"
}

test "squares that two arms can share out between them aren't hinted as one passage" {
  var game = small_den_after(105, ["sit g4"])
  :passage(passage, _) = hints.suggest(game.layout()) else panic("no passage was hinted")

  // Every win covers f5, e5 and e6, but in this one arm 1 ends on e5 and arm 4 goes by on e6.
  game.enter_all(["arm 1 e5", "arm 2 h2 i2", "arm 3 g2 e2", "arm 4 g6 e6 e7"])
  expect game.status().ends_with(wording.victory)
  expect game.layout().routes.any(route => passage.all(square => route.has(square)))
}

test "an arm that is laid to the end of the stars is taken on from there, and not called lost" {
  var game = small_3_after(["sit h3"])
  expect game.enter("hint").contains("an arm must use the passage at f3 e3 d3 ")
  _ = game.enter("arm 4 d3")
  expect game.enter("hint").contains("an arm must use the passage at i5 i6 j6 ")
  game.enter_all(["arm 2 i6 j6", "arm 3 h6 g6", "arm 1 e4"])
  expect game.enter("hint").contains("an arm must use the passage at c3 c2 ")
  expect game.enter("hint").ends_with("Try: arm 4 c3 c2")
}

test "a den can be won a piece at a time" {
  var game = small_3_after(["sit h3"])
  game.expect_same([
    ("grow 4 e3", "arm 4 e3"),
    ("grow 4 c3", "arm 4 c3"),
    ("grow 4 c2", "arm 4 c3 c2"),
    ("grow 4 c2", "arm 4 c3 c2"),
  ])

  expect game.enter("undo").contains("Length   0/3   0/3   0/3   5/6\n")
  game.expect_same([
    ("grow 4 c2", "arm 4 c3 c2"),
    ("grow 1 e4", "arm 1 e4"),
    ("grow 3 h6", "arm 3 h6"),
    ("grow 3 g6", "arm 3 h6 g6"),
    ("grow 2 i6 j6", "arm 2 i6 j6"),
  ])

  expect game.status().ends_with(wording.victory)
}

test "a den may be won with an arm to spare" {
  var game = small_den_after(0, ["sit c5", "arm 2 b5 b2", "arm 3 g5 g4"])
  expect game.enter("arm 4 d8 h8").ends_with(wording.victory)
  expect game.layout().curled_arms() == [0]
}

test "an arm that a win leaves spare still can't take a route that is too long for it" {
  var game = small_den_after(0, ["sit c5", "arm 2 b5 b2", "arm 3 g5 g4", "arm 4 d8 h8"])
  game.expect_refused_swap(1, 2, "Arm 2's route takes 4 squares, and arm 1's length is 3.")
}

test "grow is refused by the rules for the whole arm" {
  var game = small_3_after([])
  game.expect_no_change(each("grow 4 e3", "grow 5 e3"), "Pick her spot first, with sit.")
  game = small_3_after(["sit h3", "arm 4 e3 e2"])
  game.expect_no_change("grow 4 d2", "That takes 2 bends, and this arm's limit is 1.")
  game.expect_no_change("grow 4 e3", "The arm would cross itself on e3.")
  game.expect_no_change(
    "grow 4 c3",
    "c3 isn't straight on from e2. Name each square where the arm bends.",
  )

  game.enter_all(["arm 1 f4", "arm 2 h6", "arm 3 i7"])
  game.expect_no_change("grow 2 f6", "There are eggs on f6. Lay the arm beside them.")
  game.expect_no_change("grow 3 h7", "That takes 4 squares, and this arm's length is 3.")
  game.expect_no_change("grow 2 i6", "Arm 3 already lies on i6.")
  game.expect_no_change("grow 5 e3", "In this den she uses arms 1 to 4.")
  game.expect_no_change("grow 5 a1", "In this den she uses arms 1 to 4.")
}

test "grow to any square does what arm does with the present squares first" {
  present = each("", "g3", "g3 f3 e3", "g3 f3 e3 e2")
  start = small_3_after(["sit h3", "arm 1 e4", "arm 4 {present}", "hint"])
  for square in start.layout().den.squares() {
    var game = copy start
    game.expect_same([("grow 4 {square}", "arm 4 {present} {square}")])
  }
}

test "an arm can be trimmed by a square or to a square, until it is curled up" {
  var game = small_3_after(["sit h3", "arm 4 b3"])
  game.expect_same([("trim 4", "arm 4 c3")])
  game.expect_no_change("trim 4 c2", "Arm 4 doesn't lie on c2.")
  game.expect_same([("trim 4 g3", "arm 4 g3")])
  game.expect_no_change("trim 4 g3", game.status())
  game.expect_same([("trim 4", "lift 4")])
  game.expect_no_change("trim 4", game.status())
  expect game.enter("undo").contains("Length   0/3   0/3   0/3   1/6\n")
  expect game.enter("undo").contains("Length   0/3   0/3   0/3   5/6\n")
}

test "trim needs her seated, an arm of the den, and a square of that arm" {
  var game = small_3_after([])
  for line in ["trim 4", "trim 4 g3", "trim 5"] {
    game.expect_no_change(line, "Pick her spot first, with sit.")
  }

  game = small_3_after(["sit h3", "arm 4 e3", "hint"])
  game.expect_no_change("trim 5", "In this den she uses arms 1 to 4.")
  game.expect_no_change("trim 5 g3", "In this den she uses arms 1 to 4.")
  game.expect_no_change("trim 1 g3", "Arm 1 doesn't lie on g3.")
  game.expect_no_change("trim 4 h3", "Arm 4 doesn't lie on h3.")
}

// A swap has to end on the screen and the position that the moves give in a new game of this den.
fn TestGame.expect_swap(edit self, line: Str, moves: [Str]) {
  var laid_by_hand = TestGame.of(@puzzle())
  laid_by_hand.enter_all(moves)
  expect @enter(line) == laid_by_hand.status()
  expect @layout() == laid_by_hand.layout()
}

test "a swap can free the arm that a cluster needs, and announces a win" {
  var game = small_3_after(["sit h3", "arm 1 e3", "arm 4 e4"])
  expect game.enter("reach") == "b2: none\nc4: none\nf6: 2 3 (4)\nj7: 2 3"
  game.expect_swap(each("swap 1 4", "swap 4 1"), ["sit h3", "arm 4 e3", "arm 1 e4"])
  expect game.enter("reach") == "b2: 4\nc4: 4\nf6: 2 3\nj7: 2 3"
  game.enter_all(["grow 4 c3 c2", "arm 3 h6 g6", "arm 2 i6 j6"])
  game.expect_swap("swap 3 2", ["sit h3", "arm 4 c3 c2", "arm 1 e4", "arm 2 h6 g6", "arm 3 i6 j6"])
  expect game.status().ends_with(wording.victory)
}

test "a curled arm takes over the route, and each swap is one move to undo" {
  var game = small_3_after(["sit h3", "arm 4 h6 g6"])
  game.expect_swap("swap 4 3", ["sit h3", "arm 3 h6 g6"])
  game.expect_swap("swap 2 3", ["sit h3", "arm 2 h6 g6"])
  game.expect_same([("trim 2", "arm 2 h6")])
  for arm in [2, 3, 4] {
    expect game.enter("undo") == small_3_after(["sit h3", "arm {arm} h6 g6"]).status()
  }
}

test "swapping an arm with itself, or two curled arms, changes nothing" {
  var game = small_3_after(["sit h3", "arm 2 h6", "hint"])
  game.expect_no_change(each("swap 2 2", "swap 1 3", "swap 1 1"), game.status())
  expect game.enter("undo") == small_3_after(["sit h3"]).status()
}

test "swap refuses a malformed line, then any before she sits, then an arm that the den lacks" {
  example = "Give the numbers of two arms, as in: swap 1 2"
  var game = small_3_after([])
  game.expect_no_change("swap 1", example)
  for line in ["swap 1 2", "swap 1 1", "swap 1 5"] {
    game.expect_no_change(line, "Pick her spot first, with sit.")
  }

  game = small_3_after(["sit h3", "arm 1 f4"])
  for line in ["swap 1 5", "swap 5 1", "swap 5 5"] {
    game.expect_no_change(line, "In this den she uses arms 1 to 4.")
  }

  for line in ["swap", "swap 0 1", "swap 0 5", "swap 1 f4", "swap 1 2 3"] {
    game.expect_no_change(line, example)
  }

  expect game.enter("undo") == small_3_after(["sit h3"]).status()
}

fn TestGame.expect_refused_swap(edit self, first: Int, second: Int, reply: Str) {
  @expect_no_change("swap {first} {second}", reply)
  @expect_no_change("swap {second} {first}", reply)
}

test "a swap that would take an arm past its limits is refused, in either order" {
  var game = small_3_after(["sit h3", "arm 1 e4", "arm 2 h6 g6", "arm 4 d3", "hint"])
  game.expect_refused_swap(1, 4, "Arm 4's route takes 4 squares, and arm 1's length is 3.")
  game.expect_refused_swap(3, 4, "Arm 4's route takes 4 squares, and arm 3's length is 3.")
  game.expect_refused_swap(1, 2, "Arm 2's route takes 1 bend, and arm 1's limit is 0.")
}

test "a route that is both too long and too bent to swap is refused for its length" {
  var game = small_3_after(["sit h3", "arm 4 c3 c2"])
  game.expect_refused_swap(4, 1, "Arm 4's route takes 6 squares, and arm 1's length is 3.")
  game.expect_refused_swap(2, 4, "Arm 4's route takes 6 squares, and arm 2's length is 3.")
  expect game.enter("undo") == small_3_after(["sit h3"]).status()
}

test "a refused swap names the arm that has the route now, while arm and grow name none" {
  var game = small_3_after(["sit h3", "arm 4 f3 f2"])
  game.expect_refused_swap(4, 1, "Arm 4's route takes 1 bend, and arm 1's limit is 0.")
  game.expect_swap("swap 4 2", ["sit h3", "arm 2 f3 f2"])
  game.expect_refused_swap(1, 2, "Arm 2's route takes 1 bend, and arm 1's limit is 0.")
  _ = game.enter("lift 2")
  game.expect_no_change("arm 1 f3 f2", "That takes 1 bend, and this arm's limit is 0.")
  game.expect_no_change("grow 1 d3", "That takes 4 squares, and this arm's length is 3.")
}

test "if neither route fits, a swap is refused for the one that the lower arm would take" {
  var game = small_den_after(0, ["sit c5", "arm 4 d8 h8", "arm 3 e5 e4 f4"])
  game.expect_refused_swap(4, 3, "Arm 4's route takes 6 squares, and arm 3's length is 4.")
  _ = game.enter("trim 4 e8")
  game.expect_refused_swap(4, 3, "Arm 3's route takes 2 bends, and arm 4's limit is 1.")
  _ = game.enter("trim 3")
  expect game.enter("swap 4 3").contains("Length   0/3   0/4   3/4   2/6\n")
}

// What an arm uses and what it may use, read from a row of the table under the picture.
fn shown_use(screen: Str, heading: Str, arm: Int) -> (Int, Int) {
  row = screen.lines().first_where(line => line.starts_with(heading)) else panic("no such row")
  cell = row.words().get(arm) else panic("no such arm")
  [used, limit] = cell.split('/').filter_map(digits => digits.to_int()) else panic("a bad cell")
  (used, limit)
}

// All that the table gives as a reason why `taker` can't have the route of `holder`, length first.
fn shown_misfits(screen: Str, holder: Int, taker: Int) -> List<Text> {
  var misfits = List<Text>()
  for (heading, unit, limit_name) in [("Length", "square", "length"), ("Bends", "bend", "limit")] {
    (used, _) = shown_use(screen, heading, holder)
    (_, limit) = shown_use(screen, heading, taker)
    if used > limit {
      amount = used.with_noun(unit, "{unit}s")
      misfits.push(
        "Arm {holder}'s route takes {amount}, and arm {taker}'s {limit_name} is {limit}."
      )
    }
  }

  misfits
}

test "with arms laid at random, each refused swap is true of the table that the player sees" {
  // In these dens a shorter arm has more bends than a longer one, so both routes can fail to fit.
  (size, number) = each((DenSize.small, 0), (DenSize.medium, 0), (DenSize.large, 2))
  var game = TestGame.new(size, u32(number))
  var rng = random.new(1)
  var kinds = Set<(Bool, Bool)>()
  arms = game.layout().routes.size
  for _ in 0..20 {
    _ = game.enter(game.winning_sit())
    for arm in 0..arms {
      if rng.chance(0.8) { game.lay_at_random(arm, edit rng) }
    }

    screen = game.status()
    for lower in 1..=arms {
      for higher in lower + 1..=arms {
        for_lower = shown_misfits(screen, holder: higher, taker: lower)
        for_higher = shown_misfits(screen, holder: lower, taker: higher)
        misfits = for_lower + for_higher
        game.expect_refused_swap(lower, higher, misfits.first() else continue)
        kinds.add((for_lower.is_empty(), for_higher.is_empty()))
      }
    }
  }

  // Swaps were refused for just the lower arm, for just the higher one, and for both.
  expect kinds.size == 3
}

test "in a large den, a swapped route goes on by its new arm's limits" {
  var game = TestGame.new(:large, 7)
  _ = game.enter("sit h6")
  before = game.enter("arm 8 f6")
  after = game.enter("swap 8 1")
  expect after
    == before
      .replace(" 8━━━━╭", " 1━━━━╭")
      .replace("Length   0/3", "Length   2/3")
      .replace("2/9", "0/9")
  expect game.enter("reach 1") == after
    .replace("(o)(o) ~  1━", "(o)(o) +  1━")
    .replace(" 7 ███ ~  ~  ~ ███ ~ ", " 7 ███ ~  ~  ~ ███ + ")
  expect game.enter("undo") == before
}

test "reach marks where a curled arm could go, and where a laid one could go on to" {
  var game = small_3_after(["sit h3"])
  game.expect_no_change(
    "reach 3",
    """
          a  b  c  d  e  f  g  h  i  j  k
       1 █████████████████████████████████ 1
       2 ███(o) ~  ~  ~  +  + ███ + ██████ 2
       3 ███ ~  ~  ~  +  +  + ╭────╮██████ 3
       4 ███ ~ (o)(o) +  +  + ╰─••─╯██████ 4
       5 ███ ~  ~  ~  ~ (o)███ +  +  + ███ 5
       6 ██████ ~  ~  ~ (o) +  +  +  + ███ 6
       7 ███ ~  ~  ~  ~  ~  ~  +  + (o)███ 7
       8 ██████ ~ ███ ~ ███ ~ ████████████ 8
       9 ██████████████████SEA████████████ 9
      Arm        1     2     3     4
      Length   0/3   0/3   0/3   0/6
      Bends    0/0   0/1   0/1   0/1
      Safe: 0 of 6
      Neglected (no arm): b2 c4 d4 f5 f6 j7
      """,
  )
  _ = game.enter("arm 4 e3")
  game.expect_no_change(
    "reach 4",
    """
          a  b  c  d  e  f  g  h  i  j  k
       1 █████████████████████████████████ 1
       2 ███(o) +  +  +  ~  ~ ███ . ██████ 2
       3 ███ +  +  +  4━━━━━━━╭────╮██████ 3
       4 ███ ~ (o)(o) +  ~  ~ ╰─••─╯██████ 4
       5 ███ ~  ~  ~  + (o)███ ~  ~  ~ ███ 5
       6 ██████ ~  ~  + (o) ~  ~  ~  ~ ███ 6
       7 ███ ~  ~  ~  ~  ~  ~  ~  ~ (o)███ 7
       8 ██████ ~ ███ ~ ███ ~ ████████████ 8
       9 ██████████████████SEA████████████ 9
      Arm        1     2     3     4
      Length   0/3   0/3   0/3   3/6
      Bends    0/0   0/1   0/1   0/1
      Safe: 0 of 6
      Neglected (no arm): b2 c4 d4 f5 f6 j7
      """,
  )
  game.expect_no_change("reach 5", "In this den she uses arms 1 to 4.")
  full_length = game.enter("arm 1 e4")
  game.expect_no_change("reach 1", full_length)
}

test "reach marks the entrance and stale water like any other square" {
  var game = small_3_after([])
  game.expect_no_change(each("reach", "reach 1", "reach 5"), "Pick her spot first, with sit.")
  _ = game.enter("sit g6")
  game.expect_no_change(
    "reach 2",
    """
          a  b  c  d  e  f  g  h  i  j  k
       1 █████████████████████████████████ 1
       2 ███(x) .  .  .  .  . ███ . ██████ 2
       3 ███ .  .  .  .  .  .  +  . ██████ 3
       4 ███ . (x)(x) .  .  +  +  + ██████ 4
       5 ███ .  .  .  . (x)███ +  +  + ███ 5
       6 ██████ .  .  + (x)╭────╮ +  + ███ 6
       7 ███ .  .  +  +  + ╰─••─╯ + (x)███ 7
       8 ██████ . ███ + ███ + ████████████ 8
       9 ██████████████████ + ████████████ 9
      Arm        1     2     3     4
      Length   0/3   0/3   0/3   0/6
      Bends    0/0   0/1   0/1   0/1
      Safe: 0 of 6
      Neglected (no arm): b2 c4 d4 f5 f6 j7
      Smothered (no fresh water): b2 c4 d4 f5 f6 j7
      """,
  )
}

test "reach doesn't announce a win" {
  var game = small_3_after(["sit h3", "arm 4 c3 c2", "arm 1 e4", "arm 3 h6 g6", "arm 2 i6 j6"])
  expect game.enter("reach 1").ends_with("Safe: 6 of 6")
  game.expect_no_change("reach", "No cluster is neglected.")
}

test "reach lists the arms for each neglected cluster, as the arms are laid" {
  var game = small_3_after([])
  for (move, list) in [
    ("sit h3", "b2: 4\nc4: 4\nd4: 1 2 3 4\nf5: 1 2 3 4\nf6: 2 3 4\nj7: (1) 2 3 4"),
    ("arm 4 d3", "b2: 4\nc4: 4\nf5: 1 2 3\nf6: 2 3\nj7: (1) 2 3"),
    ("arm 1 i7", "b2: 4\nc4: 4\nf5: 2 3\nf6: 2 3"),
    ("arm 4 e3 e2", "b2: none\nc4: none\nd4: 2 3\nf5: 2 3\nf6: 2 3"),
  ] {
    _ = game.enter(move)
    _ = game.enter("hint")
    game.expect_no_change("reach", list)
  }
}

test "spots stars where she has sat, even if that was undone, until the next new" {
  unstarred = "Spots with every cluster in reach: c5 d5 d6 e3 f2 f3 g3 h3"
  starred = "Spots with every cluster in reach: c5 d5* d6 e3 f2 f3 g3 h3*"
  var game = small_3_after([])
  game.expect_no_change("spots", unstarred)
  _ = game.enter("solution")
  game.expect_no_change("spots", unstarred)
  game.enter_all(["sit d5", "sit g6", "sit h3", "arm 4 b3", "hint"])
  game.expect_no_change("spots", starred)
  game.enter_all(["undo", "undo", "sit c4"])
  game.expect_no_change("spots", starred)
  _ = game.enter("new 3")
  game.expect_no_change("spots", unstarred)
}

test "a large den can be worked out with spots and reach" {
  var game = TestGame.new(:large, 7)
  expect game.enter("spots") == "Spots with every cluster in reach: f6 g6 h6 h7 h8 i7"
  _ = game.enter("sit h6")
  expect game.enter("reach") == """
    c3: 6 7 8
    c6: 5 6 7 8
    d6: 1 2 3 4 5 6 7 8
    d11: 8
    e10: 3 4 5 6 7 8
    i10: 1 2 3 4 5 6 7 8
    k10: 2 3 4 5 6 7 8
    l4: 5 6 7 8
    l5: 1 2 3 4 5 6 7 8
    l6: 1 2 3 4 5 6 7 8
    l10: 3 4 5 6 7 8
    m2: 6 7 8
    m8: 2 3 4 5 6 7 8
    """
  _ = game.enter("grow 8 e6")
  expect game.enter("reach 8") == """
        a  b  c  d  e  f  g  h  i  j  k  l  m  n  o  p
     1 ████████████████████████████████████████████████ 1
     2 ████████████ +  + ███████████████ ~ (o)█████████ 2
     3 ██████(o) +  +  + ██████ ~  ~  ~  ~  ~ █████████ 3
     4 ███ +  +  +  +  +  +  +  +  ~ ███(o) ~ █████████ 4
     5 ███ +  +  +  + ██████ +  ~  ~  ~ (o) ~ █████████ 5
     6 ███ + (o)(@) 8━━━━━━━╭────╮ ~  ~ (o) ~  ~ ██████ 6
     7 ███ +  ~  ~ ███ ~  ~ ╰─••─╯ ~  ~  ~ ███ ~ ██████ 7
     8 ███ ~  ~  ~  ~  ~ ███ ~  ~  ~  ~  ~ (o) ~  ~ ███ 8
     9 ███ ~  ~ ███ ~ ███ ~  ~  ~  ~  ~  ~  ~  ~ ██████ 9
    10 ███ ~  ~  ~ (o) ~  ~  ~ (o) ~ (o)(o) ~ ███ ~ ███ 10
    11 ███ ~  ~ (o) ~ ███ ~  ~ ███ ~  ~ ███ ~  ~  ~ SEA 11
    12 ███ ~  ~  ~  ~  ~  ~  ~  ~  ~  ~  ~  ~ █████████ 12
    13 ████████████████████████████████████████████████ 13
    Arm        1     2     3     4     5     6     7     8
    Length   0/3   0/4   0/5   0/5   0/6   0/7   0/7   3/9
    Bends    0/1   0/1   0/1   0/1   0/2   0/2   0/2   0/3
    Safe: 1 of 13
    Neglected (no arm): c3 c6 d11 e10 i10 k10 l4 l5 l6 l10 m2 m8
    """
  expect game.enter("reach") == """
    c3: 6 7 8
    c6: 8
    d11: none
    e10: 3 4 5 6 7
    i10: 1 2 3 4 5 6 7
    k10: 2 3 4 5 6 7
    l4: 5 6 7
    l5: 1 2 3 4 5 6 7
    l6: 1 2 3 4 5 6 7
    l10: 3 4 5 6 7
    m2: 6 7
    m8: 2 3 4 5 6 7
    """
}
