// Games that use swap.
import random
import /src/builder { DenSize }
import /src/game { TestGame, small_3_after, small_den_after }
import /src/wording

// A swap has to end on the screen and the position that the moves give in a new game of this den.
fn TestGame.expect_swap(edit self, line: Str, moves: [Str]) {
  var laid_by_hand = TestGame.of(@puzzle())
  laid_by_hand.enter_all(moves)
  expect @enter(line) == laid_by_hand.status()
  expect @layout() == laid_by_hand.layout()
}

fn TestGame.expect_refused_swap(edit self, first: Int, second: Int, reply: Str) {
  @expect_no_change("swap {first} {second}", reply)
  @expect_no_change("swap {second} {first}", reply)
}

// What an arm uses and what it may use, read from a row of the table under the picture.
fn shown_use(screen: Str, heading: Str, arm: Int) -> (Int, Int) {
  row = screen.lines().first_where(line => line.starts_with(heading)) else panic("no such row")
  cell = row.words().get(arm) else panic("no such arm")
  [used, limit] = cell.split('/').filter_map(digits => digits.to_int()) else panic("a bad cell")
  (used, limit)
}

// All that the table gives as a reason why `taker` can't have the route of `holder`, length first.
fn shown_misfits(screen: Str, holder: Int, taker: Int) -> List<Text> {
  var misfits = List<Text>()
  for (heading, unit, limit_name) in [("Length", "square", "length"), ("Bends", "bend", "limit")] {
    (used, _) = shown_use(screen, heading, holder)
    (_, limit) = shown_use(screen, heading, taker)
    if used > limit {
      amount = used.with_noun(unit, "{unit}s")
      misfits.push(
        "Arm {holder}'s route takes {amount}, and arm {taker}'s {limit_name} is {limit}."
      )
    }
  }

  misfits
}

test "a swap can free the arm that a cluster needs, and announces a win" {
  var game = small_3_after(["sit h3", "arm 1 e3", "arm 4 e4"])
  expect game.enter("reach") == "b2: none\nc4: none\nf6: 2 3 (4)\nj7: 2 3"
  game.expect_swap(each("swap 1 4", "swap 4 1"), ["sit h3", "arm 4 e3", "arm 1 e4"])
  expect game.enter("reach") == "b2: 4\nc4: 4\nf6: 2 3\nj7: 2 3"
  game.enter_all(["grow 4 c3 c2", "arm 3 h6 g6", "arm 2 i6 j6"])
  game.expect_swap("swap 3 2", ["sit h3", "arm 4 c3 c2", "arm 1 e4", "arm 2 h6 g6", "arm 3 i6 j6"])
  expect game.status().ends_with(wording.victory)
}

test "a curled arm takes over the route, and each swap is one move to undo" {
  var game = small_3_after(["sit h3", "arm 4 h6 g6"])
  game.expect_swap("swap 4 3", ["sit h3", "arm 3 h6 g6"])
  game.expect_swap("swap 2 3", ["sit h3", "arm 2 h6 g6"])
  game.expect_same([("trim 2", "arm 2 h6")])
  for arm in [2, 3, 4] {
    expect game.enter("undo") == small_3_after(["sit h3", "arm {arm} h6 g6"]).status()
  }
}

test "swapping an arm with itself, or two curled arms, changes nothing" {
  var game = small_3_after(["sit h3", "arm 2 h6", "hint"])
  game.expect_no_change(each("swap 2 2", "swap 1 3", "swap 1 1"), game.status())
  expect game.enter("undo") == small_3_after(["sit h3"]).status()
}

test "in a large den, a swapped route goes on by its new arm's limits" {
  var game = TestGame.new(:large, 7)
  _ = game.enter("sit h6")
  before = game.enter("arm 8 f6")
  after = game.enter("swap 8 1")
  expect after
    == before
      .replace(" 8━━━━╭", " 1━━━━╭")
      .replace("Length   0/3", "Length   2/3")
      .replace("2/9", "0/9")
  expect game.enter("reach 1") == after
    .replace("(o)(o) ~  1━", "(o)(o) +  1━")
    .replace(" 7 ███ ~  ~  ~ ███ ~ ", " 7 ███ ~  ~  ~ ███ + ")
  expect game.enter("undo") == before
}

test "swap refuses a malformed line, then any before she sits, then an arm that the den lacks" {
  example = "Give the numbers of two arms, as in: swap 1 2"
  var game = small_3_after([])
  game.expect_no_change("swap 1", example)
  for line in ["swap 1 2", "swap 1 1", "swap 1 5"] {
    game.expect_no_change(line, "Pick her spot first, with sit.")
  }

  game = small_3_after(["sit h3", "arm 1 f4"])
  for line in ["swap 1 5", "swap 5 1", "swap 5 5"] {
    game.expect_no_change(line, "In this den she uses arms 1 to 4.")
  }

  for line in ["swap", "swap 0 1", "swap 0 5", "swap 1 f4", "swap 1 2 3"] {
    game.expect_no_change(line, example)
  }

  expect game.enter("undo") == small_3_after(["sit h3"]).status()
}

test "a swap that would take an arm past its limits is refused, in either order" {
  var game = small_3_after(["sit h3", "arm 1 e4", "arm 2 h6 g6", "arm 4 d3", "hint"])
  game.expect_refused_swap(1, 4, "Arm 4's route takes 4 squares, and arm 1's length is 3.")
  game.expect_refused_swap(3, 4, "Arm 4's route takes 4 squares, and arm 3's length is 3.")
  game.expect_refused_swap(1, 2, "Arm 2's route takes 1 bend, and arm 1's limit is 0.")
}

test "a route that is both too long and too bent to swap is refused for its length" {
  var game = small_3_after(["sit h3", "arm 4 c3 c2"])
  game.expect_refused_swap(4, 1, "Arm 4's route takes 6 squares, and arm 1's length is 3.")
  game.expect_refused_swap(2, 4, "Arm 4's route takes 6 squares, and arm 2's length is 3.")
  expect game.enter("undo") == small_3_after(["sit h3"]).status()
}

test "an arm that a win leaves spare still can't take a route that is too long for it" {
  var game = small_den_after(0, ["sit c5", "arm 2 b5 b2", "arm 3 g5 g4", "arm 4 d8 h8"])
  game.expect_refused_swap(1, 2, "Arm 2's route takes 4 squares, and arm 1's length is 3.")
}

test "a refused swap names the arm that has the route now, while arm and grow name none" {
  var game = small_3_after(["sit h3", "arm 4 f3 f2"])
  game.expect_refused_swap(4, 1, "Arm 4's route takes 1 bend, and arm 1's limit is 0.")
  game.expect_swap("swap 4 2", ["sit h3", "arm 2 f3 f2"])
  game.expect_refused_swap(1, 2, "Arm 2's route takes 1 bend, and arm 1's limit is 0.")
  _ = game.enter("lift 2")
  game.expect_no_change("arm 1 f3 f2", "That takes 1 bend, and this arm's limit is 0.")
  game.expect_no_change("grow 1 d3", "That takes 4 squares, and this arm's length is 3.")
}

test "if neither route fits, a swap is refused for the one that the lower arm would take" {
  var game = small_den_after(0, ["sit c5", "arm 4 d8 h8", "arm 3 e5 e4 f4"])
  game.expect_refused_swap(4, 3, "Arm 4's route takes 6 squares, and arm 3's length is 4.")
  _ = game.enter("trim 4 e8")
  game.expect_refused_swap(4, 3, "Arm 3's route takes 2 bends, and arm 4's limit is 1.")
  _ = game.enter("trim 3")
  expect game.enter("swap 4 3").contains("Length   0/3   0/4   3/4   2/6\n")
}

test "with arms laid at random, each refused swap is true of the table that the player sees" {
  // In these dens a shorter arm has more bends than a longer one, so both routes can fail to fit.
  (size, number) = each((DenSize.small, 0), (DenSize.medium, 0), (DenSize.large, 2))
  var game = TestGame.new(size, u32(number))
  var rng = random.new(1)
  var kinds = Set<(Bool, Bool)>()
  arms = game.layout().routes.size
  for _ in 0..20 {
    _ = game.enter(game.winning_sit())
    for arm in 0..arms {
      if rng.chance(0.8) { game.lay_at_random(arm, edit rng) }
    }

    screen = game.status()
    for lower in 1..=arms {
      for higher in lower + 1..=arms {
        for_lower = shown_misfits(screen, holder: higher, taker: lower)
        for_higher = shown_misfits(screen, holder: lower, taker: higher)
        misfits = for_lower + for_higher
        game.expect_refused_swap(lower, higher, misfits.first() else continue)
        kinds.add((for_lower.is_empty(), for_higher.is_empty()))
      }
    }
  }

  // Swaps were refused for just the lower arm, for just the higher one, and for both.
  expect kinds.size == 3
}
