// These tests run the real main on a simulated machine.
import server/scenarios { CommandResult, becomes_true, run_command, start_command }
import ./fixtures { layout_of, squares }
import ./layout { Layout }
import ./view

fn with_program(scene: fn()) { scenarios.run(main, autostart: false, scene) }

// Types each line into a small den, and checks all of the output. "" stands for no reply.
fn expect_session(den: u32, exchanges: [(Str, Text)]) {
  var input = "", output = "{wording.welcome}\n\n{opening(:small, den)}\n\n"
  for (line, reply) in exchanges {
    input += "{line}\n"
    if not reply.is_empty() { output += "{reply}\n\n" }
  }

  with_program(() => {
    expect run_command("--den {den}", input: input) == CommandResult { stdout: output }
  })
}

fn with_title(den_name: Str, screen: Str) -> Text { "Den: {den_name}\n{view.legend}\n\n{screen}" }

fn empty_den(size: DenSize, number: u32) -> Layout {
  Layout.new(Puzzle.new(size, number).solution.den.value)
}

fn opening(size: DenSize, number: u32) -> Text {
  screen = view.describe(empty_den(size, number))
  with_title("{size.name} {number}", "{screen}\n{wording.first_steps}")
}

// The screen for a position in small den 3, which is given as it is to `layout_of`.
fn small_3(spot: Str, routes: [Str] = [], passage: Str = "") -> Text {
  view.describe(layout_of(empty_den(:small, 3).den.value, spot, routes), squares(passage))
}

test "each line is answered as it arrives, until quit" with scenarios {
  with_program(() => {
    process = start_command("--size medium --den 7")
    expect becomes_true(1s, () => process.stdout().contains("Den: medium 7\n"))
    process.type_text("undo\n")
    expect becomes_true(1s, () => process.stdout().ends_with("no move to take back.\n\n"))
    process.type_text("quit\n")
    expect process.wait_for_exit(1s) == 0
  })
}

test "it reads past blank lines and bad bytes to the end of the input" with scenarios {
  with_program(() => {
    run = run_command("", input: concat([[0xff], "\n\nundo"]))
    expect run.exit_code == 0
    expect run.stdout.ends_with("see them all.\n\nThere is no move to take back.\n\n")
  })
}

test "a wrong option ends it with 2" with scenarios {
  arguments = each("--size huge", "--den -1", "--den 4294967296", "extra")
  with_program(() => { expect run_command(arguments).exit_code == 2 })
}

test "a wrong size is named as the mistake, and no den is drawn" with scenarios {
  with_program(() => {
    run = run_command("--size huge")
    expect run.exit_code == 2 and run.stdout.is_empty() and run.stderr.contains("--size")
  })
}

test "a second hint gives the move, though lines that change nothing come between" with scenarios {
  good_rows = "There is a good spot in rows 3 and 4.\nType hint again for the move."
  starred = small_3("h3", passage: "f3 e3 d3")
  clue = "To finish from here, an arm must use the passage at f3 e3 d3 (***)."
  expect_session(3, [
    ("hint", good_rows),
    ("hint", "Try: sit h3"),
    ("sit c5", small_3("c5")),
    ("hint", "She can't save every cluster from here. {good_rows}"),
    ("sit h3", small_3("h3")),
    ("hint", "{starred}\n{clue}\nType hint again for the move."),
    ("look", with_title("small 3", small_3("h3"))),
    ("reach", "b2: 4\nc4: 4\nd4: 1 2 3 4\nf5: 1 2 3 4\nf6: 2 3 4\nj7: (1) 2 3 4"),
    ("lift 1", small_3("h3")),
    ("lift 5", "In this den she uses arms 1 to 4."),
    ("hint", "{starred}\nTry: arm 4 c3 c2"),
  ])
}

test "a lost position can be mended and won, and play goes on after the win" with scenarios {
  (first, second, third) = ("g4 f4 e4", "i5 i6 j6", "h5 h6 g6")
  trimmed = "g3 f3 e3 d3"
  starred = small_3("h3", [first, second, third, trimmed], passage: "c3 c2")
  clue = "To finish from here, an arm must use the passage at c3 c2 (***)."
  lost = "The spot is good, but the den can't be finished with the arms as they lie."
  won = "{small_3("h3", [first, second, third, "{trimmed} c3 c2"])}\n{wording.victory}"
  expect_session(3, [
    ("sit h3", small_3("h3")),
    ("arm 4 b3", small_3("h3", ["", "", "", "{trimmed} c3 b3"])),
    ("arm 1 e4", small_3("h3", [first, "", "", "{trimmed} c3 b3"])),
    ("hint", "{lost}\nType hint again for the move."),
    ("hint", "Try: lift 4"),
    ("trim 4 d3", small_3("h3", [first, "", "", trimmed])),
    ("arm 2 i6 j6", small_3("h3", [first, second, "", trimmed])),
    ("arm 3 h6 g6", small_3("h3", [first, second, third, trimmed])),
    ("hint", "{starred}\n{clue}\nType hint again for the move."),
    ("grow 4 c3 c2", won),
    ("hint", "Every cluster is safe, and her long vigil begins. Type new for another den."),
    ("look", with_title("small 3", won)),
    ("lift 1", small_3("h3", ["", second, third, "{trimmed} c3 c2"])),
  ])
}

test "solution leaves the player's own position, and nothing is read after quit" with scenarios {
  solved = small_3("h3", ["g4 f4 e4", "i5 i6 j6", "h5 h6 g6", "g3 f3 e3 d3 c3 c2"])
  expect_session(3, [
    ("sit d6", small_3("d6")),
    ("arm 1 c6", small_3("d6", ["c6"])),
    ("solution", "{solved}\nThat is one way. Type look to see your own again."),
    ("look", with_title("small 3", small_3("d6", ["c6"]))),
    ("spots", "Spots with every cluster in reach: c5 d5 d6* e3 f2 f3 g3 h3"),
    ("undo", small_3("d6")),
    ("quit", ""),
    ("look", ""),
  ])
}

test "a line with several faults is refused for the first that its command checks" with scenarios {
  no_such_arm = "In this den she uses arms 1 to 4."
  expect_session(3, [
    ("arm 5 a1", "Pick her spot first, with sit."),
    ("lift 5", no_such_arm),
    ("lift 1", view.describe(empty_den(:small, 3))),
    ("sit h3", small_3("h3")),
    ("arm 5 a1", "a1 isn't straight on from h3. Name each square where the arm bends."),
    ("arm 5 h3", "She is sitting on h3."),
    ("arm 5 e3", no_such_arm),
    ("grow 5 a1", no_such_arm),
    ("grow 5 h3", no_such_arm),
    ("arm 1 a3", "There is rock on a3."),
    ("arm 2 f3", small_3("h3", ["", "g3 f3"])),
    ("arm 1 c3", "That takes 5 squares, and this arm's length is 3."),
    ("arm 1 g4 g3", "That takes 1 bend, and this arm's limit is 0."),
    ("arm 1 e3", "Arm 2 already lies on g3."),
  ])
}

test "capitals, commas, blank lines and squares that add nothing are let pass" with scenarios {
  long_route = "g3 f3 e3 d3 c3 c2"
  both_laid = small_3("h3", ["g4 f4 e4", "", "", long_route])
  expect_session(3, [
    ("  SIT H3 ", small_3("h3")),
    ("", ""),
    ("4 C3,C2", small_3("h3", ["", "", "", long_route])),
    ("arm 1 i4 h4 f4 f4 e4", both_laid),
    ("undo 2", "I don't know that command. Type help to see them all."),
    ("sit h3", small_3("h3")),
    ("undo", both_laid),
  ])
}

test "new takes a size, a number, both or neither" with scenarios {
  expect_session(4294967295, [
    ("new", opening(:small, 0)),
    ("new medium", opening(:medium, 1)),
    ("new 7", opening(:medium, 7)),
    ("new 3 small", opening(:small, 3)),
  ])
}

const readme: [u8] = embed "../README.md"

// In a fenced block, $ starts a game, > is a line typed into it, and the rest is the last reply.
test "each example in README.md runs as it's shown" with scenarios {
  pieces = readme.utf8_lossy().split_text("```\n").map(piece => "{piece}")
  expect pieces.size > 1
  with_program(() => {
    var arguments = "", input = ""
    for index in 1..pieces.size by 2 {
      var shown = ""
      for line in pieces[index].lines() {
        if line.strip_prefix("$ tmp/main ") is some(given) {
          arguments = given
          input = ""
        } else if line.strip_prefix("> ") is some(typed) {
          input += "{typed}\n"
        } else {
          shown += "{line}\n"
        }
      }

      expect "\n\n{run_command(arguments, input: input).stdout}".ends_with("\n\n{shown}\n")
    }
  })
}

test "the first game in README.md gets a hint, smothers a cluster and then wins" with scenarios {
  moves = "sit h3\nhint\narm 4 b3\narm 1 e4\narm 4 c3 c2\narm 3 h6 g6\narm 2 i6 j6\n"
  with_program(() => {
    screens = run_command("--den 3", input: moves).stdout
      .trim()
      .split_text("\n\n")
      .map(screen => "{screen}")
    [_, _, _, _, hinted, _, smothered, _, _, won] = screens else panic("a reply is missing")
    expect hinted.contains(" 3 ███ ~  ~ ********* ~ ╭────╮██████ 3")
    expect hinted.contains("an arm must use the passage at f3 e3 d3")
    expect smothered == """
          a  b  c  d  e  f  g  h  i  j  k
       1 █████████████████████████████████ 1
       2 ███(x) .  .  .  .  . ███ . ██████ 2
       3 ███ 4━━━━━━━━━━━━━━━━╭────╮██████ 3
       4 ███ ~ (@)(@) 1━━━━━━━╰─••─╯██████ 4
       5 ███ ~  ~  ~  ~ (@)███ ~  ~  ~ ███ 5
       6 ██████ ~  ~  ~ (o) ~  ~  ~  ~ ███ 6
       7 ███ ~  ~  ~  ~  ~  ~  ~  ~ (o)███ 7
       8 ██████ ~ ███ ~ ███ ~ ████████████ 8
       9 ██████████████████SEA████████████ 9
      Arm        1     2     3     4
      Length   3/3   0/3   0/3   6/6
      Bends    0/0   0/1   0/1   0/1
      Safe: 3 of 6
      Neglected (no arm): f6 j7
      Smothered (no fresh water): b2
      """
    expect won.ends_with("Safe: 6 of 6\n{wording.victory}")
  })
}
