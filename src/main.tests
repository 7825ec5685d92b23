// These tests run the real main on a simulated machine.
import server/scenarios { becomes_true, run_command, start_command }

fn with_program(scene: fn()) { scenarios.run(main, autostart: false, scene) }

test "each line is answered as it arrives, until quit" with scenarios {
  with_program(() => {
    process = start_command("--size medium --den 7")
    expect becomes_true(1s, () => process.stdout().contains("Den: medium 7\n"))
    process.type_text("undo\n")
    expect becomes_true(1s, () => process.stdout().ends_with("no move to take back.\n\n"))
    process.type_text("quit\n")
    expect process.wait_for_exit(1s) == 0
  })
}

test "it reads past blank lines and bad bytes to the end of the input" with scenarios {
  with_program(() => {
    run = run_command("", input: concat([[0xff], "\n\nundo"]))
    expect run.exit_code == 0
    expect run.stdout.ends_with("see them all.\n\nThere is no move to take back.\n\n")
  })
}

test "a wrong option ends it with 2" with scenarios {
  arguments = each("--size huge", "--den -1", "--den 4294967296", "extra")
  with_program(() => { expect run_command(arguments).exit_code == 2 })
}

test "the game in README.md" with scenarios {
  moves = "sit h3\nhint\narm 4 b3\narm 1 e4\narm 4 c3 c2\narm 3 h6 g6\narm 2 i6 j6\n"
  with_program(() => {
    screens = run_command("--den 3", input: moves).stdout
      .trim()
      .split_text("\n\n")
      .map(screen => "{screen}")
    [_, _, _, _, hinted, _, smothered, _, _, won] = screens else panic("a reply is missing")
    expect hinted.contains(" 3 ███ ~  ~ ********* ~ ╭────╮██████ 3")
    expect hinted.contains("an arm must use the passage at f3 e3 d3")
    expect smothered == """
          a  b  c  d  e  f  g  h  i  j  k
       1 █████████████████████████████████ 1
       2 ███(x) .  .  .  .  . ███ . ██████ 2
       3 ███ 4━━━━━━━━━━━━━━━━╭────╮██████ 3
       4 ███ ~ (@)(@) 1━━━━━━━╰─••─╯██████ 4
       5 ███ ~  ~  ~  ~ (@)███ ~  ~  ~ ███ 5
       6 ██████ ~  ~  ~ (o) ~  ~  ~  ~ ███ 6
       7 ███ ~  ~  ~  ~  ~  ~  ~  ~ (o)███ 7
       8 ██████ ~ ███ ~ ███ ~ ████████████ 8
       9 ██████████████████SEA████████████ 9
      Arm        1     2     3     4
      Length   3/3   0/3   0/3   6/6
      Bends    0/0   0/1   0/1   0/1
      Safe: 3 of 6
      Neglected (no arm): f6 j7
      Smothered (no fresh water): b2
      """
    expect won.ends_with("Safe: 6 of 6\n{wording.victory}")
  })
}
