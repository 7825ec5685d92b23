// These tests run the real main on a simulated machine.
import server/scenarios { becomes_true, run_command, start_command }

fn with_program(scene: fn()) { scenarios.run(main, autostart: false, scene) }

test "each line is answered as it arrives, until quit" with scenarios {
  with_program(() => {
    process = start_command("--size medium --den 7")
    expect becomes_true(1s, () => process.stdout().contains("Den: medium 7\n"))
    process.type_text("undo\n")
    expect becomes_true(1s, () => process.stdout().ends_with("no move to take back.\n\n"))
    process.type_text("quit\n")
    expect process.wait_for_exit(1s) == 0
  })
}

test "it reads past blank lines and bad bytes to the end of the input" with scenarios {
  with_program(() => {
    run = run_command("", input: concat([[0xff], "\n\nundo"]))
    expect run.exit_code == 0
    expect run.stdout.ends_with("see them all.\n\nThere is no move to take back.\n\n")
  })
}

test "a wrong option ends it with 2" with scenarios {
  arguments = each("--size huge", "--den -1", "--den 4294967296", "extra")
  with_program(() => { expect run_command(arguments).exit_code == 2 })
}
