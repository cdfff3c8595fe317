// These tests run the real main on a simulated machine.
import server/scenarios { CommandResult, run_command }

fn with_tool(scene: fn()) { scenarios.run(main, autostart: false, scene) }

test "it prints the riddle that was asked for" with scenarios {
  with_tool(() => {
    expect run_command("--grade easy --seed 7")
      == CommandResult { stdout: wording.transcript(riddle.make(:easy, 7)) + "\n" }
  })
}

test "a riddle with a fresh seed can be made again from its number" with scenarios {
  with_tool(() => {
    first = run_command("-g easy")
    number = first.stdout.words().list()[1]
    expect run_command("-g easy -s {number}") == first
  })
}

test "a wrong option is refused" with scenarios {
  arguments =
    each("--grade trivial", "--seed -1", "--seed 18446744073709551616", "--seed x", "extra")
  with_tool(() => {
    outcome = run_command(arguments)
    expect outcome.exit_code == 2 and outcome.stdout == ""
  })
}
