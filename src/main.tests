// These tests run the real main on a simulated machine.
import server/scenarios { CommandResult, read_file, run_command, write_file }

fn with_tool(scene: fn()) { scenarios.run(main, autostart: false, scene) }

test "it prints the riddle that was asked for" with scenarios {
  with_tool(() => {
    expect run_command("--grade easy --seed 7")
      == CommandResult { stdout: wording.transcript(riddle.make(:easy, 7)) + "\n" }
  })
}

test "a riddle with a fresh seed can be made again from its number" with scenarios {
  with_tool(() => {
    first = run_command("-g easy")
    number = first.stdout.words().list()[1]
    expect run_command("-g easy -s {number}") == first
  })
}

test "with no options, each run makes a fresh medium riddle" with scenarios {
  with_tool(() => {
    (first, second) = (run_command("").stdout, run_command("").stdout)
    expect first.contains(" · Medium · ") and second.contains(" · Medium · ")
    expect first != second
  })
}

test "a wrong option is refused" with scenarios {
  arguments =
    each("--grade trivial", "--seed -1", "--seed 18446744073709551616", "--seed x", "extra")
  with_tool(() => {
    outcome = run_command(arguments)
    expect outcome.exit_code == 2 and outcome.stdout == ""
  })
}

test "it saves in the current folder, or makes the one that's named" with scenarios {
  (option, folder) = each(("", ""), ("--out book/june", "book/june/"))
  with_tool(() => {
    expect run_command("-g easy -s 7 {option}").exit_code == 0
    made = riddle.make(:easy, 7)
    expect read_file("{folder}easy-7-plan.svg") == sheets.plan_sheet(made)
    expect read_file("{folder}easy-7-key.svg") == sheets.key_sheet(made)
  })
}

test "it says so if it can't save" with scenarios {
  with_tool(() => {
    write_file("book", "not a folder")
    outcome = run_command("-g easy -o book")
    expect outcome.exit_code == 1 and outcome.stdout == ""
    expect outcome.stderr.starts_with("missing-room: \"book")
  })
}
