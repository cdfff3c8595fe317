// These tests run the real main on a simulated machine.
import server/scenarios { CommandResult, main_host, read_file, run_command, write_file }
import ./maker

fn with_tool(scene: fn()) { scenarios.run(main, autostart: false, scene) }

fn saved_files() -> List<Text> {
  var names = List<Text>()
  main_host().edit_disk(disk => { names = disk.files.keys().sorted() })
  names
}

test "it prints the riddle that was asked for" with scenarios {
  with_tool(() => {
    expect run_command("--grade easy --seed 7")
      == CommandResult { stdout: wording.transcript(maker.make(:easy, 7)) + "\n" }
  })
}

test "a riddle with a fresh seed can be made again from its number" with scenarios {
  with_tool(() => {
    first = run_command("-g easy")
    number = first.stdout.words().list()[1]
    expect run_command("-g easy -s {number}") == first
  })
}

test "with no options, each run makes a fresh medium riddle" with scenarios {
  with_tool(() => {
    (first, second) = (run_command("").stdout, run_command("").stdout)
    expect first.contains(" · Medium · ") and second.contains(" · Medium · ")
    expect first != second
  })
}

test "a wrong option is refused" with scenarios {
  arguments =
    each("--grade trivial", "--seed -1", "--seed 18446744073709551616", "--seed x", "extra")
  with_tool(() => {
    outcome = run_command(arguments)
    expect outcome.exit_code == 2 and outcome.stdout == "" and saved_files() == []
  })
}

test "a refusal names the option at fault, and a clash with --square comes first" with scenarios {
  square = "--square can't be used with --booklet"
  garbled = "--booklet takes four counts with no spaces, and no --grade"
  (arguments, message) = each(
    ("--booklet 1,0,0,0 --square -g easy", square),
    ("--booklet 0,0,0,0 --square", square),
    ("--colour --booklet --square", square),
    ("--booklet 1,0,0,0 -g easy", "--grade can't be used with --booklet"),
    ("--booklet 1,0,0,0 --grade trivial", garbled),
    ("--booklet 4 3 2 1", garbled),
    ("--square --grade trivial", "--grade has to be one of easy, medium, hard, fiendish"),
  )
  with_tool(() => {
    expect run_command("{arguments} --seed 1")
      == CommandResult { exit_code: 2, stderr: "missing-room: {message} (see --help)\n" }
    expect saved_files() == []
  })
}

test "a number that's too large is refused by name" with scenarios {
  with_tool(() => {
    expect run_command("--seed 18446744073709551616").stderr.contains("--seed")
  })
}

test "it saves in the current folder, or makes the one that's named" with scenarios {
  (option, folder) = each(("", ""), ("--out book/june", "book/june/"))
  with_tool(() => {
    expect run_command("-g easy -s 7 {option}").exit_code == 0
    made = maker.make(:easy, 7)
    expect read_file("{folder}easy-7-plan.svg") == sheets.plan_sheet(made)
    expect read_file("{folder}easy-7-key.svg") == sheets.key_sheet(made)
  })
}

test "it says so if it can't save" with scenarios {
  with_tool(() => {
    write_file("book", "not a folder")
    outcome = run_command("-g easy -o book {each("", "-s 7")}")
    expect outcome.exit_code == 1 and outcome.stdout == "" and saved_files() == ["book"]
    expect outcome.stderr.starts_with("missing-room: \"book")
  })
}

test "a booklet's pages are saved in a folder of its own, and its list is printed" with scenarios {
  (option, folder) =
    each(("", "booklet-4-2-1-0-0"), ("--out book/june", "book/june/booklet-4-2-1-0-0"))
  with_tool(() => {
    chosen = booklet.choose(Counts { by_grade: [2, 1, 0, 0] }, 4)
    expect run_command("--booklet 2,1,0,0 --seed 4 {option}")
      == CommandResult { stdout: chosen.listing() + "\n" }
    expected = pages.lay_out(chosen.riddles)
    names = List.filled_by(expected.size, at => "{folder}/page-00{at + 1}.svg")
    expect saved_files() == names
    for at, name in names { expect read_file(name) == expected[at] }
  })
}

test "a booklet's folder leaves out the leading zeros of its counts" with scenarios {
  with_tool(() => {
    expect run_command("--booklet=03,1,00,0 -s 1") == CommandResult {
      stdout: """
        Puzzle 1: No. 2 · Easy · 4 steps · Office 27 m²
        Puzzle 2: No. 4 · Easy · 4 steps · Kitchen 68 m²
        Puzzle 3: No. 1 · Easy · 5 steps · Porch 15 m²
        Puzzle 4: No. 1 · Medium · 8 steps · Office 12 m²
        Passed over: Easy No. 3, a twin of No. 1
        Next free number: 5

        """,
    }

    names = saved_files()
    expect not names.is_empty() and names.all(name => name.starts_with("booklet-1-3-1-0-0/page-"))
  })
}

test "a booklet with a fresh seed can be made again from its number" with scenarios {
  with_tool(() => {
    first = run_command("--booklet 1,0,0,0")
    expect run_command("--booklet 1,0,0,0") != first
    expect run_command("--booklet 1,0,0,0 -s {first.stdout.words().list()[3]}") == first
  })
}

test "a wrong booklet is refused by name, and nothing is saved" with scenarios {
  arguments = each(
    "0,0,0,0",
    "1,21,0,0",
    "1,0,0,0 --grade medium",
    "1,0,0,0 -g trivial",
    "1,1,1",
    "1,1,1,1,1",
    "-1,2,0,0",
    "4 3 2 1",
    "4, 3, 2, 1",
    "",
  )
  with_tool(() => {
    outcome = run_command("--booklet {arguments} --seed 1")
    expect outcome.exit_code == 2 and outcome.stdout == "" and outcome.stderr.contains("--booklet")
    expect saved_files() == []
  })
}

test "no list is printed if a page can't be saved" with scenarios {
  obstacle = each("booklet-1-1-0-0-0", "booklet-1-1-0-0-0/page-003.svg/in-the-way")
  with_tool(() => {
    write_file(obstacle, "")
    outcome = run_command("--booklet 1,0,0,0 -s 1")
    expect outcome.exit_code == 1 and outcome.stdout == ""
    expect outcome.stderr.contains("booklet-1-1-0-0-0")
  })
}

test "--square prints the usual text, and saves only the two square pictures" with scenarios {
  (option, folder) = each(("", ""), ("--out column", "column/"))
  with_tool(() => {
    usual = maker.make(:easy, 7)
    made = usual.squared() else panic("it was refused")
    expect run_command("-g easy -s 7 --square {option}")
      == CommandResult { stdout: wording.transcript(usual) + "\n" }
    expect saved_files() == ["{folder}easy-7-square-key.svg", "{folder}easy-7-square-plan.svg"]
    expect read_file("{folder}easy-7-square-plan.svg") == sheets.plan_sheet(made)
    expect read_file("{folder}easy-7-square-key.svg") == sheets.key_sheet(made)
  })
}

test "nothing is printed or saved if the square pictures can't be made" with scenarios {
  with_tool(() => {
    outcome = run_command("-g easy -s 2611 --square")
    expect outcome.exit_code == 1 and outcome.stdout == "" and saved_files() == []
    expect outcome.stderr.starts_with("missing-room: every square plan")
    expect outcome.stderr.contains("measured")
  })
}

test "no riddle is printed if a square picture can't be saved" with scenarios {
  name = each("easy-1-square-plan.svg", "easy-1-square-key.svg")
  with_tool(() => {
    write_file("{name}/in-the-way", "")
    outcome = run_command("-g easy -s 1 --square")
    expect outcome.exit_code == 1 and outcome.stdout == "" and outcome.stderr.contains(name)
  })
}

test "--square with --booklet is refused by name, and nothing is saved" with scenarios {
  arguments = each(
    "--square --booklet 1,0,0,0",
    "--booklet=1,0,0,0 --square",
    "--booklet 1,0,0,0 --square -g easy",
    "--booklet 0,0,0,0 --square",
    "--square --booklet 4 3 2 1",
  )
  with_tool(() => {
    outcome = run_command("{arguments} --seed 1")
    expect outcome.exit_code == 2 and outcome.stdout == "" and saved_files() == []
    expect outcome.stderr.contains("--square can't be used with --booklet")
  })
}

test "--square takes no value, and is in the help" with scenarios {
  with_tool(() => {
    expect run_command(each("--square=yes", "--square yes")).exit_code == 2
    help = run_command("--help")
    expect help.exit_code == 0 and help.stdout.contains("  --square  ")
    expect run_command("--square --booklet 1,0,0,0 --help") == help
  })
}
