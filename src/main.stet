import cli
import io
import ./booklet { Booklet, Counts }
import ./fairness
import ./maker
import ./options { Options }
import ./pages
import ./puzzle { Grade }
import ./riddle { Riddle }
import ./sheets
import ./wording

// Fresh seeds are short, since they're printed as the riddle's number.
const fresh_seeds = 1_000_000

type NoSquarePlan {}

NoSquarePlan is Shown {
  fn text(self) -> LogLine {
    "every square plan that was tried could be measured for the answer, so try another number"
  }
}

// The files are named by the grade and the seed, so a run never replaces a different riddle.
fn save(made: Riddle, folder: Path) {
  name = "{made.puzzle.grade.name}-{made.seed}{if made.is_squared { "-square" } else { "" }}"
  io.make_folders(folder)
  io.save("{folder}/{name}-plan.svg", sheets.plan_sheet(made))
  io.save("{folder}/{name}-key.svg", sheets.key_sheet(made))
}

fn save_booklet(chosen: Booklet, folder: Path) {
  io.make_folders(folder)
  for at, page in pages.lay_out(chosen.riddles) {
    io.save("{folder}/page-{(at + 1).zero_pad(3)}.svg", page)
  }
}

// The riddles that a run has saved, in their order, and the text to print.
data Saved { riddles: List<Riddle>, text: Text }

fn run_single(grade: Grade, seed: u64, is_square: Bool, folder: Path) -> Saved {
  usual = maker.make(grade, seed)
  made = if is_square { usual.squared() else fail NoSquarePlan {} } else { usual }
  save(made, folder)
  Saved { riddles: [made], text: wording.transcript(made) }
}

fn run_booklet(counts: Counts, seed: u64, folder: Path) -> Saved {
  chosen = booklet.choose(counts, seed)
  save_booklet(chosen, "{folder}/booklet-{seed}-{counts.joined("-")}")
  Saved { riddles: chosen.riddles, text: chosen.listing() }
}

fn run(asked: Options) -> Saved {
  seed = asked.seed else u64(Random.below(fresh_seeds))
  folder: Path = if asked.out is some(named) { named.path() } else { "." }
  if asked.booklet is some(counts) { return run_booklet(counts, seed, folder) }
  run_single(asked.grade else :medium, seed, asked.square, folder)
}

// Stet's runtime gives this message and exit code itself, if it finds that output was lost when
// main returns. main has to find that out sooner, and says the same.
fn report_lost_output() -> u8 {
  io.report(101, "The program couldn't write its standard output.")
}

fn warn_of_unconfirmed(riddles: [Riddle]) {
  claim every made in riddles { is_confirmed_or_reported(made) }

  for made in riddles {
    if not made.is_grade_confirmed() {
      io.print_error("missing-room: {wording.unconfirmed_grade(made)}")
    }
  }
}

// Whether every shortcut below the riddle's grade was ruled out, or else the editor has been told.
spec fn is_confirmed_or_reported(made: Riddle) -> Bool {
  fairness.seek_shortcut(made.drawn, made.puzzle) is :ruled_out
    or io.print_error("missing-room: {wording.unconfirmed_grade(made)}") called
}

fn main() -> u8 {
  // A run that succeeds is never silent about a doubtful grade in what it saved.
  claim if result == 0 {
    after save(made, _) returned _ { is_confirmed_or_reported(made) }
  }

  claim if result == 0 {
    after save_booklet(chosen, _) returned _ {
      every made in chosen.riddles { is_confirmed_or_reported(made) }
    }
  }

  claim never uses files except [save, save_booklet]

  asked = options.read() catch e { return cli.report(e) }
  saved = run(asked) catch e { return io.report(1, "missing-room: {e}") }
  Console.print(saved.text)

  // A run that fails gives no warning, so the text goes out first. Text that's busy isn't lost.
  if Stdout.flush() is :failed(reason) and reason is not :busy { return report_lost_output() }
  warn_of_unconfirmed(saved.riddles)
  0
}
