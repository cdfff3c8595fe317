import cli
import io
import ./booklet { Booklet, Counts }
import ./fairness
import ./pages
import ./puzzle { Grade }
import ./riddle { Riddle }
import ./sheets
import ./wording

// Fresh seeds are short, since they're printed as the riddle's number.
const fresh_seeds = 1_000_000

// Makes a floor plan riddle, saves its plan and its key as SVG, and prints the key.
data Options {
  grade: Grade?,     // how long the chain of steps is (medium by default)
  seed: u64?,        // the riddle's number, which is random if it's left out
  out: cli.File?,    // the folder to save in, in place of the current one
  booklet: Counts?,  // make A4 pages of so many easy, medium, hard and fiendish riddles, as 4,3,2,1
  square: Bool,      // draw the house square, and save the pictures under names of their own
}
  where grade is none or booklet is none, "--grade can't be used with --booklet",
    not square or booklet is none, "--square can't be used with --booklet"

Options is cli.Cli {
  grade as "-g --grade",
  seed as "-s --seed",
  out as "-o --out FOLDER",
  booklet as "--booklet COUNTS"
}

type NoSquarePlan {}

NoSquarePlan is Shown {
  fn text(self) -> LogLine {
    "every square plan that was tried could be measured for the answer, so try another number"
  }
}

// The files are named by the grade and the seed, so a run never replaces a different riddle.
fn save(made: Riddle, folder: Path) {
  name = "{made.puzzle.grade.name}-{made.seed}{if made.is_squared { "-square" } else { "" }}"
  io.make_folders(folder)
  io.save("{folder}/{name}-plan.svg", sheets.plan_sheet(made))
  io.save("{folder}/{name}-key.svg", sheets.key_sheet(made))
}

fn save_booklet(chosen: Booklet, folder: Path) {
  io.make_folders(folder)
  for at, page in pages.lay_out(chosen.riddles) {
    io.save("{folder}/page-{(at + 1).zero_pad(3)}.svg", page)
  }
}

// The riddles that a run has saved, in their order, and the text to print.
data Saved { riddles: List<Riddle>, text: Text }

fn make_and_save(options: Options) -> Saved {
  seed = options.seed else u64(Random.below(fresh_seeds))
  folder: Path = if options.out is some(named) { named.path() } else { "." }
  if options.booklet is some(counts) {
    chosen = booklet.choose(counts, seed)
    save_booklet(chosen, "{folder}/booklet-{seed}-{"{counts}".replace(",", "-")}")
    return Saved { riddles: chosen.riddles, text: chosen.listing() }
  }

  usual = riddle.make(options.grade else :medium, seed)
  made = if options.square { usual.squared() else fail NoSquarePlan {} } else { usual }
  save(made, folder)
  Saved { riddles: [made], text: wording.transcript(made) }
}

fn warn_of_unconfirmed(riddles: [Riddle]) {
  claim every made in riddles { is_confirmed_or_reported(made) }

  for made in riddles {
    if not made.is_grade_confirmed {
      io.print_error("missing-room: {wording.unconfirmed_grade(made)}")
    }
  }
}

// Counts with spaces between them look like stray operands, and a misspelt grade is noticed before
// its clash with a booklet. Neither error would name the option that's at fault.
fn clarified(take error: cli.Error) -> cli.Error {
  wants_booklet = Env.args().any(arg => arg.cut('=').0 == "--booklet")

  // No change to the counts or the grade would make this pair work.
  wants_square = Env.args().any(arg => arg == "--square")
  if wants_booklet and wants_square and error.reason is not :help {
    return cli.invalid("missing-room", "--square can't be used with --booklet")
  }

  if wants_booklet and (error.reason is :no_operands or error.name == "--grade") {
    return cli.invalid("missing-room", "--booklet takes four counts with no spaces, and no --grade")
  }

  error
}

// Whether every shortcut below the riddle's grade was ruled out, or else the editor has been told.
spec fn is_confirmed_or_reported(made: Riddle) -> Bool {
  fairness.seek_shortcut(made.drawn, made.puzzle) is :ruled_out
    or io.print_error("missing-room: {wording.unconfirmed_grade(made)}") called
}

fn main() -> u8 {
  // A run that succeeds is never silent about a doubtful grade in what it saved.
  claim if result == 0 {
    after save(made, _) returned _ { is_confirmed_or_reported(made) }
  }

  claim if result == 0 {
    after save_booklet(chosen, _) returned _ {
      every made in chosen.riddles { is_confirmed_or_reported(made) }
    }
  }

  claim never uses files except [save, save_booklet]

  options = cli.read<Options>("missing-room") catch e { return cli.report(clarified(e)) }
  saved = make_and_save(options) catch e { return io.report(1, "missing-room: {e}") }
  Console.print(saved.text)

  // A run that fails gives no warning, so the text goes out first. Text that's busy isn't lost.
  if Stdout.flush() is :failed(reason) and reason is not :busy {
    return io.report(101, "The program couldn't write its standard output.")
  }

  warn_of_unconfirmed(saved.riddles)
  0
}
