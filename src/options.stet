// Reads the command line, and refuses options that don't go together.
import cli
import ./booklet { Counts }
import ./puzzle { Grade }

// Makes a floor plan riddle, saves its plan and its key as SVG, and prints the key.
pub data Options {
  grade: Grade?,     // how long the chain of steps is (medium by default)
  seed: u64?,        // the riddle's number, which is random if it's left out
  out: cli.File?,    // the folder to save in, in place of the current one
  booklet: Counts?,  // make A4 pages of so many easy, medium, hard and fiendish riddles, as 4,3,2,1
  square: Bool,      // draw the house square, and save the pictures under names of their own
}

Options is cli.Cli {
  grade as "-g --grade",
  seed as "-s --seed",
  out as "-o --out FOLDER",
  booklet as "--booklet COUNTS"
}

pub fn read() -> Options {
  claim if succeeds and result.booklet is not none { result.grade is none and not result.square }

  options = cli.read<Options>("missing-room") catch error {
    // cli stops at the first fault, so only the arguments can tell what else was asked for.
    if Env.args().any(arg => arg.cut('=').0 == "--booklet") {
      check_booklet(
        has_square: Env.args().any(arg => arg == "--square"),
        is_garbled: error.reason is :no_operands or error.name == "--grade",
      )
    }

    fail error
  }

  if options.booklet is not none {
    check_booklet(has_square: options.square, has_grade: options.grade is not none)
  }

  options
}

// The rules for a command line that has --booklet. They come before any error of cli's own.
fn check_booklet(has_square: Bool, has_grade: Bool = false, is_garbled: Bool = false) {
  claim if succeeds { not has_square and not has_grade }

  // This is first, since no change to the counts or the grade would make the pair work.
  if has_square { fail refusal("--square can't be used with --booklet") }
  if has_grade { fail refusal("--grade can't be used with --booklet") }

  // To cli, counts with spaces are stray operands, and a misspelt grade is only misspelt. Neither
  // of its errors would name --booklet.
  if is_garbled {
    fail refusal("--booklet takes four counts with no spaces, and no --grade")
  }
}

fn refusal(message: LogLine) -> cli.Error { cli.invalid("missing-room", message) }
