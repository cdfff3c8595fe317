import cli
import io
import ./puzzle { Grade }
import ./riddle { Riddle }
import ./sheets
import ./wording

// Fresh seeds are short, since they're printed as the riddle's number.
const fresh_seeds = 1_000_000

// Makes a floor plan riddle, saves its plan and its key as SVG, and prints the key.
data Options {
  grade: Grade = :medium,  // how long the chain of steps is
  seed: u64?,              // the riddle's number, which is random if it's left out
  out: cli.File?,          // the folder to save in, in place of the current one
}

Options is cli.Cli {
  grade as "-g --grade", seed as "-s --seed", out as "-o --out FOLDER"
}

// The files are named by the grade and the seed, so a run never replaces a different riddle.
fn save(made: Riddle, folder: Path) {
  name = "{made.puzzle.grade.name}-{made.seed}"
  io.make_folders(folder)
  io.save("{folder}/{name}-plan.svg", sheets.plan_sheet(made))
  io.save("{folder}/{name}-key.svg", sheets.key_sheet(made))
}

fn main() -> u8 {
  options = cli.read<Options>("missing-room") catch e { return cli.report(e) }
  made = riddle.make(options.grade, options.seed else u64(Random.below(fresh_seeds)))
  folder: Path = if options.out is some(named) { named.path() } else { "." }
  save(made, folder) catch e { return io.report(1, "missing-room: {e}") }
  Console.print(wording.transcript(made))
  0
}
