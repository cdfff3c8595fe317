import cli
import ./puzzle { Grade }
import ./riddle
import ./wording

// Fresh seeds are short, since they're printed as the riddle's number.
const fresh_seeds = 1_000_000

// Makes a floor plan riddle, and prints its clues and its answer.
data Options {
  grade: Grade = :medium,  // how long the chain of steps is
  seed: u64?,              // the riddle's number, which is random if it's left out
}

Options is cli.Cli { grade as "-g --grade", seed as "-s --seed" }

fn main() -> u8 {
  options = cli.read<Options>("missing-room") catch e { return cli.report(e) }
  made = riddle.make(options.grade, options.seed else u64(Random.below(fresh_seeds)))
  Console.print(wording.transcript(made))
  0
}
