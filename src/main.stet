// collector: Hide From the Collector, a roguelike about incremental garbage collection.
import cli
import io
import ./barrier { Depth }
import ./batch

// Hide treasure from an incremental garbage collector.
data Options { command: Command }

type Command =
  | solve(Solve)    // print winning scripts, one floor to a line
  | replay(Replay)  // play scripts, and print how each ends

data Solve {
  seed: u64,         // the first seed
  count: Count = 1,  // how many seeds to solve
  floor: Depth?,     // solve only this floor
} where count - 1 <= u64.max_value() - seed, "--count goes past the largest seed"

type Count = u64 where it >= 1

data Replay {
  file: cli.File?,  // the scripts, which otherwise come from standard input
  explain: Bool,    // say why each game ended as it did
}

Options is cli.Cli { command as "COMMAND" }
Solve is cli.Cli { seed as "SEED" }
Replay is cli.Cli { file as "FILE" }

fn run(options: Options) -> u8 {
  match options.command {
    :solve(solve) => {
      batch.solve(solve.seed, solve.seed + (solve.count - 1), solve.floor)
      0
    }
    :replay(replay) => {
      if batch.replay(io.reader_or_stdin(replay.file?.path()), replay.explain) { 0 } else { 1 }
    }
  }
}

fn main() -> u8 {
  options = cli.read<Options>("collector") catch e { return cli.report(e) }
  run(options) catch e { io.report(2, "collector: {e}") }
}
