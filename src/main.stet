// collector: Hide From the Collector, a roguelike about incremental garbage collection.
import cli
import io
import ./app { App }
import ./barrier { Depth }
import ./batch
import ./play
import ./run { Run }
import ./save
import ./scene { Scene }

// Hide treasure from an incremental garbage collector.
// With no command, it resumes the saved run, or starts one.
data Options {
  save: cli.File?,  // where the run is saved, in place of collector.save
  command: Command?,
}

type Command =
  | new(New)        // start a run, in place of the saved one
  | solve(Solve)    // print winning scripts, one floor to a line
  | replay(Replay)  // play scripts, and print how each ends

data New {
  seed: u64?,        // the same seed gives the same floors
  floor: Depth = 1,  // the floor to start on
}

data Solve {
  seed: u64,         // the first seed
  count: Count = 1,  // how many seeds to solve
  floor: Depth?,     // solve only this floor
} where count - 1 <= u64.max_value() - seed, "--count goes past the largest seed"

type Count = u64 where it >= 1

data Replay {
  file: cli.File?,  // the scripts, which otherwise come from standard input
  explain: Bool,    // say why each game ended as it did
  turns: Bool,      // list what was marked on each turn
}

Options is cli.Cli { command as "COMMAND" }
New is cli.Cli {}
Solve is cli.Cli { seed as "SEED" }
Replay is cli.Cli { file as "FILE" }

// The save file is only written once it has been read as a run, or found to be missing. All saves
// go through `save_changes`, which claims to do that each time.
claim before save.store(path, _) { save.load(path) returned _ }
claim never uses files except [files.read, save.store]
claim never uses files except [files.read, play.Sitting.save_changes]

// Even a new run reads the old save first, so that it doesn't start if it couldn't be saved there.
fn start_playing(file: cli.File?, new: New?) -> u8 {
  path: Path = if file is some(named) { named.path() } else { "collector.save" }
  saved = save.load(path) catch save.Damaged(_) {
    return io.report(
      2,
      "collector: {path.display()} is damaged, or isn't a saved game, so it's been left alone",
    )
  }

  if new is none and saved is some(current) {
    return play.on_terminal(path, Scene.new(App.new(current)), current)
  }

  choice = new else New { seed: none }
  fresh = Run.new(choice.seed else u64(Random.below(1_000_000)), choice.floor)
  play.on_terminal(path, Scene.new(App { ..App.new(fresh), shows_help: saved is none }), saved)
}

fn run_command_line(options: Options) -> u8 {
  command = options.command else return start_playing(options.save, none)
  match command {
    :new(new) => start_playing(options.save, new)
    :solve(solve) => {
      batch.solve(solve.seed, solve.seed + (solve.count - 1), solve.floor)
      0
    }
    :replay(replay) => {
      details = batch.Details { explains: replay.explain, shows_turns: replay.turns }
      if batch.replay(io.reader_or_stdin(replay.file?.path()), details) { 0 } else { 1 }
    }
  }
}

fn main() -> u8 {
  options = cli.read<Options>("collector") catch e { return cli.report(e) }
  run_command_line(options) catch e { io.report(2, "collector: {e}") }
}
