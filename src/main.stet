// collector: Hide From the Collector, a roguelike about incremental garbage collection.
import cli
import io
import ./app { App }
import ./attempt
import ./barrier { Depth }
import ./batch
import ./floors { ChosenPace }
import ./play
import ./run { Run }
import ./save
import ./saver
import ./scene { Scene }

// Hide treasure from an incremental garbage collector.
// With no command, it resumes the saved run, or starts one.
data Options {
  save: cli.File?,  // where the run is saved, in place of collector.save
  command: Command?,
}

type Command =
  | new(New)        // start a run, in place of the saved one
  | script          // print the saved attempt as a script
  | solve(Solve)    // print winning scripts, one floor to a line
  | replay(Replay)  // play scripts, and print how each ends

data New {
  seed: u64?,         // the same seed gives the same floors
  floor: Depth?,      // the floor to start on, which is otherwise 1
  pace: PaceOption?,  // how many doorways the marker reads a turn on that floor
  script: Text?,      // a seed, a floor and the moves to begin with
}
  where script is none or (seed is none and floor is none),
    "--script can't go with --seed or --floor",
    script is none or pace is none,
    "--script can't go with --pace, so put the pace after its floor, as in 1 1@5"

// A ChosenPace is a u16, so cli would give that type's range for a number that doesn't fit it.
type PaceOption = Int where 1 <= it <= floors.max_pace

data Solve {
  seed: u64,         // the first seed
  count: Count = 1,  // how many seeds to solve
  floor: Depth?,     // solve only this floor
} where count - 1 <= u64.max_value() - seed, "--count goes past the largest seed"

type Count = u64 where it >= 1

data Replay {
  file: cli.File?,  // the scripts, which otherwise come from standard input
  explain: Bool,    // say why each game ended as it did
  turns: Bool,      // list what was marked on each turn
}

Options is cli.Cli { command as "COMMAND" }
New is cli.Cli {}
Solve is cli.Cli { seed as "SEED" }
Replay is cli.Cli { file as "FILE" }

// The save file is only written once it has been read as a run, or found to be missing. All saves
// go through `save_changes`, which claims to do that each time.
claim before save.store(path, _) { save.load(path) returned _ }
claim never uses files except [files.read, save.store]
claim never uses files except [files.read, saver.Saver.save_changes]

fn save_path(file: cli.File?) -> Path {
  if file is some(named) { named.path() } else { "collector.save" }
}

fn report_damage(path: Path) -> u8 {
  io.report(
    2,
    "collector: {path.display()} is damaged, or isn't a saved game, so it's been left alone",
  )
}

fn New.run(self) -> Run {
  if @script is some(line) { return attempt.from_script(line) }
  (depth, pace) = (@floor else 1, @pace.map(number => ChosenPace(number)))
  if @seed is some(seed) { Run.at_pace(seed, depth, pace) } else { random_run(depth, pace) }
}

// At a fast pace, few floors can be won, or none.
const seeds_to_try = 1000

type NoSeed { depth: Depth }

NoSeed is Shown {
  fn text(self) -> LogLine {
    "found no seed whose floor {@depth} can be won at that pace, so try a slower one"
  }
}

fn random_run(depth: Depth, pace: ChosenPace?) -> Run {
  for _ in 0..seeds_to_try {
    return Run.at_pace(u64(Random.below(1_000_000)), depth, pace) catch run.NoWin(_) { continue }
  }

  fail NoSeed { depth }
}

// Even a new run reads the old save before it's played, so that it doesn't start if it couldn't be
// saved there. A bad script or pace is refused before that.
fn start_playing(path: Path, new: New?) -> u8 {
  chosen: Run? = if new is some(choice) { choice.run() } else { none }
  saved = save.load(path) catch save.Damaged(_) { return report_damage(path) }
  if chosen is none and saved is some(current) {
    return play.on_terminal(path, Scene.new(App.new(current)), current)
  }

  fresh = chosen else random_run(1, none)
  play.on_terminal(path, Scene.new(App { ..App.new(fresh), shows_help: saved is none }), saved)
}

fn print_script(path: Path) -> u8 {
  claim never uses files except [files.read]

  saved = save.load(path) catch save.Damaged(_) { return report_damage(path) }
  current = saved else return io.report(2, "collector: no saved run")
  line = attempt.to_script(current)
    else return io.report(2, "collector: the saved attempt has no record of its moves")
  Console.print(line)
  0
}

fn run_command_line(options: Options) -> u8 {
  path = save_path(options.save)
  command = options.command else return start_playing(path, none)
  match command {
    :new(new) => start_playing(path, new)
    :script => print_script(path)
    :solve(solve) => {
      batch.solve(solve.seed, solve.seed + (solve.count - 1), solve.floor)
      0
    }
    :replay(replay) => {
      details = batch.Details { explains: replay.explain, shows_turns: replay.turns }
      if batch.replay(io.reader_or_stdin(replay.file?.path()), details) { 0 } else { 1 }
    }
  }
}

// A repeated option usually has its last value, but a second script mustn't replace the first.
fn read_options() -> Options {
  options = cli.read<Options>("collector")
  has_script = options.command is some(:new(new)) and new.script is not none
  if has_script { cli.read<Options>("collector", reject_repeats: true) } else { options }
}

fn main() -> u8 {
  options = read_options() catch e { return cli.report(e) }
  run_command_line(options) catch e { io.report(2, "collector: {e}") }
}
