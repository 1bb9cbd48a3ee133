// Turns a run's attempt into a script, and starts a run from one.
import ./barrier { Depth }
import ./floors { ChosenPace }
import ./game { Move }
import ./planner
import ./run { NoWin, Run }
import ./script { Refused, Script }

pub data NotOneScript {}

pub NotOneScript is Shown {
  fn text(self) -> LogLine { "expected one script: a line with a seed, a floor and moves" }
}

// The script wins, at a pace where the planner finds no win from the floor's start.
pub data NoGuide { pace: ChosenPace }

pub NoGuide is Shown {
  fn text(self) -> LogLine {
    "these moves win, but the guide has no win of its own at pace {@pace}, which a restart needs. `replay --turns` shows them"
  }
}

// Returns the run's attempt with a word for each turn, or none if it has no record.
pub fn to_script(current: Run) -> Text? {
  moves = try current.record

  // The moves were made at the game's pace, which isn't the run's if a retry found no win at that.
  pace = ChosenPace.of(current.game.pace)
  var text = ""
  script.add_line(edit text, current.seed, current.depth, moves, pace, waits: :spaced)
  text
}

// Starts a run with the moves of the text's one script, as far as the floor's end.
pub fn from_script(text: [u8]) -> Run {
  var scripts = List<Script>()
  for line in text.split('\n') {
    if script.parse(line) is some(parsed) { scripts.push(parsed) }
  }

  [only] = scripts else fail NotOneScript {}
  var moves = List<Move>()
  count = only.read_moves(edit moves)
  start_with(only.seed, only.depth, only.pace, moves[..count])
}

fn start_with(seed: u64, depth: Depth, pace: ChosenPace?, moves: [Move]) -> Run {
  // If the pace is refused, the player is told that the moves win exactly when they do.
  claim if fails NoWin(refusal) {
    not floors.generate(seed, depth).start.with_pace(refusal.pace).position().is_won_by(moves)
  }

  claim if fails NoGuide(refusal) {
    floors.generate(seed, depth).start.with_pace(refusal.pace).position().is_won_by(moves)
  }

  var started = Run.at_pace(seed, depth, pace) catch refusal {
    start = floors.generate(seed, depth).start_at(refusal.pace)
    if planner.wins(start, moves) { fail NoGuide { pace: refusal.pace } }
    fail refusal
  }

  for at, move in moves {
    if started.game.is_over() { break }
    started.play(move) catch reason { fail Refused { number: at + 1, reason } }
  }

  started
}
