// The tests in this folder run the real main on a simulated machine. These are their helpers.
import tasks
import extra/tui
import server/scenarios { CommandResult, HostProcess, becomes_true, run_command, start_command }
import ../game { Move }
import ../main
import ../run { Run }
import ../save

pub fn with_machine(scene: fn()) { scenarios.run(main.main, autostart: false, scene) }

// The last line of the scripts gets a line break.
pub fn replayed(scripts: Str, options: Str = "") -> CommandResult {
  run_command("replay {options}", input: "{scripts}\n")
}

pub fn explained(scripts: Str) -> CommandResult { replayed(scripts, "--explain") }

// A success that prints just these lines.
pub fn printed(lines: Str) -> CommandResult { CommandResult { stdout: "{lines}\n" } }

// With no arguments, it resumes the saved run.
pub fn start_game(arguments: Str = "") -> HostProcess {
  start_command(arguments, has_terminal: true)
}

pub fn screen(process: HostProcess) -> Text {
  var pane = tui.Pane.new(80, 24, 0)
  _ = pane.push(process.terminal_output().bytes)
  pane.frame(0).text()
}

// Types the keys, and waits for the screen to show the text.
pub fn press(process: HostProcess, keys: Str, expected: Str) {
  process.type_text(keys)
  expect becomes_true(1s, () => screen(process).contains(expected))
}

// Starts a first run, and plays three turns.
pub fn begin(arguments: Str = "new --seed 1") -> HostProcess {
  process = start_game(arguments)
  press(process, "", "Press any key to play")
  press(process, " jlcj", "Turn 3:")
  process
}

pub fn after_three_turns() -> Run {
  var expected = Run.new(1, 1)
  for move in [Move.go(:south), :go(:east), :cut_key(0, :south)] { expected.play(move) }
  expected
}

// The exit codes are those of a game with nothing left to save.
pub table Parting | exit_code: Int {
  quit            | 0
  interrupt       | 130
  hang_up         | 129
  terminate       | 143
}

// Returns the exit code.
pub fn close(process: HostProcess, parting: Parting) -> Int {
  match parting {
    :quit => process.type_text("q")
    :interrupt => process.type_text("\x03")
    :hang_up => process.signal(:hup)
    :terminate => process.signal(:term)
  }

  process.wait_for_exit(10s) else panic("the game didn't end")
}

// A game saves once a second, and the extra half keeps a test clear of that moment.
pub fn wait_for_save() { _ = tasks.sleep(1500ms) }

// Another game only sees a save when it next looks at the file, up to a second later.
pub fn wait_for_others_to_see_save() { _ = tasks.sleep(2500ms) }

pub const save_file = "collector.save"

pub fn write_save(current: Run) { scenarios.write_file(save_file, save.encode(current)) }

pub fn saved_run(path: Str = save_file) -> Run? { save.decode(try scenarios.read_file_bytes(path)) }

pub const not_a_save = "shopping list"

pub fn spoil_save() { scenarios.write_file(save_file, not_a_save) }
