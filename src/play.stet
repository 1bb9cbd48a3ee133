// Plays on the terminal, and keeps the save file up to date.
import io
import screen_io { ScreenIo }
import tasks
import terminal
import extra/tui
import ./painter { Painter }
import ./run { Run }
import ./saver { Saver }
import ./scene { Scene }
import ./screen { Screen }

// Saving on a timer keeps a slow disk from holding up every turn.
const save_interval = 1s

// How long the program has to finish after a signal such as SIGTERM.
const time_to_stop = 5s

const max_read_bytes = 64 << 10

// A longer paste arrives as several events, which are all ignored.
const max_paste_bytes = 64 << 10

type Sitting { scene: Scene, saver: Saver }

fn Sitting.save_changes(edit self, path: Path) {
  claim if succeeds { Saver.save_changes(_, path, @scene.app.run) returned _ }

  @saver.save_changes(path, @scene.app.run)
}

fn Sitting.save_or_warn(edit self, path: Path) {
  @scene.show_save_problem(none)
  @save_changes(path) catch e { @scene.show_save_problem("Not saved: {e}") }
}

// Returns the exit code. `saved` is the run that was found in the file, which this game may
// replace.
pub fn on_terminal(path: Path, take state: Scene, take saved: Run?) -> u8 {
  var sitting = Sitting { scene: state, saver: Saver.new(saved) }
  (departure, received) = terminal.full_screen(time_to_stop, whole => with ScreenIo = whole.io() {
    how = sitting.run(path)
    ScreenIo.write(painter.hand_back)
    how
  }) catch e {
    return io.report(2, "collector: can't use the terminal: {e}")
  }

  // This takes effect when main returns.
  if received is some(signal) { Signals.exit_with_signal(signal) }
  if departure is :saved { return 0 }
  sitting.save_changes(path) catch e { return io.report(2, "collector: can't save the game: {e}") }
  if departure is :insisted { 0 } else { 130 }
}

// Why keys have stopped being read. They're interrupted by Ctrl-C, a signal or the end of the
// input, and paused by a resize or when it's time to save.
type Stop = quit | interrupted | suspended | paused

// A sitting ends with a q that has saved, with a second q after one that couldn't, or without a q.
type Departure = saved | insisted | interrupted

fn Sitting.run(edit self, path: Path) -> Departure {
  var display = Display.new(), keys = Keys { parser: tui.InputParser.new(max_paste_bytes) }
  var save_at = Clock.monotonic() + save_interval
  loop {
    (stop, resize) = tasks.limit_waits(max(save_at - Clock.monotonic(), 1ms), () => {
      tasks.race(
        () => take_keys(edit @scene, edit keys, edit display),
        () => ScreenIo.wait_for_resize(),
      )
    })

    if stop is :quit {
      if @scene.is_offering_to_leave { return :insisted }
      @save_or_warn(path)
      if @scene.app.save_problem is none { return :saved }
      @scene.is_offering_to_leave = true
    }

    if stop is :interrupted or tasks.is_canceled() { return :interrupted }
    if stop is :suspended {
      @save_or_warn(path)  // The player may never come back to this game.
      ScreenIo.write(painter.hand_back)
      _ = ScreenIo.suspend()
    }

    if stop is :suspended or resize is :resized { display = Display.new() }
    if Clock.monotonic() >= save_at {
      @save_or_warn(path)
      save_at = Clock.monotonic() + save_interval
    }
  }
}

// All the keys that have arrived are handled before the next frame is drawn.
fn take_keys(edit state: Scene, edit keys: Keys, edit display: Display) -> Stop {
  var pressed = List<tui.Key>()
  loop {
    var stop: Stop? = none
    pressed.clear()
    while stop is none and keys.parser.next_without_alt() is some(event) {
      match event {
        :key(:char('q'), :plain | :shift) => stop = :quit
        :key(key, :plain | :shift) => pressed.push(key)
        :key(:char('c'), :ctrl) => stop = :interrupted
        :key(:char('z'), :ctrl) => stop = :suspended
        :key(:char('l'), :ctrl) => display = Display.new()
        else => {}
      }

      if stop != :quit and event is :key(_, _) | :unknown(_) { state.is_offering_to_leave = false }
    }

    display.show(state.advance(pressed, display.size))
    if (stop else keys.wait()) is some(reason) { return reason }
  }
}

// An Esc is only known to be a key by itself if nothing has followed it by `flush_at`.
type Keys { parser: tui.InputParser, flush_at: MonotonicTime? = none }

// Waits until the parser may have more keys, and then returns none.
fn Keys.wait(edit self) -> Stop? {
  if @flush_at is none {
    @flush_at = @parser.next_timeout().map(wait => Clock.monotonic() + wait)
  }

  input = if @flush_at is some(due) {
    tasks.limit_waits(max(due - Clock.monotonic(), 1ms), () => ScreenIo.read(max_read_bytes))
  } else {
    ScreenIo.read(max_read_bytes)
  }

  match input {
    :bytes(typed) => @parser.push(typed)
    :closed | :malformed => return :interrupted
    _ if @flush_at is some(due) and Clock.monotonic() >= due => @parser.flush()
    _ => return :paused
  }

  @flush_at = none
  none
}

// A new one asks the terminal's size, and draws everything.
type Display { size: (Int, Int), painter: Painter }

fn Display.new() -> Display {
  Display { size: ScreenIo.size(), painter: Painter.new(ScreenIo.palette()) }
}

fn Display.show(edit self, take drawn: Screen) {
  @painter.paint(drawn)
  if not @painter.output.is_empty() and ScreenIo.draw(@painter.output) is not :done {
    @painter.forget()
  }
}
