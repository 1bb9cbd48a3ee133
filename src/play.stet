// Plays on the terminal, and keeps the save file up to date.
import io
import screen_io { ScreenIo }
import tasks
import terminal
import extra/tui
import ./painter { Painter }
import ./run { Run }
import ./save
import ./scene { Scene }
import ./screen { Screen }

// Saving on a timer keeps a slow disk from holding up every turn.
const save_interval = 1s

// How long the program has to finish after a signal such as SIGTERM.
const time_to_stop = 5s

const max_read_bytes = 64 << 10

// A longer paste arrives as several events, which are all ignored.
const max_paste_bytes = 64 << 10

// `saved` is the run that this sitting found in the file, or that it last had saved there. Any
// other is another game's, and `has_seen_other` says whether the file has held one since.
type Sitting { scene: Scene, saved: Run?, has_seen_other: Bool = false }

type Overtaken {}

Overtaken is Shown {
  fn text(self) -> LogLine {
    "another game has saved there, so the file has been left alone"
  }
}

fn Sitting.save_changes(edit self, path: Path) {
  // Every save looks at the file afresh, and only replaces the run that this sitting knows.
  claim before save.store(written, _) {
    last save.load(written) returned found and (found is none or found == old @saved)
  }

  claim @saved == old @saved or @saved == @scene.app.run

  // It only leaves the file unwritten if this run is there, or if there's no new play and another
  // run is there or has been.
  spec is_idle = old @saved == (old @scene).app.run
  claim if succeeds {
    save.store(path, @scene.app.run) returned _
      or (last save.load(path) returned some(found) and (found == @scene.app.run or is_idle))
      or (is_idle and old @has_seen_other)
  }

  // An idle game remembers seeing another's run, and from then on it never writes its own.
  claim if is_idle and old @has_seen_other { @has_seen_other and save.store never called }
  claim if is_idle and succeeds and not old @has_seen_other {
    @has_seen_other == (last save.load(path) returned some(found) and found != @scene.app.run)
  }

  // Once its new play is saved, it's like any other game.
  claim if not is_idle and succeeds { not @has_seen_other }

  current = @scene.app.run
  if save.load(path) is some(on_disk) {
    if on_disk == current { return @note_saved() }
    if @saved != on_disk {
      @has_seen_other = true
      if @saved != current { fail Overtaken {} }
    }
  }

  if @has_seen_other and @saved == current { return }

  save.store(path, current) catch e {
    // A save can fail after it has replaced the file, which mustn't look like another game's work.
    if save.load(path) == current { @note_saved() }
    fail e
  }

  @note_saved()
}

fn Sitting.note_saved(edit self) {
  if @saved != @scene.app.run { (@saved, @has_seen_other) = (@scene.app.run, false) }
}

fn Sitting.save_or_warn(edit self, path: Path) {
  @scene.show_save_problem(none)
  @save_changes(path) catch e { @scene.show_save_problem("Not saved: {e}") }
}

// Returns the exit code. `saved` is the run that was found in the file, which this game may
// replace.
pub fn on_terminal(path: Path, take state: Scene, take saved: Run?) -> u8 {
  var sitting = Sitting { scene: state, saved }
  (departure, received) = terminal.full_screen(time_to_stop, whole => with ScreenIo = whole.io() {
    how = sitting.run(path)
    ScreenIo.write(painter.hand_back)
    how
  }) catch e {
    return io.report(2, "collector: can't use the terminal: {e}")
  }

  // This takes effect when main returns.
  if received is some(signal) { Signals.exit_with_signal(signal) }
  if departure is :saved { return 0 }
  sitting.save_changes(path) catch e { return io.report(2, "collector: can't save the game: {e}") }
  if departure is :insisted { 0 } else { 130 }
}

// Why keys have stopped being read. They're interrupted by Ctrl-C, a signal or the end of the
// input, and paused by a resize or when it's time to save.
type Stop = quit | interrupted | suspended | paused

// A sitting ends with a q that has saved, with a second q after one that couldn't, or without a q.
type Departure = saved | insisted | interrupted

fn Sitting.run(edit self, path: Path) -> Departure {
  var display = Display.new(), keys = Keys { parser: tui.InputParser.new(max_paste_bytes) }
  var save_at = Clock.monotonic() + save_interval
  loop {
    (stop, resize) = tasks.limit_waits(max(save_at - Clock.monotonic(), 1ms), () => {
      tasks.race(
        () => take_keys(edit @scene, edit keys, edit display),
        () => ScreenIo.wait_for_resize(),
      )
    })

    if stop is :quit {
      if @scene.is_leaving { return :insisted }
      @save_or_warn(path)
      if @scene.app.save_problem is none { return :saved }
      @scene.is_leaving = true
    }

    if stop is :interrupted or tasks.is_canceled() { return :interrupted }
    if stop is :suspended {
      @save_or_warn(path)  // The player may never come back to this game.
      ScreenIo.write(painter.hand_back)
      _ = ScreenIo.suspend()
    }

    if stop is :suspended or resize is :resized { display = Display.new() }
    if Clock.monotonic() >= save_at {
      @save_or_warn(path)
      save_at = Clock.monotonic() + save_interval
    }
  }
}

// All the keys that have arrived are handled before the next frame is drawn.
fn take_keys(edit state: Scene, edit keys: Keys, edit display: Display) -> Stop {
  var pressed = List<tui.Key>()
  loop {
    var stop: Stop? = none
    pressed.clear()
    while stop is none and keys.parser.next_without_alt() is some(event) {
      match event {
        :key(:char('q'), :plain | :shift) => stop = :quit
        :key(key, :plain | :shift) => pressed.push(key)
        :key(:char('c'), :ctrl) => stop = :interrupted
        :key(:char('z'), :ctrl) => stop = :suspended
        :key(:char('l'), :ctrl) => display = Display.new()
        else => {}
      }

      if stop != :quit and event is :key(_, _) | :unknown(_) { state.is_leaving = false }
    }

    display.show(state.advance(pressed, display.size))
    if (stop else keys.wait()) is some(reason) { return reason }
  }
}

// An Esc is only known to be a key by itself if nothing has followed it by `flush_at`.
type Keys { parser: tui.InputParser, flush_at: MonotonicTime? = none }

// Waits until the parser may have more keys, and then returns none.
fn Keys.wait(edit self) -> Stop? {
  if @flush_at is none {
    @flush_at = @parser.next_timeout().map(wait => Clock.monotonic() + wait)
  }

  input = if @flush_at is some(due) {
    tasks.limit_waits(max(due - Clock.monotonic(), 1ms), () => ScreenIo.read(max_read_bytes))
  } else {
    ScreenIo.read(max_read_bytes)
  }

  match input {
    :bytes(typed) => @parser.push(typed)
    :closed | :malformed => return :interrupted
    _ if @flush_at is some(due) and Clock.monotonic() >= due => @parser.flush()
    _ => return :paused
  }

  @flush_at = none
  none
}

// A new one asks the terminal's size, and draws everything.
type Display { size: (Int, Int), painter: Painter }

fn Display.new() -> Display {
  Display { size: ScreenIo.size(), painter: Painter.new(ScreenIo.palette()) }
}

fn Display.show(edit self, take drawn: Screen) {
  @painter.paint(drawn)
  if not @painter.output.is_empty() and ScreenIo.draw(@painter.output) is not :done {
    @painter.forget()
  }
}
