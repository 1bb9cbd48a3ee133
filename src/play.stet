// Plays on the terminal, and keeps the save file up to date.
import io
import screen_io { ScreenIo }
import terminal
import extra/term_ui as ui
import ./app { App }
import ./run { Run }
import ./save
import ./view

// Saving on a timer keeps a slow disk from holding up every turn.
const save_interval = 1s

// How long the program has to finish after a signal such as SIGTERM.
const time_to_stop = 5s

// `saved` is the run that the file holds.
type Sitting { app: App, saved: Run? }

fn Sitting.save_changes(edit self, path: Path) {
  if @saved == @app.run { return }
  save.store(path, @app.run)
  @saved = @app.run
}

// Returns the exit code.
pub fn on_terminal(path: Path, take state: App) -> u8 {
  var sitting = Sitting { app: state, saved: none }
  options = ui.Options { uses_mouse: false, uses_alt: false }
  (ending, received) = terminal.full_screen(time_to_stop, screen => with ScreenIo = screen.io() {
    ui.run(edit sitting, options, (edit draft, edit provider) => with ui.View = edit provider {
      view.show(edit draft.app)
      if ui.every("save", save_interval) {
        draft.save_changes(path) catch e {
          draft.app.save_problem = "Not saved: {e}"
          return
        }

        draft.app.save_problem = none
      }
    })
  }) catch e {
    return io.report(2, "collector: can't use the terminal: {e}")
  }

  // This takes effect when main returns.
  if received is some(signal) { Signals.exit_with_signal(signal) }
  sitting.save_changes(path) catch e { return io.report(2, "collector: can't save the game: {e}") }
  if ending is :quit { 0 } else { 130 }
}
