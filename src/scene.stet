// Handles keys and draws what follows, in such a way that a panic only costs the key that caused
// it.
import tasks
import extra/tui
import ./app { App }
import ./screen { Screen }
import ./view { View }

pub type Scene { pub readonly app: App, view: View = View.new() }
  claim @app.has_true_outlook() and @app.run.has_true_plan() and @app.run.is_intact()

pub fn Scene.new(take state: App) -> Scene {
  proved require state.has_true_outlook(), state.run.has_true_plan(), state.run.is_intact()

  Scene { app: state }
}

pub fn Scene.show_save_problem(edit self, take problem: Text?) { @app.save_problem = problem }

// Handles the keys, and returns the screen after them. A key is undone if it panics, or if it leads
// to something that can't be drawn.
pub fn Scene.advance(edit self, keys: [tui.Key], size: (Int, Int)) -> Screen {
  if @attempt(keys, size) is some(drawn) { return drawn }

  for key in keys {
    if @attempt([key], size) is none { @app.message = "That key hit a bug, so it was undone." }
  }

  @attempt([], size) else apology(size)
}

// Returns none after a panic, and then nothing has changed.
fn Scene.attempt(edit self, keys: [tui.Key], size: (Int, Int)) -> Screen? {
  claim if result is none { identical(self, old self) }

  // Keys that have been read mustn't be lost to a resize, a signal or the timer for saving.
  (next, drawn) = tasks.uncanceled(forever, () => tasks.isolated(() => {
    var draft = copy self, out = Screen.new(size)
    for key in keys { draft.app.press(key) }
    draft.app.look_ahead()
    draft.view.draw(edit out, draft.app)
    (draft, out)
  })) catch tasks.StopReport(_) {
    return none
  }

  self = next
  drawn
}

fn apology(size: (Int, Int)) -> Screen {
  var out = Screen.new(size)
  out.label(
    out.area(0, 0, size.0, size.1),
    0,
    "A bug stops the game from being drawn. q saves and quits.",
  )
  out
}
