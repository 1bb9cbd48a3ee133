// Handles keys and draws what follows, in such a way that a panic only costs the key that caused
// it.
import tasks
import extra/tui
import ./app { App }
import ./screen { Paragraph, Screen }
import ./view { View }

pub type Scene {
  pub readonly app: App,
  view: View = View.new(),
  // The last key was a q that couldn't save, so the game has stayed, and another q would leave.
  pub is_offering_to_leave: Bool = false,
}
  claim @app.has_true_forecast() and @app.run.has_true_plan() and @app.run.is_intact()
  claim @app.run.has_true_record()

pub fn Scene.new(take state: App) -> Scene {
  proved require state.has_true_forecast(), state.run.has_true_plan(), state.run.is_intact()
  proved require state.run.has_true_record()

  Scene { app: state }
}

pub fn Scene.show_save_problem(edit self, take problem: Text?) { @app.save_problem = problem }

// Handles the keys, and returns the screen after them.
pub fn Scene.advance(edit self, keys: [tui.Key], size: (Int, Int)) -> Screen {
  var out = @handle(keys, size)
  if @is_offering_to_leave and @app.save_problem is some(problem) {
    offer_to_leave(edit out, problem)
  }

  out
}

// This covers the last rows of any screen, so that neither the help nor a bug can hide it.
fn offer_to_leave(edit out: Screen, problem: Str) {
  var offer = Paragraph.new()
  offer.wrap("{problem}\nAnother q leaves without saving.", out.columns)
  whole = out.area(0, 0, out.columns, out.rows)
  for at, text in offer.rows {
    out.label(whole, out.rows - offer.rows.size + at, text, :problem)
  }
}

// A key is undone if it panics, or if it leads to something that can't be drawn.
fn Scene.handle(edit self, keys: [tui.Key], size: (Int, Int)) -> Screen {
  if @attempt(keys, size) is some(drawn) { return drawn }

  for key in keys {
    if @attempt([key], size) is none { @app.message = "That key hit a bug, so it was undone." }
  }

  @attempt([], size) else apology(size)
}

// Returns none after a panic, and then nothing has changed.
fn Scene.attempt(edit self, keys: [tui.Key], size: (Int, Int)) -> Screen? {
  claim if result is none { identical(self, old self) }

  // Keys that have been read mustn't be lost to a resize, a signal or the timer for saving.
  (next, drawn) = tasks.uncanceled(forever, () => tasks.isolated(() => {
    var draft = copy self, out = Screen.new(size)
    for key in keys { draft.app.press(key) }
    draft.app.keep_forecast()
    draft.view.draw(edit out, draft.app)
    (draft, out)
  })) catch tasks.StopReport(_) {
    return none
  }

  self = next
  drawn
}

fn apology(size: (Int, Int)) -> Screen {
  var out = Screen.new(size)
  out.label(
    out.area(0, 0, size.0, size.1),
    0,
    "A bug stops the game from being drawn. q saves and quits.",
  )
  out
}
