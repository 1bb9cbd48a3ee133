import sim
import tasks
import ./fixtures { Forgery, worn_run }
import ./frames { frame_of }
import ./run { Run }

fn Scene.type_keys(edit self, keys: Str) -> Text {
  frame_of(@advance(keys.char_list().map(char => tui.Key.char(char)), (80, 24))).text()
}

test "a key that panics is as if it hadn't been pressed, wherever it comes" {
  sim.allow_panics(2)
  (keys, at) = ("jl2tm.", each(0..=6))
  var hit = Scene.new(App.new(worn_run())), spared = copy hit
  _ = hit.type_keys("{keys[..at]}R{keys[at..]}")
  _ = spared.type_keys(keys)
  expect hit.app.run.game.turn == 4
  expect App { ..hit.app, message: "" } == App { ..spared.app, message: "" }
}

test "a run that can't be drawn is left as it is, and the screen says so" {
  sim.allow_panics(3)
  unmapped = Forgery { ..Forgery.of(Run.new(1, 1)), is_seen: [] }.run()
  var shown = Scene.new(App.new(unmapped))
  expect shown.type_keys("2").starts_with("A bug stops the game from being drawn.")
  expect shown.app.run == unmapped and shown.app.key == 0
}

test "keys are handled even if the wait for them has been called off" {
  var shown = Scene.new(App.new(Run.new(1, 1)))
  _ = tasks.limit_waits(0s, () => shown.type_keys("jl"))
  expect shown.app.run.game.turn == 2
}

test "the offer to leave is whole on a small screen, and when the game can't be drawn" {
  sim.allow_panics(2)
  fresh = Run.new(1, 1)
  var shown = Scene.new(App.new(each(fresh, Forgery { ..Forgery.of(fresh), is_seen: [] }.run())))
  shown.show_save_problem("Not saved: the disk is full")
  shown.is_offering_to_leave = true
  text = frame_of(shown.advance([], each((80, 24), (20, 4)))).text()
  expect text.words()
    .list()
    .join(" ")
    .ends_with("the disk is full Another q leaves without saving.")
}

test "the offer to leave doesn't panic on a tiny screen" {
  var shown = Scene.new(App.new(Run.new(1, 1)))
  shown.show_save_problem("Not saved: \"宝\": the disk is full")
  shown.is_offering_to_leave = true
  expect shown.advance([], (each(0..3), each(0..3))) succeeds
}
