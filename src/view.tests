// A Session runs the view with no terminal.

fn screen_after(
  keys: Str,
  take state: App = App.new(Run.new(1, 1)),
  size: (Int, Int) = (80, 24),
) -> Text {
  var shown = state, session = ui.Session.new(size)
  session.send_keys(keys, uses_alt: false)
  session.render((edit provider) => with ui.View = edit provider { show(edit shown) }).text()
}

test "the sidebar shows the doors, the keys and the marker's next doorway" {
  expect screen_after("").contains(each("↑ rock          read next", "Treasure F4: 5 east 2 south"))
  expect screen_after("jljlll2cl")
    .contains(each("→ F4 white $", ">key 2: F4 white $", "Turn 7: marker in A4"))
  expect screen_after("t").contains("stencil: ↑- →B2 ↓A3 ←-")
}

test "the forecast follows the player's work" {
  expect screen_after("").contains("spotted in 22 if you wait")
  expect screen_after("jljlllclxl").contains("swept in 31 if you wait")
  expect screen_after("jljlllclxl<fk").contains("hidden in 29 if you wait")
}

test "arrow keys move the player" { expect screen_after("\x1b[B\x1b[C").contains("In B3") }

test "any key closes the help, and does nothing else" {
  expect screen_after("?").contains("Press any key to play")
  expect screen_after("?j") == screen_after("")
}

test "nothing is cut short on a terminal of 80 by 24" {
  state = App.new(Run.new(1, each(1..8)))
  expect not screen_after(each("", "i", "?", "m", "t", "zzz"), state).contains("…")
}

test "the last words fit too" {
  var current = Run.new(1, 7)
  while current.hint() is some(move) { current.play(move) }
  text = screen_after("", App.new(current))
  expect text.contains("another run.") and not text.contains("…")
}

test "a tiny terminal doesn't make it panic" {
  expect screen_after(each("j", "m", "?"), size: (each(1, 20, 34), each(1, 9))) succeeds
}
