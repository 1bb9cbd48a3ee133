import random
import extra/term_ui as ui
import ./barrier { Depth }
import ./fixtures { Forgery, attempt_history, follow_hints, run_after }
import ./frames { appearance, frame_of }
import ./marker { Shading }
import ./plain_view
import ./story { Blame, Ending }

fn App.send_keys(edit self, keys: Str) {
  var parser = tui.InputParser.new(100)
  parser.push(keys)
  while parser.next_without_alt() is some(:key(key, _)) { @press(key) }
}

fn screen_after(
  keys: Str,
  take state: App = App.new(Run.new(1, 1)),
  size: (Int, Int) = (80, 24),
) -> Text {
  var shown = state, out = Screen.new(size), drawer = View.new()
  shown.send_keys(keys)
  drawer.draw(edit out, shown)
  frame_of(out).text()
}

fn expect_plain_look(edit drawer: View, state: App, size: (Int, Int)) {
  var out = Screen.new(size), session = ui.Session.new(size)
  drawer.draw(edit out, state)
  plain = session.render((edit provider) => with ui.View = edit provider {
    plain_view.show(state, size.0)
  })

  expect frame_of(out).text() == plain.text()
  expect appearance(frame_of(out)) == appearance(plain)
}

test "it looks as the plain view does, as a game goes on" (depth: Depth, choices: List<u8>) {
  keys = [
    "l", "j", "k", "h", "2", "cl", "cj", "fh", "fk", "xl", "dj", "t", "p", "slk", "<", "z", "m",
    "i", "R", "bh", "bk", "bg\r",
  ]
  var state = App.new(Run.new(2, depth)), drawer = View.new()
  for choice in choices.first_items(12) {
    for _ in 0..choice / 64 * 3 {
      if state.run.hint() is some(move) { state.run.play(move) }
    }

    state.send_keys(keys[choice % keys.size])
    expect_plain_look(edit drawer, state, (80, 24))
  }
}

test "it looks as the plain view does, at any size" (columns: u8, rows: u8, keys: u8) {
  var state = App.new(Run.new(1, 7)), drawer = View.new()
  state.send_keys(["", "?", "m", "zzz", "tl", "zzbh"][keys % 6])
  if keys % 7 == 3 { state.save_problem = "Not saved: the disk is full" }
  expect_plain_look(edit drawer, state, (1 + columns % 100, 1 + rows % 30))
}

test "the sidebar shows the doors, the keys and the marker's next doorway" {
  expect screen_after("").contains(each("↑ rock          read next", "Treasure F4: 5 east 2 south"))
  expect screen_after("jljlll2cl")
    .contains(each("→ F4 white $", ">key 2: F4 white $", "Turn 7: marker in A4"))
  expect screen_after("t").contains("stencil: ↑- →B2 ↓A3 ←-")
}

test "the forecast follows the player's work" {
  expect screen_after("").contains("spotted in 22 if you wait")
  expect screen_after("jljlllclxl").contains("swept in 31 if you wait")
  expect screen_after("jljlllclxl<fk").contains("hidden in 29 if you wait")
}

test "arrow keys move the player" { expect screen_after("\x1b[B\x1b[C").contains("In B3") }

test "any key closes the help, and does nothing else" {
  expect screen_after("?").contains("Press any key to play")
  expect screen_after("?j") == screen_after("")
}

test "nothing is cut short on a terminal of 80 by 24" {
  state = App.new(Run.new(1, each(1..8)))
  expect not screen_after(each("", "i", "?", "m", "t", "zzz", "b", "zzzb", "zzzbg"), state)
    .contains("…")
}

test "the longest seed leaves room for the count of hints" {
  expect screen_after("", App.new(Run.new(u64.max_value(), 2))).lines()[0].trim()
    == "Floor 2/7: Dijkstra's first …    seed 18446744073709551615  retries 0  hints 0"
}

test "the title's numbers are whole from 80 columns up" (
  seed: u64,
  depth: Depth,
  counts: (u16, u16),
  extra_columns: u8,
) {
  (retries, hints) = (u64(counts.0 % 10_000), u64(counts.1 % 10_000))
  for shown in [seed, u64.max_value() - seed] {
    current = Forgery { ..Forgery.of(Run.new(1, depth)), seed: shown, retries, hints }.run()
    for columns in [80, 80 + Int(extra_columns)] {
      text = screen_after("", App.new(current), (columns, 24))
      expect text.starts_with(" Floor {depth}/7: ")
      expect text.lines()[0].trim().ends_with("  seed {shown}  retries {retries}  hints {hints}")
    }
  }
}

test "a move that gives away three rooms is told in full" {
  text = screen_after("lltj", App.new(Run.new(1_225_696_085_893_383_917, 4)))
  expect message_on(text)
    == "You enter C4. It's a safepoint, where the collector sees what you carry. "
      + "The collector saw references to C2, D3 and C4, and shaded them grey."
}

// Returns the message's rows of an 80 by 24 screen, as one line.
fn message_on(text: Str) -> Text {
  text.lines()[18..22].map(line => line.trim_end()).join(" ").trim_end()
}

test "every message fits 80 by 24, and names each room that the move gave away" {
  seed = u64(each(0..8))
  var guided = Run.new(seed, each(1..8)), rng = random.new(seed)

  // The hints lead ahead of the marker, to where there are rooms to give away.
  while guided.hint() is some(move) and move is not :wait {
    guided.play(move)
    var detour = App.new(guided)
    for command in ["t", ["", "c", "f", "x", "d"][rng.below(5)], "", "p", "z"] {
      way = if command is "t" | "p" | "z" { "" } else { ["h", "j", "k", "l"][rng.below(4)] }
      expect_told(edit detour, "{command}{way}")
    }
  }
}

fn expect_told(edit state: App, keys: Str) {
  shaded = state.run.game.marker.queue.size
  state.send_keys(keys)
  expect message_on(screen_after("", state)) == state.message

  now = state.run.game
  if now.is_over() { return }
  for shading in now.marker.queue[shaded..] {
    expect shading.cause is :door(_, _, _) or state.message.contains(now.heap.name(shading.room))
  }
}

test "the last words fit too" {
  var current = Run.new(1, 7)
  follow_hints(edit current)
  text = screen_after("", App.new(current))
  expect text.contains("another run.") and not text.contains("…")
}

test "a tiny terminal doesn't make it panic" {
  expect screen_after(each("j", "m", "?"), size: (each(1, 20, 34), each(1, 9))) succeeds
}

test "looking back shows the turn, its line and the keys" {
  lost = App.new(run_after("1 1 s e s e e e xe {".".repeat(32)}"))
  text = screen_after("bkkkhhhhh", lost)
  expect message_on(text) == "Looking back: turn 4 of 39 turn 4 e: marker B3 A4"
  expect text.contains(each("spotted in 18 if you wait", "h l: one turn", "k j: ten", "Esc or b"))
  expect message_on(screen_after("bkkkk", lost)) == "Looking back: turn 0 of 39"
}

test "each turn looks as it did then, on the present map" (seed: u64, depth: Depth, gap: u8) {
  history = attempt_history(seed, depth)
  present = history[history.size - 1]
  var state = App.new(present)
  state.keep_forecast()
  state.send_keys("b{"k".repeat(history.size / 10 + 1)}")
  step = 3 + Int(gap % 16)
  for turn in 0..history.size by step {
    then = Forgery { ..Forgery.of(history[turn]), is_seen: present.is_seen }.run()
    text = screen_after("", state)
    expect text.lines()[..18] == screen_after("", App.new(then)).lines()[..18]

    var expected = "Looking back: turn {turn} of {present.game.turn} "
    if then.record is some([.., move]) { story.add_turn(edit expected, move, then.game) }
    expect message_on(text) == expected.trim_end()
    state.send_keys("j".repeat(step / 10) + "l".repeat(step % 10))
  }
}

test "b is mentioned in the key row, in the help and after a loss" {
  expect screen_after(each("", "?")).contains("b look back")
  expect message_on(screen_after(each("zz", "jljlllxlzz"))).ends_with("or b to look back.")
}

test "the screen names the player's door that the mark came through" {
  expect message_on(screen_after("jljllclxlfkzz"))
    == "The marker followed the north door of D4, which you had put there. On turn 21 the marker "
      + "read the east door of E4, which still led to the treasure. {lessons.after_loss}"
}

test "the longest explanations leave room to mention b" {
  // These are B1 and W15, and the turns have up to four digits, at the slowest pace.
  (shaded, at, holder) = (each(u16(1), 344), each(u16(1), 344), each(u16(1), 344))
  earlier: (u16, Side)? = each(none, (1, :east), (1, :north), (344, :east), (344, :north))
  turns: List<(Int, Int)> = [(9, 9), (9, 99), (99, 99), (9, 100), (99, 100), (100, 100)]
    + [(9, 1000), (99, 1000), (100, 1000), (1000, 1000)]
  for change in Change.all {
    for side in Side.all {
      for (early, late) in turns {
        first = Shading { room: shaded, turn: early, cause: :barrier(change, at) }
        last = Shading { room: 0, turn: late, cause: :door(holder, side, earlier is none) }
        var text = "", wrapped = Paragraph.new()
        Ending {
          outcome: :spotted,
          turn: late,
          width: 23,
          treasure: 0,
          blame: Blame { first, last, followed: earlier else (holder, side) },
        }.explain(edit text)

        wrapped.wrap("{text} {lessons.after_loss}", 80)
        expect wrapped.rows.size <= message_rows
      }
    }
  }
}

test "the sidebar shows the pace, until the player goes down" {
  (pace, words) = each((u16(5), ", 5 doorways a turn"), (u16(1), ", 1 doorway a turn"))
  state = App.new(Run.at_pace(1, 1, pace))
  expect screen_after(each("", "jR", "jlbh", "jlbh\r", "zz\r"), state).contains(words)
  expect screen_after("jljlllclxl<fkz\r{each("", "R")}", state).contains(", 4 doorways a turn")
}

test "nothing is cut short at the slowest pace or the fastest" {
  var state = App.new(Run.at_pace(1, 7, each(u16(1), 30)))
  expect not screen_after(each("", "zz", "zzb"), state).contains("…")
  follow_hints(edit state.run)
  text = screen_after("", App.new(state.run))
  expect text.contains("another run.") and not text.contains("…")
}
