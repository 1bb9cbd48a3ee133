// How the terminal's keys, pastes and resizes reach the game.
import sim
import tasks
import server/scenarios { becomes_true }
import ../fixtures { worn_run }
import ./machine {
  after_three_turns, begin, close, press, saved_run, start_game, with_machine, write_save,
}

test "the keys in README.md win the first floor" with scenarios {
  with_machine(() => {
    // The help is only shown if there's no save, and Space has to be harmless without it.
    if each(false, true) { write_save(after_three_turns()) }
    process = start_game("new --seed 1")
    press(process, " ", "spotted in 22 if you wait")
    press(process, "jljlll", "You enter E4.")
    press(process, "clxl<fk", "hidden in 29 if you wait")
    press(process, "z", "The collector has lost a live object")
    press(process, "\r", "Floor 2/7")
  })
}

test "a paste isn't taken for keys, and an Esc by itself is one" with scenarios {
  with_machine(() => {
    process = begin()
    press(process, "\x1b[200~lq\x1b[201~c", "Cut key 1 from which door?")
    press(process, "\x1b", "Never mind.")
    press(process, "\x1b[D", "Turn 4:")
  })
}

test "the screen is drawn afresh after Ctrl-L, Ctrl-Z and a resize" with scenarios {
  with_machine(() => {
    process = begin()
    before = process.terminal_output().size
    match each("redraw", "suspend", "resize") {
      "redraw" => process.type_text("\x0c")
      "suspend" => {
        process.type_text("\x1a")
        _ = tasks.sleep(100ms)
        process.signal(:cont)
      }
      else => process.resize(70, 24)
    }

    expect becomes_true(1s, () => process.terminal_output()[before..].contains("Floor 1/7"))
    press(process, ".", "Turn 4:")
  })
}

test "no key is lost to a resize or to the timer for saving" with scenarios {
  with_machine(() => {
    (process, gap) = (begin(), each(0ms, 250ms))
    for turn in 0..12 {
      process.type_text("t")
      if turn % 3 == 0 { process.resize(81 + turn, 24) }
      _ = tasks.sleep(gap)
    }

    expect close(process, :quit) == 0 and saved_run()?.game.turn == 15
  })
}

test "a panic undoes its own key, and loses no other" with scenarios {
  sim.allow_panics(4)
  with_machine(() => {
    write_save(worn_run())
    process = start_game()
    press(process, "", "Turn 0:")
    press(process, "jRl", "Turn 2:")
    press(process, "cjR", "That key hit a bug, so it was undone.")
    expect close(process, :quit) == 0
    expect saved_run()?.game == after_three_turns().game
  })
}
