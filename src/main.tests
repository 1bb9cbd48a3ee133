// These tests run the real main on a simulated machine.
import sim
import tasks
import server/scenarios { becomes_true, run_command }
import ./commands/machine {
  Parting, after_three_turns, begin, close, not_a_save, press, printed, save_file, saved_run,
  screen, spoil_save, start_game, wait_for_save, with_machine, write_save,
}
import ./fixtures {
  Forgery, old_save_at_start, old_save_in_play, old_save_with_record, run_after, worn_run,
}
import ./game { Move }

test "however the game is stopped, it resumes where it was" with scenarios {
  with_machine(() => {
    first = begin()
    if each(true, false) {
      _ = close(first, each(Parting.all))
    } else {
      wait_for_save()
      first.signal(:kill)
      _ = first.wait_for_exit(10s)
    }

    expect saved_run() == after_three_turns()

    second = start_game()
    press(second, "", ">key 1: B4")
    press(second, "lxl", "Turn 3:")
    expect close(second, :quit) == 0 and saved_run() == after_three_turns()
  })
}

test "a panic undoes its own key, and loses no other" with scenarios {
  sim.allow_panics(4)
  with_machine(() => {
    write_save(worn_run())
    process = start_game()
    press(process, "", "Turn 0:")
    press(process, "jRl", "Turn 2:")
    press(process, "cjR", "That key hit a bug, so it was undone.")
    expect close(process, :quit) == 0
    expect saved_run()?.game == after_three_turns().game
  })
}

test "no key is lost to a resize or to the timer for saving" with scenarios {
  with_machine(() => {
    (process, gap) = (begin(), each(0ms, 250ms))
    for turn in 0..12 {
      process.type_text("t")
      if turn % 3 == 0 { process.resize(81 + turn, 24) }
      _ = tasks.sleep(gap)
    }

    expect close(process, :quit) == 0 and saved_run()?.game.turn == 15
  })
}

test "a saved plan that loses isn't given as a hint" with scenarios {
  with_machine(() => {
    forged = Forgery { ..Forgery.of(Run.new(1, 1)), plan: [Move.wait] }
    write_save(forged.run())
    process = start_game()
    press(process, "", "Turn 0:")
    press(process, "g", "Hint: Go south")
  })
}

test "a paste isn't taken for keys, and an Esc by itself is one" with scenarios {
  with_machine(() => {
    process = begin()
    press(process, "\x1b[200~lq\x1b[201~c", "Cut key 1 from which door?")
    press(process, "\x1b", "Never mind.")
    press(process, "\x1b[D", "Turn 4:")
  })
}

test "the screen is drawn afresh after Ctrl-L, Ctrl-Z and a resize" with scenarios {
  with_machine(() => {
    process = begin()
    before = process.terminal_output().size
    match each("redraw", "suspend", "resize") {
      "redraw" => process.type_text("\x0c")
      "suspend" => {
        process.type_text("\x1a")
        _ = tasks.sleep(100ms)
        process.signal(:cont)
      }
      else => process.resize(70, 24)
    }

    expect becomes_true(1s, () => process.terminal_output()[before..].contains("Floor 1/7"))
    press(process, ".", "Turn 4:")
  })
}

test "a run is saved while keys keep coming" with scenarios {
  with_machine(() => {
    process = begin()
    for _ in 0..30 {
      process.type_text("m")
      _ = tasks.sleep(40ms)
    }

    expect saved_run() == after_three_turns()
  })
}

test "--save names another file" with scenarios {
  with_machine(() => {
    process = begin("--save other new --seed 1")
    expect close(process, :quit) == 0
    expect saved_run("other") == after_three_turns() and saved_run() is none
  })
}

test "a file that isn't a saved game is left alone" with scenarios {
  with_machine(() => {
    spoil_save()
    result = run_command(each("", "new"))
    expect result.exit_code == 2 and result.stderr.contains("is damaged, or isn't a saved game")
    expect scenarios.read_file(save_file) == not_a_save
  })
}

test "a game whose file has been removed is saved when it ends" with scenarios {
  with_machine(() => {
    process = begin()
    wait_for_save()
    scenarios.remove_file(save_file)
    _ = close(process, each(Parting.all))
    expect saved_run() == after_three_turns()
  })
}

test "a file that stops being a saved game is left alone, and the player is told" with scenarios {
  with_machine(() => {
    process = begin()
    wait_for_save()
    other = each(copy not_a_save.bytes, copy save.encode(after_three_turns())[..9])
    scenarios.write_file(save_file, other)
    press(process, each("q", ".q"), offer)
    expect close(process, :quit) == 2 and process.terminal_output().contains("isn't a saved game")
    expect scenarios.read_file_bytes(save_file) == other
  })
}

const offer = "Another q leaves without saving."

test "q stays in the game when it can't save, and says why" with scenarios {
  with_machine(() => {
    process = begin()
    spoil_save()
    process.type_text(each("q", "?q"))
    expect process.wait_for_exit(each(100ms, 3s)) is none
    expect screen(process).contains(offer) and screen(process).contains("isn't a saved game")

    scenarios.remove_file(save_file)
    expect close(process, :quit) == 0 and saved_run() == after_three_turns()
  })
}

table Obstacle | reason: Str {
  damage       | "isn't a saved game"
  other_game   | "another game has saved there"
  full_disk    | "the disk is full"
}

fn obstruct(obstacle: Obstacle) {
  match obstacle {
    :damage => spoil_save()
    :other_game => write_save(Run.new(2, 1))
    :full_disk => scenarios.main_host().edit_disk(disk => { disk.free_bytes = 0 })
  }
}

fn clear(obstacle: Obstacle) {
  if obstacle is not :full_disk { return scenarios.remove_file(save_file) }
  scenarios.main_host().edit_disk(disk => { disk.free_bytes = 1 << 20 })
}

// Keys of the game, Ctrl-L, a Ctrl key that does nothing, and the middle of the keypad.
const other_keys = [".", "c", "l", "?", "\x0c", "\x01", "\x1b[E"]

test "only two q's in a row lose play, whatever stops it from being saved" (
  obstacle: Obstacle,
  choices: [u8; 3],
  is_cleared: Bool,
) with scenarios {
  with_machine(() => {
    process = begin()
    var expected = App.new(after_three_turns())
    obstruct(obstacle)
    press(process, "q", offer)
    for choice in choices {
      key = other_keys[choice % other_keys.size]
      if key is "." | "c" | "l" | "?" { expected.press(:char(Char(key[0]))) }
      process.type_text(key)
      if choice < 128 {
        expect becomes_true(1s, () => not screen(process).contains(offer))
      }

      process.type_text("q")
      expect process.wait_for_exit(700ms) is none
      expect screen(process).contains(offer) and screen(process).contains(obstacle.reason)
    }

    process.resize(90, 24)
    if is_cleared { clear(obstacle) }
    expect close(process, :quit) == if is_cleared { 0 } else { 2 }
    expect (saved_run() == expected.run) == is_cleared
    expect process.terminal_output().contains("collector: can't save the game: ") != is_cleared
  })
}

test "Ctrl-C and signals leave at once, even if the run can't be saved" with scenarios {
  with_machine(() => {
    process = begin()
    spoil_save()
    if each(true, false) { press(process, "q", offer) }
    (parting, code) = each((Parting.interrupt, 2), (Parting.hang_up, 129), (Parting.terminate, 143))
    expect close(process, parting) == code
  })
}

test "saving goes on once that file has been moved away" with scenarios {
  with_machine(() => {
    process = begin()
    spoil_save()
    expect becomes_true(3s, () => screen(process).contains("Not saved"))
    scenarios.remove_file(save_file)
    expect becomes_true(3s, () => not screen(process).contains("Not saved"))
    expect saved_run() == after_three_turns()
  })
}

test "a save that fails is shown, and isn't a success" with scenarios {
  with_machine(() => {
    process = begin("--save missing/game new --seed 1")
    expect becomes_true(3s, () => screen(process).contains("Not saved"))
    process.type_text("qq")
    expect process.wait_for_exit(10s) == 2
  })
}

test "a save that fails partway isn't taken for another game's" with scenarios {
  with_machine(() => {
    process = begin()
    wait_for_save()
    step = each(0..8)
    scenarios.main_host().edit_disk(disk => { disk.failing_changes = [step] })
    press(process, ".", "Turn 4:")
    _ = tasks.sleep(1s)  // This is just long enough for one try at saving.
    scenarios.main_host().edit_disk(disk => { disk.failing_changes = [] })
    press(process, ".", "Turn 5:")
    expect close(process, :quit) == 0 and saved_run()?.game.turn == 5
  })
}

test "a save from before records plays on, and only has one if it was on turn 0" with scenarios {
  with_machine(() => {
    is_at_start = each(true, false)
    scenarios.write_file(save_file, if is_at_start { old_save_at_start } else { old_save_in_play })
    process = start_game()
    press(process, if is_at_start { "jlcj." } else { "." }, "Turn 4:")
    wait_for_save()
    press(process, ".", "Turn 5:")
    expect close(process, :quit) == 0

    var expected = Forgery.of(run_after("1 1 s e c1s . ."))
    if not is_at_start { expected.record = none }
    expect saved_run() == expected.run()
  })
}

test "the present is what's saved while looking back, until the player plays on" with scenarios {
  with_machine(() => {
    line = "1 1 s e s e e e xe"
    first = start_game("new --script '{line}'")
    press(first, " bg", "Looking back: turn 6 of 7")
    if each(false, true) { wait_for_save() }
    _ = close(first, each(Parting.all))
    expect run_command("script").stdout == "{line}\n" and saved_run()?.hints == 1

    second = start_game()
    press(second, "", "Turn 7:")
    press(second, "b\x1b[D\x1b[D", "Looking back: turn 5 of 7")
    press(second, "\r", "retries 1  hints 1")
    press(second, "t", "Turn 6:")
    expect close(second, :quit) == 0 and run_command("script").stdout == "1 1 s e s e e t\n"
  })
}

test "a save from before there were paces has its usual one, and keeps its record" with scenarios {
  with_machine(() => {
    scenarios.write_file(save_file, old_save_with_record)
    expect saved_run() == after_three_turns()
    expect run_command("script") == printed("1 1 s e c1s")
  })
}
