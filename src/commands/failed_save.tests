// What one game does when it can't save.
import tasks
import server/scenarios { becomes_true, run_command }
import ../app { App }
import ../run { Run }
import ../save
import ./machine {
  Parting, after_three_turns, begin, close, not_a_save, press, save_file, saved_run, screen,
  spoil_save, wait_for_save, with_machine, write_save,
}

const offer = "Another q leaves without saving."

test "a file that isn't a saved game is left alone" with scenarios {
  with_machine(() => {
    spoil_save()
    result = run_command(each("", "new"))
    expect result.exit_code == 2 and result.stderr.contains("is damaged, or isn't a saved game")
    expect scenarios.read_file(save_file) == not_a_save
  })
}

test "a file that stops being a saved game is left alone, and the player is told" with scenarios {
  with_machine(() => {
    process = begin()
    wait_for_save()
    other = each(copy not_a_save.bytes, copy save.encode(after_three_turns())[..9])
    scenarios.write_file(save_file, other)
    press(process, each("q", ".q"), offer)
    expect close(process, :quit) == 2 and process.terminal_output().contains("isn't a saved game")
    expect scenarios.read_file_bytes(save_file) == other
  })
}

test "saving goes on once that file has been moved away" with scenarios {
  with_machine(() => {
    process = begin()
    spoil_save()
    expect becomes_true(3s, () => screen(process).contains("Not saved"))
    scenarios.remove_file(save_file)
    expect becomes_true(3s, () => not screen(process).contains("Not saved"))
    expect saved_run() == after_three_turns()
  })
}

test "a save that fails is shown, and isn't a success" with scenarios {
  with_machine(() => {
    process = begin("--save missing/game new --seed 1")
    expect becomes_true(3s, () => screen(process).contains("Not saved"))
    process.type_text("qq")
    expect process.wait_for_exit(10s) == 2
  })
}

test "a save that fails partway isn't taken for another game's" with scenarios {
  with_machine(() => {
    process = begin()
    wait_for_save()
    step = each(0..8)
    scenarios.main_host().edit_disk(disk => { disk.failing_changes = [step] })
    press(process, ".", "Turn 4:")
    _ = tasks.sleep(1s)  // This is just long enough for one try at saving.
    scenarios.main_host().edit_disk(disk => { disk.failing_changes = [] })
    press(process, ".", "Turn 5:")
    expect close(process, :quit) == 0 and saved_run()?.game.turn == 5
  })
}

test "q stays in the game when it can't save, and says why" with scenarios {
  with_machine(() => {
    process = begin()
    spoil_save()
    process.type_text(each("q", "?q"))
    expect process.wait_for_exit(each(100ms, 3s)) is none
    expect screen(process).contains(offer) and screen(process).contains("isn't a saved game")

    scenarios.remove_file(save_file)
    expect close(process, :quit) == 0 and saved_run() == after_three_turns()
  })
}

table Obstacle | reason: Str {
  damage       | "isn't a saved game"
  other_game   | "another game has saved there"
  full_disk    | "the disk is full"
}

fn obstruct(obstacle: Obstacle) {
  match obstacle {
    :damage => spoil_save()
    :other_game => write_save(Run.new(2, 1))
    :full_disk => scenarios.main_host().edit_disk(disk => { disk.free_bytes = 0 })
  }
}

fn clear(obstacle: Obstacle) {
  if obstacle is not :full_disk { return scenarios.remove_file(save_file) }
  scenarios.main_host().edit_disk(disk => { disk.free_bytes = 1 << 20 })
}

// Keys of the game, Ctrl-L, a Ctrl key that does nothing, and the middle of the keypad.
const other_keys = [".", "c", "l", "?", "\x0c", "\x01", "\x1b[E"]

test "only two q's in a row lose play, whatever stops it from being saved" (
  obstacle: Obstacle,
  choices: [u8; 3],
  is_cleared: Bool,
) with scenarios {
  with_machine(() => {
    process = begin()
    var expected = App.new(after_three_turns())
    obstruct(obstacle)
    press(process, "q", offer)
    for choice in choices {
      key = other_keys[choice % other_keys.size]
      if key is "." | "c" | "l" | "?" { expected.press(:char(Char(key[0]))) }
      process.type_text(key)
      if choice < 128 {
        expect becomes_true(1s, () => not screen(process).contains(offer))
      }

      process.type_text("q")
      expect process.wait_for_exit(700ms) is none
      expect screen(process).contains(offer) and screen(process).contains(obstacle.reason)
    }

    process.resize(90, 24)
    if is_cleared { clear(obstacle) }
    expect close(process, :quit) == if is_cleared { 0 } else { 2 }
    expect (saved_run() == expected.run) == is_cleared
    expect process.terminal_output().contains("collector: can't save the game: ") != is_cleared
  })
}

test "Ctrl-C and signals leave at once, even if the run can't be saved" with scenarios {
  with_machine(() => {
    process = begin()
    spoil_save()
    if each(true, false) { press(process, "q", offer) }
    (parting, code) = each((Parting.interrupt, 2), (Parting.hang_up, 129), (Parting.terminate, 143))
    expect close(process, parting) == code
  })
}
