// These tests run the real main on a simulated machine.
import sim
import tasks
import server/scenarios { CommandResult, HostProcess, becomes_true, run_command }
import ./commands/machine {
  Parting, after_three_turns, begin, close, explained, not_a_save, press, printed, replayed,
  save_file, saved_run, screen, spoil_save, start_game, wait_for_others_to_see_save, wait_for_save,
  with_machine, write_save,
}
import ./fixtures {
  Forgery, attempt_history, follow_hints, old_save_at_start, old_save_in_play, old_save_with_record,
  run_after, worn_run,
}
import ./floors
import ./game { Move }
import ./story

test "the player isn't blamed for a doorway that no move changed" with scenarios {
  with_machine(() => {
    for moves in ["t p", "c1e f1e", "t xw p", "c1e f1s res"] {
      expect explained("1 1 s e s e e e {moves}") == CommandResult {
        stdout: "1 1 spotted on turn 22: On turn 22 the marker read the east door of E4, which "
          + "still led to the treasure.\n",
      }
    }

    expect explained("1 5 n e n n n e e n e n e n n e e e e n e e e t p") == CommandResult {
      stdout: "1 5 spotted on turn 60: On turn 60 the marker read the south door of M3, which "
        + "still led to the treasure.\n",
    }
  })
}

test "the player is blamed for a doorway that was changed, even back again" with scenarios {
  with_machine(() => {
    (moves, side) = each(("c1e xe f1e", "east"), ("res res", "east"), ("c1e f1n t p", "north"))
    expect explained("1 1 s e s e e e {moves}") == CommandResult {
      stdout: "1 1 spotted on turn 22: On turn 22 the marker read the {side} door of E4, and found "
        + "the treasure. You had put that door where it had yet to look.\n",
    }
  })
}

test "an explanation names the player's door that the mark came through" with scenarios {
  games = """
    1 1 s e s e e c1e xe f1n
    1 1
    1 1 s e s e e c1e xe < f1w
    1 1 s e s e e c1e xe
    1 1@2 s e s e e c1e xe f1n
    """
  expected = """
    1 1 spotted on turn 21: The marker followed the north door of D4, which you had put there. On turn 21 the marker read the east door of E4, which still led to the treasure.
    1 1 spotted on turn 22: On turn 22 the marker read the east door of E4, which still led to the treasure.
    1 1 hidden on turn 22: Marking ended on turn 22 with F4 still white, yet doors lead there from the entrance. The collector has lost a live object.
    1 1 swept on turn 22: The marker missed F4, but no doors lead there from the entrance, so it really was garbage. A key doesn't keep it alive: only a door in a reachable room does.
    1 1@2 spotted on turn 31: The marker followed the north door of D4, which you had put there. On turn 31 the marker read the east door of E4, which still led to the treasure.
    """
  with_machine(() => expect explained(games) == printed(expected))
}

test "it names the nearest such door, and none that was changed behind the marker" with scenarios {
  games = """
    3 2 rns s rsn
    1 1 . xs
    2 1 rne n xe
    1 1 s n s e res e e e e rse n rsn
    """
  expected = """
    3 2 spotted on turn 35: The marker followed the south door of A5, which you had put there. On turn 35 the marker read the east door of G2, which still led to the treasure.
    1 1 spotted on turn 22: On turn 22 the marker read the east door of E4, which still led to the treasure.
    2 1 spotted on turn 25: The marker followed the north door of A3, which you had put there. On turn 25 the marker read the east door of E2, which still led to the treasure.
    1 1 spotted on turn 23: On turn 23 the marker read the south door of E4, and found the treasure. You had put that door where it had yet to look.
    """
  with_machine(() => expect explained(games) == printed(expected))
}

test "after a barrier, the player's door takes the place of the marker going on" with scenarios {
  games = """
    3 3 e e s e e e rsw xe
    1 3 e xs
    1 3 e e t e n e c1s e s e s e e res e c1n c2e f2n f1s t .
    1 3 e e e n e e s e c3s s e f3w e s e c1n c2e f2n n f1s
    """
  expected = """
    3 3 spotted on turn 40: On turn 8 you bricked up a door to G4 in F4. The barrier watches that, and shaded G4 grey. The marker followed the west door of F4, which you had put there. On turn 40 the marker read the south door of I3, which still led to the treasure.
    1 3 spotted on turn 49: On turn 2 you bricked up a door to B4 in B3. The barrier watches that, and shaded B4 grey. The marker went on from there. On turn 49 the marker read the north door of J5, which still led to the treasure.
    1 3 spotted on turn 37: On turn 19 you filled an empty doorway with a key to I4 in I5. The barrier watches that, and shaded I4 grey. The marker followed the north door of I5, which you had put there. On turn 37 the marker read the north door of J5, which still led to the treasure.
    1 3 spotted on turn 47: On turn 12 you filled an empty doorway with a key to G4 in H4. The barrier watches that, and shaded G4 grey. The marker went on from there. On turn 47 the marker read the south door of K5, and found the treasure. You had put that door where it had yet to look.
    """
  with_machine(() => expect explained(games) == printed(expected))
}

test "however the game is stopped, it resumes where it was" with scenarios {
  with_machine(() => {
    first = begin()
    if each(true, false) {
      _ = close(first, each(Parting.all))
    } else {
      wait_for_save()
      first.signal(:kill)
      _ = first.wait_for_exit(10s)
    }

    expect saved_run() == after_three_turns()

    second = start_game()
    press(second, "", ">key 1: B4")
    press(second, "lxl", "Turn 3:")
    expect close(second, :quit) == 0 and saved_run() == after_three_turns()
  })
}

test "a panic undoes its own key, and loses no other" with scenarios {
  sim.allow_panics(4)
  with_machine(() => {
    write_save(worn_run())
    process = start_game()
    press(process, "", "Turn 0:")
    press(process, "jRl", "Turn 2:")
    press(process, "cjR", "That key hit a bug, so it was undone.")
    expect close(process, :quit) == 0
    expect saved_run()?.game == after_three_turns().game
  })
}

test "no key is lost to a resize or to the timer for saving" with scenarios {
  with_machine(() => {
    (process, gap) = (begin(), each(0ms, 250ms))
    for turn in 0..12 {
      process.type_text("t")
      if turn % 3 == 0 { process.resize(81 + turn, 24) }
      _ = tasks.sleep(gap)
    }

    expect close(process, :quit) == 0 and saved_run()?.game.turn == 15
  })
}

test "a saved plan that loses isn't given as a hint" with scenarios {
  with_machine(() => {
    forged = Forgery { ..Forgery.of(Run.new(1, 1)), plan: [Move.wait] }
    write_save(forged.run())
    process = start_game()
    press(process, "", "Turn 0:")
    press(process, "g", "Hint: Go south")
  })
}

test "a paste isn't taken for keys, and an Esc by itself is one" with scenarios {
  with_machine(() => {
    process = begin()
    press(process, "\x1b[200~lq\x1b[201~c", "Cut key 1 from which door?")
    press(process, "\x1b", "Never mind.")
    press(process, "\x1b[D", "Turn 4:")
  })
}

test "the screen is drawn afresh after Ctrl-L, Ctrl-Z and a resize" with scenarios {
  with_machine(() => {
    process = begin()
    before = process.terminal_output().size
    match each("redraw", "suspend", "resize") {
      "redraw" => process.type_text("\x0c")
      "suspend" => {
        process.type_text("\x1a")
        _ = tasks.sleep(100ms)
        process.signal(:cont)
      }
      else => process.resize(70, 24)
    }

    expect becomes_true(1s, () => process.terminal_output()[before..].contains("Floor 1/7"))
    press(process, ".", "Turn 4:")
  })
}

test "a run is saved while keys keep coming" with scenarios {
  with_machine(() => {
    process = begin()
    for _ in 0..30 {
      process.type_text("m")
      _ = tasks.sleep(40ms)
    }

    expect saved_run() == after_three_turns()
  })
}

test "two games on one save file leave one of them whole" with scenarios {
  with_machine(() => {
    first = begin()
    second = start_game("new --seed 2")
    _ = tasks.sleep(100ms)
    first.type_text("q")
    second.type_text("q")
    expect first.wait_for_exit(10s) == 0 and second.wait_for_exit(10s) == 0
    expect saved_run() == after_three_turns() or saved_run() == Run.new(2, 1)
  })
}

test "a game that's only looked at doesn't undo another's moves" with scenarios {
  with_machine(() => {
    first = begin()
    wait_for_save()
    second = start_game()
    press(second, "", "Turn 3:")
    first.type_text("..q")
    expect first.wait_for_exit(10s) == 0
    expect close(second, :quit) == 0 and saved_run()?.game.turn == 5
  })
}

test "a move in an old game doesn't wipe out newer play" with scenarios {
  with_machine(() => {
    first = start_game("new --seed 1")
    press(first, " ", "Turn 0:")
    wait_for_save()
    second = start_game()
    press(second, "jljlllclxl<fkz\r", "Floor 2/7")
    expect close(second, :quit) == 0

    press(first, ".", "Turn 1:")
    wait_for_save()
    expect saved_run()?.depth == 2
    expect screen(first).contains("Not saved: another game has saved there")
    _ = close(first, each(Parting.interrupt, :hang_up, :terminate))
    expect saved_run() == Run.new(1, 2)
  })
}

test "new doesn't replace a run that was saved after it started" with scenarios {
  with_machine(() => {
    if each(true, false) { write_save(Run.new(1, 1)) }

    process = start_game("new --seed 2")
    press(process, " .", "Turn 1:")
    write_save(after_three_turns())
    expect becomes_true(3s, () => screen(process).contains("Not saved: another game"))
    expect saved_run() == after_three_turns()

    scenarios.remove_file(save_file)
    expect close(process, :quit) == 0 and saved_run()?.seed == 2
  })
}

// The player resumes the run and makes a move, perhaps with a second copy open to look at. With no
// parting, the game is left open.
type Visit { has_onlooker: Bool, parting: Parting? }

test "no move is lost by a player who plays in one game at a time" (
  visits: [Visit; 3],
  last_parting: Parting,
) with scenarios {
  with_machine(() => {
    write_save(Run.new(1, 1))
    var left_open = List<HostProcess>()
    for turn, visit in visits {
      if visit.has_onlooker {
        onlooker = start_game()
        press(onlooker, "mi2", ">key 2")
        left_open.push(onlooker)
      }

      process = start_game()
      press(process, ".", "Turn {turn + 1}:")
      if visit.parting is some(parting) {
        _ = close(process, parting)
      } else {
        wait_for_save()
        left_open.push(process)
      }
    }

    for process in reverse left_open { _ = close(process, last_parting) }
    expect saved_run()?.game.turn == visits.size
  })
}

// An open game, with the run that it should be showing, and the one that it last read or saved.
type Window { process: HostProcess, shown: Run, known: Run, has_seen_other: Bool = false }

// Resumes the saved run, or with a seed, starts a new one.
fn Window.open(seed: u64? = none) -> Window {
  known = saved_run() else panic("there's no save")
  process = start_game(if seed is some(number) { "new --seed {number}" } else { "" })
  press(process, "", "Turn ")
  Window { process, shown: seed.map(number => Run.new(number, 1)) else known, known }
}

type Act = wait | trace | resume | start_anew

fn Window.act(edit self, act: Act, seed: u64) {
  match act {
    :wait | :trace => {
      @process.type_text(if act is :wait { "." } else { "t" })
      @shown.play(if act is :wait { :wait } else { :trace })
    }
    :resume | :start_anew => {
      before = saved_run()
      expect close(@process, :interrupt) == if @shown == @known { 130 } else { 2 }
      expect saved_run() == before
      self = Window.open(if act is :resume { none } else { seed })
    }
  }
}

test "a game only replaces the run that it knows, and says when its play is unsaved" (
  steps: [(Bool, Act); 5],
) with scenarios {
  with_machine(() => {
    var stored = Run.new(1, 1)
    write_save(stored)
    var windows: List<Window> = [Window.open(), Window.open()]
    for at, (is_second, act) in steps {
      edit window = windows[Int(is_second)]
      window.act(act, u64(at))
      if stored == window.known { stored = window.shown }
      wait_for_save()
      expect saved_run() == stored
      for edit open in windows {
        if open.shown == stored { open.known = stored }
        expect screen(open.process).contains("Not saved: another game")
          == (open.shown != open.known)
      }
    }
  })
}

fn Window.is_left_behind(self) -> Bool { @has_seen_other and @shown == @known }

// Lets the games save, and then notes what each of them has seen.
fn settle(edit windows: [Window]) {
  wait_for_others_to_see_save()
  stored = saved_run() else panic("no game has saved")
  for edit open in windows {
    if open.shown == stored and open.known != stored {
      (open.known, open.has_seen_other) = (stored, false)
    }

    if open.known != stored { open.has_seen_other = true }
  }
}

test "a removed file is written by any game but an idle one that has seen another's run" (
  steps: [(Bool, Act, Bool); 4],
  parting: Parting,
) with scenarios {
  with_machine(() => {
    write_save(Run.new(1, 1))
    var windows: List<Window> = [Window.open(), Window.open()]
    for at, (is_second, act, removes) in steps {
      windows[Int(is_second)].act(act, u64(at))
      settle(edit windows)
      if not removes { continue }

      expected = windows.filter_map(open => if open.is_left_behind() { none } else { open.shown })
      scenarios.remove_file(save_file)
      settle(edit windows)
      expect expected.any(shown => saved_run() == shown)
    }

    _ = close(windows[0].process, :interrupt)
    scenarios.remove_file(save_file)
    last = windows[1]
    expect close(last.process, parting) == parting.exit_code
    expect saved_run() == if last.is_left_behind() { none } else { last.shown }
  })
}

test "--save names another file" with scenarios {
  with_machine(() => {
    process = begin("--save other new --seed 1")
    expect close(process, :quit) == 0
    expect saved_run("other") == after_three_turns() and saved_run() is none
  })
}

test "a file that isn't a saved game is left alone" with scenarios {
  with_machine(() => {
    spoil_save()
    result = run_command(each("", "new"))
    expect result.exit_code == 2 and result.stderr.contains("is damaged, or isn't a saved game")
    expect scenarios.read_file(save_file) == not_a_save
  })
}

test "a game whose file has been removed is saved when it ends" with scenarios {
  with_machine(() => {
    process = begin()
    wait_for_save()
    scenarios.remove_file(save_file)
    _ = close(process, each(Parting.all))
    expect saved_run() == after_three_turns()
  })
}

test "an idle game doesn't bring back its run when a newer one is removed" with scenarios {
  with_machine(() => {
    write_save(run_after("1 1 s e"))
    (idle, played) = (Window.open().process, Window.open().process)
    press(played, "...", "Turn 5:")
    wait_for_others_to_see_save()
    scenarios.remove_file(save_file)
    if each(false, true) { wait_for_others_to_see_save() }
    expect not screen(idle).contains("Not saved")
    expect close(idle, :quit) == 0 and close(played, :quit) == 0
    expect run_command("script") == printed("1 1 s e . . .")
  })
}

test "a file that stops being a saved game is left alone, and the player is told" with scenarios {
  with_machine(() => {
    process = begin()
    wait_for_save()
    other = each(copy not_a_save.bytes, copy save.encode(after_three_turns())[..9])
    scenarios.write_file(save_file, other)
    press(process, each("q", ".q"), offer)
    expect close(process, :quit) == 2 and process.terminal_output().contains("isn't a saved game")
    expect scenarios.read_file_bytes(save_file) == other
  })
}

const offer = "Another q leaves without saving."

test "q stays in the game when it can't save, and says why" with scenarios {
  with_machine(() => {
    process = begin()
    spoil_save()
    process.type_text(each("q", "?q"))
    expect process.wait_for_exit(each(100ms, 3s)) is none
    expect screen(process).contains(offer) and screen(process).contains("isn't a saved game")

    scenarios.remove_file(save_file)
    expect close(process, :quit) == 0 and saved_run() == after_three_turns()
  })
}

table Obstacle | reason: Str {
  damage       | "isn't a saved game"
  other_game   | "another game has saved there"
  full_disk    | "the disk is full"
}

fn obstruct(obstacle: Obstacle) {
  match obstacle {
    :damage => spoil_save()
    :other_game => write_save(Run.new(2, 1))
    :full_disk => scenarios.main_host().edit_disk(disk => { disk.free_bytes = 0 })
  }
}

fn clear(obstacle: Obstacle) {
  if obstacle is not :full_disk { return scenarios.remove_file(save_file) }
  scenarios.main_host().edit_disk(disk => { disk.free_bytes = 1 << 20 })
}

// Keys of the game, Ctrl-L, a Ctrl key that does nothing, and the middle of the keypad.
const other_keys = [".", "c", "l", "?", "\x0c", "\x01", "\x1b[E"]

test "only two q's in a row lose play, whatever stops it from being saved" (
  obstacle: Obstacle,
  choices: [u8; 3],
  is_cleared: Bool,
) with scenarios {
  with_machine(() => {
    process = begin()
    var expected = App.new(after_three_turns())
    obstruct(obstacle)
    press(process, "q", offer)
    for choice in choices {
      key = other_keys[choice % other_keys.size]
      if key is "." | "c" | "l" | "?" { expected.press(:char(Char(key[0]))) }
      process.type_text(key)
      if choice < 128 {
        expect becomes_true(1s, () => not screen(process).contains(offer))
      }

      process.type_text("q")
      expect process.wait_for_exit(700ms) is none
      expect screen(process).contains(offer) and screen(process).contains(obstacle.reason)
    }

    process.resize(90, 24)
    if is_cleared { clear(obstacle) }
    expect close(process, :quit) == if is_cleared { 0 } else { 2 }
    expect (saved_run() == expected.run) == is_cleared
    expect process.terminal_output().contains("collector: can't save the game: ") != is_cleared
  })
}

test "Ctrl-C and signals leave at once, even if the run can't be saved" with scenarios {
  with_machine(() => {
    process = begin()
    spoil_save()
    if each(true, false) { press(process, "q", offer) }
    (parting, code) = each((Parting.interrupt, 2), (Parting.hang_up, 129), (Parting.terminate, 143))
    expect close(process, parting) == code
  })
}

test "saving goes on once that file has been moved away" with scenarios {
  with_machine(() => {
    process = begin()
    spoil_save()
    expect becomes_true(3s, () => screen(process).contains("Not saved"))
    scenarios.remove_file(save_file)
    expect becomes_true(3s, () => not screen(process).contains("Not saved"))
    expect saved_run() == after_three_turns()
  })
}

test "a save that fails is shown, and isn't a success" with scenarios {
  with_machine(() => {
    process = begin("--save missing/game new --seed 1")
    expect becomes_true(3s, () => screen(process).contains("Not saved"))
    process.type_text("qq")
    expect process.wait_for_exit(10s) == 2
  })
}

test "a save that fails partway isn't taken for another game's" with scenarios {
  with_machine(() => {
    process = begin()
    wait_for_save()
    step = each(0..8)
    scenarios.main_host().edit_disk(disk => { disk.failing_changes = [step] })
    press(process, ".", "Turn 4:")
    _ = tasks.sleep(1s)  // This is just long enough for one try at saving.
    scenarios.main_host().edit_disk(disk => { disk.failing_changes = [] })
    press(process, ".", "Turn 5:")
    expect close(process, :quit) == 0 and saved_run()?.game.turn == 5
  })
}

test "without a terminal, it says so and saves nothing" with scenarios {
  with_machine(() => {
    result = run_command("new")
    expect result.exit_code == 2 and result.stderr.contains("can't use the terminal")
    expect saved_run() is none
  })
}

test "a save from before records plays on, and only has one if it was on turn 0" with scenarios {
  with_machine(() => {
    is_at_start = each(true, false)
    scenarios.write_file(save_file, if is_at_start { old_save_at_start } else { old_save_in_play })
    process = start_game()
    press(process, if is_at_start { "jlcj." } else { "." }, "Turn 4:")
    wait_for_save()
    press(process, ".", "Turn 5:")
    expect close(process, :quit) == 0

    var expected = Forgery.of(run_after("1 1 s e c1s . ."))
    if not is_at_start { expected.record = none }
    expect saved_run() == expected.run()
  })
}

test "replay --turns lists every turn, the closing waits too, before the explanation"
    with scenarios {
  expected = """
    turn 1 s: marker B2 A3
    turn 2 e: marker B1
    turn 3 s: nothing
    turn 4 e: marker B3 A4
    turn 5 e: marker C1
    turn 6 e: nothing
    turn 7 c1e: marker B4
    turn 8 xe: marker A5
    turn 9 f1s: nothing
    turn 10 .: marker C4
    turn 11 .: marker B5
    turn 12 .: nothing
    turn 13 .: marker C3 D4 C5
    turn 14 .: nothing
    turn 15 .: marker C2
    turn 16 .: nothing
    turn 17 .: marker D3 E4
    turn 18 .: nothing
    turn 19 .: nothing
    turn 20 .: nothing
    turn 21 .: nothing
    turn 22 .: marker E3
    turn 23 .: marker F4 E2
    """
  with_machine(() => {
    line = "1 1 s e s e e e c1e xe f1s"
    expect replayed(line, "--turns --explain") == CommandResult {
      stdout: "{expected}\n1 1 spotted on turn 23: On turn 23 the marker read the south door of "
        + "E4, and found the treasure. You had put that door where it had yet to look.\n",
    }
  })
}

test "replay --turns names a safepoint's rooms, and stops at the floor's end" with scenarios {
  expected = """
    turn 1 n: marker A4 B5 A3 B4
    turn 2 n: marker B6 A2 B3
    turn 3 e: marker C4
    turn 4 e: marker C6 A1
    turn 5 e: marker B2 C3 D4 C5
    turn 6 e: marker C7
    turn 7 e: marker B1 C2
    turn 8 e: marker D3 D5
    turn 9 e: marker C8
    turn 10 e: marker B7 D2
    turn 11 e: marker E3
    turn 12 e: marker E5 B8
    turn 13 e: marker A7 D1 E2 F3 E4 F5 E6 B9 A8 E1
    turn 14 e: marker F2 G3
    turn 15 c1s: nothing
    turn 16 n: safepoint M4; marker F6 E7
    20 4 spotted on turn 16
    """
  with_machine(() => {
    expect replayed("20 4 n n e e e e e e e e e e e e c1s n < .", "--turns") == printed(expected)
  })
}

test "replay --turns names what was dug and what the barrier saw" with scenarios {
  games = """
    # two losses
    7 5 e n e e e e e e e e e s e e s c1n . c3n s n c2s w n d1n
    24 6 e e s e e e e e e e n e e e e e n n e n c3n t . rsw f3w
    """
  expected = """
    turn 1 e: marker B7 B6 C7 B8 B5 C6
    turn 2 n: marker C8 A8
    turn 3 e: marker A5 D6
    turn 4 e: marker C9 A9
    turn 5 e: marker D5 E6 D7 D9 C10 B9
    turn 6 e: marker A10 E5 C5 F6
    turn 7 e: marker E9
    turn 8 e: marker B10 A11
    turn 9 e: marker E4 F5 G6
    turn 10 e: marker F7 F9 E10 B11
    turn 11 e: marker A12 E3 D4 G5
    turn 12 s: marker H6 G7 E7
    turn 13 e: marker F8 F10 E11 D10 C11
    turn 14 e: marker B12 E2 F3
    turn 15 s: marker C4 G4 H5 I6
    turn 16 c1n: marker H7
    turn 17 .: marker G8 E8 G10 F11
    turn 18 c3n: marker C12
    turn 19 s: marker E1 F2
    turn 20 n: marker C3 B4 H4
    turn 21 c2s: marker I5 J6 I7
    turn 22 w: marker H8
    turn 23 n: marker F12
    turn 24 d1n: dug L6; barrier M7; marker F1
    7 5 spotted on turn 24
    turn 1 e: marker A11 B12 C12 B13
    turn 2 e: marker C11 C13 A13 C10 D11
    turn 3 s: marker D13 C9
    turn 4 e: marker B10 D10 E11 D12 E13
    turn 5 e: marker C8 D9 B9 B11 A10
    turn 6 e: marker E10 E12 F13
    turn 7 e: marker C7 B8 D8 E9
    turn 8 e: nothing
    turn 9 e: nothing
    turn 10 e: nothing
    turn 11 n: nothing
    turn 12 e: marker F10 F12 G13 D7 B7 A8 E8 F9 H13 D6
    turn 13 e: marker B6 A7 A9 E7 F8 G9 H12 I13 E6 C6 A6 G8
    turn 14 e: marker H9 I12 J13
    turn 15 e: marker E5 F6 C5 A5
    turn 16 e: marker H8 I11
    turn 17 n: marker J12 K13 F5
    turn 18 n: marker F7 C4 A4
    turn 19 e: marker H7 I10 H11 K12
    turn 20 n: marker F4 G5
    turn 21 c3n: marker G7 C3 D4
    turn 22 t: marker I7 I9 J10 H10
    turn 23 .: marker K11 L12 F3 E4 G4
    turn 24 rsw: marker G6 B3 D3
    turn 25 f3w: barrier P10 P8
    24 6 spotted on turn 25
    """
  with_machine(() => {
    scenarios.write_file("games", "{games}\n")
    expect run_command("replay games --turns") == printed(expected)
  })
}

test "a line with a problem prints no turns" with scenarios {
  with_machine(() => {
    expect replayed("1 1 s e s e e e c1e xe e\n20 2 xe", "--turns") == CommandResult {
      exit_code: 1,
      stdout: "turn 1 xe: nothing\n20 2 swept on turn 1\n",
      stderr: "collector: line 1: move 9 is refused: there's no door on that side\n",
    }
  })
}

test "script prints what new --script played and what was typed after it" with scenarios {
  with_machine(() => {
    process = start_game("--save other new --script '1 1 s e ..'")
    press(process, " ", "Turn 4:")
    press(process, "2cj", "Turn 5:")
    expect close(process, :quit) == 0

    before = scenarios.read_file_bytes("other")
    expect run_command("--save other script") == printed("1 1 s e . . c2s")
    expect scenarios.read_file_bytes("other") == before and saved_run() is none
  })
}

test "what script prints leads to the saved run, and replays to what waiting gives" (
  seed: u64,
  depth: Depth,
  pace: floors.ChosenPace?,
  turns_back: u8,
) with scenarios {
  history = attempt_history(seed, depth, pace)
  played = history[history.size - 1 - turns_back % history.size]
  ending = story.ending(played.game.after_waiting()) else panic("waiting ends the floor")
  with_machine(() => {
    write_save(played)
    line = run_command("script").stdout
    expect explained(line).stdout.ends_with(": {ending}\n")

    process = start_game("--save other new --script '{line.trim()}'")
    expect close(process, :quit) == 0 and saved_run("other") == played
  })
}

test "script says why it has nothing to print" with scenarios {
  with_machine(() => {
    expect run_command("script")
      == CommandResult { exit_code: 2, stderr: "collector: no saved run\n" }
    expect scenarios.read_file_bytes(save_file) is none

    scenarios.write_file("notes", "not a saved game\n")
    damaged = run_command("--save notes script")
    expect damaged == run_command("--save notes")
    expect damaged.exit_code == 2 and damaged.stdout == "" and damaged.stderr.contains("damaged")

    forged = Forgery { ..Forgery.of(run_after("1 1 s")), record: [Move.wait] }
    for file in [copy old_save_in_play, save.encode(forged.run())] {
      scenarios.write_file(save_file, file)
      expect run_command("script") == CommandResult {
        exit_code: 2,
        stderr: "collector: the saved attempt has no record of its moves\n",
      }
    }

    scenarios.write_file(save_file, old_save_at_start)
    expect run_command("script") == printed("1 1")
  })
}

// The save isn't a run and there's no terminal, so the reason shows that neither was looked at.
fn expect_refused(arguments: Str, reason: Str) {
  spoil_save()
  result = run_command(arguments)
  expect result.exit_code == 2 and result.stdout == "" and result.stderr.contains(reason)
  expect scenarios.read_file(save_file) == not_a_save
}

test "new refuses a bad script before it looks at the save or the terminal" with scenarios {
  with_machine(() => {
    (arguments, reason) = each(
      ("'1 1 s n n'", "move 3 is refused: there's no door on that side"),
      ("'1 1 s q'", "move 2 isn't one that the game has"),
      ("'1 8'", "expected a floor"),
      ("'1 1@31'", "expected a pace"),
      ("'1 1@30 s'", "found no way to win floor 1 of seed 1 at pace 30"),
      ("''", "expected one script"),
      ("'1 1' --seed 1", "--script can't go with --seed or --floor"),
      ("'1 1' --floor 1", "--script can't go with --seed or --floor"),
      ("'1 1' --script '2 1'", "--script was given twice"),
    )

    expect_refused("new --script {arguments}", reason)
  })
}

test "new doesn't tell a winning script that there's no way to win" with scenarios {
  with_machine(() => {
    spoil_save()
    expect replayed("0 1@10 e n e rns").stdout == "0 1@10 hidden on turn 5\n"

    // The last move of the second comes after the floor's end.
    for moves in ["e n e rns", "e n e rns . p"] {
      expect run_command("new --script '0 1@10 {moves}'") == CommandResult {
        exit_code: 2,
        stderr: "collector: these moves win, but the guide has no win of its own at pace 10, which "
          + "a restart needs. `replay --turns` shows them\n",
      }
    }

    // These lose, or have a move that's refused.
    for moves in ["e n", "e n e rns p", "p"] {
      expect run_command("new --script '0 1@10 {moves}'") == CommandResult {
        exit_code: 2,
        stderr: "collector: found no way to win floor 1 of seed 0 at pace 10, so try another pace "
          + "or seed\n",
      }
    }

    expect scenarios.read_file(save_file) == not_a_save
  })
}

test "the present is what's saved while looking back, until the player plays on" with scenarios {
  with_machine(() => {
    line = "1 1 s e s e e e xe"
    first = start_game("new --script '{line}'")
    press(first, " bg", "Looking back: turn 6 of 7")
    if each(false, true) { wait_for_save() }
    _ = close(first, each(Parting.all))
    expect run_command("script").stdout == "{line}\n" and saved_run()?.hints == 1

    second = start_game()
    press(second, "", "Turn 7:")
    press(second, "b\x1b[D\x1b[D", "Looking back: turn 5 of 7")
    press(second, "\r", "retries 1  hints 1")
    press(second, "t", "Turn 6:")
    expect close(second, :quit) == 0 and run_command("script").stdout == "1 1 s e s e e t\n"
  })
}

test "an explanation counts turns at the script's pace" with scenarios {
  games = """
    1 1@2
    1 1
    1 1@5
    """
  expected = """
    1 1@2 spotted on turn 33: On turn 33 the marker read the east door of E4, which still led to the treasure.
    1 1 spotted on turn 22: On turn 22 the marker read the east door of E4, which still led to the treasure.
    1 1@5 spotted on turn 14: On turn 14 the marker read the east door of E4, which still led to the treasure.
    """
  with_machine(() => expect explained(games) == printed(expected))
}

test "replay --turns follows the script's pace, in an assist too" with scenarios {
  games = """
    5 2@6 n n n n e e e e s e s e e e n w c1w xw < f1n
    """
  expected = """
    turn 1 n: marker A4 B5 A6 A3
    turn 2 n: marker B4 B6
    turn 3 n: marker A2
    turn 4 n: marker C4
    turn 5 e: marker C6 A1 B2
    turn 6 e: marker D4
    turn 7 e: marker C5 B1
    turn 8 e: marker C2 B3
    turn 9 s: marker D5
    turn 10 e: marker C1
    turn 11 s: marker C3 D6 D1 D3 E6
    turn 12 e: marker E1 D2
    turn 13 e: marker E5 F6
    turn 14 e: marker F1 E2
    turn 15 n: marker G1 F2
    turn 16 w: marker F3 G3
    turn 17 c1w: marker H3 G4 I3
    turn 18 xw: marker H4 G5 F4
    turn 19 <: marker I2 I4
    turn 20 f1n: marker H5
    turn 21 .: marker I1
    turn 22 .: marker H2 I5
    turn 23 .: marker H6
    turn 24 .: nothing
    turn 25 .: marker I6
    turn 26 .: nothing
    5 2@6 hidden on turn 26
    """
  with_machine(() => expect replayed(games, "--turns") == printed(expected))
}

test "new starts at a pace, which a restart and a resumed run keep" with scenarios {
  with_machine(() => {
    first = begin("new --seed 1 --pace 5")
    press(first, "Rj", "Turn 1:")
    expect screen(first).contains(", 5 doorways a turn") and close(first, :quit) == 0
    expect run_command("script") == printed("1 1@5 s")

    second = start_game()
    press(second, "", ", 5 doorways a turn")
    press(second, "ljlllclxl<fkz", "Press Enter to go down.")
    expect screen(second).contains("Turn 24:")
    press(second, "\r", ", 4 doorways a turn")
    expect close(second, :quit) == 0 and run_command("script").stdout == "1 2\n"
  })
}

test "new --pace starts the same run as a script with that pace" with scenarios {
  (options, line) = each(
    ("--seed 1 --pace 1", "1 1@1"),
    ("--seed 1 --floor 7 --pace 30", "1 7@30"),
    ("--seed 1 --pace 3", "1 1"),
  )

  with_machine(() => {
    expect close(start_game("new {options}"), :quit) == 0
    expect saved_run() == run_after(line) and run_command("script").stdout == "{line}\n"
  })
}

test "without a seed, new finds one that can be won at the pace" with scenarios {
  // About one first floor in ten can.
  with_machine(() => {
    expect close(start_game("new --pace 12"), :quit) == 0
    var current = saved_run() else panic("nothing was saved")
    expect current.depth == 1 and current.game.pace == 12
    follow_hints(edit current)
    expect current.game.outcome() == :hidden
  })
}

test "new refuses a bad pace before it looks at the save or the terminal" with scenarios {
  with_machine(() => {
    (arguments, reason) = each(
      ("--seed 1 --pace 0", "--pace"),
      ("--pace 31", "--pace"),
      ("--pace -2", "--pace"),
      ("--pace 2.5", "--pace"),
      ("--pace 65541", "--pace"),
      ("--pace", "--pace"),
      ("--script '1 1 s' --pace 2", "--script can't go with --pace"),
      ("--seed 1 --pace 30", "found no way to win floor 1 of seed 1 at pace 30"),
      ("--pace 30", "found no seed whose floor 1 can be won at that pace"),
    )

    expect_refused("new {arguments}", reason)
  })
}

test "a pace that's out of range is told the range" with scenarios {
  with_machine(() => {
    expect run_command("new {each("--pace 31", "--pace -1", "--seed 1 --pace 65537")}")
      == CommandResult { exit_code: 2, stderr: "collector: --pace must be 1 to 30 (see --help)\n" }
  })
}

test "any integer outside an option's range is told that range" (number: Int) with scenarios {
  with_machine(() => {
    for (command, option, most) in [
      ("new", "pace", 30),
      ("new", "floor", 7),
      ("solve 1", "floor", 7),
    ] {
      if 1 <= number <= most { continue }
      expect run_command("{command} --{option} {number}") == CommandResult {
        exit_code: 2,
        stderr: "collector: --{option} must be 1 to {most} (see --help)\n",
      }
    }
  })
}

test "new's help mentions --pace, and solve doesn't take it" with scenarios {
  with_machine(() => {
    expect run_command("new --help").stdout.contains("--pace N")
    expect run_command("solve 1 --pace 5").exit_code == 2
  })
}

test "a save from before there were paces has its usual one, and keeps its record" with scenarios {
  with_machine(() => {
    scenarios.write_file(save_file, old_save_with_record)
    expect saved_run() == after_three_turns()
    expect run_command("script") == printed("1 1 s e c1s")
  })
}

test "waiting at the entrance keeps the plan in a script, on resuming and on looking back"
    with scenarios {
  with_machine(() => {
    first = start_game("new --script '1699 5@3 . < .'")
    press(first, " g", "Hint: Wait (.).")
    press(first, ".", "Turn 4:")
    expect close(first, :quit) == 0

    second = start_game()
    press(second, "g", "Hint: Wait (.).")
    press(second, "<.tbg", "Looking back: turn 6 of 7")
    press(second, "\rg", "Hint: Wait (.).")
    expect close(second, :quit) == 0 and run_command("script").stdout == "1699 5@3 . < . . < .\n"
  })
}
