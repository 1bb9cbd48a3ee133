// These tests run the real main on a simulated machine.
import sim
import tasks
import server/scenarios { CommandResult, HostProcess, becomes_true, run_command }
import ./commands/machine {
  Parting, after_three_turns, begin, close, explained, not_a_save, press, printed, replayed,
  save_file, saved_run, screen, spoil_save, start_game, wait_for_others_to_see_save, wait_for_save,
  with_machine, write_save,
}
import ./fixtures {
  Forgery, attempt_history, follow_hints, old_save_at_start, old_save_in_play, old_save_with_record,
  run_after, worn_run,
}
import ./floors
import ./game { Move }
import ./story

test "however the game is stopped, it resumes where it was" with scenarios {
  with_machine(() => {
    first = begin()
    if each(true, false) {
      _ = close(first, each(Parting.all))
    } else {
      wait_for_save()
      first.signal(:kill)
      _ = first.wait_for_exit(10s)
    }

    expect saved_run() == after_three_turns()

    second = start_game()
    press(second, "", ">key 1: B4")
    press(second, "lxl", "Turn 3:")
    expect close(second, :quit) == 0 and saved_run() == after_three_turns()
  })
}

test "a panic undoes its own key, and loses no other" with scenarios {
  sim.allow_panics(4)
  with_machine(() => {
    write_save(worn_run())
    process = start_game()
    press(process, "", "Turn 0:")
    press(process, "jRl", "Turn 2:")
    press(process, "cjR", "That key hit a bug, so it was undone.")
    expect close(process, :quit) == 0
    expect saved_run()?.game == after_three_turns().game
  })
}

test "no key is lost to a resize or to the timer for saving" with scenarios {
  with_machine(() => {
    (process, gap) = (begin(), each(0ms, 250ms))
    for turn in 0..12 {
      process.type_text("t")
      if turn % 3 == 0 { process.resize(81 + turn, 24) }
      _ = tasks.sleep(gap)
    }

    expect close(process, :quit) == 0 and saved_run()?.game.turn == 15
  })
}

test "a saved plan that loses isn't given as a hint" with scenarios {
  with_machine(() => {
    forged = Forgery { ..Forgery.of(Run.new(1, 1)), plan: [Move.wait] }
    write_save(forged.run())
    process = start_game()
    press(process, "", "Turn 0:")
    press(process, "g", "Hint: Go south")
  })
}

test "a paste isn't taken for keys, and an Esc by itself is one" with scenarios {
  with_machine(() => {
    process = begin()
    press(process, "\x1b[200~lq\x1b[201~c", "Cut key 1 from which door?")
    press(process, "\x1b", "Never mind.")
    press(process, "\x1b[D", "Turn 4:")
  })
}

test "the screen is drawn afresh after Ctrl-L, Ctrl-Z and a resize" with scenarios {
  with_machine(() => {
    process = begin()
    before = process.terminal_output().size
    match each("redraw", "suspend", "resize") {
      "redraw" => process.type_text("\x0c")
      "suspend" => {
        process.type_text("\x1a")
        _ = tasks.sleep(100ms)
        process.signal(:cont)
      }
      else => process.resize(70, 24)
    }

    expect becomes_true(1s, () => process.terminal_output()[before..].contains("Floor 1/7"))
    press(process, ".", "Turn 4:")
  })
}

test "a run is saved while keys keep coming" with scenarios {
  with_machine(() => {
    process = begin()
    for _ in 0..30 {
      process.type_text("m")
      _ = tasks.sleep(40ms)
    }

    expect saved_run() == after_three_turns()
  })
}

test "two games on one save file leave one of them whole" with scenarios {
  with_machine(() => {
    first = begin()
    second = start_game("new --seed 2")
    _ = tasks.sleep(100ms)
    first.type_text("q")
    second.type_text("q")
    expect first.wait_for_exit(10s) == 0 and second.wait_for_exit(10s) == 0
    expect saved_run() == after_three_turns() or saved_run() == Run.new(2, 1)
  })
}

test "a game that's only looked at doesn't undo another's moves" with scenarios {
  with_machine(() => {
    first = begin()
    wait_for_save()
    second = start_game()
    press(second, "", "Turn 3:")
    first.type_text("..q")
    expect first.wait_for_exit(10s) == 0
    expect close(second, :quit) == 0 and saved_run()?.game.turn == 5
  })
}

test "a move in an old game doesn't wipe out newer play" with scenarios {
  with_machine(() => {
    first = start_game("new --seed 1")
    press(first, " ", "Turn 0:")
    wait_for_save()
    second = start_game()
    press(second, "jljlllclxl<fkz\r", "Floor 2/7")
    expect close(second, :quit) == 0

    press(first, ".", "Turn 1:")
    wait_for_save()
    expect saved_run()?.depth == 2
    expect screen(first).contains("Not saved: another game has saved there")
    _ = close(first, each(Parting.interrupt, :hang_up, :terminate))
    expect saved_run() == Run.new(1, 2)
  })
}

test "new doesn't replace a run that was saved after it started" with scenarios {
  with_machine(() => {
    if each(true, false) { write_save(Run.new(1, 1)) }

    process = start_game("new --seed 2")
    press(process, " .", "Turn 1:")
    write_save(after_three_turns())
    expect becomes_true(3s, () => screen(process).contains("Not saved: another game"))
    expect saved_run() == after_three_turns()

    scenarios.remove_file(save_file)
    expect close(process, :quit) == 0 and saved_run()?.seed == 2
  })
}

// The player resumes the run and makes a move, perhaps with a second copy open to look at. With no
// parting, the game is left open.
type Visit { has_onlooker: Bool, parting: Parting? }

test "no move is lost by a player who plays in one game at a time" (
  visits: [Visit; 3],
  last_parting: Parting,
) with scenarios {
  with_machine(() => {
    write_save(Run.new(1, 1))
    var left_open = List<HostProcess>()
    for turn, visit in visits {
      if visit.has_onlooker {
        onlooker = start_game()
        press(onlooker, "mi2", ">key 2")
        left_open.push(onlooker)
      }

      process = start_game()
      press(process, ".", "Turn {turn + 1}:")
      if visit.parting is some(parting) {
        _ = close(process, parting)
      } else {
        wait_for_save()
        left_open.push(process)
      }
    }

    for process in reverse left_open { _ = close(process, last_parting) }
    expect saved_run()?.game.turn == visits.size
  })
}

// An open game, with the run that it should be showing, and the one that it last read or saved.
type Window { process: HostProcess, shown: Run, known: Run, has_seen_other: Bool = false }

// Resumes the saved run, or with a seed, starts a new one.
fn Window.open(seed: u64? = none) -> Window {
  known = saved_run() else panic("there's no save")
  process = start_game(if seed is some(number) { "new --seed {number}" } else { "" })
  press(process, "", "Turn ")
  Window { process, shown: seed.map(number => Run.new(number, 1)) else known, known }
}

type Act = wait | trace | resume | start_anew

fn Window.act(edit self, act: Act, seed: u64) {
  match act {
    :wait | :trace => {
      @process.type_text(if act is :wait { "." } else { "t" })
      @shown.play(if act is :wait { :wait } else { :trace })
    }
    :resume | :start_anew => {
      before = saved_run()
      expect close(@process, :interrupt) == if @shown == @known { 130 } else { 2 }
      expect saved_run() == before
      self = Window.open(if act is :resume { none } else { seed })
    }
  }
}

test "a game only replaces the run that it knows, and says when its play is unsaved" (
  steps: [(Bool, Act); 5],
) with scenarios {
  with_machine(() => {
    var stored = Run.new(1, 1)
    write_save(stored)
    var windows: List<Window> = [Window.open(), Window.open()]
    for at, (is_second, act) in steps {
      edit window = windows[Int(is_second)]
      window.act(act, u64(at))
      if stored == window.known { stored = window.shown }
      wait_for_save()
      expect saved_run() == stored
      for edit open in windows {
        if open.shown == stored { open.known = stored }
        expect screen(open.process).contains("Not saved: another game")
          == (open.shown != open.known)
      }
    }
  })
}

fn Window.is_left_behind(self) -> Bool { @has_seen_other and @shown == @known }

// Lets the games save, and then notes what each of them has seen.
fn settle(edit windows: [Window]) {
  wait_for_others_to_see_save()
  stored = saved_run() else panic("no game has saved")
  for edit open in windows {
    if open.shown == stored and open.known != stored {
      (open.known, open.has_seen_other) = (stored, false)
    }

    if open.known != stored { open.has_seen_other = true }
  }
}

test "a removed file is written by any game but an idle one that has seen another's run" (
  steps: [(Bool, Act, Bool); 4],
  parting: Parting,
) with scenarios {
  with_machine(() => {
    write_save(Run.new(1, 1))
    var windows: List<Window> = [Window.open(), Window.open()]
    for at, (is_second, act, removes) in steps {
      windows[Int(is_second)].act(act, u64(at))
      settle(edit windows)
      if not removes { continue }

      expected = windows.filter_map(open => if open.is_left_behind() { none } else { open.shown })
      scenarios.remove_file(save_file)
      settle(edit windows)
      expect expected.any(shown => saved_run() == shown)
    }

    _ = close(windows[0].process, :interrupt)
    scenarios.remove_file(save_file)
    last = windows[1]
    expect close(last.process, parting) == parting.exit_code
    expect saved_run() == if last.is_left_behind() { none } else { last.shown }
  })
}

test "--save names another file" with scenarios {
  with_machine(() => {
    process = begin("--save other new --seed 1")
    expect close(process, :quit) == 0
    expect saved_run("other") == after_three_turns() and saved_run() is none
  })
}

test "a file that isn't a saved game is left alone" with scenarios {
  with_machine(() => {
    spoil_save()
    result = run_command(each("", "new"))
    expect result.exit_code == 2 and result.stderr.contains("is damaged, or isn't a saved game")
    expect scenarios.read_file(save_file) == not_a_save
  })
}

test "a game whose file has been removed is saved when it ends" with scenarios {
  with_machine(() => {
    process = begin()
    wait_for_save()
    scenarios.remove_file(save_file)
    _ = close(process, each(Parting.all))
    expect saved_run() == after_three_turns()
  })
}

test "an idle game doesn't bring back its run when a newer one is removed" with scenarios {
  with_machine(() => {
    write_save(run_after("1 1 s e"))
    (idle, played) = (Window.open().process, Window.open().process)
    press(played, "...", "Turn 5:")
    wait_for_others_to_see_save()
    scenarios.remove_file(save_file)
    if each(false, true) { wait_for_others_to_see_save() }
    expect not screen(idle).contains("Not saved")
    expect close(idle, :quit) == 0 and close(played, :quit) == 0
    expect run_command("script") == printed("1 1 s e . . .")
  })
}

test "a file that stops being a saved game is left alone, and the player is told" with scenarios {
  with_machine(() => {
    process = begin()
    wait_for_save()
    other = each(copy not_a_save.bytes, copy save.encode(after_three_turns())[..9])
    scenarios.write_file(save_file, other)
    press(process, each("q", ".q"), offer)
    expect close(process, :quit) == 2 and process.terminal_output().contains("isn't a saved game")
    expect scenarios.read_file_bytes(save_file) == other
  })
}

const offer = "Another q leaves without saving."

test "q stays in the game when it can't save, and says why" with scenarios {
  with_machine(() => {
    process = begin()
    spoil_save()
    process.type_text(each("q", "?q"))
    expect process.wait_for_exit(each(100ms, 3s)) is none
    expect screen(process).contains(offer) and screen(process).contains("isn't a saved game")

    scenarios.remove_file(save_file)
    expect close(process, :quit) == 0 and saved_run() == after_three_turns()
  })
}

table Obstacle | reason: Str {
  damage       | "isn't a saved game"
  other_game   | "another game has saved there"
  full_disk    | "the disk is full"
}

fn obstruct(obstacle: Obstacle) {
  match obstacle {
    :damage => spoil_save()
    :other_game => write_save(Run.new(2, 1))
    :full_disk => scenarios.main_host().edit_disk(disk => { disk.free_bytes = 0 })
  }
}

fn clear(obstacle: Obstacle) {
  if obstacle is not :full_disk { return scenarios.remove_file(save_file) }
  scenarios.main_host().edit_disk(disk => { disk.free_bytes = 1 << 20 })
}

// Keys of the game, Ctrl-L, a Ctrl key that does nothing, and the middle of the keypad.
const other_keys = [".", "c", "l", "?", "\x0c", "\x01", "\x1b[E"]

test "only two q's in a row lose play, whatever stops it from being saved" (
  obstacle: Obstacle,
  choices: [u8; 3],
  is_cleared: Bool,
) with scenarios {
  with_machine(() => {
    process = begin()
    var expected = App.new(after_three_turns())
    obstruct(obstacle)
    press(process, "q", offer)
    for choice in choices {
      key = other_keys[choice % other_keys.size]
      if key is "." | "c" | "l" | "?" { expected.press(:char(Char(key[0]))) }
      process.type_text(key)
      if choice < 128 {
        expect becomes_true(1s, () => not screen(process).contains(offer))
      }

      process.type_text("q")
      expect process.wait_for_exit(700ms) is none
      expect screen(process).contains(offer) and screen(process).contains(obstacle.reason)
    }

    process.resize(90, 24)
    if is_cleared { clear(obstacle) }
    expect close(process, :quit) == if is_cleared { 0 } else { 2 }
    expect (saved_run() == expected.run) == is_cleared
    expect process.terminal_output().contains("collector: can't save the game: ") != is_cleared
  })
}

test "Ctrl-C and signals leave at once, even if the run can't be saved" with scenarios {
  with_machine(() => {
    process = begin()
    spoil_save()
    if each(true, false) { press(process, "q", offer) }
    (parting, code) = each((Parting.interrupt, 2), (Parting.hang_up, 129), (Parting.terminate, 143))
    expect close(process, parting) == code
  })
}

test "saving goes on once that file has been moved away" with scenarios {
  with_machine(() => {
    process = begin()
    spoil_save()
    expect becomes_true(3s, () => screen(process).contains("Not saved"))
    scenarios.remove_file(save_file)
    expect becomes_true(3s, () => not screen(process).contains("Not saved"))
    expect saved_run() == after_three_turns()
  })
}

test "a save that fails is shown, and isn't a success" with scenarios {
  with_machine(() => {
    process = begin("--save missing/game new --seed 1")
    expect becomes_true(3s, () => screen(process).contains("Not saved"))
    process.type_text("qq")
    expect process.wait_for_exit(10s) == 2
  })
}

test "a save that fails partway isn't taken for another game's" with scenarios {
  with_machine(() => {
    process = begin()
    wait_for_save()
    step = each(0..8)
    scenarios.main_host().edit_disk(disk => { disk.failing_changes = [step] })
    press(process, ".", "Turn 4:")
    _ = tasks.sleep(1s)  // This is just long enough for one try at saving.
    scenarios.main_host().edit_disk(disk => { disk.failing_changes = [] })
    press(process, ".", "Turn 5:")
    expect close(process, :quit) == 0 and saved_run()?.game.turn == 5
  })
}

test "without a terminal, it says so and saves nothing" with scenarios {
  with_machine(() => {
    result = run_command("new")
    expect result.exit_code == 2 and result.stderr.contains("can't use the terminal")
    expect saved_run() is none
  })
}

test "a save from before records plays on, and only has one if it was on turn 0" with scenarios {
  with_machine(() => {
    is_at_start = each(true, false)
    scenarios.write_file(save_file, if is_at_start { old_save_at_start } else { old_save_in_play })
    process = start_game()
    press(process, if is_at_start { "jlcj." } else { "." }, "Turn 4:")
    wait_for_save()
    press(process, ".", "Turn 5:")
    expect close(process, :quit) == 0

    var expected = Forgery.of(run_after("1 1 s e c1s . ."))
    if not is_at_start { expected.record = none }
    expect saved_run() == expected.run()
  })
}

test "script prints what new --script played and what was typed after it" with scenarios {
  with_machine(() => {
    process = start_game("--save other new --script '1 1 s e ..'")
    press(process, " ", "Turn 4:")
    press(process, "2cj", "Turn 5:")
    expect close(process, :quit) == 0

    before = scenarios.read_file_bytes("other")
    expect run_command("--save other script") == printed("1 1 s e . . c2s")
    expect scenarios.read_file_bytes("other") == before and saved_run() is none
  })
}

test "what script prints leads to the saved run, and replays to what waiting gives" (
  seed: u64,
  depth: Depth,
  pace: floors.ChosenPace?,
  turns_back: u8,
) with scenarios {
  history = attempt_history(seed, depth, pace)
  played = history[history.size - 1 - turns_back % history.size]
  ending = story.ending(played.game.after_waiting()) else panic("waiting ends the floor")
  with_machine(() => {
    write_save(played)
    line = run_command("script").stdout
    expect explained(line).stdout.ends_with(": {ending}\n")

    process = start_game("--save other new --script '{line.trim()}'")
    expect close(process, :quit) == 0 and saved_run("other") == played
  })
}

test "script says why it has nothing to print" with scenarios {
  with_machine(() => {
    expect run_command("script")
      == CommandResult { exit_code: 2, stderr: "collector: no saved run\n" }
    expect scenarios.read_file_bytes(save_file) is none

    scenarios.write_file("notes", "not a saved game\n")
    damaged = run_command("--save notes script")
    expect damaged == run_command("--save notes")
    expect damaged.exit_code == 2 and damaged.stdout == "" and damaged.stderr.contains("damaged")

    forged = Forgery { ..Forgery.of(run_after("1 1 s")), record: [Move.wait] }
    for file in [copy old_save_in_play, save.encode(forged.run())] {
      scenarios.write_file(save_file, file)
      expect run_command("script") == CommandResult {
        exit_code: 2,
        stderr: "collector: the saved attempt has no record of its moves\n",
      }
    }

    scenarios.write_file(save_file, old_save_at_start)
    expect run_command("script") == printed("1 1")
  })
}

// The save isn't a run and there's no terminal, so the reason shows that neither was looked at.
fn expect_refused(arguments: Str, reason: Str) {
  spoil_save()
  result = run_command(arguments)
  expect result.exit_code == 2 and result.stdout == "" and result.stderr.contains(reason)
  expect scenarios.read_file(save_file) == not_a_save
}

test "new refuses a bad script before it looks at the save or the terminal" with scenarios {
  with_machine(() => {
    (arguments, reason) = each(
      ("'1 1 s n n'", "move 3 is refused: there's no door on that side"),
      ("'1 1 s q'", "move 2 isn't one that the game has"),
      ("'1 8'", "expected a floor"),
      ("'1 1@31'", "expected a pace"),
      ("'1 1@30 s'", "found no way to win floor 1 of seed 1 at pace 30"),
      ("''", "expected one script"),
      ("'1 1' --seed 1", "--script can't go with --seed or --floor"),
      ("'1 1' --floor 1", "--script can't go with --seed or --floor"),
      ("'1 1' --script '2 1'", "--script was given twice"),
    )

    expect_refused("new --script {arguments}", reason)
  })
}

test "new doesn't tell a winning script that there's no way to win" with scenarios {
  with_machine(() => {
    spoil_save()
    expect replayed("0 1@10 e n e rns").stdout == "0 1@10 hidden on turn 5\n"

    // The last move of the second comes after the floor's end.
    for moves in ["e n e rns", "e n e rns . p"] {
      expect run_command("new --script '0 1@10 {moves}'") == CommandResult {
        exit_code: 2,
        stderr: "collector: these moves win, but the guide has no win of its own at pace 10, which "
          + "a restart needs. `replay --turns` shows them\n",
      }
    }

    // These lose, or have a move that's refused.
    for moves in ["e n", "e n e rns p", "p"] {
      expect run_command("new --script '0 1@10 {moves}'") == CommandResult {
        exit_code: 2,
        stderr: "collector: found no way to win floor 1 of seed 0 at pace 10, so try another pace "
          + "or seed\n",
      }
    }

    expect scenarios.read_file(save_file) == not_a_save
  })
}

test "the present is what's saved while looking back, until the player plays on" with scenarios {
  with_machine(() => {
    line = "1 1 s e s e e e xe"
    first = start_game("new --script '{line}'")
    press(first, " bg", "Looking back: turn 6 of 7")
    if each(false, true) { wait_for_save() }
    _ = close(first, each(Parting.all))
    expect run_command("script").stdout == "{line}\n" and saved_run()?.hints == 1

    second = start_game()
    press(second, "", "Turn 7:")
    press(second, "b\x1b[D\x1b[D", "Looking back: turn 5 of 7")
    press(second, "\r", "retries 1  hints 1")
    press(second, "t", "Turn 6:")
    expect close(second, :quit) == 0 and run_command("script").stdout == "1 1 s e s e e t\n"
  })
}

test "new starts at a pace, which a restart and a resumed run keep" with scenarios {
  with_machine(() => {
    first = begin("new --seed 1 --pace 5")
    press(first, "Rj", "Turn 1:")
    expect screen(first).contains(", 5 doorways a turn") and close(first, :quit) == 0
    expect run_command("script") == printed("1 1@5 s")

    second = start_game()
    press(second, "", ", 5 doorways a turn")
    press(second, "ljlllclxl<fkz", "Press Enter to go down.")
    expect screen(second).contains("Turn 24:")
    press(second, "\r", ", 4 doorways a turn")
    expect close(second, :quit) == 0 and run_command("script").stdout == "1 2\n"
  })
}

test "new --pace starts the same run as a script with that pace" with scenarios {
  (options, line) = each(
    ("--seed 1 --pace 1", "1 1@1"),
    ("--seed 1 --floor 7 --pace 30", "1 7@30"),
    ("--seed 1 --pace 3", "1 1"),
  )

  with_machine(() => {
    expect close(start_game("new {options}"), :quit) == 0
    expect saved_run() == run_after(line) and run_command("script").stdout == "{line}\n"
  })
}

test "without a seed, new finds one that can be won at the pace" with scenarios {
  // About one first floor in ten can.
  with_machine(() => {
    expect close(start_game("new --pace 12"), :quit) == 0
    var current = saved_run() else panic("nothing was saved")
    expect current.depth == 1 and current.game.pace == 12
    follow_hints(edit current)
    expect current.game.outcome() == :hidden
  })
}

test "new refuses a bad pace before it looks at the save or the terminal" with scenarios {
  with_machine(() => {
    (arguments, reason) = each(
      ("--seed 1 --pace 0", "--pace"),
      ("--pace 31", "--pace"),
      ("--pace -2", "--pace"),
      ("--pace 2.5", "--pace"),
      ("--pace 65541", "--pace"),
      ("--pace", "--pace"),
      ("--script '1 1 s' --pace 2", "--script can't go with --pace"),
      ("--seed 1 --pace 30", "found no way to win floor 1 of seed 1 at pace 30"),
      ("--pace 30", "found no seed whose floor 1 can be won at that pace"),
    )

    expect_refused("new {arguments}", reason)
  })
}

test "a pace that's out of range is told the range" with scenarios {
  with_machine(() => {
    expect run_command("new {each("--pace 31", "--pace -1", "--seed 1 --pace 65537")}")
      == CommandResult { exit_code: 2, stderr: "collector: --pace must be 1 to 30 (see --help)\n" }
  })
}

test "any integer outside an option's range is told that range" (number: Int) with scenarios {
  with_machine(() => {
    for (command, option, most) in [
      ("new", "pace", 30),
      ("new", "floor", 7),
      ("solve 1", "floor", 7),
    ] {
      if 1 <= number <= most { continue }
      expect run_command("{command} --{option} {number}") == CommandResult {
        exit_code: 2,
        stderr: "collector: --{option} must be 1 to {most} (see --help)\n",
      }
    }
  })
}

test "new's help mentions --pace, and solve doesn't take it" with scenarios {
  with_machine(() => {
    expect run_command("new --help").stdout.contains("--pace N")
    expect run_command("solve 1 --pace 5").exit_code == 2
  })
}

test "a save from before there were paces has its usual one, and keeps its record" with scenarios {
  with_machine(() => {
    scenarios.write_file(save_file, old_save_with_record)
    expect saved_run() == after_three_turns()
    expect run_command("script") == printed("1 1 s e c1s")
  })
}

test "waiting at the entrance keeps the plan in a script, on resuming and on looking back"
    with scenarios {
  with_machine(() => {
    first = start_game("new --script '1699 5@3 . < .'")
    press(first, " g", "Hint: Wait (.).")
    press(first, ".", "Turn 4:")
    expect close(first, :quit) == 0

    second = start_game()
    press(second, "g", "Hint: Wait (.).")
    press(second, "<.tbg", "Looking back: turn 6 of 7")
    press(second, "\rg", "Hint: Wait (.).")
    expect close(second, :quit) == 0 and run_command("script").stdout == "1699 5@3 . < . . < .\n"
  })
}
