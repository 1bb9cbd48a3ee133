// Several games that have one save file open.
import tasks
import server/scenarios { HostProcess, becomes_true, run_command }
import ../fixtures { run_after }
import ../run { Run }
import ./machine {
  Parting, after_three_turns, begin, close, press, printed, save_file, saved_run, screen,
  start_game, wait_for_others_to_see_save, wait_for_save, with_machine, write_save,
}

test "two games on one save file leave one of them whole" with scenarios {
  with_machine(() => {
    first = begin()
    second = start_game("new --seed 2")
    _ = tasks.sleep(100ms)
    first.type_text("q")
    second.type_text("q")
    expect first.wait_for_exit(10s) == 0 and second.wait_for_exit(10s) == 0
    expect saved_run() == after_three_turns() or saved_run() == Run.new(2, 1)
  })
}

test "a game that's only looked at doesn't undo another's moves" with scenarios {
  with_machine(() => {
    first = begin()
    wait_for_save()
    second = start_game()
    press(second, "", "Turn 3:")
    first.type_text("..q")
    expect first.wait_for_exit(10s) == 0
    expect close(second, :quit) == 0 and saved_run()?.game.turn == 5
  })
}

test "a move in an old game doesn't wipe out newer play" with scenarios {
  with_machine(() => {
    first = start_game("new --seed 1")
    press(first, " ", "Turn 0:")
    wait_for_save()
    second = start_game()
    press(second, "jljlllclxl<fkz\r", "Floor 2/7")
    expect close(second, :quit) == 0

    press(first, ".", "Turn 1:")
    wait_for_save()
    expect saved_run()?.depth == 2
    expect screen(first).contains("Not saved: another game has saved there")
    _ = close(first, each(Parting.interrupt, :hang_up, :terminate))
    expect saved_run() == Run.new(1, 2)
  })
}

test "new doesn't replace a run that was saved after it started" with scenarios {
  with_machine(() => {
    if each(true, false) { write_save(Run.new(1, 1)) }

    process = start_game("new --seed 2")
    press(process, " .", "Turn 1:")
    write_save(after_three_turns())
    expect becomes_true(3s, () => screen(process).contains("Not saved: another game"))
    expect saved_run() == after_three_turns()

    scenarios.remove_file(save_file)
    expect close(process, :quit) == 0 and saved_run()?.seed == 2
  })
}

// The player resumes the run and makes a move, perhaps with a second copy open to look at. With no
// parting, the game is left open.
type Visit { has_onlooker: Bool, parting: Parting? }

test "no move is lost by a player who plays in one game at a time" (
  visits: [Visit; 3],
  last_parting: Parting,
) with scenarios {
  with_machine(() => {
    write_save(Run.new(1, 1))
    var left_open = List<HostProcess>()
    for turn, visit in visits {
      if visit.has_onlooker {
        onlooker = start_game()
        press(onlooker, "mi2", ">key 2")
        left_open.push(onlooker)
      }

      process = start_game()
      press(process, ".", "Turn {turn + 1}:")
      if visit.parting is some(parting) {
        _ = close(process, parting)
      } else {
        wait_for_save()
        left_open.push(process)
      }
    }

    for process in reverse left_open { _ = close(process, last_parting) }
    expect saved_run()?.game.turn == visits.size
  })
}

// An open game, with the run that it should be showing, and the one that it last read or saved.
type Window { process: HostProcess, shown: Run, known: Run, has_seen_other: Bool = false }

// Resumes the saved run, or with a seed, starts a new one.
fn Window.open(seed: u64? = none) -> Window {
  known = saved_run() else panic("there's no save")
  process = start_game(if seed is some(number) { "new --seed {number}" } else { "" })
  press(process, "", "Turn ")
  Window { process, shown: seed.map(number => Run.new(number, 1)) else known, known }
}

type Act = wait | trace | resume | start_anew

fn Window.act(edit self, act: Act, seed: u64) {
  match act {
    :wait | :trace => {
      @process.type_text(if act is :wait { "." } else { "t" })
      @shown.play(if act is :wait { :wait } else { :trace })
    }
    :resume | :start_anew => {
      before = saved_run()
      expect close(@process, :interrupt) == if @shown == @known { 130 } else { 2 }
      expect saved_run() == before
      self = Window.open(if act is :resume { none } else { seed })
    }
  }
}

test "a game only replaces the run that it knows, and says when its play is unsaved" (
  steps: [(Bool, Act); 5],
) with scenarios {
  with_machine(() => {
    var stored = Run.new(1, 1)
    write_save(stored)
    var windows: List<Window> = [Window.open(), Window.open()]
    for at, (is_second, act) in steps {
      edit window = windows[Int(is_second)]
      window.act(act, u64(at))
      if stored == window.known { stored = window.shown }
      wait_for_save()
      expect saved_run() == stored
      for edit open in windows {
        if open.shown == stored { open.known = stored }
        expect screen(open.process).contains("Not saved: another game")
          == (open.shown != open.known)
      }
    }
  })
}

test "an idle game doesn't bring back its run when a newer one is removed" with scenarios {
  with_machine(() => {
    write_save(run_after("1 1 s e"))
    (idle, played) = (Window.open().process, Window.open().process)
    press(played, "...", "Turn 5:")
    wait_for_others_to_see_save()
    scenarios.remove_file(save_file)
    if each(false, true) { wait_for_others_to_see_save() }
    expect not screen(idle).contains("Not saved")
    expect close(idle, :quit) == 0 and close(played, :quit) == 0
    expect run_command("script") == printed("1 1 s e . . .")
  })
}

test "an idle game stays out of date even if its own run is put back" with scenarios {
  with_machine(() => {
    write_save(Run.new(1, 1))
    idle = Window.open().process
    for stored in [after_three_turns(), Run.new(1, 1)] {
      write_save(stored)
      wait_for_save()
    }

    scenarios.remove_file(save_file)
    expect close(idle, :quit) == 0 and saved_run() is none
  })
}

fn Window.is_left_behind(self) -> Bool { @has_seen_other and @shown == @known }

// Lets the games save, and then notes what each of them has seen.
fn settle(edit windows: [Window]) {
  wait_for_others_to_see_save()
  stored = saved_run() else panic("no game has saved")
  for edit open in windows {
    if open.shown == stored and open.known != stored {
      (open.known, open.has_seen_other) = (stored, false)
    }

    if open.known != stored { open.has_seen_other = true }
  }
}

test "a removed file is written by any game but an idle one that has seen another's run" (
  steps: [(Bool, Act, Bool); 4],
  parting: Parting,
) with scenarios {
  with_machine(() => {
    write_save(Run.new(1, 1))
    var windows: List<Window> = [Window.open(), Window.open()]
    for at, (is_second, act, removes) in steps {
      windows[Int(is_second)].act(act, u64(at))
      settle(edit windows)
      if not removes { continue }

      expected = windows.filter_map(open => if open.is_left_behind() { none } else { open.shown })
      scenarios.remove_file(save_file)
      settle(edit windows)
      expect expected.any(shown => saved_run() == shown)
    }

    _ = close(windows[0].process, :interrupt)
    scenarios.remove_file(save_file)
    last = windows[1]
    expect close(last.process, parting) == parting.exit_code
    expect saved_run() == if last.is_left_behind() { none } else { last.shown }
  })
}
