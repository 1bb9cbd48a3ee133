// One game saves its run, and resumes it.
import tasks
import server/scenarios { run_command }
import ../fixtures { Forgery, old_save_at_start, old_save_in_play, old_save_with_record, run_after }
import ../game { Move }
import ../run { Run }
import ./machine {
  Parting, after_three_turns, begin, close, press, printed, save_file, saved_run, start_game,
  wait_for_save, with_machine, write_save,
}

test "however the game is stopped, it resumes where it was" with scenarios {
  with_machine(() => {
    first = begin()
    if each(true, false) {
      _ = close(first, each(Parting.all))
    } else {
      wait_for_save()
      first.signal(:kill)
      _ = first.wait_for_exit(10s)
    }

    expect saved_run() == after_three_turns()

    second = start_game()
    press(second, "", ">key 1: B4")
    press(second, "lxl", "Turn 3:")
    expect close(second, :quit) == 0 and saved_run() == after_three_turns()
  })
}

test "a run is saved while keys keep coming" with scenarios {
  with_machine(() => {
    process = begin()
    for _ in 0..30 {
      process.type_text("m")
      _ = tasks.sleep(40ms)
    }

    expect saved_run() == after_three_turns()
  })
}

test "the present is what's saved while looking back, until the player plays on" with scenarios {
  with_machine(() => {
    line = "1 1 s e s e e e xe"
    first = start_game("new --script '{line}'")
    press(first, " bg", "Looking back: turn 6 of 7")
    if each(false, true) { wait_for_save() }
    _ = close(first, each(Parting.all))
    expect run_command("script").stdout == "{line}\n" and saved_run()?.hints == 1

    second = start_game()
    press(second, "", "Turn 7:")
    press(second, "b\x1b[D\x1b[D", "Looking back: turn 5 of 7")
    press(second, "\r", "retries 1  hints 1")
    press(second, "t", "Turn 6:")
    expect close(second, :quit) == 0 and run_command("script").stdout == "1 1 s e s e e t\n"
  })
}

test "--save names another file" with scenarios {
  with_machine(() => {
    process = begin("--save other new --seed 1")
    expect close(process, :quit) == 0
    expect saved_run("other") == after_three_turns() and saved_run() is none
  })
}

test "a game whose file has been removed is saved when it ends" with scenarios {
  with_machine(() => {
    process = begin()
    wait_for_save()
    scenarios.remove_file(save_file)
    _ = close(process, each(Parting.all))
    expect saved_run() == after_three_turns()
  })
}

test "a saved plan that loses isn't given as a hint" with scenarios {
  with_machine(() => {
    forged = Forgery { ..Forgery.of(Run.new(1, 1)), plan: [Move.wait] }
    write_save(forged.run())
    process = start_game()
    press(process, "", "Turn 0:")
    press(process, "g", "Hint: Go south")
  })
}

test "a save from before records plays on, and only has one if it was on turn 0" with scenarios {
  with_machine(() => {
    is_at_start = each(true, false)
    scenarios.write_file(save_file, if is_at_start { old_save_at_start } else { old_save_in_play })
    process = start_game()
    press(process, if is_at_start { "jlcj." } else { "." }, "Turn 4:")
    wait_for_save()
    press(process, ".", "Turn 5:")
    expect close(process, :quit) == 0

    var expected = Forgery.of(run_after("1 1 s e c1s . ."))
    if not is_at_start { expected.record = none }
    expect saved_run() == expected.run()
  })
}

test "a save from before there were paces has its usual one, and keeps its record" with scenarios {
  with_machine(() => {
    scenarios.write_file(save_file, old_save_with_record)
    expect saved_run() == after_three_turns()
    expect run_command("script") == printed("1 1 s e c1s")
  })
}
