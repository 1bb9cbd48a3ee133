import ./fixtures { Forgery, attempt_history, run_after }

test "an attempt's script starts just that run" (seed: u64, depth: Depth, pace: ChosenPace?) {
  history = attempt_history(seed, depth, pace)
  for played in [history[0], history[history.size / 2], history[history.size - 1]] {
    line = to_script(played) else panic("there's no record")
    expect line.split(' ').count() == 2 + played.game.turn
    expect from_script(line) == played
  }
}

test "an attempt's script has the pace that it was played at, and not one that can't be beaten" {
  var current = Forgery { ..Forgery.of(Run.new(1, 1)), pace: 30 }.run(), memo = floors.Memo.new()
  current.retry(edit memo)
  current.play(:go(:south))
  expect to_script(current) == "1 1 s"
}

test "a run starts from one script, and plays it no further than the floor's end" {
  expect from_script(each("1 1 se", "1 1 s e\r\n", "# mine\n\n1 1 s e # so far\n"))
    == run_after("1 1 s e")
  expect from_script(
    each("", " \n", "# 1 1", "1 1 s\n1 1 e", "1 1 # one\n2 1")
  ) fails NotOneScript {}
  expect from_script("1 1 s\ne") fails :seed
  expect from_script("20 2 xe p .") == run_after("20 2 xe")
  expect from_script("20 2 xe q") fails :move(2)
}
