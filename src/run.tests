import random
import ./fixtures { any_run, attempt_history, follow_hints, run_after }
import ./heap { Side }

test "following the hints wins the whole run" {
  var run = Run.new(each(u64(1), 2, 3), 1)
  for depth in 1..=7 {
    expect run.depth == depth and not run.is_won()
    follow_hints(edit run)
    run.descend()
  }

  expect run.is_won() and run.retries == 0 and run.hints > 7
}

test "after any detour, hints lead to a win or there are none" (
  seed: u64,
  depth: Depth,
  followed: u8,
  detour: List<Move>,
) {
  var run = Run.new(seed, depth)
  for _ in 0..followed % 40 {
    if run.hint() is some(move) { run.play(move) }
  }

  for move in detour {
    run.play(move) catch _ {}
  }

  if run.hint() is none { return }
  follow_hints(edit run)
  expect run.game.outcome() == :hidden
}

test "there are hints after a wasted turn" (seed: u64) {
  var run = Run.new(seed, 1)
  run.play(:wait)
  expect run.hint() is not none
}

test "the hints win after one wrong brick" {
  var run = run_after(each("1 1 s e s e e c1e xe", "1 1 c3s xs", "4 7 s c3e xe"))
  follow_hints(edit run)
  expect run.game.outcome() == :hidden
}

// The plan that waiting or a trick gives by itself, with no repair before it.
fn direct_plan(state: Game) -> List<Move>? {
  if planner.wins(state, []) { return List<Move>() }
  for depth in state.level..=barrier.last_floor {
    if planner.plan_trick(state, depth) is some(moves) { return moves }
  }

  none
}

fn is_one_fit_from_a_plan(state: Game) -> Bool {
  [0, 1, 2].any(key => Side.all.any(side => {
    var fitted = copy state
    fitted.play(:fit(key, side)) catch _ { return false }
    state.door(side) is none and direct_plan(fitted) is not none
  }))
}

test "there's a hint if one fit leads to a plan, but a trick alone comes first" (
  seed: u64,
  depth: Depth,
) {
  var guided = Run.new(seed, depth), rng = random.new(seed)
  while guided.hint() is some(move) and move is not :wait {
    // Cut a key from the way ahead, or from any door, and brick that up.
    side = if move is :go(ahead) and rng.below(4) > 0 { ahead } else { Side.all[rng.below(4)] }
    if rng.below(depth) == 0 {
      check_hints(guided, [:cut_key(rng.below(3), side), :brick(side)])
    }

    guided.play(move)
  }
}

fn check_hints(start: Run, slips: [Move]) {
  var run = Run { ..start, plan: none }
  for move in slips {
    run.play(move) catch _ {}
  }

  if run.game.is_over() { return }
  if run.hint() is none { expect not is_one_fit_from_a_plan(run.game) }
  if direct_plan(run.game) is some(moves) { expect run.plan == moves }
  if run.plan is some(moves) { expect planner.wins(run.game, moves) }
  expect run.plan == planner.plan(run.game)
}

test "only a win leads down" {
  var run = Run.new(1, 1)
  run.descend()
  expect run == Run.new(1, 1)

  while not run.game.is_over() { run.rest() }
  run.descend()
  expect run.depth == 1
}

test "a retry is counted, and keeps the map" {
  fresh = Run.new(1, 4)
  var run = copy fresh
  for _ in 0..8 { run.play(run.hint() else panic("there's no hint")) }
  explored = copy run.is_seen
  var memo = floors.Memo.new()
  run.retry(edit memo)
  expect run.game == fresh.game and run.retries == 1
  expect run.is_seen == explored and explored != fresh.is_seen
}

test "a retry starts a new map if the saved floor was of another size" {
  small = Run.new(1, 1)
  start = Game.new(small.game.heap, small.game.treasure, 7, small.game.pace)
  var run = Run { ..small, depth: 7, game: start, plan: none }, memo = floors.Memo.new()
  expect run.is_intact()

  run.retry(edit memo)
  expect run == Run { ..Run.new(1, 7), retries: 1 }
}

test "resting stops when the marker starts on the player's room" {
  var run = Run.new(1, 7)
  while run.hint() is some(move) and move is :go(_) { run.play(move) }
  run.rest()
  expect run.game.marker.next_door() == (run.game.player, :east)
}

test "the lantern lights the cells within two steps" {
  run = Run.new(1, 7)
  (x, y) = run.game.heap.position(run.game.player)
  for cell, is_seen in run.is_seen {
    expect is_seen == ((cell % 23 - x).abs() + (cell / 23 - y).abs() <= 2)
  }
}

test "a plan that loses is forgotten, and the hints then win" {
  var run = Run { ..Run.new(1, 1), plan: each([Move.wait], [Move.go(:north)]) }
  run.check_plan()
  follow_hints(edit run)
  expect run.game.outcome() == :hidden
}

// At a floor's usual pace, every hint to wait says that resting will do too.
test "resting wherever a hint says to wait still wins" (seed: u64, depth: Depth) {
  var run = Run.new(seed, depth)
  while run.hint() is some(move) {
    expect move is not :wait or run.can_rest()
    if move is :wait { run.rest() } else { run.play(move) }
  }

  expect run.game.outcome() == :hidden
}

test "the record has a move for each turn, and a rest is its waits" {
  var run = run_after("1 1 s e")
  expect run.play(:stamp) fails :blank_stencil
  run.rest()
  expect run.game.turn > 3
  expect run.record == [Move.go(:south), :go(:east)] + List.filled(run.game.turn - 2, Move.wait)
}

test "restarting or going down begins an empty record, even if there was none" {
  var run = Run { ..Run.new(1, 1), record: each(none, List<Move>()) }, memo = floors.Memo.new()
  follow_hints(edit run)
  if each(true, false) { run.descend() } else { run.retry(edit memo) }
  expect run.record == List<Move>()
}

test "moves that don't lead to the game are forgotten, for the rest of the attempt" {
  (south, east) = (Move.go(:south), Move.go(:east))
  wrong: List<List<Move>> = [[], [south], [east, :home], [south, :stamp], [south, east, :wait]]
  var run = Run { ..run_after("1 1 s e"), record: each(wrong) }
  run.check_record()
  run.play(:home)
  run.check_record()
  expect run == Run { ..run_after("1 1 s e <"), record: none }
}

test "a floor that isn't its seed's has no record, even on turn 0" {
  var run = Run { ..Run.new(1, 1), seed: 2 }
  run.check_record()
  expect run.record is none
}

test "playing on gives the run of that turn, with the present map and one more retry" (
  seed: u64,
  depth: Depth,
  steps: [u8; 3],
) {
  history = attempt_history(seed, depth)
  present = history[history.size - 1]
  var run = copy present, memo = floors.Memo.new()
  for done, step in steps {
    if run.game.turn == 0 { return }
    turn = run.game.turn - 1 - step % run.game.turn
    run.play_on_from(turn, edit memo)
    expect run == Run { ..history[turn], is_seen: present.is_seen, retries: u64(done + 1) }
  }
}

fn has_hint(current: Run) -> Bool {
  var asked = copy current
  asked.hint() is not none
}

test "the last chance is the last turn that had a hint, and the hints win from it" (
  seed: u64,
  depth: Depth,
) {
  history = attempt_history(seed, depth)
  present = history[history.size - 1]
  var run = copy present, memo = floors.Memo.new()
  turn = run.last_chance(edit memo)
  expect history.find_last_where(has_hint) == turn and run == Run { ..present, hints: 1 }

  if turn < run.game.turn { run.play_on_from(turn, edit memo) }
  follow_hints(edit run)
  expect run.game.outcome() == :hidden
}

test "a pace is refused if no win is found" {
  expect Run.at_pace(1, 1, 30) fails NoWin { seed: 1, depth: 1, pace: 30 }
  expect Run.at_pace(1, 7, 30).game.pace == 30
  expect Run.at_pace(1, 1, each(none, 3)) == Run.new(1, 1)
}

test "at any pace the hints win, even by resting, and the next floor has its usual one" (
  seed: u64,
  depth: Depth,
  pace: ChosenPace,
) {
  var run = any_run(seed, depth, pace)
  while run.hint() is some(move) {
    is_lingering = run.plan is some([:home, ..]) and not run.can_rest()
    if move is :wait and not is_lingering { run.rest() } else { run.play(move) }
  }

  expect run.game.outcome() == :hidden
  run.descend()
  if depth < barrier.last_floor { expect Run { ..run, hints: 0 } == Run.new(seed, depth + 1) }
}

test "the record, playing on and a retry all keep the pace" (
  seed: u64,
  depth: Depth,
  pace: ChosenPace,
  step: u16,
) {
  history = attempt_history(seed, depth, pace)
  present = history[history.size - 1]
  var run = copy present, memo = floors.Memo.new()
  run.check_record()
  expect run == present

  turn = Int(step) % run.game.turn
  run.play_on_from(turn, edit memo)
  expect run == Run { ..history[turn], is_seen: present.is_seen, retries: 1 }
  run.retry(edit memo)
  expect run == Run { ..history[0], is_seen: present.is_seen, retries: 2 }
}

test "a retry has the usual pace if the saved one can't be beaten" {
  var run = Run { ..Run.at_pace(1, 1, 5), pace: 30 }, memo = floors.Memo.new()
  run.check_record()
  expect run.record is none and run.game.pace == 5

  run.retry(edit memo)
  expect run.game == Run.new(1, 1).game
}
