import random
import ./barrier { Depth }
import ./fixtures { Forgery, any_run, run_after, with_slips }
import ./planner

fn App.type_keys(edit self, keys: Str) {
  for char in keys.chars {
    @press(match char {
      '↑' => :up
      '→' => :right
      '↓' => :down
      '←' => :left
      '\n' => :enter
      '\x1b' => :escape
      else => :char(char)
    })
  }
}

fn after_typing(keys: Str, depth: Depth = 1) -> App {
  var state = App.new(Run.new(1, depth))
  state.type_keys(keys)
  state
}

const approach = "jljlll"

test "the first floor is won by hand, and Enter leads down" {
  expect after_typing("{approach}cl").message == "Key 1 now leads to the treasure."
  expect after_typing("{approach}clxl<fkz").message.ends_with("Press Enter to go down.")

  below = after_typing("{approach}2clxl<fkz\n")
  expect below.run.depth == 2 and below.key == 0 and below.message == lessons.lesson(2).briefing
}

test "typing the keys that the hints name wins the run" {
  var state = App.new(Run.new(each(u64(1), 2), 1))
  while not state.run.is_won() {
    state.type_keys("g")
    expect state.message.starts_with("Hint: ")
    (_, some(rest)) = state.message.cut_last('(') else panic("the hint names no keys")
    keys = rest.cut(')').0.replace(" ", "")
    state.type_keys("{keys}\n")
  }

  expect state.run.retries == 0 and state.message.contains("You've won!")
}

test "a loss stays on the screen until Enter tries again" {
  expect after_typing("{approach}xlzzllcx").message.starts_with("The marker missed F4")

  again = after_typing("{approach}xlzz\n").run
  expect again.depth == 1 and again.retries == 1 and again.game.turn == 0
}

test "a command that's called off or refused takes no turn" {
  state = after_typing(each("c\x1b", "sk\x1b", "fl", "k", "p", "skk", "im?3"))
  expect state.run == Run.new(1, 1) and state.pending is none
  expect after_typing("fl").message == "You can't: that key is blank."
}

test "the player is told at once what the barrier noticed" {
  var state = App.new(Run.new(1, 3))
  for _ in 0..6 { state.play(state.run.hint() else panic("there's no hint")) }
  marks = state.run.game.marker
  side =
    Side.all.first_where(each => state.run.game.door(each) is some(to) and not marks.is_marked(to))
  state.play(:brick(side else panic("no door leads to a white room")))
  expect state.message.contains("The barrier watches that")
}

test "no keys make it panic" (depth: Depth, choices: List<u8>) {
  keys = "hjklhjklhjkl123cfxdstp<.zgRimb\n\x1b".char_list()
  var state = App.new(Run.new(1, depth))
  for choice in choices { state.type_keys("{keys[Int(choice) % keys.size]}") }
  expect not state.message.is_empty()
}

test "a forecast that's kept is still what waiting does" (seed: u64, depth: Depth) {
  var state = App.new(Run.new(seed, depth)), rng = random.new(seed)
  for move in with_slips(edit rng, floors.generate(seed, depth).solution) {
    state.keep_forecast()
    if rng.below(40) == 0 { state.type_keys(["R", "z"][rng.below(2)]) } else { state.play(move) }
    if state.run.game.is_over() { return }
    idle = state.run.game.after_waiting()
    expect state.forecast()
      == (idle.outcome() else panic("waiting ends the floor"), idle.turn - state.run.game.turn)
  }
}

// These both end on turn 39.
const lost = "{approach}xlzz"
const won = "{approach}clxl<fkz"

fn App.turn_shown(self) -> Size? { @past?.run.game.turn }

test "looking back steps by one or ten, and stops at turn 0 and the present" {
  (keys, turn) = each(
    ("", 39),
    ("h←", 37),
    ("k↑", 19),
    ("kl→", 31),
    ("kkkj↓", 29),
    ("hjl", 39),
    ("kkkkh", 0),
    ("kkkkl", 1),
  )
  expect after_typing("{lost}b{keys}").turn_shown() == turn
  expect after_typing("b{keys}").turn_shown() == 0
}

test "m and ? work while looking back, and other keys do nothing" {
  before = each(approach, lost) + "bh"
  expect after_typing("{before}23cfxdstp<.zRi ") == after_typing(before)
  expect after_typing("{before}m") == App { ..after_typing(before), shows_whole_map: true }
  expect after_typing("{before}?").shows_help
  expect after_typing("{before}?{each("b", "\n", "h")}") == after_typing(before)
}

test "returning from any turn finds everything as it was" {
  before = after_typing(each("{approach}2g", lost, won))
  var state = copy before
  state.type_keys("b{each("", "h", "kkkk")}{each("b", "\x1b", "jjjj\n")}")
  expect App { ..state, memo: before.memo } == before
}

test "with no record, b says so until the next attempt" {
  var state = App.new(Forgery { ..Forgery.of(after_typing("j").run), record: none }.run())
  state.type_keys("lb")
  expect state.past is none and state.message.contains("no record")
  state.type_keys("Rjb")
  expect state.turn_shown() == 1
}

test "g finds the latest turn that the guide can win from, whichever is shown" {
  (before, turn) = each(("{approach}xl", 6), (lost, 6), (approach, 6), (won, 38), ("", 0))
  state = after_typing("{before}b{each("", "kkkk")}g")
  expect state.turn_shown() == turn and state.shown_message().contains("the guide can win")
  expect state.run.hints == 1 and state.run.retries == 0
}

test "dropped moves leave no trace in the forecast, the verdict or the blame" {
  var state = after_typing("{approach}{each("xl", "clxlfl", "clxl<fkz")}")
  state.keep_forecast()
  state.type_keys("bkkkkllllll\n")
  expect state.past is none and state.run.retries == 1 and state.forecast() == (:spotted, 16)

  state.type_keys("zz")
  expect state.run.game == after_typing("{approach}zz").run.game
  expect state.message.contains("which still led to the treasure")
}

test "no keys change the run while looking back, apart from g's count" (
  depth: Depth,
  choices: List<u8>,
) {
  keys = "hjklhjkl123cfxdstp<.zgRim".char_list()
  var state = after_typing("lljtlz", depth), expected = copy state.run, memo = floors.Memo.new()
  state.type_keys("b")
  for choice in choices.first_items(30) {
    key = keys[Int(choice) % keys.size]
    state.type_keys("{key}")
    if key == 'g' { _ = expected.last_chance(edit memo) }
    expect state.run == expected and state.past is not none
  }
}

// This floor's plan begins with 108 turns at the entrance.
const lingering = "1699 5@3"

test "at the entrance, the hint is to wait, and only to rest if that wins" {
  var state = App.new(run_after(lingering))
  state.type_keys("g")
  expect state.message == "Hint: Wait (.), or rest (z) until something happens."

  // The marker has started on the entrance now, so a rest would last until the floor was lost.
  state.type_keys("{each(".", "<", "z")}g")
  expect state.message == "Hint: Wait (.)."
}

// Returns each way of following the hint that's shown.
fn App.offered_keys(self) -> List<Text> {
  expect @message.starts_with("Hint: ")
  @message.split('(').list()[1..].map(rest => rest.cut(')').0.replace(" ", ""))
}

test "any key that a hint offers wins, after any time at the entrance" (
  seed: u64,
  depth: Depth,
  pace: floors.ChosenPace?,
  passes: [Bool; 6],
) {
  var start = any_run(seed, depth, pace), rng = random.new(seed)
  opening = passes[..rng.below(7)].map(goes_home => if goes_home { Move.home } else { Move.wait })
  if start.game.after_all(opening) is some(later) and planner.plan(later) is some(rest) {
    start = Forgery { ..Forgery.of(start), plan: opening + rest }.run()
  }

  var state = App.new(start)
  while not state.run.game.is_over() {
    state.type_keys("g")
    var keys = state.offered_keys()
    if keys.has(".") and not keys.has("z") {
      var rested = copy state.run
      rested.rest()
      expect rested.hint() is none and rested.game.outcome() != :hidden
    }

    if state.run.game.player == state.run.game.heap.entrance {
      expect not keys.has("<")
      if keys.has(".") { keys.push("<") }
    }

    state.type_keys(keys[rng.below(keys.size)])
  }

  expect state.run.game.outcome() == :hidden
}
