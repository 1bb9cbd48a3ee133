import random
import ./barrier { Depth, Level }
import ./fixtures { Link, any_move, board_of, corridor, crowded, parse_line, with_slips }
import ./floors
import ./game { Move }
import ./heap { Heap, Kind, Side }

fn ending_of(moves: Str, level: Level = 1, take floor: Heap = corridor()) -> Text? {
  parsed = parse_line("0 1 {moves}") else panic("the line isn't blank")
  var state = Game.new(floor, 4, level, 2)
  state.play_out(parsed.moves)
  ending(state)
}

test "a floor that's in play has no ending" { expect ending(Game.new(corridor(), 4, 1, 2)) is none }

test "a win and a sweep are told apart" {
  expect ending_of("eee c1e xe < f1n")?.starts_with("Marking ended on turn 8 with E1 still white")
    == true
  expect ending_of("eee c1e xe")?.starts_with("The marker missed E1, but no doors lead there")
    == true
}

test "a door that was left alone is blamed" {
  expect ending_of("")
    == "On turn 7 the marker read the east door of D1, which still led to the treasure."
}

test "a door that was planted too early is blamed" {
  expect ending_of("eee c1e xe f1s")
    == "On turn 8 the marker read the south door of D1, and found the treasure. You had put that "
      + "door where it had yet to look."
}

test "the barrier names the change that it saw" {
  expect ending_of("eee c1e xe < f1n", 2)
    == "On turn 7 you filled an empty doorway with a key to the treasure in A1. The barrier "
      + "watches that, and shaded the treasure grey."
  expect ending_of("eee c1e xe", 3)
    == "On turn 5 you bricked up a door to the treasure in D1. The barrier watches that, and "
      + "shaded the treasure grey."
}

test "a barrier that shades another room is blamed when the marker goes on from there" {
  // D1 joins the queue ahead of C1, so the marker gets there two turns early.
  expect ending_of("ee xe", 3)
    == "On turn 3 you bricked up a door to D1 in C1. The barrier watches that, and shaded D1 grey. "
      + "The marker went on from there. On turn 5 the marker read the east door of D1, which "
      + "still led to the treasure."
}

test "a safepoint is blamed" {
  var floor = corridor()
  floor.rooms[2].kind = :safepoint
  expect ending_of("eee c1e w", 1, floor)
    == "On turn 5 you carried a reference to the treasure into the safepoint at C1, which shaded "
      + "the treasure grey."
}

test "a trail is true after random moves" (seed: u64, depth: Depth, moves: List<Move>) {
  check_trail(floors.generate(seed, depth).start, moves)
}

test "a trail is true when a trick meets a stricter barrier" (seed: u64, depth: Depth) {
  floor = floors.generate(seed, depth)
  start = floor.start
  check_trail(Game.new(start.heap, start.treasure, depth + 1, start.pace), floor.solution)
}

test "a trail is true near a safepoint" (level: Level, moves: List<Move>) {
  var floor = corridor()
  floor.rooms[2].kind = :safepoint
  opening: List<Move> = [:go(:east), :go(:east), :go(:east), :cut_key(0, :east)]
  check_trail(Game.new(floor, 4, level, 1), opening + moves)
}

// Expects each step of the treasure's trail to be what happened on that turn, and the explanation
// to name the player's part in it.
fn check_trail(start: Game, moves: [Move]) {
  // This keeps the game as it was after each turn.
  var history: List<Game> = [start], made = List<Move>()
  for move in moves + List.filled(200, Move.wait) {
    var state = history[history.size - 1]
    state.play(move) catch _ { continue }
    history.push(state)
    made.push(move)
  }

  last = history[history.size - 1]
  steps = trail(last, last.treasure)
  expect steps.is_empty() == (last.outcome() != :spotted)
  for at, step in steps {
    then = history[step.turn]
    expect then.marker.is_marked(step.room)
    expect step.turn == 0 or not history[step.turn - 1].marker.is_marked(step.room)
    expect (at > 0) == (step.cause is :door(_, _, _))
    match step.cause {
      :root => expect step.room == last.heap.entrance
      :door(from, side, is_rewired) => {
        expect from == steps[at - 1].room and then.heap.door(from, side) == step.room
        expect is_rewired == has_changed_door(history[..=step.turn], from, side)
      }
      :barrier(change, room) => {
        expect room == then.player and barrier.watches(start.level, change)
        expect did(history[step.turn - 1], made[step.turn - 1], change, step.room)
      }
      :safepoint(room) => expect room == then.player and then.carried().has(step.room)
    }
  }

  if not steps.is_empty() { check_named_door(history, steps) }
}

// Of the doorways that were changed before the mark came through them, the player is told of the
// one nearest the treasure, and no other.
fn check_named_door(history: [Game], steps: [Shading]) {
  last = history[history.size - 1]
  var expected = List<Text>()
  for step in steps {
    :door(from, side, _) = step.cause else continue
    if not has_changed_door(history[..=step.turn], from, side) { continue }
    door = "the {side.name} door of {last.heap.name(from)}"
    expected = if step.room == last.treasure {
      ["read {door}, and found the treasure. You had put that door"]
    } else {
      ["The marker followed {door}, which you had put there. On turn {last.turn} the marker read"]
    }
  }

  told = ending(last) else panic("the treasure has been spotted")
  expect told.count("had put") == expected.size and expected.all(words => told.contains(words))
  expect not (told.contains("followed") and told.contains("went on"))
}

// Whether the move, made in this game, did that to a reference to the room.
fn did(before: Game, move: Move, change: Change, room: RoomId) -> Bool {
  match (change, move) {
    (:fit, :fit(key, side)) => before.door(side) is none and before.keys[key] == room
    (:overwrite_new, :fit(key, side)) => before.door(side) is not none and before.keys[key] == room
    (:overwrite_old, :fit(_, side)) | (:brick, :brick(side)) => before.door(side) == room
    (:dig, :dig(key, _)) => before.keys[key] == room
    (:stamp, :stamp) => Side.all.any(side => {
      before.door(side) == room or (before.stencil is some(doors) and doors[Int(side)] == room)
    })
    (:swap, :swap(first, second)) => before.door(first) == room or before.door(second) == room
    else => false
  }
}

// Whether any of the turns between these games changed what that doorway held.
fn has_changed_door(history: [Game], room: RoomId, side: Side) -> Bool {
  history.any(state => state.heap.door(room, side) != history[0].heap.door(room, side))
}

// The moves have led from the start to `played`, by the plain rules.
fn check_both_forms(start: Game, moves: [Move], played: Game) {
  check_trail(start, moves)
  var fast = board_of(start)
  fast.play_out(moves)
  expect fast.ending() == facts(played.after_waiting())
}

test "the blame is true, in both forms, after meddling beside the treasure" (
  seed: u64,
  depth: Depth,
) {
  floor = floors.generate(seed, depth)
  approach = floor.solution.find_where(move => move is not :go(_)) else panic("it only walks")
  var rng = random.new(seed)
  for _ in 0..4 {
    var state = copy floor.start, moves = copy floor.solution[..=approach]
    for move in moves { state.play(move) }
    for move in [Move.trace] + List.filled_by(rng.below(12), _ => any_move(edit rng)) {
      if move is :go(_) | :home or state.refusal(move) is not none { continue }
      state.play(move)
      moves.push(move)
    }

    check_both_forms(floor.start, moves, state)
  }
}

test "the blame is true, in both forms, after meddling ahead of the marker and behind it" (
  seed: u64,
  depth: Depth,
) {
  floor = floors.generate(seed, depth)
  var rng = random.new(seed)
  for _ in 0..4 {
    var state = copy floor.start, moves = List<Move>()
    for step in floor.solution {
      :go(ahead) = step else break
      aside = Side.all[rng.below(4)]
      ways: List<List<Move>> = [
        [:swap(ahead, aside), :go(aside)],
        [:cut_key(0, ahead), :fit(0, aside), :go(aside)],
        [:cut_key(0, ahead), :brick(ahead), :fit(0, ahead), step],
        List.filled(rng.below(8), Move.wait) + [step],
      ]

      for move in ways.get(rng.below(12)) else [step] {
        state.play(move) catch _ { continue }
        moves.push(move)
      }
    }

    check_both_forms(floor.start, moves, state)
  }
}

test "a trail is true after slips in a solution, under any barrier" (
  seed: u64,
  depth: Depth,
  level: Level,
) {
  floor = floors.generate(seed, depth)
  var rng = random.new(seed)
  start = Game.new(floor.start.heap, floor.start.treasure, level, floor.start.pace)
  check_trail(start, with_slips(edit rng, floor.solution))
}

test "a trail is true on a crowded floor" (
  links: List<Link>,
  kinds: [Kind; 9],
  level: Level,
  seed: u64,
) {
  var rng = random.new(seed)
  check_trail(
    Game.new(crowded(links, kinds), 8, level, 1),
    List.filled_by(40, _ => any_move(edit rng)),
  )
}
