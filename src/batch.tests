import random
import ./fixtures { board_of, corridor, parse_line, with_slips }
import ./floors
import ./game { Game }

// The plain version of a turn's line, which compares the marks before and after it.
fn plain_turn(before: Game, move: Move, after: Game) -> Text {
  var groups: List<Text> = ["dug", "barrier", "safepoint", "marker"], notation = ""
  for room, mark in after.marker.marks {
    if mark is :born_black and before.marker.marks[room] is :unmarked {
      groups[0].add(" {after.heap.name(u16(room))}")
    }
  }

  for shading in after.marker.queue[before.marker.queue.size..] {
    group = match shading.cause {
      :barrier(_, _) => 1
      :safepoint(_) => 2
      else => 3
    }

    groups[group].add(" {after.heap.name(shading.room)}")
  }

  groups.retain(group => group.has(' '))
  script.add_move(edit notation, move)
  "turn {before.turn + 1} {notation}: {if groups.is_empty() { "nothing" } else { groups.join("; ") }}"
}

// The plain version, which plays one line at a time on a Game.
fn plain_result(line: [u8], shows_turns: Bool) -> List<Text>? {
  parsed = try parse_line(line)
  usual = floors.generate(parsed.seed, parsed.depth).start
  pace = parsed.pace else usual.pace
  var state = Game.new(usual.heap, usual.treasure, usual.level, pace), stepped = copy state
  state.play_out(parsed.moves) catch reason { fail Refused { number: state.turn + 1, reason } }
  outcome = state.outcome() else panic("a replay runs to the floor's end")
  var told = List<Text>()
  while shows_turns and stepped.turn < state.turn {
    (before, move) = (copy stepped, parsed.moves.get(stepped.turn) else Move.wait)
    stepped.play(move) catch _ { panic("it has been played once") }
    told.push(plain_turn(before, move, stepped))
  }

  floor = if pace == usual.pace { "{parsed.depth}" } else { "{parsed.depth}@{pace}" }
  told.push("{parsed.seed} {floor} {outcome.name} on turn {state.turn}: {try story.ending(state)}")
  told
}

type Printed = output(Text) | error(Text)

fn plain_report(batch: Batch, shows_turns: Bool) -> List<Printed> {
  var report = List<Printed>()
  for place, line in batch.text.lines() {
    result = plain_result(line, shows_turns) catch e {
      problem: LogLine = "collector: line {batch.first_line + place}: {e}"
      report.push(:error("{problem}\n"))
      none
    }

    if result is some(told) { report.append(told.map(text => Printed.output("{text}\n"))) }
  }

  report
}

// Each line keeps its line break, if it has one.
fn lines_of(bytes: [u8]) -> List<Text> {
  var found = List<Text>(), start = 0
  while start < bytes.size {
    end = min(start + bytes[start..].find_or_end('\n') + 1, bytes.size)
    found.push(bytes[start..end].utf8_lossy())
    start = end
  }

  found
}

fn printed(passages: [Passage]) -> List<Printed> {
  passages.flat_map(passage => {
    lines_of(passage.output).map(line => Printed.output(line))
      + lines_of(passage.errors).map(line => Printed.error(line))
  })
}

test "a batch of mixed lines is reported as it would be a line at a time" (seed: u64) {
  var rng = random.new(seed), text = ""
  for _ in 0..4 {
    (floor_seed, depth) = (seed ^ u64(rng.below(2)), rng.between(1, 5))
    solution = floors.generate(floor_seed, depth).solution
    for _ in 0..rng.between(1, 3) {
      pace = floors.ChosenPace.of(rng.between(1, 60))  // Half of the lines have none.
      script.add_line(edit text, floor_seed, depth, with_slips(edit rng, solution), pace)
      text.add(["\n", "\r\n", "\n\n", " # a note\n", " ?\n", "\n1 9\n"][rng.below(6)])
    }
  }

  batch = Batch { text: text.into_bytes(), first_line: 41 }
  for shows_turns in [false, true] {
    expect printed(replay_batch(batch, Details { explains: true, shows_turns }))
      == plain_report(batch, shows_turns)
  }
}

test "a replay names the move that was refused" {
  var state = board_of(Game.new(corridor(), 4, 1, 2))
  expect play_to_end(edit state, [:go(:east), :go(:north)]) fails Refused {
    number: 2,
    reason: :no_door,
  }
}

test "moves after the floor's end are left unplayed" {
  var state = board_of(Game.new(corridor(), 4, 1, 2))
  expect play_to_end(edit state, List.filled(20, Move.wait) + [:go(:north)]).turn == 7
}
