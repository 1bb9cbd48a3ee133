// Puts into words how a floor ended, and what gave the player away.
import ./barrier { Change }
import ./game { Game }
import ./heap { RoomId }
import ./marker { Shading }

// Returns how the mark came to `room`, from the shading that began it to the room's own. The first
// is the entrance, a barrier or a safepoint, and each of the others came through a door of the one
// before. It's empty if the marker hasn't shaded the room.
pub fn trail(state: Game, room: RoomId) -> List<Shading> {
  var steps = List<Shading>(), wanted = room
  for shading in reverse state.marker.queue {
    if shading.room != wanted { continue }
    steps.push(shading)
    :door(from, _, _) = shading.cause else break
    wanted = from
  }

  steps.reverse()
  steps
}

// Returns a few sentences, or none while the floor is still in play.
pub fn ending(state: Game) -> Text? {
  vault = state.heap.name(state.treasure)
  match try state.outcome() {
    :hidden => "Marking ended on turn {state.turn} with {vault} still white, yet doors lead there "
      + "from the entrance. The collector has lost a live object."
    :swept => "The marker missed {vault}, but no doors lead there from the entrance, so it really "
      + "was garbage. A key doesn't keep it alive: only a door in a reachable room does."
    :spotted => giveaway(state, trail(state, state.treasure))
  }
}

fn giveaway(state: Game, steps: [Shading]) -> Text {
  var sentences = List<Text>()
  for at, step in steps {
    is_last = at == steps.size - 1
    if step.cause is :door(from, side, is_rewired) {
      door = "the {side.name} door of {state.heap.name(from)}"
      if is_last and is_rewired {
        sentences.push(
          "On turn {step.turn} the marker read {door}, and found the treasure. You had put that "
            + "door where it had yet to look."
        )
      } else if is_last {
        sentences.push(
          "On turn {step.turn} the marker read {door}, which still led to the treasure."
        )
      }
    } else if alarm(state, step) is some(sentence) {
      sentences.push(sentence)
      if not is_last { sentences.push("The marker went on from there.") }
    }
  }

  sentences.join(" ")
}

// Says how the player's own move shaded a room, or returns none if it was the marker's work.
pub fn alarm(state: Game, shading: Shading) -> Text? {
  target = if shading.room == state.treasure {
    "the treasure"
  } else {
    state.heap.name(shading.room)
  }

  match shading.cause {
    :root | :door(_, _, _) => none
    :barrier(change, at) => "On turn {shading.turn} you {deed(change)} {target} in "
      + "{state.heap.name(at)}. The barrier watches that, and shaded {target} grey."
    :safepoint(at) => "On turn {shading.turn} you carried a reference to {target} into the "
      + "safepoint at {state.heap.name(at)}, which shaded {target} grey."
  }
}

table deed(change: Change) -> Str {
  :fit           => "filled an empty doorway with a key to"
  :brick         => "bricked up a door to"
  :overwrite_new => "overwrote a door with a key to"
  :dig           => "dug a room with a door to"
  :overwrite_old => "overwrote a door that led to"
  :stamp         => "used a stamp to add or remove a door to"
  :swap          => "swapped a door to"
}
