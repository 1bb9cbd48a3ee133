// Puts into words what a turn marked, how a floor ended, and what gave the player away.
import ./barrier { Change }
import ./game { Game, Move, Outcome }
import ./heap { RoomId, Side, Width }
import ./marker { Cause, Shading }
import ./script

// Adds a line such as `turn 24 d1n: dug L6; barrier M7; marker F1`, for the move that has just been
// played.
pub fn add_turn(edit text: Text, move: Move, after: Game) {
  var groups = List<Text>()
  if move is :dig(_, side) and after.door(side) is some(room) {
    groups.push("dug {after.heap.name(room)}")
  }

  shadings = after.marker.queue.filter(shading => shading.turn == after.turn)
  for shader in Shader.all {
    names = shadings
      .filter(shading => shader_of(shading.cause) == shader)
      .map(shading => after.heap.name(shading.room))
    if not names.is_empty() { groups.push("{shader.name} {names.join(" ")}") }
  }

  text.add("turn {after.turn} ")
  script.add_move(edit text, move)
  text.add(": {if groups.is_empty() { "nothing" } else { groups.join("; ") }}")
}

// A turn's line has its groups in this order.
type Shader = barrier | safepoint | marker

table shader_of(cause: Cause) -> Shader {
  :barrier(_, _)          => :barrier
  :safepoint(_)           => :safepoint
  :root or :door(_, _, _) => :marker
}

// Returns how the mark came to `room`, from the shading that began it to the room's own. The first
// is the entrance, a barrier or a safepoint, and each of the others came through a door of the one
// before. It's empty if the marker hasn't shaded the room.
pub fn trail(state: Game, room: RoomId) -> List<Shading> {
  var steps = List<Shading>(), wanted = room
  for shading in reverse state.marker.queue {
    if shading.room != wanted { continue }
    steps.push(shading)
    :door(from, _, _) = shading.cause else break
    wanted = from
  }

  steps.reverse()
  steps
}

// The first and last steps of the treasure's trail, which are the same if it has one step.
// `followed` is its last doorway that the player had changed before the marker read it.
pub data Blame { first: Shading, last: Shading, followed: (RoomId, Side)? }

fn blame_for(steps: [Shading]) -> Blame? {
  var blame = Blame { first: try steps.first(), last: try steps.last(), followed: none }
  for step in steps {
    if step.cause is :door(from, side, true) { blame.followed = (from, side) }
  }

  blame
}

// All that an explanation needs to know.
pub data Ending { outcome: Outcome, turn: Size, width: Width, treasure: RoomId, blame: Blame? }

// Returns none while the floor is still in play.
pub fn facts(state: Game) -> Ending? {
  outcome = try state.outcome()
  blame = blame_for(trail(state, state.treasure))
  Ending { outcome, turn: state.turn, width: state.heap.width, treasure: state.treasure, blame }
}

// Returns a few sentences, or none while the floor is still in play.
pub fn ending(state: Game) -> Text? {
  var text = ""
  (try facts(state)).explain(edit text)
  text
}

pub fn Ending.explain(self, edit text: Text) {
  match @outcome {
    :hidden => {
      text.add("Marking ended on turn {@turn} with ")
      heap.add_name(edit text, @width, @treasure)
      text.add(" still white, yet doors lead there from the entrance. ")
      text.add("The collector has lost a live object.")
    }
    :swept => {
      text.add("The marker missed ")
      heap.add_name(edit text, @width, @treasure)
      text.add(", but no doors lead there from the entrance, so it really was garbage. ")
      text.add("A key doesn't keep it alive: only a door in a reachable room does.")
    }
    :spotted => if @blame is some(blame) { @add_giveaway(edit text, blame) }
  }
}

fn Ending.add_giveaway(self, edit text: Text, blame: Blame) {
  has_alarm = add_alarm(edit text, @width, @treasure, blame.first)
  :door(from, side, is_rewired) = blame.last.cause else return
  if has_alarm { text.push(' ') }
  if not is_rewired and blame.followed is some((room, way)) {
    text.add("The marker followed the {way.name} door of ")
    heap.add_name(edit text, @width, room)
    text.add(", which you had put there. ")
  } else if has_alarm {
    text.add("The marker went on from there. ")
  }

  text.add("On turn {blame.last.turn} the marker read the {side.name} door of ")
  heap.add_name(edit text, @width, from)
  if is_rewired {
    text.add(", and found the treasure. You had put that door where it had yet to look.")
  } else {
    text.add(", which still led to the treasure.")
  }
}

// Says how the player's own move shaded a room, or returns none if it was the marker's work.
pub fn alarm(state: Game, shading: Shading) -> Text? {
  var text = ""
  if add_alarm(edit text, state.heap.width, state.treasure, shading) { text } else { none }
}

// Returns whether there was anything to say.
fn add_alarm(edit text: Text, width: Width, treasure: RoomId, shading: Shading) -> Bool {
  match shading.cause {
    :root | :door(_, _, _) => return false
    :barrier(change, at) => {
      text.add("On turn {shading.turn} you {deed(change)} ")
      add_target(edit text, width, treasure, shading.room)
      text.add(" in ")
      heap.add_name(edit text, width, at)
      text.add(". The barrier watches that, and shaded ")
    }
    :safepoint(at) => {
      text.add("On turn {shading.turn} you carried a reference to ")
      add_target(edit text, width, treasure, shading.room)
      text.add(" into the safepoint at ")
      heap.add_name(edit text, width, at)
      text.add(", which shaded ")
    }
  }

  add_target(edit text, width, treasure, shading.room)
  text.add(" grey.")
  true
}

fn add_target(edit text: Text, width: Width, treasure: RoomId, room: RoomId) {
  if room == treasure { text.add("the treasure") } else { heap.add_name(edit text, width, room) }
}

table deed(change: Change) -> Str {
  :fit           => "filled an empty doorway with a key to"
  :brick         => "bricked up a door to"
  :overwrite_new => "overwrote a door with a key to"
  :dig           => "dug a room with a door to"
  :overwrite_old => "overwrote a door that led to"
  :stamp         => "used a stamp to add or remove a door to"
  :swap          => "swapped a door to"
}
