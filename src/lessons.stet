// What the game says about each floor, and about each move.
import ./barrier { Depth }
import ./game { Game, Move }
import ./heap { Door, Doors, Kind }
import ./story

// The briefing says what the barrier has begun to watch, and the idea gives away the loophole.
pub data Lesson { title: Text, briefing: Text, idea: Text }

const lessons: List<Lesson> = [
  Lesson {
    title: "No barrier",
    briefing: "The marker spreads from the entrance, and never looks at a black room again. Keep "
      + "the treasure ($) reachable, but white, until it has finished. Nobody is watching you yet.",
    idea: "Cut a key (c) from the door to the treasure, and brick that door up (x). Then go home "
      + "(<) to the black entrance, and fit the key there (f).",
  },
  Lesson {
    title: "Dijkstra's first try",
    briefing: "A barrier now watches keys that are fitted in empty doorways, and shades the room "
      + "that they lead to. Beware of assists (%), which hurry the marker.",
    idea: "It only watches empty doorways. Fit your key over a door that a black room already has.",
  },
  Lesson {
    title: "Yuasa's first try",
    briefing: "The barrier now also shades the room behind a door that you brick up. Two doors "
      + "lead to the treasure, and sealed rooms (#), like the entrance, can't be changed.",
    idea: "Don't brick the treasure's doors up. Cut a second key (2, c) to any other room, and fit "
      + "that over them. Then fit the first over a door of a black room that isn't sealed.",
  },
  Lesson {
    title: "Every store",
    briefing: "The barrier now shades the room behind any key that you fit, anywhere. At a "
      + "safepoint (!), the collector shades the room behind everything that you carry.",
    idea: "A new room is born black, and nobody checks its first door. Dig (d) into rock with the "
      + "treasure's key, and fit a decoy key over the old doors.",
  },
  Lesson {
    title: "Initializers",
    briefing: "The barrier now also watches the door of a room that you dig. Halls (H) are large "
      + "arrays, where the marker reads only one doorway a turn.",
    idea: "A bulk copy skips the barrier. Trace (t) a room that has a door to the treasure, fit a "
      + "decoy key over the old doors, and stamp (p) the stencil on a black room.",
  },
  Lesson {
    title: "The hybrid barrier",
    briefing: "When you fit a key over a door, the barrier now shades the old room as well as the "
      + "new, much as Go's does. Only one door leads to the treasure.",
    idea: "A stamp removes doors as quietly as it adds them. Stamp the treasure's door on a black "
      + "room. Then trace some other room, go back, and stamp that over the original.",
  },
  Lesson {
    title: "Almost complete",
    briefing: "The barrier now watches stamps too. No reference can enter or leave a room without "
      + "it knowing. The treasure's one door is in a hall.",
    idea: "A swap (s) keeps the same references in the room, so it's not watched. Rest (z) in the "
      + "hall until the marker has read its north doorway, and swap the treasure's door there. If "
      + "it's there already, swap it away first.",
  },
]

pub fn lesson(depth: Depth) -> read Lesson { lessons[depth - 1] }

pub const after_win = "Press Enter to go down."
pub const after_loss = "Press Enter to try again, or b to look back."

pub const epilogue = "That was the last loophole. A barrier that watched swaps too would be "
  + "complete, and nobody could beat it. You've won! `collector new` starts another run."

// Names what's behind a door or a key.
fn target_name(state: Game, door: Door) -> Text {
  room = door else return "nowhere"
  if room == state.treasure { "the treasure" } else { state.heap.name(room) }
}

table warning(kind: Kind) -> Str {
  :rock or :plain => ""
  :hall           => " It's a hall, where the marker reads one doorway a turn."
  :sealed         => " It's sealed, so its doors can't be changed."
  :safepoint      => " It's a safepoint, where the collector sees what you carry."
  :assist         => " It's an assist, and the marker races ahead."
}

// What narration needs to know of the game before a move.
pub type Before { doors: Doors, shaded: Size }

pub fn Before.of(state: Game) -> Before {
  Before { doors: state.heap.rooms[state.player].doors, shaded: state.marker.queue.size }
}

// The screen has room for this many alarms as sentences of their own.
const max_alarm_sentences = 2

// Says what the move did, and what the collector noticed of it.
pub fn narrate(edit text: Text, before: Before, move: Move, after: Game) {
  add_deed(edit text, before, move, after)
  var sentences = "", names = List<Text>()
  for shading in after.marker.queue[before.shaded..] {
    sentence = story.alarm(after, shading) else continue
    sentences.add(" {sentence}")
    names.push(target_name(after, shading.room))
  }

  if names.size <= max_alarm_sentences { return text.add(sentences) }
  listed = "{names[..names.size - 1].join(", ")} and {names[names.size - 1]}"
  text.add(" The collector saw references to {listed}, and shaded them grey.")
}

fn add_deed(edit text: Text, before: Before, move: Move, after: Game) {
  match move {
    :go(_) | :home => {
      text.add("You enter ")
      heap.add_name(edit text, after.heap.width, after.player)
      text.add(".{warning(after.heap.rooms[after.player].kind)}")
    }
    :wait => text.add("You wait.")
    :cut_key(key, _) =>
      text.add("Key {key + 1} now leads to {target_name(after, after.keys[key])}.")
    :fit(_, side) =>
      text.add("The {side.name} door now leads to {target_name(after, after.door(side))}.")
    :brick(side) =>
      text.add("You brick up the door to {target_name(after, before.doors[Int(side)])}.")
    :dig(key, side) => {
      text.add("You dig {target_name(after, after.door(side))}. It's born black, with a door to ")
      text.add("{target_name(after, after.keys[key])}.")
    }
    :trace => text.add("You trace this room's doorways onto the stencil.")
    :stamp => text.add("You stamp the stencil over this room's doorways.")
    :swap(first, second) => text.add("You swap the {first.name} and {second.name} doorways.")
  }
}

// Words a hint, with the keys to press.
pub fn advise(move: Move, offers_rest: Bool) -> Text {
  match move {
    :go(side) => "Go {side.name} ({side.arrow})."
    :home => "Go home to the entrance (<)."
    :wait if offers_rest => "Wait (.), or rest (z) until something happens."
    :wait => "Wait (.)."
    :cut_key(key, side) => "Cut key {key + 1} from the {side.name} door ({key + 1} c {side.arrow})."
    :fit(key, side) => "Fit key {key + 1} on the {side.name} side ({key + 1} f {side.arrow})."
    :brick(side) => "Brick up the {side.name} door (x {side.arrow})."
    :dig(key, side) => "Dig {side.name} with key {key + 1} ({key + 1} d {side.arrow})."
    :trace => "Trace this room (t)."
    :stamp => "Stamp this room (p)."
    :swap(first, second) => "Swap {first.name} and {second.name} (s {first.arrow} {second.arrow})."
  }
}
