// The write barriers. To hide a room, the player has to make a door that the marker has already
// read lead to it, and destroy every way there that the marker has yet to read. So each floor
// leaves one way to add a reference unwatched, and one way to remove it.

pub const last_floor = 7

// The level after the last floor's watches everything.
pub const complete = last_floor + 1

// A barrier is as strict as its floor is deep.
pub type Level = Int where 1 <= it <= complete
pub type Depth = Int where 1 <= it <= last_floor

// A way for a reference to enter or leave a room. When a barrier sees one that it watches, it
// shades the room that the reference leads to.
pub table Change | watched_from: Level | title: Str {
  fit            | 2                   | "fit"
  brick          | 3                   | "brick"
  overwrite_new  | 4                   | "overwrite"
  dig            | 5                   | "dig"
  overwrite_old  | 6                   | "overwritten"
  stamp          | 7                   | "stamp"
  swap           | 8                   | "swap"
}

pub fn watches(level: Level, change: Change) -> Bool { level >= change.watched_from }

// The first floor has no barrier.
claim every change: Change { not watches(1, change) }

// Each floor leaves a loophole, which the next level narrows.
pub proof fn tightens(depth: Depth) {
  claim every change: Change {
    if watches(depth, change) { watches(depth + 1, change) }
  }

  claim Change.all.any(change => not watches(depth, change) and watches(depth + 1, change))
}
