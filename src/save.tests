import ./barrier { Depth }
import ./game { Move }
import ./story

fn play_on(edit current: Run, moves: [Move?]) {
  // A none stands for taking a hint, which gets a game much further than random moves do.
  for move in moves {
    current.play(move else current.hint() else :wait) catch _ {}
  }
}

test "a resumed run goes on as the original does" (
  seed: u64,
  depth: Depth,
  before: List<Move?>,
  after: List<Move?>,
) {
  var original = Run.new(seed, depth)
  play_on(edit original, before)
  var resumed = decode(encode(original)) else panic("the save was refused")
  resumed.check_record()
  expect resumed == original

  play_on(edit original, after)
  play_on(edit resumed, after)
  expect resumed == original
}

test "a save made in the middle of a room resumes at the same doorway" {
  var original = Run.new(1, 1)
  original.play(:wait)
  resumed = decode(encode(original)) else panic("the save was refused")
  expect resumed.game.marker.next_door() == (original.game.heap.entrance, :west)
}

test "a save that's cut short or has a changed byte is refused" {
  file = encode(Run.new(1, 1))
  for at in 0..file.size {
    var changed = copy file
    changed[at] ^= 1
    expect decode(changed) is none and decode(file[..at]) is none
  }
}

test "an edited save with a matching checksum is refused, or else can be played" {
  var original = Run.new(1, 1)
  play_on(edit original, List.filled(8, none))
  body = bytes.encode(original)
  change = each(u8(1), 0x40)
  for at in 0..body.size {
    var edited = copy body
    edited[at] ^= change
    var resumed = decode(with_checksum(edited)) else continue
    play_on(edit resumed, List.filled(4, none))
    expect story.ending(resumed.game.after_waiting()) is not none
  }
}
