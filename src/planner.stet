// Finds moves that win a floor from any position, by trying each known trick on a copy of the game.
// It isn't a complete search, so a position where it finds nothing may still be winnable.
import ./barrier { Depth }
import ./game { Game, Key, Move }
import ./heap { RoomId, Side }

// How to put a door to the treasure where the marker won't read it.
pub type Planting = fit | overwrite | dig | stamp

// How to get rid of the doors to it that the marker would read.
pub type Cutting = brick | overwrite | stamp
pub type Trick = move_door(Planting, Cutting) | swap

// The trick that each floor is there to teach. It beats earlier barriers too, and no later one.
pub table trick_of(depth: Depth) -> Trick {
  1    => :move_door(:fit, :brick)
  2    => :move_door(:overwrite, :brick)
  3    => :move_door(:overwrite, :overwrite)
  4    => :move_door(:dig, :overwrite)
  5    => :move_door(:stamp, :overwrite)
  6    => :move_door(:stamp, :stamp)
  else => :swap
}

// Whether playing these moves, and then waiting, hides the treasure. None of them may be refused.
pub fn wins(start: Game, moves: [Move]) -> Bool {
  claim result == start.position().is_won_by(moves)

  var trial = copy start
  trial.play_out(moves) catch _ { return false }
  trial.outcome() == :hidden
}

// Returns winning moves that use the trick of the floor at `depth`.
pub fn plan_trick(start: Game, depth: Depth) -> List<Move>? {
  claim if result is some(moves) { start.position().is_won_by(moves) }

  for cuts_first in [true, false] {
    var draft = Draft { state: start }
    draft.perform(trick_of(depth), cuts_first) catch _ { continue }
    if wins(start, draft.moves) { return draft.moves }
  }

  none
}

// Returns winning moves. If no trick works by itself, it first tries each key in each empty doorway
// of the player's room, which may put back a passage that was bricked up.
pub fn plan(start: Game) -> List<Move>? {
  claim if result is some(moves) { start.position().is_won_by(moves) }

  if plan_directly(start) is some(moves) { return moves }
  for repair in repairs(start) {
    var repaired = copy start
    repaired.play(repair) catch _ { continue }
    rest = plan_directly(repaired) else continue
    moves = [repair] + rest
    if wins(start, moves) { return moves }
  }

  none
}

// Returns each way to fit a key that isn't blank in an empty doorway of the player's room.
pub fn repairs(state: Game) -> List<Move> {
  var fits = List<Move>()
  for key, door in state.keys {
    for side in Side.all {
      if door is not none and state.door(side) is none { fits.push(:fit(key, side)) }
    }
  }

  fits
}

// Returns winning moves, by the simplest trick that works. There are none to make if waiting wins.
fn plan_directly(start: Game) -> List<Move>? {
  claim if result is some(moves) { start.position().is_won_by(moves) }

  nothing = List<Move>()
  if wins(start, nothing) { return nothing }
  for depth in start.level..=barrier.last_floor {
    if plan_trick(start, depth) is some(moves) { return moves }
  }

  none
}

// A plan so far, and the game after it. Each step does nothing if its work is done already.
type Draft { state: Game, moves: List<Move> = [] }
type Stuck {}

fn Draft.play(edit self, move: Move) {
  @state.play(move)
  @moves.push(move)
}

fn Draft.walk(edit self, found: List<Move>?) {
  steps = found else fail Stuck {}
  for step in steps { @play(step) }
}

fn Draft.perform(edit self, trick: Trick, cuts_first: Bool) {
  :move_door(planting, cutting) = trick else return @swap_behind_marker()
  if not is_planted(@state) { @pick_up(planting) }
  if cuts_first { @cut_all(cutting) }
  if not is_planted(@state) { @plant(planting) }
  @cut_all(cutting)
}

// Gets a reference to the treasure onto a key, or onto the stencil.
fn Draft.pick_up(edit self, planting: Planting) {
  is_traced = planting is :stamp
  if is_traced and stencil_has_treasure(@state) { return }
  if not is_traced and treasure_key(@state) is not none { return }

  @walk(route(@state, room => treasure_side(@state, room) is not none))
  side = treasure_side(@state, @state.player) else fail Stuck {}
  @play(if is_traced { :trace } else { :cut_key(spare_key(@state), side) })
}

fn Draft.plant(edit self, planting: Planting) {
  is_reachable = @state.heap.reachable()
  @walk(
    route(@state, room => is_reachable[room] and planting_move(@state, room, planting) is not none)
  )
  @play(planting_move(@state, @state.player, planting) else fail Stuck {})
}

fn Draft.cut_all(edit self, cutting: Cutting) {
  while route(@state, room => exposed_side(@state, room) is not none) is some(steps) {
    if cutting is :stamp and (@state.stencil is none or stencil_has_treasure(@state)) {
      @walk(route(@state, room => treasure_side(@state, room) is none))
      @play(:trace)
      continue
    }

    @walk(steps)
    side = exposed_side(@state, @state.player) else fail Stuck {}
    move: Move = match cutting {
      :brick => :brick(side)
      :overwrite => :fit(@decoy_key(), side)
      :stamp => :stamp
    }

    @play(move)
  }
}

// Returns a key to some other room, and first cuts one here if that's needed.
fn Draft.decoy_key(edit self) -> Key {
  treasure = @state.treasure
  if @state.keys.find_where(door => door is some(room) and room != treasure) is some(key) {
    return key
  }

  side = Side.all.first_where(each => @state.door(each) is some(room) and room != treasure)
    else fail Stuck {}
  key = spare_key(@state)
  @play(:cut_key(key, side))
  key
}

// Waits by the treasure's door until the marker has read the north doorway, and swaps the two.
fn Draft.swap_behind_marker(edit self) {
  @walk(route(@state, room => exposed_side(@state, room) is not none))
  if exposed_side(@state, @state.player) == :north { @play(:swap(:north, :west)) }
  while not @state.marker.has_passed(@state.player, :north) { @play(:wait) }
  @play(:swap(:north, exposed_side(@state, @state.player) else fail Stuck {}))
}

// Returns the move that would plant a door to the treasure in this room, out of the marker's sight.
fn planting_move(state: Game, room: RoomId, planting: Planting) -> Move? {
  if state.heap.rooms[room].kind is :sealed or room == state.treasure { return none }
  if planting is not :dig and state.marker.colour(room) is not :black { return none }
  if planting is :stamp {
    return if stencil_has_treasure(state) { Move.stamp } else { none }
  }

  key = try treasure_key(state)
  if planting is :dig {
    return :dig(key, try Side.all.first_where(side => state.digging_site(room, side) is not none))
  }

  needs_door = planting is :overwrite
  :fit(
    key,
    try Side.all.first_where(side => (state.heap.door(room, side) is not none) == needs_door),
  )
}

fn treasure_key(state: Game) -> Key? { try state.keys.find(state.treasure) }

// Prefers a blank key, and spares the first key to the treasure.
fn spare_key(state: Game) -> Key {
  state.keys.find(none) else if treasure_key(state) == 0 { 1 } else { 0 }
}

fn stencil_has_treasure(state: Game) -> Bool {
  state.stencil is some(doors) and doors.has(state.treasure)
}

fn treasure_side(state: Game, room: RoomId) -> Side? {
  Side.all.first_where(side => state.heap.door(room, side) == state.treasure)
}

// Returns a side whose door leads to the treasure, and which the marker has yet to read.
fn exposed_side(state: Game, room: RoomId) -> Side? {
  Side.all.first_where(side => {
    state.heap.door(room, side) == state.treasure and not state.marker.has_passed(room, side)
  })
}

// Whether a reachable room has a door to the treasure that the marker has passed.
fn is_planted(state: Game) -> Bool {
  for room, is_reached in state.heap.reachable() {
    if is_reached
        and treasure_side(state, u16(room)) is some(side)
        and state.marker.has_passed(u16(room), side) {
      return true
    }
  }

  false
}

// A room that the search has found, and the move that led there from an earlier step.
type Step { room: RoomId, move: Move, previous: u16 }

// Returns the shortest walk to a room that meets `is_goal`. It keeps out of safepoints while the
// player carries a reference to the treasure.
fn route(state: Game, is_goal: fn(RoomId) -> Bool) -> List<Move>? {
  avoids_safepoints = state.carried().has(state.treasure)
  var is_found = List.filled(state.heap.rooms.size, false), next = 0
  var steps: List<Step> = [Step { room: state.player, move: :wait, previous: 0 }]
  is_found[state.player] = true
  if not is_found[state.heap.entrance] {
    is_found[state.heap.entrance] = true
    steps.push(Step { room: state.heap.entrance, move: :home, previous: 0 })
  }

  while next < steps.size {
    room = steps[next].room
    if is_goal(room) { return moves_to(steps, next) }
    for side in Side.all {
      target = state.heap.door(room, side) else continue
      if is_found[target] { continue }
      if avoids_safepoints and state.heap.rooms[target].kind is :safepoint { continue }
      is_found[target] = true
      steps.push(Step { room: target, move: :go(side), previous: u16(next) })
    }

    next += 1
  }

  none
}

fn moves_to(steps: [Step], last: Int) -> List<Move> {
  var moves = List<Move>(), at = last
  while at > 0 {
    moves.push(steps[at].move)
    at = steps[at].previous
  }

  moves.reverse()
  moves
}
