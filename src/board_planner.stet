// The planner, on a Board. It finds just the moves that planner.stet does, which is the one to read
// for what the tricks are.
import ./barrier { Depth }
import ./board { Board }
import ./game { Game, Key, Move }
import ./grid { Cell, cell_count, nowhere }
import ./heap { Kind, Side }
import ./planner { Cutting, Planting, Trick }
import ./rules { Position }
import ./search { Search }

// Returns winning moves, which only begin with a repair if no trick works by itself.
pub fn plan(start: Game) -> List<Move>? {
  claim if result is some(moves) { start.position().is_won_by(moves) }
  tested claim same as planner.plan

  position = Board.of(start) else return planner.plan(start)
  if plan_directly(position) is some(moves) { return moves }
  for repair in planner.repairs(start) {
    var repaired = copy position
    repaired.play(repair) catch _ { continue }
    if plan_directly(repaired) is some(moves) { return [repair] + moves }
  }

  none
}

// Returns winning moves, by the simplest trick that works. There are none to make if waiting wins.
fn plan_directly(start: Board) -> List<Move>? {
  proved require start.is_faithful()
  claim if result is some(moves) { start.position().is_won_by(moves) }

  var draft = Draft { state: start, start: proof_only(start.position()) }
  if draft.wins_by_waiting() { return List<Move>() }
  for depth in start.level..=barrier.last_floor {
    if draft.find_trick(start, depth, []) { return draft.moves }
  }

  none
}

// A plan so far, and the game after it. One draft can be used for any number of plans.
pub type Draft {
  state: Board = Board.new(),
  pub readonly moves: List<Move> = [],
  holders: List<Cell> = [],  // these include every room that has a door to the treasure
  routes: Search = Search.new(),
  start: ProofOnly<Position?> = proof_only(none),
}

// The first few moves lead from the start to the board's position.
spec fn Draft.has_played(self, count: Int) -> Bool {
  @state.is_faithful()
    and 0 <= count <= @moves.size
    and @start is some(start)
    and start.after_all(@moves[..count]) == @state.position()
}

spec fn Draft.is_on_track(self) -> Bool { @has_played(@moves.size) }

type Stuck {}

pub fn Draft.new() -> Draft { Draft {} }

// Looks for moves that begin with `opening` and go on with the trick of the floor at `depth`.
// Returns whether it has played some to a win, and if so they're in `moves`.
pub fn Draft.find_trick(edit self, start: Board, depth: Depth, opening: [Move]) -> Bool {
  proved require start.is_faithful()
  claim if result { start.position().is_won_by(@moves) }

  @start = proof_only(start.position())
  @holders.clear()
  add_holders(edit @holders, start)
  for cuts_first in [true, false] {
    @state.copy_from(start)
    @moves.clear()
    @moves.extend(opening)
    @play_from(0) catch _ { return false }
    @perform(planner.trick_of(depth), cuts_first) catch _ { continue }
    if @wins_by_waiting() { return true }
  }

  false
}

simd fn add_holders(edit holders: List<Cell>, state: Board) {
  treasure = state.treasure
  for first in 0..cell_count by 32 {
    if first >= grid.cells_used(state.width) { break }
    var found: u32 = 0
    for k in 0..32 {
      at = first + k
      leads_there = (state.doors[0][at] == treasure)
        | (state.doors[1][at] == treasure)
        | (state.doors[2][at] == treasure)
        | (state.doors[3][at] == treasure)
      found |= if leads_there { u32(1) << k } else { 0 }
    }

    while found != 0 {
      holders.push(Cell(first + found.trailing_zeros()))
      found &= found - 1
    }
  }
}

fn Draft.wins_by_waiting(edit self) -> Bool {
  proved require @is_on_track()
  claim @start is some(start) and result == start.is_won_by(@moves)

  proof if @start is some(start) { rules.ends_from_there(start, @moves, []) }
  @state.wait_for_end()
  @state.outcome() is :hidden
}

fn Draft.play_from(edit self, first: Size) {
  proved require @has_played(first)
  claim if succeeds { @is_on_track() }

  for at, move in @moves[first..] {
    invariant @has_played(first + at)

    @state.play(move)
  }
}

fn Draft.play(edit self, move: Move) {
  proved require @is_on_track()
  claim if succeeds { @is_on_track() }

  @state.play(move)
  @moves.push(move)
}

fn Draft.perform(edit self, trick: Trick, cuts_first: Bool) {
  proved require @is_on_track()
  claim if succeeds { @is_on_track() }

  :move_door(planting, cutting) = trick else return @swap_behind_marker()
  if not @is_planted() { @pick_up(planting) }
  if cuts_first { @cut_all(cutting) }
  if not @is_planted() { @plant(planting) }
  @cut_all(cutting)
}

// Whether the player has what it takes to plant a door to the treasure.
fn is_equipped(state: Board, planting: Planting) -> Bool {
  if planting is :stamp { stencil_has_treasure(state) } else { state.keys.has(state.treasure) }
}

fn Draft.pick_up(edit self, planting: Planting) {
  proved require @is_on_track()
  claim if succeeds { @is_on_track() }

  if is_equipped(@state, planting) { return }
  @walk(@route((state, room) => treasure_side(state, room) is not none))
  side = treasure_side(@state, @state.player) else fail Stuck {}
  @play(if planting is :stamp { :trace } else { :cut_key(spare_key(@state), side) })
}

fn Draft.plant(edit self, planting: Planting) {
  proved require @is_on_track()
  claim if succeeds { @is_on_track() }

  if not is_equipped(@state, planting) { fail Stuck {} }
  var traversal = Traversal.new()
  @walk(@route((state, room) => {
    planting_move(state, room, planting) is not none and traversal.reaches(state, room)
  }))

  move = planting_move(@state, @state.player, planting) else fail Stuck {}
  @play(move)
  @holders.push(
    if move is :dig(_, side) { @state.door(@state.player, side) } else { @state.player }
  )
}

fn Draft.cut_all(edit self, cutting: Cutting) {
  proved require @is_on_track()
  claim if succeeds { @is_on_track() }

  while @route_to_exposed() is some(last) {
    if cutting is :stamp and (@state.stencil is none or stencil_has_treasure(@state)) {
      @walk(@route((state, room) => treasure_side(state, room) is none))
      @play(:trace)
      continue
    }

    @walk(last)
    side = exposed_side(@state, @state.player) else fail Stuck {}
    move: Move = match cutting {
      :brick => :brick(side)
      :overwrite => :fit(@decoy_key(), side)
      :stamp => :stamp
    }

    @play(move)
  }
}

fn Draft.decoy_key(edit self) -> Key {
  proved require @is_on_track()
  claim if succeeds { @is_on_track() }

  treasure = @state.treasure
  if @state.keys.find_where(cell => cell != nowhere and cell != treasure) is some(key) {
    return key
  }

  side = Side.all.first_where(each => {
    target = @state.door(@state.player, each)
    target != nowhere and target != treasure
  }) else fail Stuck {}

  key = spare_key(@state)
  @play(:cut_key(key, side))
  key
}

fn Draft.swap_behind_marker(edit self) {
  proved require @is_on_track()
  claim if succeeds { @is_on_track() }

  @walk(@route_to_exposed())
  if exposed_side(@state, @state.player) == :north { @play(:swap(:north, :west)) }
  while not @state.has_passed(@state.player, :north) { @play(:wait) }
  @play(:swap(:north, exposed_side(@state, @state.player) else fail Stuck {}))
}

inline fn planting_move(state: Board, room: Cell, planting: Planting) -> Move? {
  if planting is not :dig and not state.has_passed(room, :west) { return none }
  if state.kinds[room] is :sealed or room == state.treasure { return none }
  if planting is :stamp {
    return if stencil_has_treasure(state) { Move.stamp } else { none }
  }

  key = try state.keys.find(state.treasure)
  if planting is :dig {
    return :dig(key, try Side.all.first_where(side => state.can_dig(room, side)))
  }

  needs_door = planting is :overwrite
  :fit(key, try Side.all.first_where(side => (state.door(room, side) != nowhere) == needs_door))
}

fn spare_key(state: Board) -> Key {
  state.keys.find(nowhere) else if state.keys[0] == state.treasure { 1 } else { 0 }
}

fn stencil_has_treasure(state: Board) -> Bool {
  state.stencil is some(doors) and doors.has(state.treasure)
}

inline fn treasure_side(state: Board, room: Cell) -> Side? {
  Side.all.first_where(side => state.door(room, side) == state.treasure)
}

inline fn exposed_side(state: Board, room: Cell) -> Side? {
  Side.all.first_where(side => {
    state.door(room, side) == state.treasure and not state.has_passed(room, side)
  })
}

// A traversal from the entrance. It only goes as far as it must to answer each question, so the
// doors mustn't change while it's in use.
type Traversal { found: Search = Search.new(), next: Int = 0 }

inline fn Traversal.new() -> Traversal { Traversal {} }

fn Traversal.reaches(edit self, state: Board, room: Cell) -> Bool {
  if @found.size == 0 { @found.place(state.entrance, 0) }
  @next = @found.spread(state.doors, @next, room, _ => false)
  not @found.is_new[room]
}

fn Draft.is_planted(self) -> Bool {
  for room in @holders {
    if treasure_side(@state, room) is some(side) and @state.has_passed(room, side) {
      var traversal = Traversal.new()
      if traversal.reaches(@state, room) { return true }
    }
  }

  false
}

fn Draft.route_to_exposed(edit self) -> Size? {
  if @holders.all(room => exposed_side(@state, room) is none) { return none }
  @route((state, room) => exposed_side(state, room) is not none)
}

// Searches for the shortest walk to a room that meets `is_goal`, and returns the place of its last
// step. It keeps out of safepoints while the player carries a reference to the treasure.
inline fn Draft.route(edit self, is_goal: fn(Board, Cell) -> Bool) -> Size? {
  if is_goal(@state, @state.player) { return 0 }
  @begin_search()
  place = @routes.spread(@state.doors, 0, none, room => is_goal(@state, room))
  if place < @routes.size { place } else { none }
}

simd fn Draft.begin_search(edit self) {
  carries_treasure = @state.keys.has(@state.treasure) or stencil_has_treasure(@state)
  avoided = if carries_treasure { Kind.safepoint } else { :rock }
  @routes.restart(cell => Int(@state.kinds[cell]) != Int(avoided))
  @routes.place(@state.player, 0)
  if @state.player != @state.entrance { @routes.place(@state.entrance, 0) }
}

// Follows the route that the last search found.
fn Draft.walk(edit self, found: Size?) {
  proved require @is_on_track()
  claim if succeeds { @is_on_track() }

  last = found else fail Stuck {}
  if last == 0 { return }
  first = @moves.size
  start = @routes.trace_back(@routes.queue[last], edit @moves)
  if search.entry_cell(start) != @state.player { @moves.push(:home) }
  @moves[first..].reverse()
  @play_from(first)
}
