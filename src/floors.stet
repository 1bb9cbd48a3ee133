// The floor generator. It draws mazes until the planner beats one with time to spare.
import random { Rng }
import ./barrier { Depth }
import ./game { Game, Move, Pace }
import ./heap { Heap, Kind, Room, RoomId, Side, Width }
import ./planner

pub const max_pace = 30

// A pace that the player may ask for, in place of a floor's usual one.
pub type ChosenPace = u16 where 1 <= it <= max_pace

pub data Floor { start: Game, solution: List<Move> }

// The floor has its own depth's barrier, and the solution wins it.
pub spec fn Floor.is_sound(self, depth: Depth) -> Bool {
  @start.position().is_start(depth)
    and @start.position().is_won_by(@solution)
    and @start.is_intact()
}

pub data Design {
  width: Width,
  height: Int,
  pace: Pace,
  treasure_doors: Int,
  hazards: List<(Kind, Int)>,  // each with its share of the rooms, in percent
}

// The last two tricks only cope with one door to the treasure.
pub fn design_of(depth: Depth) -> Design {
  (width, height, pace, treasure_doors) = dimensions(depth)
  var hazards = List<(Kind, Int)>()
  if depth >= 2 { hazards.push((:assist, 6)) }
  if depth >= 3 { hazards.push((:sealed, 12)) }
  if depth >= 4 { hazards.push((:safepoint, 8)) }
  if depth >= 5 { hazards.push((:hall, 2)) }
  Design { width, height, pace, treasure_doors, hazards }
}

// Width, height, the marker's pace, and the number of doors to the treasure.
table dimensions(depth: Depth) -> (Width, Int, Pace, Int) {
  1    => (7, 5, 3, 1)
  2    => (9, 6, 4, 1)
  3    => (11, 8, 5, 2)
  4    => (14, 10, 7, 2)
  5    => (17, 12, 10, 2)
  6    => (20, 13, 11, 1)
  else => (23, 15, 19, 1)
}

// Choosing a floor's usual pace is the same as choosing none.
pub fn unless_usual(pace: ChosenPace?, depth: Depth) -> ChosenPace? {
  (_, _, usual, _) = dimensions(depth)
  if pace == usual { none } else { pace }
}

pub const rock_percent = 12
pub const newest_percent = 50
pub const way_back_percent = 70
pub const shortcut_percent = 18

// The same seed and depth always give the same floor.
pub fn generate(seed: u64, depth: Depth) -> Floor {
  claim result.is_sound(depth)
  claim result.start.level == depth and result.start.pace == design_of(depth).pace

  design = design_of(depth)
  var rng = random.stream(seed, depth)
  loop {
    (layout, treasure) = draw_layout(edit rng, design, depth) else continue
    start = Game.new(layout, treasure, depth, design.pace)
    solution = planner.plan_trick(start, depth) else continue
    if leaves_time_to_explore(start, solution) { return Floor { start, solution } }
  }
}

// Returns the floor's first turn at that pace, whether or not it can be won.
pub fn Floor.start_at(take self, pace: ChosenPace?) -> Game {
  if pace is some(chosen) { @start.with_pace(chosen) } else { @start }
}

// Returns the floor at that pace with a win for it, or none if no win is found.
pub fn Floor.at_pace(self, pace: ChosenPace) -> Floor? {
  claim if result is some(paced) {
    paced.start == @start.with_pace(pace) and paced.start.position().is_won_by(paced.solution)
  }

  start = @start.with_pace(pace)

  // A trick can fail just because of which rooms are black when it's made, so it's worth setting
  // out later. Waiting would pass the time just as well, and `Game.simplified` makes the hint say
  // so. But a plan is part of a saved run, and saves have always had these turns as going home.
  lingering = List.filled(start.after_waiting().turn, Move.home)
  solution = find_win(start, @solution) else try find_win(start, lingering)
  Floor { start, solution }
}

// Returns the floor that a run's attempts start on. A saved run may have a pace at which no win is
// found any more, and then it gets the usual one, so that the floor can still be won.
pub fn generate_or_usual(seed: u64, depth: Depth, pace: ChosenPace?) -> Floor {
  claim result.is_sound(depth)
  claim result.start == generate(seed, depth).start.with_pace(result.start.pace)
  claim result.start.pace == pace or result == generate(seed, depth)

  usual = generate(seed, depth)
  chosen = unless_usual(pace, depth) else return usual
  usual.at_pace(chosen) else usual
}

// Returns winning moves that begin with as little of the opening as the planner needs.
fn find_win(start: Game, opening: [Move]) -> List<Move>? {
  claim if result is some(moves) { start.position().is_won_by(moves) }

  var later = copy start, played = List<Move>()
  loop {
    if planner.plan(later) is some(rest) {
      moves = played + rest
      if planner.wins(start, moves) { return moves }
    }

    move = try opening.get(played.size)
    later.play(move) catch _ { return none }
    played.push(move)
  }
}

// Keeps the last floor that was asked for. It's frozen so that a memo is cheap to copy.
pub type Memo { latest: (u64, Depth, ChosenPace?, Frozen<Floor>)? = none }
  claim if @latest is some((seed, depth, pace, floor)) {
    floor == generate_or_usual(seed, depth, pace) and floor.is_sound(depth)
  }

pub fn Memo.new() -> Memo { Memo {} }

pub fn Memo.generate_or_usual(edit self, seed: u64, depth: Depth, pace: ChosenPace?) -> Floor {
  claim result == generate_or_usual(seed, depth, pace) and result.is_sound(depth)

  if @latest is some((known_seed, known_depth, known_pace, floor))
      and (known_seed, known_depth, known_pace) == (seed, depth, pace) {
    return floor
  }

  floor = generate_or_usual(seed, depth, pace)
  @latest = (seed, depth, pace, Frozen.of(floor))
  floor
}

// Returns the first turn of the seed's floor at that pace, whether or not it can be won.
pub fn Memo.start_at(edit self, seed: u64, depth: Depth, pace: ChosenPace?) -> Game {
  // Asking for the floor at this pace would give the usual one wherever no win is found.
  @generate_or_usual(seed, depth, none).start_at(pace)
}

// The planner sees the whole map, and the player doesn't. So the marker, if it's left alone, has to
// take at least twice as long to find the treasure as the planner takes to touch a door.
fn leaves_time_to_explore(start: Game, solution: [Move]) -> Bool {
  approach = solution.find_where(move => move is not (:go(_) | :home)) else solution.size
  is_enough_time(start.after_waiting().turn, approach)
}

pub fn is_enough_time(idle_turns: Int, approach: Int) -> Bool { idle_turns >= 2 * approach + 6 }

// A swap needs the marker to pause inside the room, which it's sure to do in a hall.
pub fn antechamber_kind(depth: Depth) -> Kind {
  if depth == barrier.last_floor { :hall } else { :plain }
}

// Returns a maze and its treasure room, or none if the rock has cut off too much of it.
fn draw_layout(edit rng: Rng, design: Design, depth: Depth) -> (Heap, RoomId)? {
  proved require design.width * design.height <= RoomId.max_value()
  claim if result is some((layout, treasure)) { layout.is_intact() and layout.has(treasure) }

  (width, height) = (design.width, design.height)
  var layout = Heap {
    width,
    rooms: List.filled(width * height, Room { kind: :rock }),
    entrance: RoomId(rng.below(height) * width),
  }

  treasure = RoomId(rng.between(1, height - 2) * width + rng.between(width * 3 / 4, width - 2))
  var is_open = List.filled_by(layout.rooms.size, _ => not roll(edit rng, rock_percent))
  is_open[treasure] = false
  rooms = grow_maze(edit rng, edit layout, is_open)
  if rooms.size * 4 < layout.rooms.size * 3 { return none }

  for room in rooms { add_shortcuts(edit rng, edit layout, room) }
  for room in rooms[1..] { layout.rooms[room].kind = draw_kind(edit rng, design) }

  // Once there are sealed rooms, the player has to find a black room other than the entrance.
  if design.hazards.any(((kind, _)) => kind is :sealed) {
    layout.rooms[layout.entrance].kind = :sealed
  }

  if not add_vault(
    edit rng,
    edit layout,
    treasure,
    design.treasure_doors,
    antechamber_kind(depth),
  ) {
    return none
  }

  (layout, treasure)
}

fn roll(edit rng: Rng, percent: Int) -> Bool { rng.below(100) < percent }

fn link(edit layout: Heap, from: RoomId, side: Side, to: RoomId) {
  layout.rooms[from].doors[Int(side)] = to
}

// Grows a tree of doors from the entrance through the open cells, and returns its rooms. It mostly
// extends the newest room, which makes winding passages. A dead end always has a way back.
fn grow_maze(edit rng: Rng, edit layout: Heap, is_open: [Bool]) -> List<RoomId> {
  claim if (old layout).is_intact() { layout.is_intact() }

  var rooms: List<RoomId> = [layout.entrance], growing: List<RoomId> = [layout.entrance]
  var ways_back = List<(RoomId, Side, RoomId)>()
  layout.rooms[layout.entrance].kind = :plain
  while not growing.is_empty() {
    invariant every way in ways_back { layout.has(way.2) }

    at = if roll(edit rng, newest_percent) { growing.size - 1 } else { rng.below(growing.size) }
    from = growing[at]
    (side, to) = free_neighbour(edit rng, layout, is_open, from) else {
      _ = growing.swap_remove(at)
      continue
    }

    layout.rooms[to].kind = :plain
    link(edit layout, from, side, to)
    ways_back.push((to, side.opposite(), from))
    rooms.push(to)
    growing.push(to)
  }

  for (from, side, to) in ways_back {
    is_dead_end = layout.rooms[from].doors.all(door => door is none)
    if is_dead_end or roll(edit rng, way_back_percent) { link(edit layout, from, side, to) }
  }

  rooms
}

fn free_neighbour(edit rng: Rng, layout: Heap, is_open: [Bool], room: RoomId) -> (Side, RoomId)? {
  first = rng.below(4)
  for offset in 0..4 {
    side = Side.all[(first + offset) % 4]
    cell = layout.beside(room, side) else continue
    if is_open[cell] and layout.rooms[cell].kind is :rock { return (side, cell) }
  }

  none
}

// These turn the tree into a graph, so that cutting one passage seldom hides everything beyond it.
fn add_shortcuts(edit rng: Rng, edit layout: Heap, room: RoomId) {
  claim if (old layout).is_intact() { layout.is_intact() }

  for side in Side.all {
    cell = layout.beside(room, side) else continue
    if layout.rooms[cell].kind is not :rock and roll(edit rng, shortcut_percent) {
      link(edit layout, room, side, cell)
    }
  }
}

fn draw_kind(edit rng: Rng, design: Design) -> Kind {
  var share = rng.below(100)
  for (kind, percent) in design.hazards {
    if share < percent { return kind }
    share -= percent
  }

  :plain
}

// Makes the treasure room, with two-way doors to `door_count` of its neighbours. Returns false if
// it has too few.
fn add_vault(
  edit rng: Rng,
  edit layout: Heap,
  treasure: RoomId,
  door_count: Int,
  antechamber: Kind,
) -> Bool {
  claim if (old layout).is_intact() { layout.is_intact() }

  var sides = Side.all, added = 0
  rng.shuffle(edit sides)
  for side in sides {
    cell = layout.beside(treasure, side) else continue
    if added == door_count or layout.rooms[cell].kind is :rock { continue }
    layout.rooms[cell].kind = antechamber
    link(edit layout, cell, side.opposite(), treasure)
    link(edit layout, treasure, side, cell)
    added += 1
  }

  layout.rooms[treasure].kind = :plain
  added == door_count
}
