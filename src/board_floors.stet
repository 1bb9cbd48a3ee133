// The floor generator, for many seeds at once. It gives just the floors that floors.stet does.
import random { Rng }
import ./barrier { Depth }
import ./board { Board, Layout }
import ./board_planner { Draft }
import ./dice { Lane, lanes }
import ./floors { Design }
import ./game { Move }
import ./grid { Cell }
import ./heap { Kind, Side }
import ./mazes { Mazes }

// A lane's search for the floor of the seed at `index`.
type Search { index: Size, rng: Rng }

// This is all scratch space, so one generator can be used for any seeds and depths.
pub type Generator {
  mazes: Mazes = Mazes.new(),
  start: Board = Board.new(),
  approach: List<Move> = [],
  draft: Draft = Draft.new(),
}

pub fn Generator.new() -> Generator { Generator {} }

// Passes `visit` each seed's index, floor and solution, in no particular order.
pub fn Generator.generate(edit self, seeds: [u64], depth: Depth, visit: fn(Size, Board, [Move])) {
  if seeds.is_empty() { return }
  design = floors.design_of(depth)
  kinds = kinds_by_draw(design)
  var searches: [Search?; lanes] = [none; lanes], next = 0
  loop {
    var ends: [(Cell, Cell)?; lanes] = [none; lanes]
    for lane, edit slot in searches {
      if slot is none and next < seeds.size {
        slot = Search { index: next, rng: random.stream(seeds[next], depth) }
        next += 1
      }

      if edit slot is some(search) {
        ends[lane] = draw_ends(edit search.rng, design)
        @mazes.dice.load(lane, search.rng)
      }
    }

    if ends.all(found => found is none) { return }
    @mazes.draw(design, ends)
    for lane in 0..lanes {
      (some(search), some((entrance, treasure))) = (searches[lane], ends[lane]) else continue
      searches[lane] = none
      var rng = @mazes.dice.unload(lane) else {
        floor = floors.generate(seeds[search.index], depth)
        visit(search.index, Board.of(floor.start) else panic("every floor fits"), floor.solution)
        continue
      }

      var layout = Layout { width: design.width, height: design.height, entrance, treasure }
      if @read_maze(edit layout, lane, kinds)
          and add_vault(
            edit rng,
            edit layout,
            design.treasure_doors,
            floors.antechamber_kind(depth),
          )
          and @solve(layout, depth, design) {
        visit(search.index, @start, @draft.moves)
      } else {
        searches[lane] = Search { index: search.index, rng }
      }
    }
  }
}

// Returns the entrance and the treasure's cell.
fn draw_ends(edit rng: Rng, design: Design) -> (Cell, Cell) {
  entrance = grid.cell_at(0, rng.below(design.height))
  y = rng.between(1, design.height - 2)
  (entrance, grid.cell_at(rng.between(design.width * 3 / 4, design.width - 2), y))
}

fn kinds_by_draw(design: Design) -> [Kind; 100] {
  var kinds = [Kind.plain; 100], first = 0
  for (kind, percent) in design.hazards {
    kinds[first..first + percent].fill(kind)
    first += percent
  }

  kinds
}

// Returns false if the lane has no maze.
fn Generator.read_maze(self, edit layout: Layout, lane: Lane, kinds: [Kind; 100]) -> Bool {
  count = @mazes.room_counts[lane]
  if count == 0 { return false }
  for rank in 1..count {
    (cell, contents) = (@mazes.rooms[rank][lane], @mazes.contents[rank][lane])
    layout.exits[cell] = u8(contents & 15)
    layout.kinds[cell] = kinds[contents >> 4]
  }

  layout.exits[layout.entrance] = u8(@mazes.contents[0][lane] & 15)
  layout.kinds[layout.entrance] = if kinds.has(:sealed) { :sealed } else { :plain }
  true
}

// Returns false if the treasure's cell has too few neighbours.
fn add_vault(edit rng: Rng, edit layout: Layout, door_count: Int, antechamber: Kind) -> Bool {
  var sides = Side.all, added = 0
  rng.shuffle(edit sides)
  for side in sides {
    cell = grid.beside(layout.treasure, side)
    if added == door_count or layout.kinds[cell] is :rock { continue }
    layout.kinds[cell] = antechamber
    layout.exits[cell] |= u8(1) << Int(side.opposite())
    layout.exits[layout.treasure] |= u8(1) << Int(side)
    added += 1
  }

  layout.kinds[layout.treasure] = :plain
  added == door_count
}

// Returns whether the floor leaves time to explore, and the planner has beaten it.
fn Generator.solve(edit self, layout: Layout, depth: Depth, design: Design) -> Bool {
  @start.set_up(layout, depth, design.pace)
  idle_turns = @start.turns_left()

  // Every trick begins with the shortest walk to the treasure's door. The planner searches in the
  // same order as the marker does, so that's the way that the marker has just been forecast to go.
  @start.trace_approach(edit @approach)
  floors.is_enough_time(idle_turns, @approach.size) and @draft.find_trick(@start, depth, @approach)
}
