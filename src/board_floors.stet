// The floor generator, for many seeds at once. It gives just the floors that floors.stet does.
import random { Rng }
import ./barrier { Depth }
import ./board { Board, Layout }
import ./board_planner { Draft }
import ./dice { Lane, lanes }
import ./floors { Design }
import ./game { Move }
import ./grid
import ./heap { Kind, Side }
import ./mazes { Mazes, Site }

pub data Wanted { seed: u64, depth: Depth }

pub type Solved {
  pub readonly depth: Depth,
  pub readonly start: read Board,
  pub readonly solution: [Move],
}
  // The floor has its own depth's barrier, and the solution wins it.
  claim @start.is_faithful() and @start.position().is_start(@depth)
  claim @start.position().is_won_by(@solution)

// The wanted floor at `index`, for which a lane draws mazes until one is kept.
type Job { index: Size, depth: Depth, rng: Rng }

// This is all scratch space.
type Generator {
  mazes: Mazes = Mazes.new(),
  start: Board = Board.new(),
  approach: List<Move> = [],
  draft: Draft = Draft.new(),
}

// Passes `visit` each floor and its index, in no particular order. All the lanes take as long
// as the largest maze, so it's fastest if the deepest floors come first.
pub fn generate(wanted: [Wanted], visit: fn(Size, Solved)) {
  var generator = Generator {}, jobs: [Job?; lanes] = [none; lanes], next = 0
  loop {
    var sites: [Site?; lanes] = [none; lanes]
    for lane, edit slot in jobs {
      if slot is none and wanted.get(next) is some(floor) {
        slot = Job { index: next, depth: floor.depth, rng: random.stream(floor.seed, floor.depth) }
        next += 1
      }

      if edit slot is some(job) {
        sites[lane] = draw_site(edit job.rng, designs[job.depth - 1])
        generator.mazes.dice.load(lane, job.rng)
      }
    }

    if sites.all(site => site is none) { return }
    generator.mazes.draw(sites)
    for lane in 0..lanes {
      (some(job), some(site)) = (jobs[lane], sites[lane]) else continue
      jobs[lane] = none
      var rng = generator.mazes.dice.unload(lane) else {
        floor = floors.generate(wanted[job.index].seed, job.depth)
        start = Board.of(floor.start) else panic("every floor fits")
        visit(job.index, Solved { depth: job.depth, start, solution: floor.solution })
        continue
      }

      if generator.finish(edit rng, lane, site, job.depth) {
        visit(job.index, Solved {
          depth: job.depth,
          start: generator.start,
          solution: generator.draft.moves,
        })
      } else {
        jobs[lane] = Job { ..job, rng }
      }
    }
  }
}

const designs = List.filled_by(barrier.last_floor, above => floors.design_of(above + 1))
const kind_tables = designs.map(design => kinds_by_draw(design))

fn draw_site(edit rng: Rng, design: Design) -> Site {
  entrance = grid.cell_at(0, rng.below(design.height))
  y = rng.between(1, design.height - 2)
  treasure = grid.cell_at(rng.between(design.width * 3 / 4, design.width - 2), y)
  Site { width: u32(design.width), height: u32(design.height), entrance, treasure }
}

fn kinds_by_draw(design: Design) -> [Kind; 100] {
  var kinds = [Kind.plain; 100], first = 0
  for (kind, percent) in design.hazards {
    kinds[first..first + percent].fill(kind)
    first += percent
  }

  kinds
}

spec fn Generator.is_solved(self, depth: Depth) -> Bool {
  @start.is_faithful()
    and @start.position().is_start(depth)
    and @start.position().is_won_by(@draft.moves)
}

// Makes the lane's maze into a floor, and returns whether it's one to keep.
fn Generator.finish(edit self, edit rng: Rng, lane: Lane, site: Site, depth: Depth) -> Bool {
  claim if result { @is_solved(depth) }

  count = @mazes.room_counts[lane]
  if count == 0 { return false }

  (design, kinds) = (designs[depth - 1], kind_tables[depth - 1])
  var layout = Layout {
    width: design.width,
    height: design.height,
    entrance: site.entrance,
    treasure: site.treasure,
  }

  for rank in 0..Int(count) {
    room = @mazes.room(lane, rank)
    layout.exits[mazes.cell_of(room)] = mazes.doors_of(room)
    layout.kinds[mazes.cell_of(room)] = kinds[mazes.kind_draw_of(room)]
  }

  has_sealed_rooms = design.hazards.any(((kind, _)) => kind is :sealed)
  layout.kinds[site.entrance] = if has_sealed_rooms { :sealed } else { :plain }
  add_vault(edit rng, edit layout, design.treasure_doors, floors.antechamber_kind(depth))
    and @solve(layout, depth, design)
}

// Returns false if the treasure's cell has too few neighbours.
fn add_vault(edit rng: Rng, edit layout: Layout, door_count: Int, antechamber: Kind) -> Bool {
  var sides = Side.all, added = 0
  rng.shuffle(edit sides)
  for side in sides {
    cell = grid.beside(layout.treasure, side)
    if added == door_count or layout.kinds[cell] is :rock { continue }
    layout.kinds[cell] = antechamber
    layout.exits[cell] |= u8(1) << Int(side.opposite())
    layout.exits[layout.treasure] |= u8(1) << Int(side)
    added += 1
  }

  layout.kinds[layout.treasure] = :plain
  added == door_count
}

// Returns whether the floor leaves time to explore, and the planner has beaten it.
fn Generator.solve(edit self, layout: Layout, depth: Depth, design: Design) -> Bool {
  claim if result { @is_solved(depth) }

  @start.set_up(layout, depth, design.pace)
  idle_turns = @start.turns_left()

  // Every trick begins with the shortest walk to the treasure's door. The planner searches in the
  // same order as the marker does, so that's the way that the marker's scan has just gone.
  @start.trace_approach(edit @approach)
  floors.is_enough_time(idle_turns, @approach.size) and @draft.find_trick(@start, depth, @approach)
}
