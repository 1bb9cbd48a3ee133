// A run through all the floors: the game in play, the moves that led to it, what the player has
// seen, and the hints.
import bytes { Bytes }
import ./barrier { Depth }
import ./board_planner
import ./floors { ChosenPace, Floor }
import ./game { Game, Move }
import ./planner
import ./rules

// How many cells away the player can make out doors and hazards.
const lantern_range = 2

pub type Run {
  pub readonly seed: u64,
  pub readonly depth: Depth,
  pub readonly game: Game,
  pub readonly is_seen: List<Bool>,
  // Moves that win from here, until the player strays from them. Following one plan to its end
  // keeps the hints from dithering between two.
  plan: List<Move>?,
  pub readonly retries: u64 = 0,
  pub readonly hints: u64 = 0,
  // This attempt's moves, one for each turn. It's none if a save didn't say what they were.
  pub readonly record: List<Move>? = List<Move>(),
  // What the player chose for this floor. Each attempt starts with it, unless no win is found there
  // any more, and then `game.pace` is the usual one.
  pub readonly pace: ChosenPace? = none,
}
  claim every pub method {
    if (old self).has_true_plan() { @has_true_plan() }
  }
  claim every pub method {
    if (old self).is_intact() { @is_intact() }
  }
  claim every pub method {
    if (old self).has_true_record() { @has_true_record() }
  }

// The record, if there is one, leads from the seed's floor to this position.
pub spec fn Run.has_true_record(self) -> Bool {
  moves = @record else return true
  moves.size == @game.turn
    and if floors.generate_or_usual(@seed, @depth, @pace) returns floor {
      floor.start.position().after_all(moves) == @game.position()
    }
}

// Whether this is an earlier turn of that attempt.
spec fn Run.led_to(self, later: Run) -> Bool {
  (@seed, @depth, @pace) == (later.seed, later.depth, later.pace)
    and @has_true_record()
    and later.has_true_record()
    and @record is some(first)
    and later.record is some(all)
    and first.is_prefix_of(all)
}

// The plan, if there is one, wins from here.
pub spec fn Run.has_true_plan(self) -> Bool {
  if @plan is some(moves) { @game.position().is_won_by(moves) } else { true }
}

pub spec fn Run.is_same_but_for_hints(self, other: Run) -> Bool {
  identical(self, Run { ..other, hints: @hints })
}

// Whether the move begins a plan that wins, or passes the turn when the plan does. A plan ends with
// waiting.
pub spec fn Run.is_advised(self, move: Move) -> Bool {
  moves = @plan else return false
  (now, next) = (@game.position(), moves.first() else :wait)
  now.is_won_by(moves) and (move == next or (now.is_pass(move) and now.is_pass(next)))
}

pub Run is Bytes { is_saved = true }

pub fn Run.new(seed: u64, depth: Depth) -> Run {
  claim result.game == floors.generate(seed, depth).start
    and result.seed == seed
    and result.depth == depth
  claim result.plan is not none and result.has_true_plan() and result.is_intact()
  claim result.record is some([]) and result.has_true_record()

  Run.start(seed, depth, none, floors.generate(seed, depth))
}

pub data NoWin { seed: u64, depth: Depth, pace: ChosenPace }

pub NoWin is Shown {
  fn text(self) -> LogLine {
    "found no way to win floor {@depth} of seed {@seed} at pace {@pace}, so try another pace or seed"
  }
}

// A player is never given a floor that can't be won, so this fails unless it finds a win.
pub fn Run.at_pace(seed: u64, depth: Depth, pace: ChosenPace?) -> Run {
  claim if succeeds {
    result.plan is not none and result.has_true_plan() and result.is_intact()
  }

  claim if succeeds { result.record is some([]) and result.has_true_record() }
  claim if pace is none { succeeds and result == Run.new(seed, depth) }
  claim if succeeds and pace is some(chosen) {
    result.game == floors.generate(seed, depth).start.with_pace(chosen)
  }

  other = floors.unless_usual(pace, depth) else return Run.new(seed, depth)
  floor = floors.generate(seed, depth).at_pace(other) else fail NoWin { seed, depth, pace: other }
  Run.start(seed, depth, other, floor)
}

fn Run.start(seed: u64, depth: Depth, pace: ChosenPace?, take floor: Floor) -> Run {
  is_seen = List.filled(floor.start.heap.rooms.size, false)
  var run = Run { seed, depth, game: floor.start, is_seen, plan: floor.solution, pace }
  run.look_around()
  run
}

pub fn Run.is_intact(self) -> Bool {
  @game.is_intact() and @game.level == @depth and @is_seen.size == @game.heap.rooms.size
}

// Forgets a plan that doesn't win. Only an edited save has one, or one that was made under other
// rules.
pub fn Run.check_plan(edit self) {
  claim @has_true_plan()
  claim if (old self).has_true_plan() { identical(self, old self) }

  if @plan is some(moves) and not planner.wins(@game, moves) { @plan = none }
}

// Forgets moves that don't lead to this game. A save from before there were records has no moves,
// so it only keeps its record on turn 0.
pub fn Run.check_record(edit self) {
  claim @has_true_record()

  moves = @record else return
  if floors.generate_or_usual(@seed, @depth, @pace).start.after_all(moves) != @game {
    @record = none
  }
}

pub fn Run.is_won(self) -> Bool { @depth == barrier.last_floor and @game.outcome() == :hidden }

pub fn Run.play(edit self, move: Move) {
  // A move that's refused leaves the floor, the plan, the map and the counts as they were.
  claim fails == ((old @game).refusal(move) is not none)
  claim if fails { identical(self, old self) }
  claim if succeeds { @game.position() == (old @game).position().after(move) }
  claim if succeeds and old @record is some(moves) {
    @record is some(now) and now == moves + [move]
  }

  // A hint is never refused and never loses, and there's still a winning plan after it.
  claim if (old self).is_advised(move) and not (old @game).position().is_over() {
    succeeds
      and @plan is not none
      and @has_true_plan()
      and (not @game.position().is_over() or @game.position().outcome() is :hidden)
  }

  proof rules.waiting_is_a_move(@game.position())
  @take_turn(move)
  @look_around()
}

fn Run.take_turn(edit self, move: Move) {
  is_planned = @next_move() == @game.simplified(move)
  proof rules.passing_is_waiting(@game.position(), move)
  proof if @plan is some([next, ..]) { rules.passing_is_waiting(@game.position(), next) }
  @game.play(move)
  @follow_plan(is_planned)
  if edit @record is some(moves) { moves.push(move) }
}

// Returns what the plan says to do now. A plan ends with waiting.
fn Run.next_move(self) -> Move? {
  moves = try @plan
  @game.simplified(moves.first() else :wait)
}

// Keeps what's left of the plan if the player has made its next move.
fn Run.follow_plan(edit self, is_planned: Bool) {
  edit moves = @plan else return
  if not is_planned { @plan = none } else if not moves.is_empty() { _ = moves.remove(0) }
}

// Waits until the marker starts on the player's room, or else until the floor ends.
pub fn Run.rest(edit self) {
  claim @game.position().after_waiting() == (old @game).position().after_waiting()

  was_started = @game.marker.has_passed(@game.player, :north)
  loop {
    invariant @game.position().after_waiting() == (old @game).position().after_waiting()

    proof rules.waiting_is_a_move(@game.position())
    @play(:wait)
    if @game.is_over() or @game.marker.has_passed(@game.player, :north) != was_started { return }
  }
}

// Whether there's still a plan after a rest, which may wait for longer than the plan does.
pub fn Run.can_rest(self) -> Bool {
  var rested = copy self
  rested.rest() catch _ { return false }
  rested.plan is not none
}

// Returns the next move of a plan that wins, or none if the planner can't find one.
pub fn Run.hint(edit self) -> Move? {
  claim @game == old @game
  claim if (old self).has_true_plan() and result is some(move) { @is_advised(move) }
  claim (result is not none) == (@plan is not none and not @game.position().is_over())
  claim if old @plan is not none { @plan == old @plan }
  claim if result is some(move) and @game.position().is_pass(move) { move is :wait }

  if @game.is_over() { return none }
  if @plan is none { @plan = board_planner.plan(@game) }
  move = try @next_move()
  @hints += 1
  move
}

// Starts this floor again. The player remembers the map.
pub fn Run.retry(edit self, edit memo: floors.Memo) {
  claim @game == floors.generate_or_usual(@seed, @depth, @pace).start
    and @plan is not none
    and @has_true_plan()
  claim @pace == old @pace

  Floor { start, solution } = memo.generate_or_usual(@seed, @depth, @pace)
  (@game, @plan, @record) = (start, solution, List<Move>())
  @retries += 1

  // The map is of another floor if the save was edited, or made by another version.
  if @is_seen.size != @game.heap.rooms.size {
    @is_seen = List.filled(@game.heap.rooms.size, false)
    @look_around()
  }
}

// Returns the run as it was on that turn of this attempt, but with the present map and counts.
pub fn Run.at_turn(self, turn: Size, edit memo: floors.Memo) -> Run {
  require turn <= @game.turn
  claim identical(result, Run {
    ..self,
    game: result.game,
    plan: result.plan,
    record: result.record,
  })

  claim if @has_true_record() and @record is some(moves) { result.record == moves[..turn] }
  claim if @has_true_record() { result.has_true_record() }
  claim if @has_true_plan() { result.has_true_plan() }
  claim if @is_intact() { result.is_intact() }

  if turn == @game.turn { return self }
  moves = (@record else panic("only a run with a record looks back"))[..turn]
  Floor { start, solution } = memo.generate_or_usual(@seed, @depth, @pace)
  if start.heap.rooms.size != @is_seen.size { panic("a run with a record is on its seed's floor") }

  var past = Run { ..copy self, game: start, plan: solution, record: List<Move>() }
  for move in moves {
    invariant if @is_intact() { past.is_intact() }

    proof rules.waiting_is_a_move(past.game.position())
    past.take_turn(move) catch _ { panic("these moves have been played before") }
  }

  past
}

// Drops the moves after that turn, which counts as a retry.
pub fn Run.play_on_from(edit self, turn: Size, edit memo: floors.Memo) {
  require turn < @game.turn
  claim @retries == old @retries + 1 and @hints == old @hints and @is_seen == old @is_seen

  // The position is the one that the player had on that turn, whatever they did after it.
  claim every earlier: Run {
    if earlier.led_to(old self)
        and earlier.game.turn == turn
        and floors.generate_or_usual(@seed, @depth, @pace) returns _ {
      @game.position() == earlier.game.position() and @record == earlier.record
    }
  }

  self = @at_turn(turn, edit memo)
  @retries += 1
}

// Returns the latest turn on which there's a hint, which counts as one.
pub fn Run.last_chance(edit self, edit memo: floors.Memo) -> Size {
  claim @hints == old @hints + 1 and @is_same_but_for_hints(old self)

  @hints += 1
  for turn in reverse 0..@game.turn + 1 {
    var past = @at_turn(turn, edit memo)
    if past.hint() is not none { return turn }
  }

  panic("every floor can be won from its start")
}

// Goes down to the next floor, if this one is won and isn't the last.
pub fn Run.descend(edit self) {
  if @game.outcome() != :hidden or @depth == barrier.last_floor { return }
  self = Run { ..Run.new(@seed, @depth + 1), retries: @retries, hints: @hints }
}

fn Run.look_around(edit self) {
  (x, y) = @game.heap.position(@game.player)
  for dy in -lantern_range..=lantern_range {
    reach = lantern_range - dy.abs()
    for dx in -reach..=reach {
      if @game.heap.cell_at(x + dx, y + dy) is some(cell) { @is_seen[cell] = true }
    }
  }
}
