// Compares the built program, $PROGRAM, with the plain generator and rules. The other tests aren't
// optimized, so this is the one that runs the vector code as it's shipped, on every core.
import error
import exec
import io
import random { Rng }
import ../src/barrier
import ../src/floors
import ../src/game { Game, Move }
import ../src/heap { Side }
import ../src/script
import ../src/story

const seed_count: u64 = 200

// The output that's expected, and the input for it.
type Games { solutions: Text = "", attempts: Text = "", endings: Text = "" }

fn Games.add(edit self, seed: u64, depth: barrier.Depth) {
  floor = floors.generate(seed, depth)
  script.add_line(edit @solutions, seed, depth, floor.solution)
  @solutions.push('\n')

  var rng = random.stream(seed, 100 + depth)
  for round in 0..8 {
    pace = if round % 3 == 1 { u16(rng.between(1, floors.max_pace)) } else { floor.start.pace }
    var state = Game.new(floor.start.heap, floor.start.treasure, depth, pace)
    script.add_line(edit @attempts, seed, depth, stray(edit rng, edit state, floor.solution), pace)
    @attempts.push('\n')

    last = state.after_waiting()
    facts = story.facts(last) else panic("waiting ends the floor")
    suffix = if pace == floor.start.pace { "" } else { "@{pace}" }
    @endings.add("{seed} {depth}{suffix} {facts.outcome.name} on turn {facts.turn}: ")
    facts.explain(edit @endings)
    @endings.push('\n')
  }
}

// Plays the solution with some other moves among its own, and returns those that weren't refused.
fn stray(edit rng: Rng, edit state: Game, solution: [Move]) -> List<Move> {
  var moves = copy solution, played = List<Move>()
  for _ in 0..rng.below(8) {
    (side, other) = (Side.all[rng.below(4)], Side.all[rng.below(4)])
    slips: List<Move> = [:go(side), :wait, :trace, :stamp, :brick(side), :swap(side, other)]
      + [:cut_key(2, side), :fit(0, side), :fit(2, side), :dig(0, side)]
    moves.insert(moves.size - rng.below(min(moves.size, 20)), slips[rng.below(slips.size)])
  }

  for move in moves {
    state.play(move) catch _ { continue }
    played.push(move)
  }

  played
}

fn compare(printed: Str, expected: Str) {
  lines = printed.lines()
  for at, line in expected.lines() {
    if lines.get(at) != line { fail error.other("line {at + 1} should be: {line}") }
  }

  if printed != expected { fail error.other("there's more output than there should be") }
}

fn main() {
  var games = Games {}
  for seed in 0..seed_count {
    for depth in 1..=barrier.last_floor { games.add(seed, depth) }
  }

  io.save("attempts", games.attempts)
  program = Env.get("PROGRAM") else fail error.other("PROGRAM isn't set")
  compare(exec.output("{program} solve 0 --count {seed_count}", timeout: 60s), games.solutions)
  compare(exec.output("{program} replay attempts --explain", timeout: 60s), games.endings)
}
