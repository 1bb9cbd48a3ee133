// The state of the interface, and what each key does to it.
import extra/tui
import ./board
import ./floors
import ./game { Game, Key, Move, Outcome }
import ./heap { Side }
import ./lessons
import ./rules
import ./run { Run }
import ./story

// A command that's waiting for a direction.
pub type Pending = cut_key | fit | brick | dig | swap | swap_with(Side)

// The turn that the player is looking back at, and what's said of it.
pub data Past { run: Run, message: Text }

pub data App {
  run: Run,  // always the present
  message: Text,
  key: Key = 0,  // the key in the player's hand
  pending: Pending? = none,
  past: Past? = none,
  shows_whole_map: Bool = false,
  shows_help: Bool = false,
  save_problem: Text? = none,
  memo: floors.Memo = floors.Memo.new(),  // saves generating a floor for each retry
  // how and on what turn waiting ends the floor, if that's known
  kept_forecast: (Outcome, Size)? = none,
}

// The forecast that's kept, if there is one, is what waiting would do.
pub spec fn App.has_true_forecast(self) -> Bool {
  last = @run.game.position().after_waiting()
  if @kept_forecast is some((outcome, turn)) {
    outcome == last.outcome() and turn == last.turn
  } else {
    true
  }
}

pub fn App.new(take current: Run) -> App {
  claim result.has_true_forecast() and result.run == current

  App { message: situation(current), run: current }
}

// Returns how the floor ended, or else its briefing.
fn situation(current: Run) -> Text {
  ending = story.ending(current.game) else return lessons.lesson(current.depth).briefing
  if current.is_won() { return "{ending} {lessons.epilogue}" }
  next = if current.game.outcome() == :hidden { lessons.after_win } else { lessons.after_loss }
  "{ending} {next}"
}

// Returns how the floor would end if the player did nothing more, and how many turns that takes.
pub fn App.forecast(self) -> (Outcome, Int) {
  spec last = @run.game.position().after_waiting()
  claim if @has_true_forecast() {
    result.0 == last.outcome() and result.1 == last.turn - @run.game.turn
  }

  (outcome, last_turn) = @kept_forecast else return board.forecast(@run.game)
  (outcome, last_turn - @run.game.turn)
}

// These three are for the turn that's on the screen.
pub fn App.shown_run(self) -> read Run {
  if @past is some(past) { past.run } else { @run }
}

pub fn App.shown_message(self) -> Str {
  if @past is some(past) { past.message } else { @message }
}

pub fn App.shown_forecast(self) -> (Outcome, Int) {
  if @past is some(past) { board.forecast(past.run.game) } else { @forecast() }
}

// Works out the forecast, so that it can be kept for as long as it's true.
pub fn App.keep_forecast(edit self) {
  claim if (old self).has_true_forecast() { @has_true_forecast() }

  if @run.game.is_over() { return }
  (outcome, turns) = @forecast()
  @kept_forecast = (outcome, @run.game.turn + turns)
}

// Whether this move, which led to that game, was no more to the marker than a wait.
fn is_like_waiting(move: Move, after: Game) -> Bool {
  match move {
    :wait | :cut_key(_, _) | :trace => true
    :go(_) | :home => after.heap.rooms[after.player].kind is not (:assist | :safepoint)
    :fit(_, _) | :brick(_) | :dig(_, _) | :stamp | :swap(_, _) => false
  }
}

table direction(key: tui.Key) -> Side? {
  :up or :char('k')    => :north
  :right or :char('l') => :east
  :down or :char('j')  => :south
  :left or :char('h')  => :west
  else                 => none
}

pub fn App.press(edit self, key: tui.Key) {
  claim if (old self).has_true_forecast() { @has_true_forecast() }
  claim if (old @run).has_true_plan() { @run.has_true_plan() }
  claim if (old @run).is_intact() { @run.is_intact() }
  claim if (old @run).has_true_record() { @run.has_true_record() }

  // Looking back changes nothing in the run, apart from g's count, until the player plays on.
  spec plays_on =
    key is :enter and old @past is some(past) and past.run.game.turn < old @run.game.turn
  claim if (key == :char('b') or old @past is not none) and not plays_on {
    @run.is_same_but_for_hints(old @run) and (key == :char('g') or @run.hints == old @run.hints)
  }

  if replace(edit @shows_help, false) { return }
  if @past is none and @pending.take() is some(pending) {
    side = direction(key) else return @say("Never mind.")
    return @complete(pending, side)
  }

  match key {
    :char('?') => @shows_help = true
    :char('m') => @shows_whole_map = not @shows_whole_map
    _ if @past is not none => @press_in_past(key)
    :char('b') => @look_back()
    :char('i') => @say(lessons.lesson(@run.depth).idea)
    :escape => @say(situation(@run))
    else => if @run.game.is_over() { @press_after_end(key) } else { @press_in_play(key) }
  }
}

fn App.look_back(edit self) {
  if @run.record is none {
    return @say("This attempt has no record of its moves to look back over. The next one will.")
  }

  @show_turn(@run.game.turn)
}

table turns_stepped(side: Side) -> Int {
  :west  => -1
  :east  => 1
  :north => -10
  :south => 10
}

fn App.press_in_past(edit self, key: tui.Key) {
  turn = @shown_run().game.turn
  if direction(key) is some(side) {
    return @show_turn((turn + turns_stepped(side)).clamp(0, @run.game.turn))
  }

  match key {
    :enter if turn < @run.game.turn => @play_on_from(turn)
    :enter | :escape | :char('b') => @past = none
    :char('g') => {
      latest = @run.last_chance(edit @memo)
      @show_turn(latest, ", the latest from which the guide can win.")
    }
    else => {}
  }
}

fn App.show_turn(edit self, turn: Size, remark: Str = "") {
  then = @run.at_turn(turn, edit @memo)
  var message = "Looking back: turn {turn} of {@run.game.turn}{remark}"
  if then.record is some([.., move]) {
    message.push('\n')
    story.add_turn(edit message, move, then.game)
  }

  @past = Past { run: then, message }
}

fn App.play_on_from(edit self, turn: Size) {
  @run.play_on_from(turn, edit @memo)
  (@past, @kept_forecast) = (none, none)
  @say("You play on from turn {turn}.")
}

fn App.press_after_end(edit self, key: tui.Key) {
  if key is not (:enter | :char('R')) { return @say(situation(@run)) }
  if key is :enter and @run.game.outcome() == :hidden {
    @run.descend()
  } else {
    @run.retry(edit @memo)
  }

  @begin_floor()
}

fn App.press_in_play(edit self, key: tui.Key) {
  if direction(key) is some(side) { return @play(:go(side)) }
  match key {
    :char('1') => @key = 0
    :char('2') => @key = 1
    :char('3') => @key = 2
    :char('c') => @ask(:cut_key, "Cut key {@key + 1} from which door?")
    :char('f') => @ask(:fit, "Fit key {@key + 1} on which side?")
    :char('x') => @ask(:brick, "Brick up which door?")
    :char('d') => @ask(:dig, "Dig which way, with key {@key + 1}?")
    :char('s') => @ask(:swap, "Swap which side?")
    :char('t') => @play(:trace)
    :char('p') => @play(:stamp)
    :char('<') => @play(:home)
    :char('.') => @play(:wait)
    :char('z') => @rest()
    :char('g') => @guide()
    :char('R') => {
      @run.retry(edit @memo)
      @begin_floor()
    }
    else => {}
  }
}

fn App.say(edit self, take message: Text) { @message = message }

fn App.begin_floor(edit self) {
  (@key, @kept_forecast) = (0, none)
  @say(situation(@run))
}

fn App.ask(edit self, pending: Pending, question: Str) {
  @pending = pending
  @say("{question} Press a direction, or Esc.")
}

fn App.complete(edit self, pending: Pending, side: Side) {
  match pending {
    :cut_key => @play(:cut_key(@key, side))
    :fit => @play(:fit(@key, side))
    :brick => @play(:brick(side))
    :dig => @play(:dig(@key, side))
    :swap => @ask(:swap_with(side), "Swap {side.name} with which side?")
    :swap_with(first) => @play(:swap(first, side))
  }
}

fn App.play(edit self, move: Move) {
  // A move that's refused only changes the message.
  claim if (old @run).game.refusal(move) is not none {
    identical(self, App { ..old self, message: @message })
  }

  claim if (old self).has_true_forecast() { @has_true_forecast() }

  proof rules.idle_move_waits(@run.game.position(), move)
  before = lessons.Before.of(@run.game)
  @run.play(move) catch refusal { return @say("You can't: {refusal.message}.") }
  if not is_like_waiting(move, @run.game) { @kept_forecast = none }
  if @run.game.is_over() { return @say(situation(@run)) }
  @message.clear()
  lessons.narrate(edit @message, before, move, @run.game)
}

fn App.rest(edit self) {
  @run.rest() catch refusal { return @say("You can't: {refusal.message}.") }
  @say(if @run.game.is_over() { situation(@run) } else { "The marker has started on this room." })
}

fn App.guide(edit self) {
  move = @run.hint() else return @say("I can't find a way to win from here. R restarts the floor.")
  @say("Hint: {lessons.advise(move, move is :wait and @run.can_rest())}")
}
