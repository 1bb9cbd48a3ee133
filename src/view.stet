// The screen: a title, the map beside what the player knows, a message, and the keys.
import extra/term_ui as ui
import extra/tui { Style }
import ./app { App }
import ./barrier { Change }
import ./game { Game }
import ./heap { Door, Side }
import ./lessons
import ./map
import ./run { Run }

const dim = Style { dim: true }
const bold = Style { bold: true }

const key_lines = [
  "arrows go  < home  . wait  z rest  1-3 key  c cut  f fit  x brick  d dig",
  "t trace  p stamp  s swap  m map  i idea  g guide  R restart  ? help  q quit",
]

const help = """
  Rooms are objects, and one-way doors are references. After each of your
  moves, the marker reads a few more doorways, in the order ↑ → ↓ ←.
    ( ) █ white: not found    \{ } ▒ grey: queued    [ ] ░ black: finished
  You win if, when no grey rooms are left, the treasure is still white and
  doors lead to it from the entrance. The marker is in the red room.

    @ you   $ treasure   < entrance   * door to a distant room   ::: rock
    % assist: the marker takes 3 more turns   # sealed: can't be changed
    ! safepoint: shades what you carry        H hall: one doorway a turn

  arrows or hjkl  go through a door     <  return to the entrance
  1 2 3   choose a key                  .  wait a turn
  c dir   cut the key from a door       z  rest until the marker comes here
  f dir   fit the key as a door         t  trace all four doorways
  x dir   brick up a door               p  stamp them on another room
  d dir   dig a room to the key's door  s dir dir  swap two doorways
  m whole map    i this floor's idea    g the next winning move
  R restart      q save and quit        Esc the briefing
  """

pub fn show(edit state: App) {
  ui.intercept_keys(event => handle(edit state, event))
  if state.shows_help { return help_page() }

  title(state.run)
  ui.row(height: :fill, gap: 1, () => {
    ui.canvas((edit frame) => if state.shows_whole_map {
      map.draw_whole(edit frame, state.run)
    } else {
      map.draw_close(edit frame, state.run)
    })

    ui.column(width: :fixed(30), () => sidebar(state))
  })

  ui.column(height: :fixed(5), () => {
    if state.save_problem is some(problem) {
      ui.label(problem, style: Style { color: :red, reverse: true })
    } else {
      ui.separator()
    }

    ui.text(state.message, style: message_style(state.run.game))
  })

  for line in key_lines { ui.label(line, style: dim) }
}

// Keys with Ctrl are left to the library, which quits, suspends and redraws.
fn handle(edit state: App, event: tui.Event) -> Bool {
  :key(key, :plain | :shift) = event else return false
  if key is :char('q') {
    ui.quit()
  } else if state.shows_help {
    state.shows_help = false
  } else {
    state.press(key)
  }

  true
}

fn help_page() {
  ui.column(gap: 1, padding: (2, 0), () => {
    ui.label("Hide From the Collector", style: bold)
    ui.text(help)
    ui.label("Press any key to play. ? shows this again.", style: dim)
  })
}

fn title(current: Run) {
  ui.row(gap: 2, padding: (1, 0), style: Style { reverse: true }, () => {
    ui.label("Floor {current.depth}/{barrier.last_floor}: {lessons.lesson(current.depth).title}")
    ui.spacer()
    ui.label("seed {current.seed}  retries {current.retries}  hints {current.hints}")
  })
}

fn message_style(state: Game) -> Style {
  outcome = state.outcome() else return Style {}
  Style { color: if outcome is :hidden { :green } else { :red }, bold: true }
}

fn sidebar(state: App) {
  now = state.run.game
  kind = now.heap.rooms[now.player].kind
  ui.label(
    "In {room_text(now, now.player)}{if kind is :plain { "" } else { ", {kind.name}" }}",
    style: bold,
  )
  for side in Side.all { doorway(now, side) }

  for key, door in now.keys {
    hand = if key == state.key { ">" } else { " " }
    ui.label("{hand}key {key + 1}: {door_text(now, door, "blank")}", style: door_style(now, door))
  }

  ui.label(" stencil: {stencil_text(now)}")
  ui.label("Treasure {now.heap.name(now.treasure)}: {bearing(now)}", style: Style {
    color: :yellow,
  })

  marker_status(now)
  watched =
    Change.all.filter(change => barrier.watches(now.level, change)).map(change => change.title)
  ui.text("Barrier: {if watched.is_empty() { "none" } else { watched.join(" ") }}", style: Style {
    color: :cyan,
  })
}

fn doorway(state: Game, side: Side) {
  door = state.door(side)
  empty = if state.digging_site(state.player, side) is none { "wall" } else { "rock" }
  progress = if state.marker.next_door() == (state.player, side) {
    "read next"
  } else if state.marker.has_passed(state.player, side) {
    "passed"
  } else {
    ""
  }

  ui.label(
    " {side.arrow} {door_text(state, door, empty).pad_end(13)} {progress}",
    style: door_style(state, door),
  )
}

// The treasure is often off the edge of the close map.
fn bearing(state: Game) -> Text {
  (x, y) = state.heap.position(state.player)
  (to_x, to_y) = state.heap.position(state.treasure)
  parts = Side.all.filter_map(side => {
    steps = (to_x - x) * side.dx + (to_y - y) * side.dy
    if steps > 0 { "{steps} {side.name}" } else { none }
  })

  if parts.is_empty() { "here" } else { parts.join(" ") }
}

fn marker_status(state: Game) {
  place = if state.marker.next_door() is some((room, _)) {
    "in {state.heap.name(room)}"
  } else {
    "done"
  }

  ui.label("Turn {state.turn}: marker {place}", style: bold)
  ui.label(" {state.marker.grey_count()} grey, {state.pace} doorways a turn")
  if state.is_over() { return ui.label("") }

  idle = state.after_waiting()
  outcome = idle.outcome() else panic("waiting ends the floor")
  style = Style { color: if outcome is :hidden { :green } else { :yellow } }
  ui.label(" {outcome.name} in {idle.turn - state.turn} if you wait", style: style)
}

fn room_text(state: Game, room: heap.RoomId) -> Text {
  "{state.heap.name(room)} {state.marker.colour(room).name}{if room == state.treasure { " $" } else { "" }}"
}

fn door_text(state: Game, door: Door, otherwise: Str) -> Text {
  if door is some(room) { room_text(state, room) } else { otherwise }
}

fn door_style(state: Game, door: Door) -> Style {
  if door == state.treasure {
    Style { color: :yellow, bold: true }
  } else {
    Style { dim: door is none }
  }
}

fn stencil_text(state: Game) -> Text {
  doors = state.stencil else return "blank"
  Side.all
    .map(side => {
      room = doors[Int(side)] else return "{side.arrow}-"
      "{side.arrow}{if room == state.treasure { "$" } else { state.heap.name(room) }}"
    })
    .join(" ")
}
