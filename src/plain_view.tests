// The plain version of view.stet, which has extra/term_ui lay out the screen.
import extra/term_ui as ui
import extra/tui { Style }
import ./app { App }
import ./barrier { Change }
import ./frames { frame_of }
import ./game { Game }
import ./heap { Door, Side }
import ./lessons
import ./map
import ./run { Run }
import ./screen { Screen }
import ./view { help, key_lines_of }

const dim = Style { dim: true }
const bold = Style { bold: true }

pub fn show(state: App, columns: Int) {
  if state.shows_help { return help_page() }

  title(state.run, columns)
  ui.row(height: :fill, gap: 1, () => {
    ui.canvas((edit frame) => draw_map(edit frame, state))
    ui.column(width: :fixed(30), () => sidebar(state))
  })

  ui.column(height: :fixed(5), () => {
    if state.save_problem is some(problem) {
      ui.label(problem, style: Style { color: :red, reverse: true })
    } else {
      ui.separator()
    }

    ui.text(state.shown_message(), style: message_style(state.shown_run().game))
  })

  for line in key_lines_of(state) { ui.label(line, style: dim) }
}

fn draw_map(edit frame: tui.Frame, state: App) {
  var out = Screen.new((frame.columns, frame.rows))
  area = out.area(0, 0, frame.columns, frame.rows)
  if state.shows_whole_map {
    map.draw_whole(edit out, area, state.shown_run())
  } else {
    map.draw_close(edit out, area, state.shown_run())
  }

  frame.put_frame(0, 0, frame_of(out))
}

fn help_page() {
  ui.column(gap: 1, padding: (2, 0), () => {
    ui.label("Hide From the Collector", style: bold)
    ui.text(help)
    ui.label("Press any key to play. ? shows this again.", style: dim)
  })
}

fn title(current: Run, columns: Int) {
  name = "Floor {current.depth}/{barrier.last_floor}: {lessons.lesson(current.depth).title}"
  counts = "seed {current.seed}  retries {current.retries}  hints {current.hints}"
  ui.row(gap: 2, padding: (1, 0), style: Style { reverse: true }, () => {
    ui.label(tui.truncate(name, max(columns - 6 - counts.size, "Floor 1/7…".char_count())))
    ui.spacer()
    ui.label(counts)
  })
}

fn message_style(state: Game) -> Style {
  outcome = state.outcome() else return Style {}
  Style { color: if outcome is :hidden { :green } else { :red }, bold: true }
}

fn sidebar(state: App) {
  now = state.shown_run().game
  kind = now.heap.rooms[now.player].kind
  ui.label(
    "In {room_text(now, now.player)}{if kind is :plain { "" } else { ", {kind.name}" }}",
    style: bold,
  )
  for side in Side.all { doorway(now, side) }

  for key, door in now.keys {
    hand = if key == state.key { ">" } else { " " }
    ui.label("{hand}key {key + 1}: {door_text(now, door, "blank")}", style: door_style(now, door))
  }

  ui.label(" stencil: {stencil_text(now)}")
  ui.label("Treasure {now.heap.name(now.treasure)}: {bearing(now)}", style: Style {
    color: :yellow,
  })

  marker_status(now)
  watched =
    Change.all.filter(change => barrier.watches(now.level, change)).map(change => change.title)
  ui.text("Barrier: {if watched.is_empty() { "none" } else { watched.join(" ") }}", style: Style {
    color: :cyan,
  })
}

fn doorway(state: Game, side: Side) {
  door = state.door(side)
  empty = if state.digging_site(state.player, side) is none { "wall" } else { "rock" }
  progress = if state.marker.next_door() == (state.player, side) {
    "read next"
  } else if state.marker.has_passed(state.player, side) {
    "passed"
  } else {
    ""
  }

  ui.label(
    " {side.arrow} {door_text(state, door, empty).pad_end(13)} {progress}",
    style: door_style(state, door),
  )
}

// The treasure is often off the edge of the close map.
fn bearing(state: Game) -> Text {
  (x, y) = state.heap.position(state.player)
  (to_x, to_y) = state.heap.position(state.treasure)
  parts = Side.all.filter_map(side => {
    steps = (to_x - x) * side.dx + (to_y - y) * side.dy
    if steps > 0 { "{steps} {side.name}" } else { none }
  })

  if parts.is_empty() { "here" } else { parts.join(" ") }
}

fn marker_status(state: Game) {
  place = if state.marker.next_door() is some((room, _)) {
    "in {state.heap.name(room)}"
  } else {
    "done"
  }

  ui.label("Turn {state.turn}: marker {place}", style: bold)
  doorways = if state.pace == 1 { "doorway" } else { "doorways" }
  ui.label(" {state.marker.grey_count()} grey, {state.pace} {doorways} a turn")
  if state.is_over() { return ui.label("") }

  idle = state.after_waiting()
  outcome = idle.outcome() else panic("waiting ends the floor")
  style = Style { color: if outcome is :hidden { :green } else { :yellow } }
  ui.label(" {outcome.name} in {idle.turn - state.turn} if you wait", style: style)
}

fn room_text(state: Game, room: heap.RoomId) -> Text {
  "{state.heap.name(room)} {state.marker.colour(room).name}{if room == state.treasure { " $" } else { "" }}"
}

fn door_text(state: Game, door: Door, otherwise: Str) -> Text {
  if door is some(room) { room_text(state, room) } else { otherwise }
}

fn door_style(state: Game, door: Door) -> Style {
  if door == state.treasure {
    Style { color: :yellow, bold: true }
  } else {
    Style { dim: door is none }
  }
}

fn stencil_text(state: Game) -> Text {
  doors = state.stencil else return "blank"
  Side.all
    .map(side => {
      room = doors[Int(side)] else return "{side.arrow}-"
      "{side.arrow}{if room == state.treasure { "$" } else { state.heap.name(room) }}"
    })
    .join(" ")
}
