// The screen: a title, the map beside what the player knows, a message, and the keys.
import extra/tui { Constraint }
import ./app { App }
import ./barrier { Change }
import ./game { Game }
import ./heap { Door, Side }
import ./lessons
import ./map
import ./run { Run }
import ./screen { Area, Ink, Paragraph, Screen }

const keys_in_play = [
  "arrows go  < home  . wait  z rest  1-3 key  c cut  f fit  x brick  d dig  s swap",
  "t trace  p stamp  m map  i idea  g guide  b look back  R restart  ? help  q quit",
]

const keys_in_past = [
  "← → or h l: one turn back, forward    ↑ ↓ or k j: ten turns back, forward",
  "g last winnable turn  Enter play on  Esc or b return  m map  ? help  q quit",
]

pub fn key_lines_of(state: App) -> [Str; 2] {
  if state.past is none { keys_in_play } else { keys_in_past }
}

pub const help = """
  Rooms are objects, and one-way doors are references. After each of your
  moves, the marker reads a few more doorways, in the order ↑ → ↓ ←.
    ( ) █ white: not found    \{ } ▒ grey: queued    [ ] ░ black: finished
  You win if, when no grey rooms are left, the treasure is still white and
  doors lead to it from the entrance. The marker is in the red room.

    @ you   $ treasure   < entrance   * door to a distant room   ::: rock
    % assist: the marker takes 3 more turns   # sealed: can't be changed
    ! safepoint: shades what you carry        H hall: one doorway a turn

  arrows or hjkl  go through a door     <  return to the entrance
  1 2 3   choose a key                  .  wait a turn
  c dir   cut the key from a door       z  rest until the marker comes here
  f dir   fit the key as a door         t  trace all four doorways
  x dir   brick up a door               p  stamp them on another room
  d dir   dig a room to the key's door  s dir dir  swap two doorways
  m whole map    i this floor's idea    g the next winning move
  R restart      q save and quit        Esc the briefing
  b look back over this attempt, and play on from any turn
  """

const sidebar_columns = 30
const message_rows = 4

// What's kept from one frame to the next.
pub type View { message: Paragraph = Paragraph.new(), watched: Paragraph = Paragraph.new() }

pub fn View.new() -> View { View {} }

// The screen has to be blank.
pub fn View.draw(edit self, edit out: Screen, state: App) {
  if state.shows_help { return help_page(edit out) }

  (columns, rows) = (out.columns, out.rows)
  key_lines = key_lines_of(state)
  title(edit out, state.run)

  // The title, the rule, the message and the keys have their rows first, but the map keeps one.
  map_rows = max(rows - 2 - message_rows - key_lines.size, 1)
  map_area = out.area(0, 1, columns - sidebar_columns - 1, map_rows)
  if state.shows_whole_map {
    map.draw_whole(edit out, map_area, state.shown_run())
  } else {
    map.draw_close(edit out, map_area, state.shown_run())
  }

  out.gutter = min(map_area.columns + 1, columns)
  @sidebar(edit out, out.area(out.gutter, 1, sidebar_columns, map_rows), state)
  if out.gutter == columns {
    out.put_ellipsis(out.area(0, 1, columns, map_rows), map_rows - 1, :plain)
  }

  lower = out.area(0, 1 + map_rows, columns, rows)
  if state.save_problem is some(problem) {
    out.label(lower, 0, tui.truncate(problem, columns), :problem)
  } else {
    out.fill(lower, 0, 0, '─', :dim)
  }

  @message.wrap(state.shown_message(), columns)
  message_area = out.area(0, lower.top + 1, columns, message_rows)
  ink = message_ink(state.shown_run().game)
  out.paragraph(message_area, 0, @message, ink)
  for at, line in key_lines { out.label(lower, 1 + message_rows + at, line, :dim) }
  if lower.rows < 1 + message_rows + key_lines.size {
    ends_in_message = 0 < lower.rows - 1 <= message_rows and message_area.rows < @message.rows.size
    out.put_ellipsis(
      out.area(0, 0, columns, rows),
      rows - 1,
      if ends_in_message { ink } else { :plain },
    )
  }
}

fn help_page(edit out: Screen) {
  page = out.area(2, 0, out.columns - 4, out.rows)
  if page.columns == 0 { return }
  var wrapped = Paragraph.new()
  wrapped.wrap(help, page.columns)
  text_rows = max(min(wrapped.rows.size, page.rows - 4), 1)
  out.label(page, 0, "Hide From the Collector", :bold)
  out.paragraph(out.area(page.left, 2, page.columns, text_rows), 0, wrapped)
  out.label(page, 3 + text_rows, "Press any key to play. ? shows this again.", :dim)
  if page.rows < 4 + text_rows { out.put_ellipsis(page, page.rows - 1, :plain) }
}

fn title(edit out: Screen, current: Run) {
  name = "Floor {current.depth}/{barrier.last_floor}: {lessons.lesson(current.depth).title}"
  counts = "seed {current.seed}  retries {current.retries}  hints {current.hints}"
  out.label(out.area(0, 0, out.columns, 1), 0, "", :title)
  if out.columns < 3 { return }

  // There's a column free at each end, and at least four between the two.
  // The name is shortened first, as far as the floor's number. After that they both give way.
  room = max(out.columns - 6, 0)
  name_size = min(name.size, max(room - counts.size, name.find_or_end(':') + 1))
  parts = tui.split([Constraint { basis: name_size }, Constraint { basis: counts.size }], room)
  (name_columns, count_columns) = (max(parts[0].size, 1), max(parts[1].size, 1))
  out.label(out.area(1, 0, name_columns, 1), 0, name, :title)
  out.label(out.area(out.columns - 1 - count_columns, 0, count_columns, 1), 0, counts, :title)
}

fn message_ink(state: Game) -> Ink {
  outcome = state.outcome() else return :plain
  if outcome is :hidden { :bold_green } else { :bold_red }
}

// Fills an area from the top, a row at a time.
type Rows { area: Area, next: Int = 0, text: Text = "" }

// Shows what's been added to `text`, and begins the next row.
fn Rows.finish(edit self, edit out: Screen, ink: Ink = :plain) {
  out.label(@area, @next, @text, ink)
  @text.clear()
  @next += 1
}

fn View.sidebar(edit self, edit out: Screen, area: Area, state: App) {
  now = state.shown_run().game
  var rows = Rows { area }
  rows.text.add("In ")
  add_room(edit rows.text, now, now.player)
  kind = now.heap.rooms[now.player].kind
  if kind is not :plain { rows.text.add(", {kind.name}") }
  rows.finish(edit out, :bold)

  for side in Side.all {
    add_doorway(edit rows.text, now, side)
    rows.finish(edit out, door_ink(now, now.door(side)))
  }

  for key, door in now.keys {
    rows.text.add("{if key == state.key { ">" } else { " " }}key {key + 1}: ")
    if door is some(room) { add_room(edit rows.text, now, room) } else { rows.text.add("blank") }
    rows.finish(edit out, door_ink(now, door))
  }

  add_stencil(edit rows.text, now)
  rows.finish(edit out)
  add_bearing(edit rows.text, now)
  rows.finish(edit out, :yellow)
  marker_status(edit out, edit rows, state)
  @watched.wrap(barrier_texts[now.level - 1], area.columns)
  if rows.next < area.rows {
    out.paragraph(area, rows.next, @watched, :cyan)
  } else {
    out.put_ellipsis(area, area.rows - 1, :plain)
  }
}

const barrier_texts = List.filled_by(barrier.complete, below => {
  watched =
    Change.all.filter(change => barrier.watches(below + 1, change)).map(change => change.title)
  "Barrier: {if watched.is_empty() { "none" } else { watched.join(" ") }}"
})

fn add_doorway(edit text: Text, state: Game, side: Side) {
  text.add(" {side.arrow} ")
  start = text.size
  if state.door(side) is some(room) {
    add_room(edit text, state, room)
  } else {
    text.add(if state.digging_site(state.player, side) is none { "wall" } else { "rock" })
  }

  while text.size < start + 13 { text.push(' ') }
  text.push(' ')
  if state.marker.next_door() == (state.player, side) {
    text.add("read next")
  } else if state.marker.has_passed(state.player, side) {
    text.add("passed")
  }
}

// The treasure is often off the edge of the close map.
fn add_bearing(edit text: Text, state: Game) {
  text.add("Treasure ")
  heap.add_name(edit text, state.heap.width, state.treasure)
  text.add(if state.player == state.treasure { ": here" } else { ":" })
  (x, y) = state.heap.position(state.player)
  (to_x, to_y) = state.heap.position(state.treasure)
  for side in Side.all {
    steps = (to_x - x) * side.dx + (to_y - y) * side.dy
    if steps > 0 { text.add(" {steps} {side.name}") }
  }
}

fn marker_status(edit out: Screen, edit rows: Rows, shown: App) {
  state = shown.shown_run().game
  rows.text.add("Turn {state.turn}: marker ")
  if state.marker.next_door() is some((room, _)) {
    rows.text.add("in ")
    heap.add_name(edit rows.text, state.heap.width, room)
  } else {
    rows.text.add("done")
  }

  rows.finish(edit out, :bold)
  rows.text.add(" {state.marker.grey_count()} grey, {Int(state.pace).with_noun("doorway")} a turn")
  rows.finish(edit out)
  if state.is_over() { return rows.finish(edit out) }

  (outcome, turns) = shown.shown_forecast()
  rows.text.add(" {outcome.name} in {turns} if you wait")
  rows.finish(edit out, if outcome is :hidden { :green } else { :yellow })
}

fn add_room(edit text: Text, state: Game, room: heap.RoomId) {
  heap.add_name(edit text, state.heap.width, room)
  text.add(" {state.marker.colour(room).name}")
  if room == state.treasure { text.add(" $") }
}

fn door_ink(state: Game, door: Door) -> Ink {
  if door == state.treasure { :bold_yellow } else if door is none { :dim } else { :plain }
}

fn add_stencil(edit text: Text, state: Game) {
  text.add(" stencil:")
  doors = state.stencil else return text.add(" blank")
  for side in Side.all {
    text.add(" {side.arrow}")
    match doors[Int(side)] {
      none => text.push('-')
      some(room) if room == state.treasure => text.push('$')
      some(room) => heap.add_name(edit text, state.heap.width, room)
    }
  }
}
