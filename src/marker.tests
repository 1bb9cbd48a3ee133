import ./fixtures { Cell, Link, heap_of, model_reaches }

type Pace = Int where 1 <= it <= 9

const fork: List<Link> = [(0, :east, 1), (0, :south, 3), (1, :east, 2)]

fn colours(state: Marker) -> List<Colour> { [u16(0), 1, 2, 3].map(room => state.colour(room)) }

test "a room is grey until its last doorway has been read" {
  floor = heap_of(fork)
  var state = Marker.new(floor)
  expect colours(state) == [:grey, :white, :white, :white]

  state.advance(floor, 2, 1)
  expect colours(state) == [:grey, :grey, :white, :white]
  expect state.next_door() == (0, :south)
  expect state.has_passed(0, :east) and not state.has_passed(0, :south)

  state.advance(floor, 4, 2)
  expect colours(state) == [:black, :grey, :grey, :grey] and state.grey_count() == 3
  expect state.queue[3] == Shading { room: 2, turn: 2, cause: :door(1, :east, false) }
}

test "a hall takes a turn for each doorway" {
  var floor = heap_of(fork)
  floor.rooms[1].kind = :hall
  var state = Marker.new(floor), progress = List<Int>()
  for turn in 1..=5 {
    state.advance(floor, 100, turn)
    progress.push(state.doors_read)
  }

  expect progress == [5, 6, 7, 8, 16] and state.is_done()
}

test "left alone, it marks just the reachable rooms" (links: List<Link>, room: Cell, pace: Pace) {
  floor = heap_of(links)
  var state = Marker.new(floor)
  while not state.is_done() { state.advance(floor, pace, 0) }

  expect state.colour(room) == if model_reaches(floor, room) { Colour.black } else { :white }
}
