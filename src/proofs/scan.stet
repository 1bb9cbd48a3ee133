// A model of a `Search`, without its packing, and what makes one stand for a marker.
import ../grid { cell_count, nowhere }
import ../search { Doors }

// A room in the queue, and how many doorways had been read when it got there.
pub spec data Find { cell: Int, time: Int }

pub spec data Scan { queue: List<Find>, is_new: List<Bool> }

pub spec fn Scan.is_found(self, cell: Int) -> Bool {
  0 <= cell < @is_new.size and not @is_new[cell]
}

// Whether the room had been found once this many doorways had been read.
pub spec fn Scan.is_marked(self, cell: Int, time: Int) -> Bool {
  @is_found(cell) and every find in @queue {
    if find.cell == cell { find.time <= time }
  }
}

// The room that has this doorway.
pub spec fn Scan.holder(self, doorway: Int) -> Int {
  if 0 <= doorway < 4 * @queue.size { @queue[doorway / 4].cell } else { nowhere }
}

pub spec fn Scan.target(self, doors: Doors, doorway: Int) -> Int {
  room = @holder(doorway)
  if 0 <= doorway and 0 <= room < cell_count { doors[doorway % 4][room] } else { nowhere }
}

// The room joins the queue, if it's new.
pub spec fn Scan.offered(self, cell: Int, time: Int) -> Scan {
  if not (0 <= cell < @is_new.size and @is_new[cell]) { return self }
  Scan { queue: @queue + [Find { cell, time }], is_new: @is_new.with_item_at(cell, false) }
}

pub spec fn Scan.after_doorway(self, doors: Doors, doorway: Int) -> Scan {
  @offered(@target(doors, doorway), doorway + 1)
}

pub spec fn Scan.after_room(self, doors: Doors, place: Int) -> Scan {
  first = 4 * place
  @after_doorway(doors, first)
    .after_doorway(doors, first + 1)
    .after_doorway(doors, first + 2)
    .after_doorway(doors, first + 3)
}

// No room is queued twice, and each was found before its own doorways were read.
pub spec fn Scan.is_tidy(self) -> Bool {
  @is_new.size == cell_count
    and @queue.size <= cell_count
    and @is_found(nowhere)
    and (every place, find in @queue {
      find.cell != nowhere and @is_found(find.cell) and 0 <= find.time <= 4 * place
    })
    and every later in 0..@queue.size {
      every place in 0..later {
        @queue[place].cell != @queue[later].cell and @queue[place].time <= @queue[later].time
      }
    }
}

// This is `later`, without the rooms that it found after that time.
pub spec fn Scan.is_rewound(self, later: Scan, time: Int) -> Bool {
  @queue.size <= later.queue.size
    and @is_new.size == later.is_new.size
    and (every place, find in later.queue {
      if find.time <= time {
        place < @queue.size and @queue[place] == find
      } else {
        place >= @queue.size
      }
    })
    and every cell in 0..cell_count { @is_found(cell) == later.is_marked(cell, time) }
}
