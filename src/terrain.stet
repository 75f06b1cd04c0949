// The shape of the cave. A Terrain in which some open cell is cut off can't be made.
import ./grid { Cell, Direction, cell_count, entrance }

// Rock and floor never change. A shift turns rubble into a passage, or a passage into rubble.
pub table Ground | symbol: u8 | is_open: Bool {
  rock           | '#'        | false
  floor          | '.'        | true
  passage        | ','        | true
  rubble         | '%'        | false
}

pub type Cells = [Ground; cell_count]

pub type Terrain { pub readonly cells: Cells }
  claim is_all_connected(@cells)

// The entrance is open, and one can walk to it from every open cell.
pub spec fn is_all_connected(cells: Cells) -> Bool {
  cells[entrance].is_open and every cell: Cell {
    if cells[cell].is_open { is_connected(cells, cell) }
  }
}

pub spec fn is_connected(cells: Cells, cell: Cell) -> Bool {
  any steps: Size { has_walk(cells, cell, entrance, steps) }
}

// Whether a walk of that many steps, all on open ground, leads from the cell to the goal.
pub spec fn has_walk(cells: Cells, cell: Cell, goal: Cell, steps: Int) -> Bool {
  if not cells[cell].is_open { return false }
  if steps <= 0 { return cell == goal }
  any next: Cell {
    grid.distance(next, cell) == 1 and has_walk(cells, next, goal, steps - 1)
  }
}

// Returns none if an open cell is cut off from the entrance.
pub fn Terrain.of(cells: Cells) -> Terrain? {
  claim if result is some(terrain) { terrain.cells == cells }
  claim (result is not none) == is_all_connected(cells)

  if not cells[entrance].is_open { return none }
  steps = steps_from(cells, entrance)
  for cell in 0..cell_count {
    if cells[cell].is_open and steps[cell] is none { return none }
  }

  Terrain { cells }
}

pub fn Terrain.is_open(self, cell: Cell) -> Bool { @cells[cell].is_open }

pub type Steps = [Size?; cell_count]

// The length of the shortest walk from `start` to each cell, or none where there's no walk.
pub fn steps_from(cells: Cells, start: Cell) -> Steps {
  require cells[start].is_open
  claim every cell: Cell {
    if result[cell] is some(count) { has_walk(cells, cell, start, count) }
  }

  claim every cell: Cell {
    every length: Size {
      if has_walk(cells, cell, start, length) { is_within(result, cell, length) }
    }
  }

  var steps: Steps = [none; cell_count], queue = Deque<Cell>()
  steps[start] = 0
  queue.push_back(start)
  while queue.pop_front() is some(cell) {
    invariant steps[start] == 0 and is_frontier(steps, queue.items())
    invariant every done: Cell { queue.items().has(done) or is_explored(cells, steps, done) }
    invariant every seen: Cell {
      if steps[seen] is some(length) { has_walk(cells, seen, start, length) }
    }

    count = steps[cell] else panic("a cell is counted before it's queued")
    for turn, direction in Direction.all {
      invariant steps[start] == 0 and steps[cell] == count
      invariant is_frontier(steps, queue.items())
      invariant every waiting in queue.items() { (steps[waiting] else 0) >= count }
      invariant every seen: Cell { (steps[seen] else 0) <= count + 1 }
      invariant every done: Cell {
        done == cell or queue.items().has(done) or is_explored(cells, steps, done)
      }

      invariant every seen: Cell {
        if steps[seen] is some(length) { has_walk(cells, seen, start, length) }
      }

      invariant every tried in Direction.all[..turn] {
        if grid.neighbor(cell, tried) is some(near) and cells[near].is_open {
          steps[near] is not none
        }
      }

      if grid.neighbor(cell, direction) is some(next)
          and cells[next].is_open
          and steps[next] is none {
        steps[next] = count + 1
        queue.push_back(next)
      }
    }

    prove every near: Cell {
      if grid.distance(cell, near) == 1 and cells[near].is_open { steps[near] is not none }
    } by {
      grid.is_a_neighbor(cell, near)
    }
  }

  prove every cell: Cell {
    every length: Size {
      if has_walk(cells, cell, start, length) { is_within(steps, cell, length) }
    }
  } by {
    no_walk_is_missed(cells, steps, start, cell, length)
  }

  steps
}

pub spec fn is_within(steps: Steps, cell: Cell, limit: Int) -> Bool {
  steps[cell] is some(count) and count <= limit
}

// The queue is in order of distance, and nothing that's been counted is more than a step past it.
spec fn is_frontier(steps: Steps, queue: [Cell]) -> Bool {
  (every waiting in queue { steps[waiting] is not none })
    and (every later in 0..queue.size {
      every earlier in 0..later {
        (steps[queue[earlier]] else 0) <= (steps[queue[later]] else 0)
      }
    })
    and every waiting in queue {
      every seen: Cell { (steps[seen] else 0) <= (steps[waiting] else 0) + 1 }
    }
}

// If the cell has been counted, so has each open one beside it, as at most a step further.
spec fn is_explored(cells: Cells, steps: Steps, cell: Cell) -> Bool {
  every near: Cell {
    if steps[cell] is some(count) and grid.distance(cell, near) == 1 and cells[near].is_open {
      is_within(steps, near, count + 1)
    }
  }
}

proof fn no_walk_is_missed(cells: Cells, steps: Steps, start: Cell, cell: Cell, length: Size) {
  require steps[start] == 0, every done: Cell { is_explored(cells, steps, done) }
  claim if has_walk(cells, cell, start, length) { is_within(steps, cell, length) }
  decreases length

  if length > 0 {
    prove every next: Cell {
      if has_walk(cells, next, start, length - 1) { is_within(steps, next, length - 1) }
    } by {
      no_walk_is_missed(cells, steps, start, next, length - 1)
    }
  }
}

// One line for each row, and one byte for each cell.
pub fn Terrain.drawing(self) -> List<u8> {
  claim is_drawing_of(result, @cells)

  var drawing = List<u8>()
  for cell in 0..cell_count {
    invariant drawing.size == cell + cell / grid.width

    drawing.push(@cells[cell].symbol)
    if grid.column(cell) == grid.width - 1 { drawing.push('\n') }
  }

  drawing
}

pub const drawing_size = (grid.width + 1) * grid.height

// Where a cell's byte is in a drawing.
pub fn drawn_at(cell: Cell) -> Size { cell + grid.row(cell) }

pub spec fn is_drawing_of(drawing: [u8], cells: Cells) -> Bool {
  drawing.size == drawing_size
    and every cell: Cell { drawing[drawn_at(cell)] == cells[cell].symbol }
}

pub fn Terrain.from_drawing(drawing: [u8]) -> Terrain? {
  claim if result is some(terrain) { is_drawing_of(drawing, terrain.cells) }
  claim every drawn: Cells {
    if is_drawing_of(drawing, drawn) and is_all_connected(drawn) {
      result is some(terrain) and terrain.cells == drawn
    }
  }

  if drawing.size != drawing_size { return none }
  var cells: Cells = [:rock; cell_count]
  for cell in 0..cell_count {
    cells[cell] = try Ground.all.first_where(ground => ground.symbol == drawing[drawn_at(cell)])
  }

  Terrain.of(cells)
}

// One way opens as another closes, so the cave neither wears away nor fills up.
pub data Shift { opens: Cell, closes: Cell }

// Whether the shift has cleared rubble and blocked a passage, and nothing else has changed.
pub spec fn is_shifted(was: Cells, now: Cells, shift: Shift?) -> Bool {
  made = shift else return now == was
  was[made.opens] is :rubble and was[made.closes] is :passage and every cell: Cell {
    now[cell]
      == if cell == made.opens {
        :passage
      } else if cell == made.closes {
        :rubble
      } else {
        was[cell]
      }
  }
}

// Returns none if the shift would cut something off.
pub fn Terrain.after(self, shift: Shift) -> Terrain? {
  require @cells[shift.opens] is :rubble, @cells[shift.closes] is :passage
  claim if result is some(shifted) { is_shifted(@cells, shifted.cells, shift) }

  var cells = @cells
  cells[shift.opens] = :passage
  cells[shift.closes] = :rubble
  Terrain.of(cells)
}

pub spec fn with_passage(cells: Cells, cell: Cell) -> Cells {
  var opened = cells
  opened[cell] = :passage
  opened
}

// Nothing is cut off while the new way is open and the old one hasn't closed yet.
pub proof fn is_connected_halfway(before: Terrain, shift: Shift, after: Terrain) {
  require is_shifted(before.cells, after.cells, shift)

  spec halfway = with_passage(before.cells, shift.opens)
  claim is_all_connected(halfway)

  prove every cell: Cell {
    every steps: Size {
      if has_walk(before.cells, cell, entrance, steps)
          or has_walk(after.cells, cell, entrance, steps) {
        has_walk(halfway, cell, entrance, steps)
      }
    }
  } by {
    // The cell that opened has a walk in the new cave, and every other has one in the old.
    opening_keeps_walks(after.cells, halfway, cell, steps)
    opening_keeps_walks(before.cells, halfway, cell, steps)
  }
}

proof fn opening_keeps_walks(cells: Cells, wider: Cells, cell: Cell, steps: Size) {
  require every each: Cell { wider[each].is_open or not cells[each].is_open }
  claim if has_walk(cells, cell, entrance, steps) { has_walk(wider, cell, entrance, steps) }
  decreases steps

  if steps > 0 {
    prove every next: Cell {
      if has_walk(cells, next, entrance, steps - 1) { has_walk(wider, next, entrance, steps - 1) }
    } by {
      opening_keeps_walks(cells, wider, next, steps - 1)
    }
  }
}
