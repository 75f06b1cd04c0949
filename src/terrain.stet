// The shape of the cave. A Terrain in which some open cell is cut off can't be made.
import ./grid { Cell, Direction, cell_count, entrance }

// Rock and floor never change. A shift turns rubble into a passage, or a passage into rubble.
pub table Ground | symbol: u8 | is_open: Bool {
  rock           | '#'        | false
  floor          | '.'        | true
  passage        | ','        | true
  rubble         | '%'        | false
}

pub type Cells = [Ground; cell_count]

pub type Terrain { pub readonly cells: Cells }
  // The entrance is open, and one can walk to it from every open cell.
  claim @cells[entrance].is_open
  claim every cell: Cell {
    if @cells[cell].is_open { is_connected(@cells, cell) }
  }

pub spec fn is_connected(cells: Cells, cell: Cell) -> Bool {
  any steps: Size { walks_out(cells, cell, steps) }
}

// Whether a walk of that many steps, all on open ground, leads from the cell to the entrance.
pub spec fn walks_out(cells: Cells, cell: Cell, steps: Int) -> Bool {
  if not cells[cell].is_open { return false }
  if steps <= 0 { return cell == entrance }
  any next: Cell {
    grid.distance(next, cell) == 1 and walks_out(cells, next, steps - 1)
  }
}

// Returns none if an open cell is cut off from the entrance.
pub fn Terrain.of(cells: Cells) -> Terrain? {
  claim if result is some(terrain) { terrain.cells == cells }

  if not cells[entrance].is_open { return none }
  steps = steps_from(cells, entrance)
  for cell in 0..cell_count {
    if cells[cell].is_open and steps[cell] is none { return none }
  }

  Terrain { cells }
}

pub fn Terrain.is_open(self, cell: Cell) -> Bool { @cells[cell].is_open }

// The length of the shortest walk from `start` to each cell, or none where there's no walk.
pub fn steps_from(cells: Cells, start: Cell) -> [Size?; cell_count] {
  claim if start == entrance and cells[entrance].is_open {
    every cell: Cell {
      if result[cell] is some(count) { walks_out(cells, cell, count) }
    }
  }

  var steps: [Size?; cell_count] = [none; cell_count], queue = Deque<Cell>()
  steps[start] = 0
  queue.push_back(start)
  while queue.pop_front() is some(cell) {
    count = steps[cell] else panic("a cell is counted before it's queued")
    for direction in Direction.all {
      if grid.neighbor(cell, direction) is some(next)
          and cells[next].is_open
          and steps[next] is none {
        steps[next] = count + 1
        queue.push_back(next)
      }
    }
  }

  steps
}

// One line for each row, and one byte for each cell.
pub fn Terrain.drawing(self) -> List<u8> {
  var drawing = List<u8>()
  for cell in 0..cell_count {
    drawing.push(@cells[cell].symbol)
    if grid.column(cell) == grid.width - 1 { drawing.push('\n') }
  }

  drawing
}

pub const drawing_size = (grid.width + 1) * grid.height

// Where a cell's byte is in a drawing.
pub fn drawn_at(cell: Cell) -> Size { cell + grid.row(cell) }

pub fn Terrain.from_drawing(drawing: [u8]) -> Terrain? {
  if drawing.size != drawing_size { return none }
  var cells: Cells = [:rock; cell_count]
  for cell in 0..cell_count {
    cells[cell] = try Ground.all.first_where(ground => ground.symbol == drawing[drawn_at(cell)])
  }

  Terrain.of(cells)
}

// One way opens as another closes, so the cave neither wears away nor fills up.
pub data Shift { opens: Cell, closes: Cell }

// Whether the shift has cleared rubble and blocked a passage, and nothing else has changed.
pub spec fn is_shifted(was: Cells, now: Cells, shift: Shift?) -> Bool {
  made = shift else return now == was
  was[made.opens] is :rubble and was[made.closes] is :passage and every cell: Cell {
    now[cell]
      == if cell == made.opens {
        :passage
      } else if cell == made.closes {
        :rubble
      } else {
        was[cell]
      }
  }
}

// Returns none if the shift would cut something off.
pub fn Terrain.after(self, shift: Shift) -> Terrain? {
  require @cells[shift.opens] is :rubble, @cells[shift.closes] is :passage
  claim if result is some(shifted) { is_shifted(@cells, shifted.cells, shift) }

  var cells = @cells
  cells[shift.opens] = :passage
  cells[shift.closes] = :rubble
  Terrain.of(cells)
}
