// The cave's cells, and how they lie beside each other.

// At two columns for each cell, the whole cave fits a terminal of 80 by 24.
pub const width = 39
pub const height = 19
pub const cell_count = width * height

// Cells are numbered row by row, from the top left.
pub type Cell = Int where 0 <= it < cell_count

// The middle of the west wall.
pub const entrance: Cell = height / 2 * width

pub table Direction | across: Int | down: Int {
  north             | 0           | -1
  south             | 0           | 1
  west              | -1          | 0
  east              | 1           | 0
}

pub fn column(cell: Cell) -> Int { cell % width }

pub fn row(cell: Cell) -> Int { cell / width }

// Returns none if that's outside the cave.
pub fn cell_at(x: Int, y: Int) -> Cell? {
  if 0 <= x < width and 0 <= y < height { y * width + x } else { none }
}

pub fn neighbor(cell: Cell, direction: Direction) -> Cell? {
  claim if result is some(next) { distance(cell, next) == 1 }
  claim result == match direction {
    :north => if cell >= width { cell - width } else { none }
    :south => if cell + width < cell_count { cell + width } else { none }
    :west => if cell % width > 0 { cell - 1 } else { none }
    :east => if cell % width < width - 1 { cell + 1 } else { none }
  }

  cell_at(column(cell) + direction.across, row(cell) + direction.down)
}

pub proof fn is_a_neighbor(cell: Cell, near: Cell) {
  claim if distance(cell, near) == 1 {
    neighbor(cell, :north) == near
      or neighbor(cell, :south) == near
      or neighbor(cell, :west) == near
      or neighbor(cell, :east) == near
  }
}

// The cell and the eight around it, or fewer at the edge.
pub fn surrounding(cell: Cell) -> List<Cell> {
  claim every near: Cell { result.has(near) == touches(cell, near) }

  var cells = List<Cell>()
  for y in row(cell) - 1..=row(cell) + 1 {
    for x in column(cell) - 1..=column(cell) + 1 {
      if cell_at(x, y) is some(near) { cells.push(near) }
    }
  }

  cells
}

pub spec fn touches(a: Cell, b: Cell) -> Bool {
  (column(a) - column(b)).abs() <= 1 and (row(a) - row(b)).abs() <= 1
}

// The number of steps between two cells, if nothing were in the way.
pub fn distance(a: Cell, b: Cell) -> Int { (column(a) - column(b)).abs() + (row(a) - row(b)).abs() }

expect neighbor(entrance, :west) is none
expect neighbor(entrance, :east) == cell_at(1, 9)
expect neighbor(width - 1, :east) is none
expect distance(0, cell_count - 1) == 56
expect surrounding(0) == [0, 1, width, width + 1]
