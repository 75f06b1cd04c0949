// Small caves for tests, drawn by hand.
import ./grid { Cell }
import ./terrain { Terrain }

// The cell that's `x` to the east of the entrance and `y` to the south.
pub fn at(x: Int, y: Int) -> Cell {
  grid.cell_at(x, grid.row(grid.entrance) + y) else panic("that's outside the cave")
}

// The sketch's first cell is the entrance, and all around it is rock.
pub fn try_sketch(rows: [Str]) -> Terrain? {
  var drawing = copy ("#".repeat(grid.width) + "\n").repeat(grid.height).bytes
  for y, row in rows {
    for x, symbol in row.bytes { drawing[terrain.drawn_at(at(x, y))] = symbol }
  }

  Terrain.from_drawing(drawing)
}

pub fn sketch(rows: [Str]) -> Terrain { try_sketch(rows) else panic("that isn't a cave") }
