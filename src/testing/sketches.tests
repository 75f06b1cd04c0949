// Small caves for tests, drawn by hand.
import ../cave { Cave }
import ../grid { Cell }
import ../ledger { Ledger, Treasure }
import ../terrain { Terrain }

// The cell that's `x` to the east of the entrance and `y` to the south.
pub fn at(x: Int, y: Int) -> Cell {
  grid.cell_at(x, grid.row(grid.entrance) + y) else panic("that's outside the cave")
}

// The sketch's first cell is the entrance, and all around it is rock.
pub fn try_sketch(rows: [Str]) -> Terrain? {
  var drawing = copy ("#".repeat(grid.width) + "\n").repeat(grid.height).bytes
  for y, row in rows {
    for x, symbol in row.bytes { drawing[terrain.drawn_at(at(x, y))] = symbol }
  }

  Terrain.from_drawing(drawing)
}

pub fn sketch(rows: [Str]) -> Terrain { try_sketch(rows) else panic("that isn't a cave") }

// A cave with nobody in it, and a tin cup on each of these cells.
pub fn cave_with_cups(rows: [Str], cups: [Cell]) -> Cave {
  treasures = cups.map(cell => Treasure { kind: :cup, whereabouts: :lying(cell) })
  Cave.of(sketch(rows), Ledger { treasures }) else panic("a cup is inside the rock")
}

// The only shift that's possible trades the rubble at (2, 0) for the passage at (2, 2), and back.
pub const ring: [Str] = ["..%.", "#.#.", "#.,."]
pub const shifted_ring: [Str] = ["..,.", "#.#.", "#.%."]
