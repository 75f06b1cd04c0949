// Seed 7's cave, in which the tickets' cases are set.
import random
import ../cave { Cave }
import ../cave_file
import ../grid { Cell }
import ../terrain { Terrain }
import ./caves { carve_cave }

// The cell in this column and row, from 0.
pub fn on_map(x: Int, y: Int) -> Cell { grid.cell_at(x, y) else panic("that's outside the cave") }

// Where some of the first hoard lies.
pub const cup = on_map(11, 12)
pub const bell = on_map(17, 11)
pub const harp = on_map(18, 5)
pub const crown = on_map(36, 13)

// The passages are made floor, so that nothing shifts.
pub fn create_still_cave() {
  var rng = random.new(7)
  carved = carve_cave(edit rng)
  var cells = copy carved.terrain.cells
  for edit ground in cells {
    if ground is :passage { ground = :floor }
  }

  still = Terrain.of(cells) else panic("the same cells are open")
  cave_file.create("cave", Cave.of(still, carved.ledger) else panic("the same cells are open"))
}
