// Chooses the cells that a move shakes. Those that turn out to be dark may then shift.
import random { Rng }
import ./grid { Cell, cell_count }
import ./terrain { Ground, Terrain }

// If every move shook something, a map would be useless by the time it was learned.
const tremor_chance = 0.3

// Most passages are somebody's only way out, so a shift needs several to choose from.
const passages_shaken = 16

pub fn shaken_cells(terrain: Terrain, center: Cell, edit rng: Rng) -> List<Cell> {
  if not rng.chance(tremor_chance) { return [] }
  draw(terrain, :rubble, 1, center, edit rng)
    + draw(terrain, :passage, passages_shaken, center, edit rng)
}

// Draws cells of one kind by lot. The odds fall with the square of the distance, so the rubble that
// a player waits beside is the likeliest to go, but nowhere is safe.
fn draw(terrain: Terrain, ground: Ground, count: Size, center: Cell, edit rng: Rng) -> List<Cell> {
  var lots = List<(F64, Cell)>()
  for cell in 0..cell_count {
    if terrain.cells[cell] == ground {
      lots.push((rng.float() * F64(grid.distance(center, cell) + 1).powi(2), cell))
    }
  }

  lots.sort_by(lot => lot.0)
  lots.first_items(count).map(lot => lot.1)
}
