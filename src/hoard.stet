// Chooses where a new hoard lies.
import random { Rng }
import ./grid { Cell, cell_count, entrance }
import ./ledger { Kind, Treasure }
import ./terrain { Terrain }

pub fn hide(terrain: Terrain, edit rng: Rng) -> List<Treasure> {
  claim result.size == Kind.all.size
  claim every treasure in result {
    treasure.whereabouts is :lying(cell) and terrain.is_open(cell)
  }

  claim every treasure in result {
    treasure.tally.steps == 0 and treasure.tally.credits.is_empty()
  }

  var spots = List<Cell>()
  for cell in 0..cell_count {
    if terrain.is_open(cell) { spots.push(cell) }
  }

  // The cave is cut into bands by depth, and each treasure has one. The nearest band stays empty.
  // Depth is as the bat flies, because the length of a walk won't last.
  spots.sort_by(cell => grid.distance(entrance, cell))
  band_count = Kind.all.size + 1
  var treasures = List<Treasure>()
  for band, kind in Kind.all {
    spot = spots[((band + 1) * spots.size + rng.below(spots.size)) / band_count]
    treasures.push(Treasure { kind, whereabouts: :lying(spot) })
  }

  treasures
}
