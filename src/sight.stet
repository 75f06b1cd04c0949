// What a player knows of the cave, and how they come to see it.
import ./beacons { Beacons }
import ./cave { Cave }
import ./deaths
import ./grid { Cell }
import ./lantern { Lantern }
import ./ledger { Id, Name, Treasure }
import ./locks { Hands, Light }

// What one player knew at the end of their last turn.
pub data Sight {
  id: Id,
  cave: Cave,
  lantern: Lantern,
  own_light: Set<Cell>,
  all_light: Set<Cell>,
  beacons: Beacons,
} where cave.has(id)

pub fn Sight.name(self) -> Name { @cave.explorer(@id).name }

pub fn Sight.at(self) -> Cell { @cave.explorer(@id).at }

pub fn Sight.load(self) -> Treasure? { @cave.load(@id) }

// Other players' turns can't change this explorer, their load or the ground in their light. The id
// alone says nothing, since every cave gives out the same ones. The flame is left out, since each
// turn saves that afresh.
pub fn Sight.still_holds_in(self, cave: Cave) -> Bool {
  found = cave.ledger.explorers.get(@id) else return false
  (found.name, found.at, found.is_calling()) == (@name(), @at(), @cave.explorer(@id).is_calling())
    and cave.load(@id) == @load()
    and @own_light.all(cell => cave.terrain.cells[cell] == @cave.terrain.cells[cell])
}

// Moves the light to where the explorer now is, and sees what everyone lights.
pub fn look_around(hands: Hands, edit light: Light, id: Id, cave: Cave, own: Lantern) -> Sight {
  claim if succeeds { result.id == id and identical(result.cave, cave) }
  claim if succeeds {
    is_lit_truly(result)
      and identical(result.own_light, light.cells)
      and locks.has_moved(old light, light)
  }

  light.shine_on(lantern.lit_cells(cave.terrain, cave.explorer(id).at, own.flame))
  Sight {
    id,
    cave,
    lantern: own,
    own_light: light.cells,
    all_light: hands.lit_cells(),
    beacons: deaths.living_beacons(hands, cave),
  }
}

// The player's own light is on just the cells that their flame reaches, apart from any that another
// program has locked exclusively. The kernel has said that each cell of `all_light` is locked.
pub spec fn is_lit_truly(sight: Sight) -> Bool {
  every cell: Cell {
    (if lantern.reaches(sight.cave.terrain, sight.at(), sight.lantern.flame, cell) {
      sight.own_light.has(cell) or locks.is_held_by_another(cell)
    } else {
      not sight.own_light.has(cell)
    }) and (not sight.all_light.has(cell) or locks.is_seen_lit(cell))
  }
}
