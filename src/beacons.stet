// Who stands as a beacon, and where their light falls.
import ./cave { Cave }
import ./grid { Cell }
import ./lantern
import ./ledger { Explorer, Id }
import ./locks { Hands }
import ./terrain { Terrain }

pub type Beacons = Map<Id, Explorer>

// The ledger has a killed beacon until someone notices, so the kernel is asked about each.
pub fn standing(hands: Hands, cave: Cave) -> Beacons {
  claim if succeeds {
    every id, beacon in result {
      cave.ledger.explorers.get(id) == beacon
        and beacon.signal is some(:beacon)
        and locks.is_seen_alive(id)
    }
  }

  var living: Beacons = Map()
  for id, explorer in cave.ledger.explorers {
    if explorer.signal is some(:beacon) and hands.is_alive(id) { living[id] = explorer }
  }

  living
}

// The kernel can't say whose a lock is, so this is worked out from where the beacon stands.
pub fn lights(terrain: Terrain, beacon: Explorer, cell: Cell) -> Bool {
  require terrain.is_open(beacon.at)
  claim result == lantern.reaches(terrain, beacon.at, :beacon, cell)

  lantern.lit_cells(terrain, beacon.at, :beacon).has(cell)
}
