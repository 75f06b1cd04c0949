// Who stands as a beacon.
import ./cave { Cave }
import ./ledger { Explorer, Id }
import ./locks { Hands }

pub type Beacons = Map<Id, Explorer>

// The ledger has a killed beacon until someone notices, so the kernel is asked about each.
pub fn standing(hands: Hands, cave: Cave) -> Beacons {
  claim if succeeds {
    every id, beacon in result {
      cave.ledger.explorers.get(id) == beacon
        and beacon.signal is some(:beacon)
        and locks.is_seen_alive(id)
    }
  }

  var living: Beacons = Map()
  for id, explorer in cave.ledger.explorers {
    if explorer.signal is some(:beacon) and hands.is_alive(id) { living[id] = explorer }
  }

  living
}
