// Where beacons' light falls, and which of them a step is credited to.
import ./grid { Cell, entrance }
import ./lantern
import ./ledger { Explorer, Id, Name }
import ./terrain { Terrain, has_walk, steps_from }

// The explorers who stand as beacons. `deaths.living_beacons` finds them.
pub type Beacons = Map<Id, Explorer>

// The kernel can't say whose a lock is, so this is worked out from where the beacon stands.
pub fn lights(terrain: Terrain, beacon: Explorer, cell: Cell) -> Bool {
  require terrain.is_open(beacon.at)
  claim result == lantern.reaches(terrain, beacon.at, :beacon, cell)

  lantern.lit_cells(terrain, beacon.at, :beacon).has(cell)
}

// Whose step it is, when a hauler's ends on this cell.
pub fn credited(terrain: Terrain, beacons: Beacons, cell: Cell) -> Name? {
  require terrain.is_open(cell)
  claim if result is some(name) {
    any id, beacon in beacons {
      beacon.name == name and can_earn(terrain, beacon, cell) and every rival_id, rival in beacons {
        if can_earn(terrain, rival, cell) {
          is_nearer(terrain, beacon.at, rival.at, cell, id <= rival_id)
        }
      }
    }
  } else {
    every _, beacon in beacons { not can_earn(terrain, beacon, cell) }
  }

  earners = beacons.entry_list().filter(entry => {
    entry.value.at != entrance and lights(terrain, entry.value, cell)
  })

  if earners.is_empty() { return none }

  // Ids are given out in the order of entering, which a Map's order loses when someone leaves.
  steps = steps_from(terrain.cells, cell)
  earners.min_by(entry => {
    (steps[entry.value.at] else panic("every open cell is connected"), entry.key)
  })?.value.name
}

// Oil is free on the entrance, so a beacon there earns nothing.
spec fn can_earn(terrain: Terrain, beacon: Explorer, cell: Cell) -> Bool {
  beacon.at != entrance and lantern.reaches(terrain, beacon.at, :beacon, cell)
}

// For any walk to the goal from `far`, there's a shorter one from `near`, or a tie that it wins.
spec fn is_nearer(terrain: Terrain, near: Cell, far: Cell, goal: Cell, wins_ties: Bool) -> Bool {
  every steps: Size {
    if has_walk(terrain.cells, far, goal, steps) {
      any own in 0..=steps {
        has_walk(terrain.cells, near, goal, own) and (own < steps or wins_ties)
      }
    }
  }
}
