// How the living notice the dead, what becomes of what they hauled, and which beacons are alive.
import ./beacons { Beacons }
import ./cave { Cave }
import ./grid { Cell }
import ./lantern
import ./ledger { Explorer, Id, Ledger, Name, Treasure }
import ./locks { Hands }

// The living notice the dead, by the lock that the kernel took from them.
pub fn snuff_out_the_dead(hands: Hands, edit cave: Cave) {
  claim before Cave.snuff_out(_, id) { Hands.is_alive(id: id) returned false }
  claim if succeeds { has_dropped_the_dead((old cave).ledger, cave.ledger) }
  claim cave.terrain == (old cave).terrain and cave.ledger.next_id == (old cave).ledger.next_id
  claim identical(cave.ledger.scores, (old cave).ledger.scores)
  claim if succeeds {
    every name: Name {
      is_last_place((old cave).ledger, cave.ledger, name, cave.ledger.last_places.get(name))
    }
  }

  ids = cave.ledger.explorers.keys()
  var dead = Map<Id, Explorer>()
  spec was = cave.ledger
  for done, id in ids {
    invariant cave.terrain == (old cave).terrain and cave.ledger.next_id == was.next_id
    invariant every other: Id {
      if cave.has(other) {
        cave.ledger.explorers.get(other) == was.explorers.get(other)
          and (locks.is_seen_alive(other) or ids[done..].has(other))
      } else {
        locks.is_seen_dead(other) or not was.explorers.has(other)
      }
    }

    invariant identical(cave.ledger.scores, was.scores)
    invariant identical(cave.ledger.last_places, was.last_places)
    invariant every other: Id {
      dead.get(other) == if cave.has(other) { none } else { was.explorers.get(other) }
    }

    invariant cave.ledger.treasures.size == was.treasures.size
    invariant every index, before in was.treasures {
      cave.ledger.treasures[index] == left_by(was, cave.ledger, before)
    }

    if not hands.is_alive(id) {
      dead[id] = cave.explorer(id)
      cave.snuff_out(id)
    }
  }

  prove every id, explorer in dead { has_gone(was, cave.ledger, explorer.name, id) }
  cave.keep_places(dead)
}

// The ledger has a killed beacon until someone notices, so the kernel is asked about each.
pub fn living_beacons(hands: Hands, cave: Cave) -> Beacons {
  claim if succeeds {
    every id, beacon in result {
      cave.ledger.explorers.get(id) == beacon
        and beacon.signal is some(:beacon)
        and locks.is_seen_alive(id)
    }
  }

  var living: Beacons = Map()
  for id, explorer in cave.ledger.explorers {
    if explorer.signal is some(:beacon) and hands.is_alive(id) { living[id] = explorer }
  }

  // While the dead look alive, they can still be told by a dark cell where their light should be.
  if not living.is_empty() and hands.are_deaths_hidden() {
    lit = hands.lit_cells()
    living.retain((_, beacon) => lit.has_all(lantern.lit_cells(cave.terrain, beacon.at, :beacon)))
  }

  living
}

pub spec fn are_seen_standing(standing: Beacons) -> Bool {
  every id, beacon in standing { beacon.signal is some(:beacon) and locks.is_seen_alive(id) }
}

// Apart from the player whose turn it is, each explorer is either alive and as they were, or dead
// and gone. What the living haul is still theirs, and what the dead hauled lies where they stood.
pub spec fn only_the_dead_are_gone(was: Ledger, now: Ledger, player: Id) -> Bool {
  (every id: Id { id == player or is_accounted_for(was, now, id) })
    and every index, before in was.treasures {
      if before.whereabouts is :carried(id) and id != player {
        now.treasures.get(index) == left_by(was, now, before)
      }
    }
}

spec fn has_dropped_the_dead(was: Ledger, now: Ledger) -> Bool {
  (every id: Id { is_accounted_for(was, now, id) })
    and now.treasures.size == was.treasures.size
    and every index, before in was.treasures { now.treasures[index] == left_by(was, now, before) }
}

spec fn is_accounted_for(was: Ledger, now: Ledger, id: Id) -> Bool {
  if now.explorers.has(id) {
    locks.is_seen_alive(id) and now.explorers.get(id) == was.explorers.get(id)
  } else {
    locks.is_seen_dead(id) or not was.explorers.has(id)
  }
}

// Whether this is the name's place, once the explorers who aren't in `now` have gone. It's where
// the last of them to enter under that name stood, or if there's none, as it was.
pub spec fn is_last_place(was: Ledger, now: Ledger, name: Name, place: Cell?) -> Bool {
  (place == was.last_places.get(name) or any id: Id { has_gone(was, now, name, id) })
    and every id, explorer in was.explorers {
      if has_gone(was, now, name, id)
          and every later: Id { later <= id or not has_gone(was, now, name, later) } {
        place == explorer.at
      }
    }
}

spec fn has_gone(was: Ledger, now: Ledger, name: Name, id: Id) -> Bool {
  was.explorers.get(id)?.name == name and not now.explorers.has(id)
}

// What becomes of a treasure, once the explorers who aren't in `now` have gone.
spec fn left_by(was: Ledger, now: Ledger, treasure: Treasure) -> Treasure {
  if treasure.whereabouts is :carried(id)
      and not now.explorers.has(id)
      and was.explorers.get(id) is some(dead) {
    Treasure { ..treasure, whereabouts: :lying(dead.at) }
  } else {
    treasure
  }
}
