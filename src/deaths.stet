// How the living notice the dead, and what becomes of what they hauled.
import ./cave { Cave }
import ./ledger { Explorer, Id, Ledger, Treasure }
import ./locks { Hands }

// The living notice the dead, by the lock that the kernel took from them.
pub fn snuff_out_the_dead(hands: Hands, edit cave: Cave) {
  claim before Cave.snuff_out(_, id) { Hands.is_alive(id: id) returned false }
  claim if succeeds { has_dropped_the_dead((old cave).ledger, cave.ledger) }
  claim cave.terrain == (old cave).terrain and cave.ledger.next_id == (old cave).ledger.next_id

  ids = cave.ledger.explorers.keys()
  var dead = Map<Id, Explorer>()
  spec was = cave.ledger
  for done, id in ids {
    invariant cave.terrain == (old cave).terrain and cave.ledger.next_id == was.next_id
    invariant every other: Id {
      if cave.has(other) {
        cave.ledger.explorers.get(other) == was.explorers.get(other)
          and (locks.is_seen_alive(other) or ids[done..].has(other))
      } else {
        locks.is_seen_dead(other) or not was.explorers.has(other)
      }
    }

    invariant cave.ledger.treasures.size == was.treasures.size
    invariant every index, before in was.treasures {
      cave.ledger.treasures[index] == left_by(was, cave.ledger, before)
    }

    if not hands.is_alive(id) {
      dead[id] = cave.explorer(id)
      cave.snuff_out(id)
    }
  }

  cave.keep_places(dead)
}

// Apart from the player whose turn it is, each explorer is either alive and as they were, or dead
// and gone. What the living haul is still theirs, and what the dead hauled lies where they stood.
pub spec fn only_the_dead_are_gone(was: Ledger, now: Ledger, player: Id) -> Bool {
  (every id: Id { id == player or is_accounted_for(was, now, id) })
    and every index, before in was.treasures {
      if before.place is :carried(id) and id != player {
        now.treasures.get(index) == left_by(was, now, before)
      }
    }
}

spec fn has_dropped_the_dead(was: Ledger, now: Ledger) -> Bool {
  (every id: Id { is_accounted_for(was, now, id) })
    and now.treasures.size == was.treasures.size
    and every index, before in was.treasures { now.treasures[index] == left_by(was, now, before) }
}

spec fn is_accounted_for(was: Ledger, now: Ledger, id: Id) -> Bool {
  if now.explorers.has(id) {
    locks.is_seen_alive(id) and now.explorers.get(id) == was.explorers.get(id)
  } else {
    locks.is_seen_dead(id) or not was.explorers.has(id)
  }
}

// What becomes of a treasure, once the explorers who aren't in `now` have gone.
spec fn left_by(was: Ledger, now: Ledger, treasure: Treasure) -> Treasure {
  if treasure.place is :carried(id)
      and not now.explorers.has(id)
      and was.explorers.get(id) is some(dead) {
    Treasure { ..treasure, place: :lying(dead.at) }
  } else {
    treasure
  }
}
