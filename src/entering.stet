// A player's first turn, in which they come into the cave.
part of player

// There's no way to leave but to drop the Player, so quitting is the same as being killed.
pub fn enter(path: Path, name: Name, take rng: Rng, resume: Bool = false) -> Player {
  claim before io.File.write_at(_, at, data) {
    cave_file.misses_the_cells(at, data.size)
      and Hands.begin_turn(mode: :exclusive) returned _
      and locks.has_only_left_ranks()
  }

  claim if succeeds {
    is_lit_truly(result.sight)
      and identical(result.sight.own_light, result.light.cells)
      and every cell in result.light.cells { locks.has_set(result.light, cell, :shared) }
  }

  claim before cave_file.load(_) { Hands.begin_turn(mode: :exclusive) returned _ }
  claim before cave_file.save(_, _, stored, _, _) { is_fresh(stored) }
  claim never uses io.File.write_at except [cave_file.save]

  // Each save, now and in later turns, is checked against the path that was given.
  claim before cave_file.save(checked, _, _, _, _) { identical(checked, path) }
  claim if succeeds { identical(result.path, path) }

  // A newcomer notices the dead too, and can't be taken for one of them.
  claim before cave_file.save(_, _, stored, _, saved) {
    Light.show_alive(id: stored.cave.ledger.next_id) returned _
      and deaths.only_the_dead_are_gone(
        stored.cave.ledger, saved.ledger, stored.cave.ledger.next_id,
      )
  }

  // They start at their name's place or the entrance, and no score or count changes.
  claim resume or fails or result.sight.at() == entrance
  claim before cave_file.save(_, _, stored, _, saved) {
    has_come_in(stored.cave, saved, name, resume)
  }

  claim if succeeds {
    any cave_file.save(_, _, stored, _, saved) returned _ {
      identical(saved, result.sight.cave) and result.sight.id == stored.cave.ledger.next_id
    }
  }

  claim if succeeds {
    locks.has_shown_alive(result.light, result.sight.id) and cave_file.save returned _
  }

  claim Light.shine_on.calls.size <= 1
  claim never uses Disk.lock except [Hands.in_turn, Light.show_alive, Light.shine_on]

  file = io.open_to_write(path, create: false)
  second_file = io.open_to_write(path, create: false)
  if not file.stat().is_same_file(second_file.stat()) { fail cave_file.BadCave.swapped }

  hands = Hands.new(file)
  var light = Light.new(second_file)
  (sight, had_place) = hands.in_turn(:exclusive, locks.patience_to_start, () => {
    before = cave_file.load(hands.file)
    var cave = copy before.cave
    deaths.snuff_out_the_dead(hands, edit cave)
    has_place = cave.place_to_resume(name) is not none
    id = cave.enter(name, resume)
    light.show_alive(id)
    cave_file.save(path, hands.file, before, none, cave)
    (look_around(hands, edit light, id, cave, Lantern.new()), has_place)
  })

  Player {
    path,
    hands,
    light,
    rng,
    last_turn: Clock.monotonic(),
    sight,
    had_no_place: resume and not had_place,
  }
}

// The place may be from a death that's only noticed now.
spec fn has_come_in(was: Cave, now: Cave, name: Name, resume: Bool) -> Bool {
  identical(now.ledger.scores, was.ledger.scores)
    and cave.counts_stay(was.ledger, now.ledger)
    and now.terrain == was.terrain
    and not now.ledger.last_places.has(name)
    and any place: Cell? {
      deaths.is_last_place(was.ledger, now.ledger, name, place)
        and now.ledger.explorers.get(was.ledger.next_id)
          == Explorer { name, at: cave.start_of(was.terrain, place, resume) }
    }
}
