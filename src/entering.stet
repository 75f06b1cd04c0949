// A player's first turn, in which they come into the cave.
part of player

// There's no way to leave but to drop the Player, so quitting is the same as being killed.
pub fn enter(path: Path, name: Name, take rng: Rng, resume: Bool = false) -> Player {
  // The cave is read and saved within one exclusive turn, and no cell is written.
  claim before cave_file.read_stored(_) { has_begun_turn() }
  claim before io.File.write_at(_, at, data) { may_write_on_entering(at, data.size) }
  claim never uses io.File.write_at except [cave_file.save]

  // Each save, now and in later turns, is checked against the path that was given.
  claim before cave_file.save(to, _, stored, _, _) { identical(to, path) and is_fresh(stored) }
  claim if succeeds { identical(result.path, path) }

  // They start at their name's place or the entrance, and no score or count changes.
  claim before cave_file.save(_, _, stored, _, now) { has_come_in(stored.cave, now, name, resume) }
  claim if succeeds {
    is_saved_newcomer(result.sight) and (resume or result.sight.at() == entrance)
  }

  // They notice the dead too, and can't be taken for one of them.
  claim before cave_file.save(_, _, stored, _, now) { is_told_from_the_dead(stored.cave, now) }
  claim if succeeds { locks.has_shown_alive(result.light, result.sight.id) }

  // The light is lit once, where it should be.
  claim Light.shine_on.calls.size <= 1
  claim if succeeds { is_shining(result) and has_locked_every_cell(result.light) }
  claim never uses Disk.lock except [Hands.in_turn, Light.show_alive, Light.shine_on]

  file = io.open_to_write(path, create: false)
  second_file = io.open_to_write(path, create: false)
  if not file.stat().is_same_file(second_file.stat()) { fail BadCave.not_at_path }

  hands = Hands.new(file)
  var light = Light.new(second_file)
  (sight, had_place) = hands.in_turn(:exclusive, locks.patience_to_start, () => {
    before = cave_file.read_stored(hands.file)
    var cave = copy before.cave
    deaths.snuff_out_the_dead(hands, edit cave)
    has_place = cave.place_to_resume(name) is not none
    id = cave.enter(name, resume)
    light.show_alive(id)
    cave_file.save(path, hands.file, before, none, cave)
    (look_around(hands, edit light, id, cave, Lantern.new()), has_place)
  })

  Player {
    path,
    hands,
    light,
    rng,
    last_turn: Clock.monotonic(),
    sight,
    had_no_place: resume and not had_place,
  }
}

spec fn may_write_on_entering(at: Int, size: Int) -> Bool {
  cave_file.misses_the_cells(at, size) and has_begun_turn() and locks.has_only_left_ranks()
}

// The place may be from a death that's only noticed now.
spec fn has_come_in(was: Cave, now: Cave, name: Name, resume: Bool) -> Bool {
  identical(now.ledger.scores, was.ledger.scores)
    and cave.counts_stay(was.ledger, now.ledger)
    and now.terrain == was.terrain
    and not now.ledger.last_places.has(name)
    and any place: Cell? {
      deaths.is_last_place(was.ledger, now.ledger, name, place)
        and now.ledger.explorers.get(was.ledger.next_id)
          == Explorer { name, at: cave.start_of(was.terrain, place, resume) }
    }
}

// The sight is of the cave that was saved, and its id is the one that was next in the file.
spec fn is_saved_newcomer(seen: Sight) -> Bool {
  any cave_file.save(_, _, stored, _, saved) returned _ {
    identical(saved, seen.cave) and seen.id == stored.cave.ledger.next_id
  }
}

// The newcomer has their lock, and of the others, just the dead have gone.
spec fn is_told_from_the_dead(was: Cave, now: Cave) -> Bool {
  Light.show_alive(id: was.ledger.next_id) returned _
    and deaths.only_the_dead_are_gone(was.ledger, now.ledger, was.ledger.next_id)
}

spec fn has_locked_every_cell(light: Light) -> Bool {
  every cell in light.cells { locks.has_set(light, cell, :shared) }
}
