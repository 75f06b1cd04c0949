// One process's visit to the cave. Everything that it does there is a turn: read the file, shift
// what's dark, act, save, and move the light.
part entering

import io
import random { Rng }
import ./actions { Action, Refusal, act, shaken_by }
import ./cave { Cave }
import ./cave_file { BadCave, Stored }
import ./deaths
import ./grid { Cell, entrance }
import ./lantern { Lantern }
import ./ledger { Explorer, Name }
import ./locks { Hands, Light, Stalled }
import ./sight { Sight, is_lit_truly, look_around }
import ./terrain { Shift }

// What came of a turn.
pub data Outcome { refusal: Refusal?, shift: Shift? }

pub type Player {
  path: Path,
  hands: Hands,
  light: Light,
  rng: Rng,
  last_turn: MonotonicTime,
  pub readonly sight: Sight,
  // They asked to resume, and had nowhere to go back to.
  pub readonly had_no_place: Bool,
}

// Fails with Stalled, having done nothing, if someone else's turn outlasts `patience`.
pub fn Player.take_turn(edit self, action: Action, patience: Duration) -> Outcome {
  // Whatever the file holds by now, the player is who they were.
  claim @sight.id == (old self).sight.id and identical(@path, (old self).path)
  claim if fails Stalled(_) { identical(@sight, (old self).sight) }
  claim if succeeds { is_same_explorer((old self).sight, @sight, action) }

  // The cave is read and saved within one exclusive turn, and the player sees what was saved.
  claim before cave_file.read_stored(_) { has_begun_turn() }
  claim before cave_file.save(path, file, stored, _, _) { may_save(old self, path, file, stored) }
  claim cave_file.save.calls.size <= 1
  claim if succeeds { has_saved(@sight.cave) }

  // A cell is only written while this process has an exclusive lock on it.
  claim before io.File.write_at(_, at, data) { may_write(at, data.size) }
  claim before Hands.seize(_, _) { Hands.release_cells never called }
  claim never uses io.File.write_at except [cave_file.save]

  // Every death is saved, and no step is credited to the dead.
  claim before Cave.step(_, _, _, standing) { deaths.are_seen_standing(standing) }
  claim before cave_file.save(_, _, stored, _, saved) {
    deaths.only_the_dead_are_gone(stored.cave.ledger, saved.ledger, (old self).sight.id)
  }

  // The light moves once, to where it should be, and no lock under it is given up on the way.
  claim before Light.shine_on(_, _) { may_move_light() }
  claim Light.shine_on.calls.size <= 1
  claim if succeeds {
    is_shining(self) and locks.has_moved((old self).light, @light)
  }

  claim never uses Disk.lock except [
    Hands.in_turn,
    Hands.seize,
    Hands.release_cells,
    Light.shine_on,
  ]

  @hands.in_turn(:exclusive, patience, () => {
    id = @sight.id
    before = cave_file.read_stored(@hands.file)
    var cave = copy before.cave, lantern = copy @sight.lantern
    if not @sight.still_holds_in(cave) { fail BadCave.copied_over }

    now = Clock.monotonic()
    lantern.burn(now - @last_turn)
    @last_turn = now

    // The shift comes first, so that it spares everyone in the ledger that's on the disk, which is
    // the one that stays if this process dies before it has saved the next.
    shift = cave.shift(seize_dark(@hands, shaken_by(action, cave, id, edit @rng)))
    refusal = act(edit cave, edit lantern, id, action, deaths.living_beacons(@hands, cave))
    if cave.explorer(id).at == entrance { lantern.refill() }
    cave.show_flame(id, lantern.flame is :beacon)
    deaths.snuff_out_the_dead(@hands, edit cave)
    cave.restock(edit @rng)

    cave_file.save(@path, @hands.file, before, shift, cave)
    @hands.release_cells()
    @sight = look_around(@hands, edit @light, id, cave, lantern)
    Outcome { refusal, shift }
  })
}

// Only the kernel is asked what's dark, so any program's shared lock is as good as a lantern.
fn seize_dark(hands: Hands, cells: [Cell]) -> List<Cell> {
  claim locks.has_only_left_ranks()
  claim if succeeds {
    every cell in result { Hands.seize(cell: cell) returned true }
  }

  var dark = List<Cell>()
  for cell in cells {
    if hands.seize(cell) { dark.push(cell) }
  }

  dark
}

// They have the same name, and only their own step has moved them.
spec fn is_same_explorer(was: Sight, now: Sight, action: Action) -> Bool {
  now.name() == was.name()
    and (now.at() == was.at()
      or (action is :step(way) and grid.neighbor(was.at(), way) == now.at()))
}

spec fn has_begun_turn() -> Bool { Hands.begin_turn(mode: :exclusive) returned _ }

spec fn may_save(player: Player, path: Path, file: io.File, stored: Stored) -> Bool {
  identical(path, player.path) and identical(file, player.hands.file) and is_fresh(stored)
}

// This is the cave that was last read, and the turn hasn't been given up since.
spec fn is_fresh(stored: Stored) -> Bool {
  last cave_file.read_stored returned loaded
    and identical(loaded, stored)
    and locks.has_only_left_ranks()
}

spec fn has_saved(cave: Cave) -> Bool {
  any cave_file.save(_, _, _, _, saved) returned _ { identical(saved, cave) }
}

// The write is to no cell, or to one that has been seized and not given up.
spec fn may_write(at: Int, size: Int) -> Bool {
  cave_file.misses_the_cells(at, size)
    or (size == 1
      and locks.has_only_left_ranks()
      and any Hands.seize(_, cell) returned true { cave_file.offset_of(cell) == at })
}

// Nobody else has had a turn yet, and this player's hands are out of the light's way.
spec fn may_move_light() -> Bool {
  has_begun_turn() and Hands.release_cells returned _ and Hands.end_turn never called
}

spec fn is_shining(player: Player) -> Bool {
  is_lit_truly(player.sight) and identical(player.sight.own_light, player.light.cells)
}
