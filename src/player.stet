// One process's visit to the cave. Everything that it does there is a turn: read the file, shift
// what's dark, act, save, and move the light.
import io
import random { Rng }
import ./beacons { Beacons }
import ./cave { Cave }
import ./cave_file
import ./deaths
import ./grid { Cell, Direction, entrance }
import ./lantern { Flame, Lantern }
import ./ledger { Explorer, Id, Ledger, Name, Treasure }
import ./locks { Hands, Light, Stalled }
import ./terrain { Shift }
import ./tremor

pub type Action = watch | rest | step(Direction) | lift_or_put_down | set_flame(Flame) | call

pub type Obstacle = rock | rubble(Cell) | way_out

pub type Refusal = blocked(Obstacle) | nothing_to_lift | no_oil | hands_full | not_hauling

// What came of a turn.
pub data Outcome { refusal: Refusal?, shift: Shift? }

// The file no longer holds the cave that the player was in, as when a backup is copied over it.
pub type Replaced {}

pub Replaced is Shown {
  fn text(self) -> LogLine { "the cave file was replaced or altered" }
}

// What one player knew at the end of their last turn.
pub data Sight {
  id: Id,
  cave: Cave,
  lantern: Lantern,
  own_light: Set<Cell>,
  all_light: Set<Cell>,
  beacons: Beacons,
} where cave.has(id)

pub fn Sight.name(self) -> Name { @cave.explorer(@id).name }

pub fn Sight.at(self) -> Cell { @cave.explorer(@id).at }

pub fn Sight.load(self) -> Treasure? { @cave.load(@id) }

// Other players' turns can't change this explorer, their load or the ground in their light. The id
// alone says nothing, since every cave gives out the same ones. The flame is left out, since each
// turn saves that afresh.
fn Sight.still_holds_in(self, cave: Cave) -> Bool {
  found = cave.ledger.explorers.get(@id) else return false
  (found.name, found.at, found.is_calling()) == (@name(), @at(), @cave.explorer(@id).is_calling())
    and cave.load(@id) == @load()
    and @own_light.all(cell => cave.terrain.cells[cell] == @cave.terrain.cells[cell])
}

// The player's own light is on just the cells that their flame reaches, apart from any that another
// program has locked exclusively. The kernel has said that each cell of `all_light` is locked.
spec fn is_lit_truly(sight: Sight) -> Bool {
  every cell: Cell {
    (if lantern.reaches(sight.cave.terrain, sight.at(), sight.lantern.flame, cell) {
      sight.own_light.has(cell) or locks.is_held_by_another(cell)
    } else {
      not sight.own_light.has(cell)
    }) and (not sight.all_light.has(cell) or locks.is_seen_lit(cell))
  }
}

pub type Player {
  path: Path,
  hands: Hands,
  light: Light,
  rng: Rng,
  last_turn: MonotonicTime,
  pub readonly sight: Sight,
  // They asked to resume, and had nowhere to go back to.
  pub readonly had_no_place: Bool,
}

// There's no way to leave but to drop the Player, so quitting is the same as being killed.
pub fn enter(path: Path, name: Name, take rng: Rng, resume: Bool = false) -> Player {
  claim before io.File.write_at(_, at, data) {
    cave_file.misses_the_cells(at, data.size)
      and Hands.begin_turn(mode: :exclusive) returned _
      and locks.has_only_left_ranks()
  }

  claim if succeeds {
    is_lit_truly(result.sight)
      and identical(result.sight.own_light, result.light.cells)
      and every cell in result.light.cells { locks.has_set(result.light, cell, :shared) }
  }

  claim before cave_file.load(_) { Hands.begin_turn(mode: :exclusive) returned _ }
  claim before cave_file.save(_, _, stored, _, _) { is_fresh(stored) }
  claim never uses io.File.write_at except [cave_file.save]

  // Each save, now and in later turns, is checked against the path that was given.
  claim before cave_file.save(checked, _, _, _, _) { identical(checked, path) }
  claim if succeeds { identical(result.path, path) }

  // A newcomer notices the dead too, and can't be taken for one of them.
  claim before cave_file.save(_, _, stored, _, saved) {
    Light.show_alive(id: stored.cave.ledger.next_id) returned _
      and deaths.only_the_dead_are_gone(
        stored.cave.ledger, saved.ledger, stored.cave.ledger.next_id,
      )
  }

  // They start at their name's place or the entrance, and no score or count changes.
  claim resume or fails or result.sight.at() == entrance
  claim before cave_file.save(_, _, stored, _, saved) {
    has_come_in(stored.cave, saved, name, resume)
  }

  claim if succeeds {
    any cave_file.save(_, _, stored, _, saved) returned _ {
      identical(saved, result.sight.cave) and result.sight.id == stored.cave.ledger.next_id
    }
  }

  claim if succeeds {
    locks.has_shown_alive(result.light, result.sight.id) and cave_file.save returned _
  }

  claim Light.shine_on.calls.size <= 1
  claim never uses Disk.lock except [Hands.in_turn, Light.show_alive, Light.shine_on]

  file = io.open_to_write(path, create: false)
  second_file = io.open_to_write(path, create: false)
  if not file.stat().is_same_file(second_file.stat()) { fail cave_file.BadCave.swapped }

  hands = Hands.new(file)
  var light = Light.new(second_file)
  (sight, had_place) = hands.in_turn(:exclusive, locks.patience_to_start, () => {
    before = cave_file.load(hands.file)
    var cave = copy before.cave
    deaths.snuff_out_the_dead(hands, edit cave)
    has_place = cave.place_to_resume(name) is not none
    id = cave.enter(name, resume)
    light.show_alive(id)
    cave_file.save(path, hands.file, before, none, cave)
    (look_around(hands, edit light, id, cave, Lantern.new()), has_place)
  })

  Player {
    path,
    hands,
    light,
    rng,
    last_turn: Clock.monotonic(),
    sight,
    had_no_place: resume and not had_place,
  }
}

// The place may be from a death that's only noticed now.
spec fn has_come_in(was: Cave, now: Cave, name: Name, resume: Bool) -> Bool {
  identical(now.ledger.scores, was.ledger.scores)
    and cave.counts_stay(was.ledger, now.ledger)
    and now.terrain == was.terrain
    and not now.ledger.last_places.has(name)
    and any place: Cell? {
      deaths.is_last_place(was.ledger, now.ledger, name, place)
        and now.ledger.explorers.get(was.ledger.next_id)
          == Explorer { name, at: cave.start_of(was.terrain, place, resume) }
    }
}

// Fails with Stalled, having done nothing, if someone else's turn outlasts `patience`.
pub fn Player.take_turn(edit self, action: Action, patience: Duration) -> Outcome {
  claim @sight.id == (old self).sight.id and identical(@path, (old self).path)
  claim if fails Stalled(_) { identical(@sight, (old self).sight) }

  // Whatever the file holds by now, the player is who they were, and only their step moves them.
  claim if succeeds {
    @sight.name() == (old self).sight.name()
      and (@sight.at() == (old self).sight.at()
        or (action is :step(way) and grid.neighbor((old self).sight.at(), way) == @sight.at()))
  }

  // A cell is only written while this process has an exclusive lock on it.
  claim before io.File.write_at(_, at, data) {
    cave_file.misses_the_cells(at, data.size)
      or (data.size == 1
        and locks.has_only_left_ranks()
        and any Hands.seize(_, cell) returned true { cave_file.offset_of(cell) == at })
  }

  // The cave is read and saved within one exclusive turn.
  claim before cave_file.load(_) { Hands.begin_turn(mode: :exclusive) returned _ }
  claim before cave_file.save(path, file, stored, _, _) {
    identical(path, (old self).path) and identical(file, (old self).hands.file) and is_fresh(stored)
  }

  claim cave_file.save.calls.size <= 1
  claim never uses io.File.write_at except [cave_file.save]

  // Every turn saves the cave that the player then sees, with every death in it.
  claim if succeeds {
    any cave_file.save(_, _, _, _, saved) returned _ { identical(saved, @sight.cave) }
  }

  claim before cave_file.save(_, _, stored, _, saved) {
    deaths.only_the_dead_are_gone(stored.cave.ledger, saved.ledger, (old self).sight.id)
  }

  // A step is only credited to a beacon who was alive during this turn.
  claim before Cave.step(_, _, _, standing) {
    every id, beacon in standing { beacon.signal is some(:beacon) and locks.is_seen_alive(id) }
  }

  // The turn ends with the light where it should be, and no lock under it is given up on the way.
  claim if succeeds {
    is_lit_truly(@sight)
      and identical(@sight.own_light, @light.cells)
      and locks.has_moved((old self).light, @light)
  }

  claim Light.shine_on.calls.size <= 1
  claim never uses Disk.lock except [
    Hands.in_turn,
    Hands.seize,
    Hands.release_cells,
    Light.shine_on,
  ]

  // The light moves before anyone else has a turn, and once this player's hands are out of its way.
  claim before Light.shine_on(_, _) {
    Hands.begin_turn(mode: :exclusive) returned _
      and Hands.release_cells returned _
      and Hands.end_turn never called
  }

  claim before Hands.seize(_, _) { Hands.release_cells never called }

  @hands.in_turn(:exclusive, patience, () => {
    id = @sight.id
    before = cave_file.load(@hands.file)
    var cave = copy before.cave, lantern = copy @sight.lantern
    if not @sight.still_holds_in(cave) { fail Replaced {} }

    now = Clock.monotonic()
    lantern.burn(now - @last_turn)
    @last_turn = now

    // The shift comes first, so that it spares everyone in the ledger that's on the disk, which is
    // the one that stays if this process dies before it has saved the next.
    shift = cave.shift(seize_dark(@hands, shaken_by(action, cave, id, edit @rng)))
    refusal = act(edit cave, edit lantern, id, action, beacons.standing(@hands, cave))
    if cave.explorer(id).at == entrance { lantern.refill() }
    cave.show_flame(id, lantern.flame is :beacon)
    deaths.snuff_out_the_dead(@hands, edit cave)
    cave.restock(edit @rng)

    cave_file.save(@path, @hands.file, before, shift, cave)
    @hands.release_cells()
    @sight = look_around(@hands, edit @light, id, cave, lantern)
    Outcome { refusal, shift }
  })
}

// This is the cave that was last read, and the turn hasn't been given up since.
spec fn is_fresh(stored: cave_file.Stored) -> Bool {
  last cave_file.load returned loaded and identical(loaded, stored) and locks.has_only_left_ranks()
}

// Only a move shakes the cave, and a step doesn't bring down the passage that it leads into.
fn shaken_by(action: Action, cave: Cave, id: Id, edit rng: Rng) -> List<Cell> {
  target = match action {
    :rest => cave.explorer(id).at
    :step(direction) => cave.destination(id, direction) else return []
    :watch | :lift_or_put_down | :set_flame(_) | :call => return []
  }

  tremor.shaken_cells(cave.terrain, target, edit rng).filter(cell => cell != target)
}

// Only the kernel is asked what's dark, so any program's shared lock is as good as a lantern.
fn seize_dark(hands: Hands, cells: [Cell]) -> List<Cell> {
  claim locks.has_only_left_ranks()
  claim if succeeds {
    every cell in result { Hands.seize(cell: cell) returned true }
  }

  var dark = List<Cell>()
  for cell in cells {
    if hands.seize(cell) { dark.push(cell) }
  }

  dark
}

fn act(
  edit cave: Cave,
  edit lantern: Lantern,
  id: Id,
  action: Action,
  standing: Beacons,
) -> Refusal? {
  require cave.has(id)
  claim only_acts_for((old cave).ledger, cave.ledger, id) and cave.terrain == (old cave).terrain
  claim cave.explorer(id).name == (old cave).explorer(id).name
  claim cave.explorer(id).at
    == if action is :step(direction) and (old cave).destination(id, direction) is some(next) {
      next
    } else {
      (old cave).explorer(id).at
    }

  match action {
    :watch | :rest => {}
    :step(direction) => {
      if not cave.step(id, direction, standing) { return :blocked(obstacle(cave, id, direction)) }
      lantern.lower_to(:bright)
    }
    :lift_or_put_down => {
      if not cave.lift_or_put_down(id) { return :nothing_to_lift }
      if cave.ledger.load_of(id) is not none { lantern.lower_to(hauling_flame) }
    }
    :set_flame(flame) => {
      is_hauling = cave.ledger.load_of(id) is not none
      if is_hauling and flame.reach > hauling_flame.reach { return :hands_full }
      if not lantern.set(flame) { return :no_oil }
    }
    :call => if not cave.start_or_end_call(id) { return :not_hauling }
  }

  none
}

// What has stopped a step. Apart from the way out, all that's beyond the map is rock.
fn obstacle(cave: Cave, id: Id, direction: Direction) -> Obstacle {
  here = cave.explorer(id).at
  next = grid.neighbor(here, direction) else return if here == entrance { :way_out } else { :rock }
  if cave.terrain.cells[next] is :rubble { :rubble(next) } else { :rock }
}

// The other explorers haven't moved, and have what they had.
spec fn only_acts_for(was: Ledger, now: Ledger, id: Id) -> Bool {
  cave.others_stay(was, now, id) and every index, before in was.treasures {
    if before.place is :carried(hauler) and hauler != id { now.treasures.get(index) == before }
  }
}

// A hauler can't hold a lantern up, which is why they need friends to light the way.
const hauling_flame: Flame = :low

fn look_around(hands: Hands, edit light: Light, id: Id, cave: Cave, own: Lantern) -> Sight {
  claim if succeeds { result.id == id and identical(result.cave, cave) }
  claim if succeeds {
    is_lit_truly(result)
      and identical(result.own_light, light.cells)
      and locks.has_moved(old light, light)
  }

  light.shine_on(lantern.lit_cells(cave.terrain, cave.explorer(id).at, own.flame))
  Sight {
    id,
    cave,
    lantern: own,
    own_light: light.cells,
    all_light: hands.lit_cells(),
    beacons: beacons.standing(hands, cave),
  }
}
