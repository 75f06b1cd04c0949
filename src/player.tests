import system { FakeDisk }
import tasks
import ./grid { Direction }
import ./testing/caves { all_cells, cave_on_disk, create_sketch }
import ./testing/outsiders { copy_over }
import ./testing/players { enter_as, kill, play }
import ./testing/sketches { at, ring, shifted_ring }

with Fs, Disk, FileInfo, FileControl = FakeDisk.new()

fn create_ring() { create_sketch(ring, [at(1, 1), at(3, 0)]) }

fn Player.can_shift(edit self) -> Bool {
  for _ in 0..50 {
    if @take_turn(:rest, 1s).shift is not none { return true }
  }

  false
}

test "my own light holds the way as it is, until I dim it" {
  create_ring()
  var ann = enter_as("ann")
  play(edit ann, [:step(:east)])
  expect not ann.can_shift()
  play(edit ann, [:set_flame(:ember)])
  expect ann.can_shift()
  play(edit ann, [:step(:east)])
  expect ann.sight.at() == at(2, 0)
}

test "a friend's light holds it too, until the friend is gone" {
  create_ring()
  var ann = enter_as("ann")
  play(edit ann, [:set_flame(:ember)])
  bob = enter_as("bob")
  expect not ann.can_shift()
  expect ann.sight.all_light == bob.sight.own_light

  kill(bob)
  expect ann.can_shift()
  expect ann.sight.all_light == Set.of([entrance])
}

test "walking into a wall shifts nothing" {
  create_ring()
  var ann = enter_as("ann")
  play(edit ann, [:set_flame(:ember)])
  for _ in 0..50 {
    expect ann.take_turn(:step(:north), 1s) == Outcome { refusal: :blocked(:rock), shift: none }
  }
}

test "a call shifts nothing" {
  create_ring()
  var ann = enter_as("ann")
  play(edit ann, [:step(:east), :step(:south), :lift_or_put_down, :set_flame(:ember)])
  for _ in 0..50 {
    expect ann.take_turn(:call, 1s) == Outcome { refusal: none, shift: none }
  }
}

test "a hauler's flame is low, and a beacon comes down at the first step" {
  create_ring()
  var ann = enter_as("ann")
  play(edit ann, [:set_flame(:beacon), :step(:east)])
  expect ann.sight.lantern.flame is :bright
  play(edit ann, [:step(:south), :lift_or_put_down])
  expect ann.sight.lantern.flame is :low
  expect ann.take_turn(:set_flame(each(:bright, :beacon)), 1s).refusal == :hands_full
}

test "a lantern that runs dry lets go of its cells, and is refilled at the entrance" {
  create_ring()
  var ann = enter_as("ann")
  play(edit ann, [:step(:east)])
  _ = tasks.sleep(3m)
  expect ann.take_turn(:set_flame(:low), 1s).refusal == :no_oil
  expect ann.sight.all_light == Set.of([at(1, 0)])
  play(edit ann, [:step(:west), :set_flame(:low)])
}

test "the living drop a dead hauler's treasure once between them" {
  create_ring()
  var ann = enter_as("ann"), bob = enter_as("bob"), cy = enter_as("cy")
  play(edit cy, [:step(:east), :step(:south), :lift_or_put_down, :step(:north)])
  play(edit ann, [:watch])
  expect ann.sight.cave.ledger.treasure_index_at(at(1, 0)) is none

  kill(cy)
  play(edit ann, [:step(:east), :lift_or_put_down])
  play(edit bob, [:watch])
  expect bob.sight.cave.ledger.treasures[0].whereabouts == :carried(ann.sight.id)
  expect bob.sight.cave.ledger.news.count(item => item is :dropped(_, _)) == 1
}

test "a name's place is where its last light went out, until that name enters again" {
  create_ring()
  var bob = enter_as("bob"), first = enter_as("ann"), second = enter_as("ann")
  play(edit first, [:step(:east)])
  play(edit second, [:step(:east), :step(:south)])
  expect cave_on_disk().ledger.last_places.is_empty()

  kill(second)
  play(edit bob, [:watch])
  expect cave_on_disk().ledger.last_places == Map.of_pairs([("ann", at(1, 1))])
  kill(first)
  _cy = enter_as("cy")
  expect cave_on_disk().ledger.last_places == Map.of_pairs([("ann", at(1, 0))])
  _third = enter_as("ann")
  expect cave_on_disk().ledger.last_places.is_empty()
}

test "of two lights that are found out together, the place is that of the later to enter" {
  create_ring()
  var bob = enter_as("bob")
  var early = enter_as("early")
  var first = enter_as("ann")
  var second = enter_as("ann")

  // When someone leaves, the last to enter moves ahead in the ledger.
  if each(false, true) { kill(early) }
  play(edit second, [:step(:east), :step(:south)])
  play(edit first, [:step(:east)])
  kill(first)
  kill(second)
  play(edit bob, [:watch])
  expect cave_on_disk().ledger.last_places.get("ann") == at(1, 1)
}

test "a player stops if another cave is copied over theirs" {
  create_ring()
  backup = io.read("cave")
  var ann = enter_as("ann")
  copy_over(backup)
  expect ann.take_turn(:rest, 1s) fails BadCave.copied_over
}

test "a backup that only lacks a player's flame doesn't stop them" {
  create_ring()
  var ann = enter_as("ann")
  backup = io.read("cave")
  play(edit ann, [:set_flame(:beacon)])
  copy_over(backup)
  play(edit ann, [:watch])
  expect cave_on_disk().explorer(ann.sight.id).signal == :beacon
}

// Whoever leaves a cave last stays in its ledger, and the first visit to any cave has the same id.
test "a player doesn't become the last visitor of a cave that's copied over theirs" {
  create_ring()
  create_sketch(["..."], [at(1, 0), at(2, 0)], "other")
  var bob = enter_as("bob", path: "other")
  play(edit bob, [:step(:east), :lift_or_put_down])
  kill(bob)

  var ann = enter_as("ann")
  copy_over(io.read("other"))
  expect ann.take_turn(:step(:west), 1s) fails BadCave.copied_over
}

type Visit { is_ann: Bool, is_north_open: Bool, seed: u8, actions: List<Action> }

// Plays in a new ring. Returns the player, and a backup of the file from after each of their turns.
fn visit_ring(path: Path, visit: Visit) -> (Player, List<List<u8>>) {
  rows = if visit.is_north_open { shifted_ring } else { ring }
  create_sketch(rows, [at(1, 0), at(1, 1), at(3, 0)], path)
  var visitor = enter_as(if visit.is_ann { "ann" } else { "bob" }, path: path, seed: visit.seed)
  var backups: List<List<u8>> = [io.read(path)]
  for action in [Action.step(:east)] + visit.actions {
    _ = visitor.take_turn(action, 1s)
    backups.push(io.read(path))
  }

  (visitor, backups)
}

test "whatever is copied over the cave, a player stops or finds things as they left them" (
  own: Visit,
  other: Visit,
) {
  var (player, backups) = visit_ring("cave", own)
  (_, other_backups) = visit_ring("other", other)
  current = io.read("cave")
  was = copy player.sight
  for backup in backups + other_backups {
    copy_over(backup)
    copied = io.read("cave")
    _ = player.take_turn(:watch, 1s) catch BadCave.copied_over {
      expect backup != current and io.read("cave") == copied
      continue
    }

    now = player.sight
    expect now.cave.explorer(now.id) == was.cave.explorer(was.id) and now.load() == was.load()
    for cell in was.own_light {
      expect now.cave.terrain.cells[cell] == was.cave.terrain.cells[cell]
    }
  }
}

test "a cell that another program has locked exclusively stays dark until it lets go" {
  create_ring()
  other = Hands.new(io.open_to_write("cave"))
  expect other.seize(at(2, 0))
  var ann = enter_as("ann")
  expect not ann.sight.own_light.has(at(2, 0)) and ann.sight.own_light.has(at(1, 0))
  other.release_cells()
  play(edit ann, [:watch])
  expect ann.sight.own_light.has(at(2, 0))
}

// Asks the kernel, and shares no code with a player's way of asking.
fn locked_cells() -> Set<Cell> {
  file = io.open("cave")
  cells = all_cells()
  Set.of(cells.filter(cell => Disk.is_locked(file.handle, cave_file.offset_of(cell), 1) == :locked))
}

// The claims are each about one turn. This follows the locks and the file through many.
test "among players who come and go, what's locked is the light of the living, and never shifts" (
  seed: Int,
) {
  rows: [Str] = ["..,.%.", "#%#,#,", "#.,.,.", "#,#%#,", "#.%.,."]
  create_sketch(rows, [at(1, 0), at(1, 0), at(3, 0), at(5, 4)])
  var rng = random.new(seed), players = [enter_as("ann"), enter_as("bob"), enter_as("cy")]
  others: List<Action> = [
    :rest,
    :rest,
    :lift_or_put_down,
    :lift_or_put_down,
    :set_flame(:ember),
    :set_flame(:ember),
    :set_flame(:low),
  ]
  actions = others + Direction.all.map(direction => Action.step(direction))
  var lit = locked_cells(), before = cave_on_disk()
  for _ in 0..60 {
    seat = rng.below(players.size)
    if rng.chance(0.1) {
      // The newcomer is in before the old player dies, and notices at their first turn.
      (dead, fell_at) = (players[seat].sight.id, players[seat].sight.at())
      kill(replace(edit players[seat], enter_as("newcomer", seed: rng.below(1000))))
      play(edit players[seat], [:set_flame(:ember)])
      ledger = cave_on_disk().ledger
      expect ledger.explorers.size == players.size and not ledger.explorers.has(dead)
      if before.ledger.load_index(dead) is some(index) {
        expect ledger.treasures[index].whereabouts == :lying(fell_at)
      }
    } else {
      _ = players[seat].take_turn(actions[rng.below(actions.size)], 1s)
    }

    after = cave_on_disk()
    expect after == players[seat].sight.cave
    for cell in lit {
      expect after.terrain.cells[cell] == before.terrain.cells[cell]
    }

    var lights = Set<Cell>()
    for player in players {
      sight = player.sight
      lights.add_all(lantern.lit_cells(after.terrain, sight.at(), sight.lantern.flame))
    }

    (lit, before) = (locked_cells(), after)
    expect lit == lights and players[seat].sight.all_light == lit
  }
}
