import system { FakeDisk }
import tasks
import ./grid { Direction }
import ./testing/caves { all_cells, cave_on_disk, create_ring, create_sketch }
import ./testing/players { enter_as, kill, play }
import ./testing/sketches { at }

with Fs, Disk, FileInfo, FileControl = FakeDisk.new()

fn Player.can_shift(edit self) -> Bool {
  for _ in 0..50 {
    if @take_turn(:rest, 1s).shift is not none { return true }
  }

  false
}

test "my own light holds the way as it is, until I dim it" {
  create_ring()
  var ann = enter_as("ann")
  play(edit ann, [:step(:east)])
  expect not ann.can_shift()
  play(edit ann, [:set_flame(:ember)])
  expect ann.can_shift()
  play(edit ann, [:step(:east)])
  expect ann.sight.at() == at(2, 0)
}

test "a friend's light holds the way as it is, until the friend is gone" {
  create_ring()
  var ann = enter_as("ann")
  play(edit ann, [:set_flame(:ember)])
  bob = enter_as("bob")
  expect not ann.can_shift()
  expect ann.sight.all_light == bob.sight.own_light

  kill(bob)
  expect ann.can_shift()
  expect ann.sight.all_light == Set.of([entrance])
}

test "walking into a wall shifts nothing" {
  create_ring()
  var ann = enter_as("ann")
  play(edit ann, [:set_flame(:ember)])
  for _ in 0..50 {
    expect ann.take_turn(:step(:north), 1s) == Outcome { refusal: :blocked(:rock), shift: none }
  }
}

test "a call shifts nothing" {
  create_ring()
  var ann = enter_as("ann")
  play(edit ann, [:step(:east), :step(:south), :lift_or_put_down, :set_flame(:ember)])
  for _ in 0..50 {
    expect ann.take_turn(:call, 1s) == Outcome { refusal: none, shift: none }
  }
}

test "a hauler's flame is low, and a beacon comes down at the first step" {
  create_ring()
  var ann = enter_as("ann")
  play(edit ann, [:set_flame(:beacon), :step(:east)])
  expect ann.sight.lantern.flame is :bright
  play(edit ann, [:step(:south), :lift_or_put_down])
  expect ann.sight.lantern.flame is :low
  expect ann.take_turn(:set_flame(each(:bright, :beacon)), 1s).refusal == :hands_full
}

test "a lantern that runs dry lets go of its cells, and is refilled at the entrance" {
  create_ring()
  var ann = enter_as("ann")
  play(edit ann, [:step(:east)])
  _ = tasks.sleep(3m)
  expect ann.take_turn(:set_flame(:low), 1s).refusal == :no_oil
  expect ann.sight.all_light == Set.of([at(1, 0)])
  play(edit ann, [:step(:west), :set_flame(:low)])
}

test "the living drop a dead hauler's treasure once between them" {
  create_ring()
  var ann = enter_as("ann"), bob = enter_as("bob"), cy = enter_as("cy")
  play(edit cy, [:step(:east), :step(:south), :lift_or_put_down, :step(:north)])
  play(edit ann, [:watch])
  expect ann.sight.cave.ledger.treasure_index_at(at(1, 0)) is none

  kill(cy)
  play(edit ann, [:step(:east), :lift_or_put_down])
  play(edit bob, [:watch])
  expect bob.sight.cave.ledger.treasures[0].whereabouts == :carried(ann.sight.id)
  expect bob.sight.cave.ledger.news.count(item => item is :dropped(_, _)) == 1
}

test "a cell that another program has locked exclusively stays dark until it lets go" {
  create_ring()
  other = Hands.new(io.open_to_write("cave"))
  expect other.seize(at(2, 0))
  var ann = enter_as("ann")
  expect not ann.sight.own_light.has(at(2, 0)) and ann.sight.own_light.has(at(1, 0))
  other.release_cells()
  play(edit ann, [:watch])
  expect ann.sight.own_light.has(at(2, 0))
}

// Asks the kernel, and shares no code with a player's way of asking.
fn locked_cells() -> Set<Cell> {
  file = io.open("cave")
  cells = all_cells()
  Set.of(cells.filter(cell => Disk.is_locked(file.handle, cave_file.offset_of(cell), 1) == :locked))
}

// The claims are each about one turn. This follows the locks and the file through many.
test "among players who come and go, what's locked is the light of the living, and never shifts" (
  seed: Int,
) {
  rows: [Str] = ["..,.%.", "#%#,#,", "#.,.,.", "#,#%#,", "#.%.,."]
  create_sketch(rows, [at(1, 0), at(1, 0), at(3, 0), at(5, 4)])
  var rng = random.new(seed), players = [enter_as("ann"), enter_as("bob"), enter_as("cy")]
  others: List<Action> = [
    :rest,
    :rest,
    :lift_or_put_down,
    :lift_or_put_down,
    :set_flame(:ember),
    :set_flame(:ember),
    :set_flame(:low),
  ]
  actions = others + Direction.all.map(direction => Action.step(direction))
  var lit = locked_cells(), before = cave_on_disk()
  for _ in 0..60 {
    seat = rng.below(players.size)
    if rng.chance(0.1) {
      // The newcomer is in before the old player dies, and notices at their first turn.
      (dead, fell_at) = (players[seat].sight.id, players[seat].sight.at())
      kill(replace(edit players[seat], enter_as("newcomer", seed: rng.below(1000))))
      play(edit players[seat], [:set_flame(:ember)])
      ledger = cave_on_disk().ledger
      expect ledger.explorers.size == players.size and not ledger.explorers.has(dead)
      if before.ledger.load_index(dead) is some(index) {
        expect ledger.treasures[index].whereabouts == :lying(fell_at)
      }
    } else {
      _ = players[seat].take_turn(actions[rng.below(actions.size)], 1s)
    }

    after = cave_on_disk()
    expect after == players[seat].sight.cave
    for cell in lit {
      expect after.terrain.cells[cell] == before.terrain.cells[cell]
    }

    var lights = Set<Cell>()
    for player in players {
      sight = player.sight
      lights.add_all(lantern.lit_cells(after.terrain, sight.at(), sight.lantern.flame))
    }

    (lit, before) = (locked_cells(), after)
    expect lit == lights and players[seat].sight.all_light == lit
  }
}
