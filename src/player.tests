import system { FakeDisk }
import tasks
import ./sketches { at, cave_with_cups }

with Fs, Disk, FileInfo, FileControl = FakeDisk.new()

// The only shift that's possible trades the rubble at (2, 0) for the passage at (2, 2), and back.
fn create_ring() {
  cave_file.create("cave", cave_with_cups(["..%.", "#.#.", "#.,."], [at(1, 1), at(3, 0)]))
}

fn join(name: Name) -> Player { enter("cave", name, random.new(1)) }

fn Player.play(edit self, actions: [Action]) {
  for action in actions { expect @take_turn(action, 1s).refusal is none }
}

fn Player.can_shift(edit self) -> Bool {
  for _ in 0..50 {
    if @take_turn(:rest, 1s).shift is not none { return true }
  }

  false
}

test "my own light holds the way as it is, until I dim it" {
  create_ring()
  var ann = join("ann")
  ann.play([:step(:east)])
  expect not ann.can_shift()
  ann.play([:set_flame(:ember)])
  expect ann.can_shift()
  ann.play([:step(:east)])
  expect ann.sight.at() == at(2, 0)
}

test "a friend's light holds it too, until the friend is gone" {
  create_ring()
  var ann = join("ann")
  ann.play([:set_flame(:ember)])
  {
    bob = join("bob")
    expect not ann.can_shift()
    expect ann.sight.all_light == bob.sight.own_light
  }

  expect ann.can_shift()
  expect ann.sight.all_light == Set.of([entrance])
}

test "walking into a wall shifts nothing" {
  create_ring()
  var ann = join("ann")
  ann.play([:set_flame(:ember)])
  for _ in 0..50 {
    expect ann.take_turn(:step(:north), 1s) == Outcome { refusal: :blocked, shift: none }
  }
}

test "a hauler's flame is low, and a beacon comes down at the first step" {
  create_ring()
  var ann = join("ann")
  ann.play([:set_flame(:beacon), :step(:east)])
  expect ann.sight.lantern.flame is :bright
  ann.play([:step(:south), :lift_or_put_down])
  expect ann.sight.lantern.flame is :low
  expect ann.take_turn(:set_flame(each(:bright, :beacon)), 1s).refusal == :hands_full
}

test "a lantern that runs dry lets go of its cells, and is refilled at the entrance" {
  create_ring()
  var ann = join("ann")
  ann.play([:step(:east)])
  _ = tasks.sleep(3m)
  expect ann.take_turn(:set_flame(:low), 1s).refusal == :no_oil
  expect ann.sight.all_light == Set.of([at(1, 0)])
  ann.play([:step(:west), :set_flame(:low)])
}

test "the living drop a dead hauler's treasure once between them" {
  create_ring()
  var ann = join("ann"), bob = join("bob")
  {
    var cy = join("cy")
    cy.play([:step(:east), :step(:south), :lift_or_put_down, :step(:north)])
    ann.play([:watch])
    expect ann.sight.cave.ledger.treasure_at(at(1, 0)) is none
  }

  ann.play([:step(:east), :lift_or_put_down])
  bob.play([:watch])
  expect bob.sight.cave.ledger.treasures[0].place == :carried(ann.sight.id)
  expect bob.sight.cave.ledger.news.count(item => item is :dropped(_, _)) == 1
}

test "a player stops if another cave is copied over theirs" {
  create_ring()
  backup = io.read("cave")
  var ann = join("ann")
  io.open_to_write("cave").write_at(0, backup)
  expect ann.take_turn(:rest, 1s) fails Replaced {}
}
