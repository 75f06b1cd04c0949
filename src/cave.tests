import ./testing/sketches { at, cave_with_cups, sketch }

test "an explorer walks on open ground only" {
  var cave = cave_with_cups(["..,.%"], [])
  ann = cave.enter("ann")
  expect not cave.step(ann, :west) and not cave.step(ann, :north)
  for _ in 0..3 { expect cave.step(ann, :east) }
  expect not cave.step(ann, :east)
  expect cave.explorer(ann).at == at(3, 0)
}

test "an id isn't used again" {
  var cave = cave_with_cups([".."], [])
  first = cave.enter("ann")
  cave.snuff_out(first)
  expect cave.enter("ann") != first
  expect cave.ledger.news == [:entered("ann"), :went_out("ann"), :entered("ann")]
}

test "a ledger with someone inside the rock is refused" {
  var cave = cave_with_cups([".."], [])
  _ = cave.step(cave.enter("ann"), :east)
  expect Cave.of(cave.terrain, cave.ledger) is not none
  expect Cave.of(sketch(["."]), cave.ledger) is none
}

test "a ledger with a treasure in the rock, or in the arms of nobody, is refused" {
  whereabouts = each(Whereabouts.lying(at(1, 0)), Whereabouts.carried(0))
  expect Cave.of(sketch(["."]), Ledger { treasures: [Treasure { kind: :cup, whereabouts }] })
    is none
}

test "a ledger in which somebody hauls two treasures is refused" {
  var cave = cave_with_cups([".."], [at(1, 0), at(1, 0)])
  (ann, bob) = (cave.enter("ann"), cave.enter("bob"))
  var ledger = cave.ledger
  ledger.treasures[0].whereabouts = :carried(ann)
  ledger.treasures[1].whereabouts = :carried(bob)
  expect Cave.of(cave.terrain, ledger) is not none
  ledger.treasures[1].whereabouts = :carried(ann)
  expect Cave.of(cave.terrain, ledger) is none
}

test "a ledger in which somebody calls with empty hands is refused" {
  var cave = cave_with_cups([".."], [])
  ann = cave.enter("ann")
  var ledger = cave.ledger
  ledger.explorers[ann].signal = :call
  expect Cave.of(cave.terrain, ledger) is none
}

fn whereabouts_in(cave: Cave) -> List<Whereabouts> {
  cave.ledger.treasures.map(treasure => treasure.whereabouts)
}

test "a treasure is scored once, for whoever carries it in" {
  var cave = cave_with_cups(["..."], [at(2, 0)])
  (ann, bob) = (cave.enter("ann"), cave.enter("bob"))
  expect not cave.lift_or_put_down(ann)
  expect cave.step(ann, :east) and cave.step(ann, :east) and cave.lift_or_put_down(ann)
  expect cave.step(ann, :west) and cave.step(bob, :east)
  expect not cave.lift_or_put_down(bob)  // Ann still has it.
  expect cave.lift_or_put_down(ann) and cave.lift_or_put_down(bob)
  expect cave.step(bob, :west) and cave.step(bob, :east) and cave.step(bob, :west)
  expect cave.ledger.scores.size == 1 and cave.ledger.scores["bob"] == 5
  expect whereabouts_in(cave) == [:home]
}

test "a dead explorer's treasure drops once, even if someone else has lifted it since" {
  var cave = cave_with_cups(["..."], [at(2, 0)])
  (ann, bob) = (cave.enter("ann"), cave.enter("bob"))
  expect cave.step(ann, :east) and cave.step(ann, :east) and cave.lift_or_put_down(ann)
  expect cave.step(ann, :west)
  cave.snuff_out(ann)
  expect whereabouts_in(cave) == [:lying(at(1, 0))]
  expect cave.step(bob, :east) and cave.lift_or_put_down(bob)
  cave.snuff_out(ann)
  expect whereabouts_in(cave) == [:carried(bob)]
  expect cave.ledger.news.count(item => item is :dropped(_, _)) == 1
}

test "a new hoard is hidden once the last treasure is home, with the best of it deepest" {
  var cave = cave_with_cups([".".repeat(32)], [at(1, 0)]), rng = random.new(each(0..5))
  ann = cave.enter("ann")
  expect cave.step(ann, :east) and cave.lift_or_put_down(ann)
  cave.restock(edit rng)
  expect cave.ledger.hoards_cleared == 0
  expect cave.step(ann, :west)
  cave.restock(edit rng)
  expect cave.ledger.hoards_cleared == 1 and cave.ledger.treasures.size == 7
  for index, whereabouts in whereabouts_in(cave) {
    expect whereabouts is :lying(cell) and grid.column(cell) / 4 == index + 1
  }
}

// The ring, with a passage at (4, 2) that's the only way to its tail.
const tailed_ring: [Str] = ["..%.", "#.#.", "#.,.,."]

test "a shift trades one way for another, but only if both are dark" {
  var cave = cave_with_cups(tailed_ring, [])
  (north, south) = (at(2, 0), at(2, 2))
  expect cave.shift([north]) is none and cave.shift([south]) is none
  expect cave.shift([south, north]) == Shift { opens: north, closes: south }
  expect cave.terrain == sketch(["..,.", "#.#.", "#.%.,."])
}

test "a shift passes over a passage that's the only way somewhere" {
  var cave = cave_with_cups(tailed_ring, [])
  expect cave.shift([at(2, 0), at(4, 2)]) is none
  expect cave.shift([at(2, 0), at(4, 2), at(2, 2)])?.closes == at(2, 2)
}

test "a shift buries no treasure and no explorer" {
  var with_cup = cave_with_cups(tailed_ring, [at(2, 2)])
  expect with_cup.shift([at(2, 0), at(2, 2)]) is none

  var with_ann = cave_with_cups(tailed_ring, [])
  ann = with_ann.enter("ann")
  for direction in [Direction.east, :south, :south, :east] { expect with_ann.step(ann, direction) }
  expect with_ann.shift([at(2, 0), at(2, 2)]) is none
}
