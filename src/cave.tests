import ./sketches { at, sketch }

test "an explorer walks on open ground only" {
  var cave = Cave.new(sketch(["..,.%"]))
  ann = cave.enter("ann")
  expect not cave.step(ann, :west) and not cave.step(ann, :north)
  for _ in 0..3 { expect cave.step(ann, :east) }
  expect not cave.step(ann, :east)
  expect cave.explorer(ann).at == at(3, 0)
}

test "an id isn't used again" {
  var cave = Cave.new(sketch([".."]))
  first = cave.enter("ann")
  cave.snuff_out(first)
  expect cave.enter("ann") != first
  expect cave.ledger.news == [:entered("ann"), :went_out("ann"), :entered("ann")]
}

test "a ledger with someone inside the rock is refused" {
  var cave = Cave.new(sketch([".."]))
  _ = cave.step(cave.enter("ann"), :east)
  expect Cave.of(cave.terrain, cave.ledger) is not none
  expect Cave.of(sketch(["."]), cave.ledger) is none
}
