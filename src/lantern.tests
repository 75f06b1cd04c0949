import random
import ./grid { entrance }
import ./testing/caves { all_cells, carve_cave }
import ./testing/sketches { at, sketch }

test "light turns corners and falls on rubble, but doesn't pass through it" {
  lit = lit_cells(sketch(["..%.", "#.#.", "#..."]), entrance, :low)
  expect lit.has(at(1, 1)) and lit.has(at(2, 0))
  expect not lit.has(at(3, 0)) and not lit.has(at(1, 2))
}

test "an ember leaves the rubble beside it dark" {
  expect lit_cells(sketch([".%"]), entrance, :ember) == Set.of([entrance])
}

test "a dimmer flame lasts longer, and a dry lantern is an ember until it's refilled" {
  var bright = Lantern.new(), low = Lantern.new()
  expect low.set(:low)
  bright.burn(3m)
  low.burn(3m)
  expect low.oil == 6m and bright.oil == 0s and bright.flame is :ember
  expect not bright.set(:low)
  bright.refill()
  expect bright.set(:low)
}

test "no shift in the dark changes what a lantern lights" (seed: Int, flame: Flame) {
  set_time_limit(120s)
  var rng = random.new(seed)
  var cave = carve_cave(edit rng)
  lit = lit_cells(cave.terrain, entrance, flame)
  var dark = all_cells().filter(cell => not lit.has(cell))
  for _ in 0..3 {
    rng.shuffle(edit dark)
    _ = cave.shift(dark)
  }

  expect lit_cells(cave.terrain, entrance, flame) == lit
}

test "a passage on the rim of the light is lit" {
  expect lit_cells(sketch(["..,."]), entrance, :low).has(at(2, 0))
}
