import ./testing/caves { carve_cave }

// Rests in the dark beside each piece of rubble in turn, and counts the rests until it opens.
test "a blocked way opens after about ten rests in the dark" {
  var rng = random.new(each(1, 2))
  start = carve_cave(edit rng)
  var ways = 0, rests = 0
  for blocked in 0..cell_count {
    if start.terrain.cells[blocked] is not :rubble or not start.terrain.is_open(blocked - 1) {
      continue
    }

    ways += 1
    var cave = copy start
    while not cave.terrain.is_open(blocked) {
      _ = cave.shift(shaken_cells(cave.terrain, blocked - 1, edit rng))
      rests += 1
    }
  }

  expect ways > 10 and 4 * ways < rests < 20 * ways
}
