import system { FakeDisk }
import ./testing/players { kill }

with Fs, Disk, FileInfo, FileControl = FakeDisk.new()

fn new_hands() -> Hands { Hands.new(io.open_to_write("cave")) }

fn light_on(cells: [Cell]) -> Light {
  var light = Light.new(io.open_to_write("cave"))
  light.shine_on(Set.of(cells))
  light
}

test "a cell can't be seized until every light has left it" {
  hands = new_hands()
  var first = light_on([38, 39]), second = light_on([39, 740])
  expect hands.lit_cells() == Set.of([38, 39, 740])
  first.shine_on(Set.of([40]))
  expect hands.seize(38) and not hands.seize(39) and not hands.seize(40)
  second.shine_on(Set())
  expect hands.seize(39) and hands.seize(740)
}

test "a seized cell stays dark until it's released" {
  hands = new_hands()
  expect hands.seize(0) and hands.seize(740)
  var light = light_on([0, 1, 740])
  expect light.cells == Set.of([1])
  hands.release_cells()
  light.shine_on(Set.of([0, 1, 740]))
  expect light.cells.size == 3
}

test "light and life end when their file is closed" {
  hands = new_hands()
  light = light_on([5])
  light.show_alive(7)
  expect hands.is_alive(7) and not hands.is_alive(8) and hands.lit_cells().has(5)

  kill(light)
  expect not hands.is_alive(7) and hands.lit_cells().is_empty()
}

test "one turn keeps another out, and ends even if its work fails" {
  first = new_hands()
  second = new_hands()
  expect first.in_turn(:exclusive, 1s, () => {
    expect first.seize(740)
    second.in_turn(:shared, 1s, () => {})
  }) fails Stalled { .. }

  expect second.in_turn(:exclusive, 0s, () => second.seize(740))
}
