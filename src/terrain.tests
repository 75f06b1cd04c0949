import ./testing/sketches { at, sketch, try_sketch }

test "a walk goes around rubble" {
  ring = sketch(["..%.", "#,#,", "#.,."])
  steps = steps_from(ring.cells, entrance)
  expect steps[at(3, 0)] == 7 and steps[at(2, 0)] is none
}

test "a cave with a part cut off is refused" {
  expect try_sketch(["..,."]) is not none
  expect try_sketch(["..%."]) is none
  expect try_sketch(["..#", "##."]) is none  // Nobody squeezes through a corner.
  expect try_sketch(["#"]) is none
}

test "the end of a row doesn't touch the start of the next" {
  expect try_sketch([".".repeat(grid.width), "#", "."]) is none
  var cells = sketch(["."]).cells
  cells[entrance - 1] = :floor
  expect Terrain.of(cells) is none
}

test "a drawing reads back, unless it's damaged" {
  ring = sketch(["..%.", "#,#,", "#.,."])
  expect Terrain.from_drawing(ring.drawing()) == ring
  expect Terrain.from_drawing(ring.drawing()[1..]) is none
  expect try_sketch(["..?"]) is none
}
