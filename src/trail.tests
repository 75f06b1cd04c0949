import ./testing/caves { all_cells }
import ./testing/sketches { at, sketch }

const room: [Str] = ["....", "....", "...."]

fn lit_but(dark: [Cell]) -> Set<Cell> { Set.of(all_cells().filter(cell => not dark.has(cell))) }

test "where steps tie, the trail goes north, then south, west and east" {
  expect way_home(sketch(room), at(1, 1), lit_but([])).cells == [at(1, 0), entrance]

  // The ways around each of these boulders are equally long.
  north_or_south = sketch([".#...", "...#.", "##..."])
  expect way_home(north_or_south, at(4, 1), lit_but([])).cells[0] == at(4, 0)
  south_or_west = sketch([".#...", ".#.#.", ".#...", "...##"])
  expect way_home(south_or_west, at(4, 0), lit_but([])).cells[0] == at(4, 1)
  west_or_east = sketch(["...", "##.", "#...", "#.#.", "#..."])
  expect way_home(west_or_east, at(2, 4), lit_but([])).cells[0] == at(1, 4)
}

test "the trail stops before the first dark cell, and doesn't go around it" {
  expect way_home(sketch(room), at(2, 2), lit_but([at(2, 0)]))
    == Trail { steps_home: 4, cells: [at(2, 1)] }
  expect way_home(sketch(room), at(2, 2), lit_but([at(2, 1)])) == Trail { steps_home: 4, cells: [] }
}
