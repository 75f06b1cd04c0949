// Makes the terrain of a new cave: a maze of tunnels, with boulders in it and chambers across it.
//
// The maze's junctions are the cells whose column and row are both odd. Between two junctions is a
// gap, and only gaps can shift.
import random { Rng }
import ./grid { Cell, Direction, cell_count, entrance }
import ./terrain { Cells, Ground, Terrain }

const boulder_count = 16
const chamber_count = 6

pub fn carve(edit rng: Rng) -> Terrain {
  var cells: Cells = [:rock; cell_count]
  cells[entrance] = :floor
  junctions = dig_maze(edit cells, edit rng)
  add_spare_gaps(edit cells, junctions, edit rng)
  for center in rng.sample(junctions, chamber_count) { dig_chamber(edit cells, center, edit rng) }
  Terrain.of(cells) else panic("all digging starts from a cell that's connected")
}

// The gap beside a junction, and the junction beyond it.
fn way_from(junction: Cell, direction: Direction) -> (Cell, Cell)? {
  gap = try grid.neighbor(junction, direction)
  (gap, try grid.neighbor(gap, direction))
}

// Junctions that stay rock. They keep out of the entrance's row, so they can't wall it in.
fn boulders(edit rng: Rng) -> List<Cell> {
  var junctions = List<Cell>()
  for cell in 0..cell_count {
    is_junction = grid.column(cell) % 2 == 1 and grid.row(cell) % 2 == 1
    if is_junction and grid.row(cell) != grid.row(entrance) { junctions.push(cell) }
  }

  rng.sample(junctions, boulder_count)
}

// Digs one route to each junction that it can reach, and returns those junctions.
fn dig_maze(edit cells: Cells, edit rng: Rng) -> List<Cell> {
  solid = boulders(edit rng)
  first: Cell = entrance + 1
  cells[first] = :floor
  var dug: List<Cell> = [first], growing: List<Cell> = [first]
  while not growing.is_empty() {
    // Going on from the newest junction makes long tunnels, and from an older one makes a fork.
    index = if rng.chance(0.7) { growing.size - 1 } else { rng.below(growing.size) }
    ways = Direction.all.filter_map(direction => way_from(growing[index], direction))
    fresh = ways.filter(((_, beyond)) => cells[beyond] is :rock and not solid.has(beyond))
    if rng.choice(fresh) is some((gap, beyond)) {
      cells[gap] = if rng.chance(0.2) { :floor } else { :passage }
      cells[beyond] = :floor
      dug.push(beyond)
      growing.push(beyond)
    } else {
      _ = growing.remove(index)
    }
  }

  dug
}

// Fills most of the gaps that the maze didn't use with rubble, which a shift can open.
fn add_spare_gaps(edit cells: Cells, junctions: [Cell], edit rng: Rng) {
  for junction in junctions {
    for direction in [Direction.east, Direction.south] {
      (gap, beyond) = way_from(junction, direction) else continue
      if cells[gap] is :rock and cells[beyond] is :floor { cells[gap] = spare_gap(rng.below(100)) }
    }
  }
}

table spare_gap(percentile: Int) -> Ground {
  0..=3  => :passage
  4..=23 => :rock
  else   => :rubble
}

// Digs an oval, inside the cave's outer wall.
fn dig_chamber(edit cells: Cells, center: Cell, edit rng: Rng) {
  (half_width, half_height) = (rng.between(2, 3), rng.between(1, 2))
  for across in -half_width..=half_width {
    for down in -half_height..=half_height {
      (x, y) = (grid.column(center) + across, grid.row(center) + down)
      is_corner = across.abs() == half_width and down.abs() == half_height
      if not is_corner and 0 < x < grid.width - 1 and 0 < y < grid.height - 1 {
        cells[y * grid.width + x] = :floor
      }
    }
  }
}

test "every cave is roomy, has plenty that can shift, and has one way out" (seed: Int) {
  var rng = random.new(seed)
  cells = carve(edit rng).cells
  expect cells.count(ground => ground.is_open) > 250
  expect cells.count(ground => ground is :passage) > 40
  expect cells.count(ground => ground is :rubble) > 25
  for cell in 0..cell_count {
    is_edge = Direction.all.any(direction => grid.neighbor(cell, direction) is none)
    if is_edge and cell != entrance { expect cells[cell] is :rock }

    // So a cell that opens is connected, even if a power cut loses the one that opened before it.
    if cells[cell] is :passage | :rubble {
      beside = Direction.all.filter_map(direction => grid.neighbor(cell, direction))
      expect beside.any(near => cells[near] is :floor)
    }
  }
}
