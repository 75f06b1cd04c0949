// The way home, as a hauler sees it by a beacon's light.
import ./beacons
import ./grid { Cell, Direction, entrance }
import ./lantern
import ./sight { Sight }
import ./terrain { Cells, Terrain, has_walk, steps_from }

// `cells` is the lit part of the walk, from the first step on.
pub data Trail { steps_home: Size, cells: List<Cell> }

pub fn seen_in(sight: Sight) -> Trail? {
  claim (result is not none)
    == (sight.load() is not none and any _, beacon in sight.beacons {
      lantern.reaches(sight.cave.terrain, beacon.at, :beacon, sight.at())
    })

  claim if result is some(trail) {
    leads_home(trail, sight.cave.terrain.cells, sight.at(), sight.all_light)
      and ends_at_home_or_dark(trail, sight.cave.terrain.cells, sight.at(), sight.all_light)
  }

  (terrain, here) = (sight.cave.terrain, sight.at())
  if sight.load() is none { return none }
  if not sight.beacons.any((_, beacon) => beacons.lights(terrain, beacon, here)) { return none }
  way_home(terrain, here, sight.all_light)
}

// The trail only crosses open, lit cells, and each is one step nearer home.
spec fn leads_home(trail: Trail, cells: Cells, start: Cell, lit: Set<Cell>) -> Bool {
  is_from_home(cells, start, trail.steps_home) and every index, cell in trail.cells {
    cells[cell].is_open
      and lit.has(cell)
      and grid.distance(if index == 0 { start } else { trail.cells[index - 1] }, cell) == 1
      and is_from_home(cells, cell, trail.steps_home - index - 1)
  }
}

spec fn ends_at_home_or_dark(trail: Trail, cells: Cells, start: Cell, lit: Set<Cell>) -> Bool {
  trail.cells.size == trail.steps_home or any next: Cell {
    grid.distance(trail.cells.last() else start, next) == 1
      and is_from_home(cells, next, trail.steps_home - trail.cells.size - 1)
      and not lit.has(next)
  }
}

// Whether the shortest walk from the cell to the entrance has that many steps.
spec fn is_from_home(cells: Cells, cell: Cell, steps: Int) -> Bool {
  steps >= 0
    and has_walk(cells, cell, entrance, steps)
    and every fewer in 0..steps { not has_walk(cells, cell, entrance, fewer) }
}

fn way_home(terrain: Terrain, start: Cell, lit: Set<Cell>) -> Trail {
  require terrain.is_open(start)
  claim leads_home(result, terrain.cells, start, lit)
  claim ends_at_home_or_dark(result, terrain.cells, start, lit)

  steps = steps_from(terrain.cells, entrance)
  steps_home = steps[start] else panic("every open cell is connected")
  var cells = List<Cell>(), here = start
  while cells.size < steps_home {
    invariant here == (cells.last() else start) and cells.size <= steps_home
    invariant leads_home(Trail { steps_home, cells }, terrain.cells, start, lit)

    // Direction.all is in the order that settles ties.
    beside = Direction.all.filter_map(direction => grid.neighbor(here, direction))
    next = beside.first_where(cell => steps[cell] == steps_home - cells.size - 1)
      else panic("a shortest walk has a first step")
    if not lit.has(next) { break }
    cells.push(next)
    here = next
  }

  Trail { steps_home, cells }
}
