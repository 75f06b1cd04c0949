// A lantern's flame and oil, and the cells that its light falls on.
import ./grid { Cell, cell_count }
import ./terrain { Terrain, has_walk, is_within, steps_from }

// `reach` is in steps. `thirst` is how many times faster than a low flame it burns oil.
pub table Flame | reach: Int | thirst: Int {
  ember         | 0          | 0
  low           | 2          | 1
  bright        | 6          | 3
  beacon        | 16         | 3
}

// Oil is measured by how long it would feed a low flame.
pub const full_tank = 9m

pub type Lantern { pub readonly flame: Flame = :bright, pub readonly oil: Duration = full_tank }

pub fn Lantern.new() -> Lantern { Lantern {} }

pub fn Lantern.burn(edit self, time: Duration) {
  @oil = max(@oil - time * @flame.thirst, 0s)
  if @oil == 0s { @flame = :ember }
}

pub fn Lantern.refill(edit self) { @oil = full_tank }

// Returns false if there's no oil for that flame.
pub fn Lantern.set(edit self, flame: Flame) -> Bool {
  if flame is not :ember and @oil == 0s { return false }
  @flame = flame
  true
}

pub fn Lantern.lower_to(edit self, limit: Flame) {
  if @flame.reach > limit.reach { @flame = limit }
}

pub table dimmer(flame: Flame) -> Flame {
  :beacon        => :bright
  :bright        => :low
  :low or :ember => :ember
}

pub table brighter(flame: Flame) -> Flame {
  :ember          => :low
  :low or :bright => :bright
  :beacon         => :beacon
}

// Light spills along tunnels and around corners, and an ember lights only its own cell. The rim of
// the light is lit too, whether it's wall or not, so no shift in the dark can change its shape.
pub fn lit_cells(terrain: Terrain, at: Cell, flame: Flame) -> Set<Cell> {
  require terrain.is_open(at)
  claim every cell: Cell { result.has(cell) == reaches(terrain, at, flame, cell) }

  // Wherever the bearer could walk within the flame's reach is lit, so that route can't close.
  claim every cell: Cell {
    every steps in 0..=flame.reach {
      if has_walk(terrain.cells, cell, at, steps) { result.has(cell) }
    }
  }

  var lit = Set.of([at])
  steps = steps_from(terrain.cells, at)
  for cell in 0..cell_count {
    invariant lit.has(at)
    invariant every done in 0..cell {
      every near: Cell {
        if is_within(steps, done, flame.reach - 1) and grid.touches(done, near) { lit.has(near) }
      }
    }

    if steps[cell] is some(count) and count < flame.reach { lit.extend(grid.surrounding(cell)) }
  }

  lit
}

// A flame lights its own cell, and all around each cell that's a shorter walk away than its reach.
pub spec fn reaches(terrain: Terrain, at: Cell, flame: Flame, cell: Cell) -> Bool {
  cell == at or any near: Cell {
    grid.touches(near, cell)
      and any steps in 0..flame.reach { has_walk(terrain.cells, near, at, steps) }
  }
}
