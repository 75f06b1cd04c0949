// A lantern's flame and oil, and the cells that its light falls on.
import ./grid { Cell, cell_count }
import ./terrain { Terrain, steps_from }

// `reach` is in steps. `thirst` is how many times faster than a low flame it burns oil.
pub table Flame | reach: Int | thirst: Int {
  ember         | 0          | 0
  low           | 2          | 1
  bright        | 6          | 3
  beacon        | 16         | 3
}

// Oil is measured by how long it would feed a low flame.
pub const full_tank = 9m

pub type Lantern { pub readonly flame: Flame = :bright, pub readonly oil: Duration = full_tank }

pub fn Lantern.new() -> Lantern { Lantern {} }

pub fn Lantern.burn(edit self, time: Duration) {
  @oil = max(@oil - time * @flame.thirst, 0s)
  if @oil == 0s { @flame = :ember }
}

pub fn Lantern.refill(edit self) { @oil = full_tank }

// Returns false if there's no oil for that flame.
pub fn Lantern.set(edit self, flame: Flame) -> Bool {
  if flame is not :ember and @oil == 0s { return false }
  @flame = flame
  true
}

pub fn Lantern.lower_to(edit self, limit: Flame) {
  if @flame.reach > limit.reach { @flame = limit }
}

pub table dimmer(flame: Flame) -> Flame {
  :beacon        => :bright
  :bright        => :low
  :low or :ember => :ember
}

pub table brighter(flame: Flame) -> Flame {
  :ember          => :low
  :low or :bright => :bright
  :beacon         => :beacon
}

// Light spills along tunnels and around corners, and an ember lights only its own cell. The rim of
// the light is lit too, whether it's wall or not, so no shift in the dark can change its shape.
pub fn lit_cells(terrain: Terrain, at: Cell, flame: Flame) -> Set<Cell> {
  var lit = Set.of([at])
  steps = steps_from(terrain.cells, at)
  for cell in 0..cell_count {
    if steps[cell] is some(count) and count < flame.reach { lit.extend(grid.surrounding(cell)) }
  }

  lit
}
