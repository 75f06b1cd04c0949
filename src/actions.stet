// What a player can do in a turn, and the rules for it. There are no files or locks here.
import random { Rng }
import ./beacons { Beacons }
import ./cave { Cave }
import ./grid { Cell, Direction, entrance }
import ./lantern { Flame, Lantern }
import ./ledger { Id, Ledger }
import ./tremor

pub type Action = watch | rest | step(Direction) | lift_or_put_down | set_flame(Flame) | call

pub type Obstacle = rock | rubble(Cell) | way_out

pub type Refusal = blocked(Obstacle) | nothing_to_lift | no_oil | hands_full | not_hauling

// A hauler can't hold a lantern up, which is why they need friends to light the way.
const hauling_flame: Flame = :low

pub fn act(
  edit cave: Cave,
  edit lantern: Lantern,
  id: Id,
  action: Action,
  standing: Beacons,
) -> Refusal? {
  require cave.has(id)
  claim only_acts_for((old cave).ledger, cave.ledger, id) and cave.terrain == (old cave).terrain
  claim cave.explorer(id).name == (old cave).explorer(id).name
  claim cave.explorer(id).at
    == if action is :step(direction) and (old cave).destination(id, direction) is some(next) {
      next
    } else {
      (old cave).explorer(id).at
    }

  match action {
    :watch | :rest => {}
    :step(direction) => {
      if not cave.step(id, direction, standing) { return :blocked(obstacle(cave, id, direction)) }
      lantern.lower_to(:bright)
    }
    :lift_or_put_down => {
      if not cave.lift_or_put_down(id) { return :nothing_to_lift }
      if cave.ledger.load_index(id) is not none { lantern.lower_to(hauling_flame) }
    }
    :set_flame(flame) => {
      is_hauling = cave.ledger.load_index(id) is not none
      if is_hauling and flame.reach > hauling_flame.reach { return :hands_full }
      if not lantern.set(flame) { return :no_oil }
    }
    :call => if not cave.start_or_end_call(id) { return :not_hauling }
  }

  none
}

// The other explorers haven't moved, and have what they had.
spec fn only_acts_for(was: Ledger, now: Ledger, id: Id) -> Bool {
  cave.others_stay(was, now, id) and every index, before in was.treasures {
    if before.whereabouts is :carried(hauler) and hauler != id {
      now.treasures.get(index) == before
    }
  }
}

// What has stopped a step. Apart from the way out, all that's beyond the map is rock.
fn obstacle(cave: Cave, id: Id, direction: Direction) -> Obstacle {
  here = cave.explorer(id).at
  next = grid.neighbor(here, direction) else return if here == entrance { :way_out } else { :rock }
  if cave.terrain.cells[next] is :rubble { :rubble(next) } else { :rock }
}

// Only a move shakes the cave, and a step doesn't bring down the passage that it leads into.
pub fn shaken_by(action: Action, cave: Cave, id: Id, edit rng: Rng) -> List<Cell> {
  target = match action {
    :rest => cave.explorer(id).at
    :step(direction) => cave.destination(id, direction) else return []
    :watch | :lift_or_put_down | :set_flame(_) | :call => return []
  }

  tremor.shaken_cells(cave.terrain, target, edit rng).filter(cell => cell != target)
}
