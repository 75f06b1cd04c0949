// The steps that one treasure has been hauled, and the wages that they earn for its beacons.
import json { Json }
import ./ledger { Name }

pub type Tally { pub readonly steps: Size = 0, pub readonly credits: Map<Name, Size> = Map() }
  // No step is credited twice.
  claim @credits.values().sum() <= @steps

pub Tally is Json

pub fn Tally.new() -> Tally { Tally {} }

pub fn Tally.count_step(edit self, credited: Name?) {
  claim has_counted(old self, self, credited)

  @steps += 1
  if credited is some(name) { @credits[name] = (@credits.get(name) else 0) + 1 }
}

// There's one more step, which is this name's and nobody else's.
pub spec fn has_counted(was: Tally, now: Tally, credited: Name?) -> Bool {
  now.steps == was.steps + 1 and every name: Name {
    now.credits.get(name)
      == if credited == name { (was.credits.get(name) else 0) + 1 } else { was.credits.get(name) }
  }
}
