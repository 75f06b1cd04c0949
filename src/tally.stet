// The steps that one treasure has been hauled, and the wages that they earn for its beacons.
import json { Json }
import ./ledger { Name }

pub type Tally { pub readonly steps: Size = 0, pub readonly credits: Map<Name, Size> = Map() }
  // No step is credited twice.
  claim @credits.values().sum() <= @steps

pub Tally is Json

pub fn Tally.new() -> Tally { Tally {} }

pub fn Tally.count_step(edit self, credited: Name?) {
  claim has_counted(old self, self, credited)

  @steps += 1
  if credited is some(name) { @credits[name] = (@credits.get(name) else 0) + 1 }
}

// There's one more step, which is this name's and nobody else's.
pub spec fn has_counted(was: Tally, now: Tally, credited: Name?) -> Bool {
  now.steps == was.steps + 1 and every name: Name {
    now.credits.get(name)
      == if credited == name { (was.credits.get(name) else 0) + 1 } else { was.credits.get(name) }
  }
}

pub data Wage { name: Name, gold: Size }

// The wages above 0, smallest first and then by name.
pub fn Tally.wages(self, worth: Size) -> List<Wage> {
  require @steps > 0
  claim result.sum(wage => wage.gold) <= worth
  claim every wage in result { wage.gold > 0 }
  claim every name: Name { paid_to(result, name) == share_of(self, worth, name) }

  var wages = List<Wage>()
  for name, credit in @credits {
    invariant wages.sum(wage => wage.gold) * @steps
      <= worth * (@credits.values().sum() - _rest.entry_list().sum(entry => entry.value))

    gold = worth * credit / @steps
    if gold > 0 { wages.push(Wage { name, gold }) }
  }

  wages.sorted_by(wage => (wage.gold, wage.name[..]))
}

pub spec fn paid_to(wages: [Wage], name: Name) -> Int {
  wages.sum(wage => if wage.name == name { wage.gold } else { 0 })
}

// The worth times the name's steps, divided by all the steps, rounded down.
pub spec fn share_of(tally: Tally, worth: Int, name: Name) -> Int {
  if tally.steps == 0 { 0 } else { worth * (tally.credits.get(name) else 0) / tally.steps }
}

test "wages are rounded down, and go smallest first and then by name, with none of 0" {
  var tally = Tally.new()
  for (name, steps) in [("cy", 5), ("ann", 9), ("dee", 1), ("bob", 4)] {
    for _ in 0..steps { tally.count_step(name) }
  }

  tally.count_step(none)
  expect tally.wages(10).map(wage => "{wage.name} {wage.gold}") == ["bob 2", "cy 2", "ann 4"]
}
