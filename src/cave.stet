// The rules of the game. There are no files or locks here.
import random { Rng }
import ./beacons { Beacons }
import ./grid { Cell, Direction, entrance }
import ./hoard
import ./ledger { Explorer, Id, Ledger, Name, News, Treasure, Whereabouts, announce }
import ./tally { Wage }
import ./terrain { Cells, Shift, Terrain }

pub type Cave { pub readonly terrain: Terrain, pub readonly ledger: Ledger }
  claim fits(@terrain.cells, @ledger)
  // No gold is lost, copied or scored twice.
  claim every method except [restock] { pays_what_came_home((old self).ledger, @ledger) }
  claim every method except [restock] { treasures_move_fairly((old self).ledger, @ledger) }
  claim every method except [restock, step] { counts_stay((old self).ledger, @ledger) }
  claim every method { scores_are_earned((old self).ledger, @ledger) }
  claim every method except [enter, keep_places] {
    identical(@ledger.last_places, (old self).ledger.last_places)
  }

  claim every method except [shift] { @terrain == (old self).terrain }

// Everyone and everything is on open ground, and no treasure has vanished with an explorer.
pub spec fn fits(cells: Cells, ledger: Ledger) -> Bool {
  (every id, explorer in ledger.explorers { id < ledger.next_id and cells[explorer.at].is_open })
    and (every treasure in ledger.treasures {
      match treasure.whereabouts {
        :lying(cell) => cells[cell].is_open
        :carried(id) => ledger.explorers.has(id)
        :home => true
      }
    })
    and hauls_one_each(ledger.treasures)
    and only_haulers_call(ledger)
}

// So a call ends when the treasure leaves the caller's hands, however that happens.
spec fn only_haulers_call(ledger: Ledger) -> Bool {
  every id, explorer in ledger.explorers {
    if explorer.signal is some(:call) { ledger.load_index(id) is not none }
  }
}

// No two treasures are carried by the same explorer.
spec fn hauls_one_each(treasures: [Treasure]) -> Bool {
  every later in 0..treasures.size {
    every earlier in 0..later {
      if treasures[later].whereabouts is :carried(_) {
        treasures[earlier].whereabouts != treasures[later].whereabouts
      }
    }
  }
}

// The scores rise by the worth of what has come home, and by at most as much again.
spec fn pays_what_came_home(was: Ledger, now: Ledger) -> Bool {
  worth = gold_still_out(was) - gold_still_out(now)
  worth <= now.scores.values().sum() - was.scores.values().sum() <= 2 * worth
}

spec fn gold_still_out(ledger: Ledger) -> Int {
  ledger.treasures.sum(treasure => {
    if treasure.whereabouts is :home { 0 } else { treasure.kind.gold }
  })
}

// A treasure is only lifted or left where its hauler stands, or hauled to the entrance. Once it's
// home, it stays there.
spec fn treasures_move_fairly(was: Ledger, now: Ledger) -> Bool {
  now.treasures.size == was.treasures.size and every index, before in was.treasures {
    now.treasures[index].kind == before.kind
      and match (before.whereabouts, now.treasures[index].whereabouts) {
        (:lying(cell), :carried(id)) => stands_on(was, id, cell)
        (:carried(id), :lying(cell)) => stands_on(was, id, cell)
        (:carried(id), :home) => stands_on(now, id, entrance)
        (from, to) => from == to
      }
  }
}

pub spec fn counts_stay(was: Ledger, now: Ledger) -> Bool {
  every index, before in was.treasures { now.treasures.get(index)?.tally == before.tally }
}

spec fn stands_on(ledger: Ledger, id: Id, cell: Cell) -> Bool {
  ledger.explorers.get(id) is some(explorer) and explorer.at == cell
}

// Scores only change as a treasure comes home, by what it pays to its hauler and its beacons.
spec fn scores_are_earned(was: Ledger, now: Ledger) -> Bool {
  identical(now.scores, was.scores) or any index, before in was.treasures {
    before.whereabouts is :carried(id)
      and now.treasures.get(index) is some(after)
      and after.whereabouts is :home
      and was.explorers.get(id) is some(hauler)
      and is_paid(was, now, hauler.name, after)
  }
}

// The hauler has its whole worth, and every name has its share. No other score is made or changed.
spec fn is_paid(was: Ledger, now: Ledger, hauler: Name, treasure: Treasure) -> Bool {
  worth = treasure.kind.gold
  every name: Name {
    due = (if name == hauler { worth } else { 0 }) + tally.share_of(treasure.tally, worth, name)
    has_gained(was.scores, now.scores, name, due)
  }
}

spec fn has_gained(was: Map<Name, Size>, now: Map<Name, Size>, name: Name, gold: Int) -> Bool {
  now.get(name) == if gold == 0 { was.get(name) } else { (was.get(name) else 0) + gold }
}

pub fn Cave.new(terrain: Terrain, edit rng: Rng) -> Cave {
  Cave { terrain, ledger: Ledger { treasures: hoard.hide(terrain, edit rng) } }
}

// Returns none if the two don't fit together, as when the file was edited.
pub fn Cave.of(terrain: Terrain, take ledger: Ledger) -> Cave? {
  claim (result is not none) == fits(terrain.cells, ledger)
  claim if result is some(cave) { cave.terrain == terrain and identical(cave.ledger, ledger) }

  for id, explorer in ledger.explorers {
    if id >= ledger.next_id or not terrain.is_open(explorer.at) { return none }
    if explorer.is_calling() and ledger.load_index(id) is none { return none }
  }

  for index, treasure in ledger.treasures {
    match treasure.whereabouts {
      :lying(cell) => if not terrain.is_open(cell) { return none }
      :carried(id) => if not ledger.explorers.has(id) or ledger.load_index(id) != index {
        return none
      }
      :home => {}
    }
  }

  Cave { terrain, ledger }
}

pub fn Cave.has(self, id: Id) -> Bool { @ledger.explorers.has(id) }

pub fn Cave.explorer(self, id: Id) -> Explorer {
  require @has(id)

  @ledger.explorers[id]
}

pub fn Cave.load(self, id: Id) -> Treasure? { @ledger.treasures[try @ledger.load_index(id)] }

// Where this name's last light went out. That place is dark, so it may be under rubble by now, and
// then there's nowhere to go back to.
pub fn Cave.place_to_resume(self, name: Name) -> Cell? {
  cell = try @ledger.last_places.get(name)
  if @terrain.is_open(cell) { cell } else { none }
}

pub fn Cave.enter(edit self, name: Name, resume: Bool = false) -> Id {
  claim not (old self).has(result) and @has(result) and result == (old self).ledger.next_id
  claim @explorer(result)
    == Explorer { name, at: start_of(@terrain, (old self).ledger.last_places.get(name), resume) }
  claim others_stay((old self).ledger, @ledger, result)
  claim @ledger.treasures == (old self).ledger.treasures
  claim identical(@ledger.scores, (old self).ledger.scores)

  // This name's place is used up, and no other is touched.
  claim every other: Name {
    @ledger.last_places.get(other)
      == if other == name { none } else { (old self).ledger.last_places.get(other) }
  }

  place = if resume { @place_to_resume(name) } else { none }
  id = @ledger.next_id
  @ledger.next_id += 1
  @ledger.explorers[id] = Explorer { name, at: place else entrance }
  _ = @ledger.last_places.swap_remove(name)
  announce(edit @ledger.news, if place is none { :entered(name) } else { :came_back(name) })
  id
}

// Only someone who asks to resume, and whose name has a place that's open, starts there.
pub spec fn start_of(terrain: Terrain, place: Cell?, resume: Bool) -> Cell {
  if resume and place is some(cell) and terrain.is_open(cell) { cell } else { entrance }
}

// Every explorer but this one is as they were.
pub spec fn others_stay(was: Ledger, now: Ledger, id: Id) -> Bool {
  every other: Id {
    other == id or now.explorers.get(other) == was.explorers.get(other)
  }
}

// Where a step would lead, or none if the way is blocked. Explorers can squeeze past each other.
pub fn Cave.destination(self, id: Id, direction: Direction) -> Cell? {
  require @has(id)

  next = try grid.neighbor(@explorer(id).at, direction)
  if @terrain.is_open(next) { next } else { none }
}

// `standing` is the beacons who are alive, one of whom may be credited with a hauler's step.
pub fn Cave.step(edit self, id: Id, direction: Direction, standing: Beacons = Map()) -> Bool {
  require @has(id)
  spec was = (old self).ledger
  spec walker = was.explorers[id]

  // The explorer goes one cell that way if it's open, and nobody else moves.
  claim if grid.neighbor(walker.at, direction) is some(next) and @terrain.is_open(next) {
    result
      and @ledger.explorers.get(id)
        == if next == entrance {
          Explorer { ..without_call(walker), at: next }
        } else {
          Explorer { ..walker, at: next }
        }
  } else {
    not result and identical(self, old self)
  }

  claim others_stay(was, @ledger, id)

  // What they haul counts the step, and is home if they've reached the entrance. No other treasure
  // changes.
  claim @ledger.treasures.size == was.treasures.size
  claim every index, before in was.treasures {
    after = @ledger.treasures[index]
    here = @ledger.explorers[id].at
    if result and before.whereabouts == :carried(id) {
      tally.has_counted(before.tally, after.tally, beacons.credited(@terrain, standing, here))
        and if here == entrance {
          after.whereabouts is :home and is_paid(was, @ledger, walker.name, after)
        } else {
          after.whereabouts == before.whereabouts
        }
    } else {
      after == before
    }
  }

  next = @destination(id, direction) else return false
  @ledger.explorers[id].at = next
  if @ledger.load_index(id) is some(index) {
    @ledger.treasures[index].tally.count_step(beacons.credited(@terrain, standing, next))
  }

  if next == entrance { @bring_home(id) }
  true
}

fn Cave.bring_home(edit self, id: Id) {
  require @has(id), @explorer(id).at == entrance
  spec was = (old self).ledger

  claim @ledger.explorers.get(id) == without_call(was.explorers[id])
  claim others_stay(was, @ledger, id)
  claim if was.load_index(id) is some(index) {
    is_moved(was, @ledger, index, :carried(id), :home)
      and is_paid(was, @ledger, was.explorers[id].name, was.treasures[index])
  } else {
    identical(@ledger, was)
  }

  index = @ledger.load_index(id) else return
  name = @explorer(id).name
  kind = @ledger.treasures[index].kind
  @ledger.treasures[index].whereabouts = :home
  @ledger.explorers[id].end_call()
  pay_wages(edit @ledger.scores, edit @ledger.news, @ledger.treasures[index].tally.wages(kind.gold))
  pay(edit @ledger.scores, name, kind.gold)
  announce(edit @ledger.news, :brought_home(name, kind))
}

fn pay_wages(edit scores: Map<Name, Size>, edit news: List<News>, wages: [Wage]) {
  proved require every wage in wages { wage.gold > 0 }
  claim every name: Name {
    has_gained(old scores, scores, name, tally.paid_to(wages, name))
  }

  claim scores.values().sum() == (old scores).values().sum() + wages.sum(wage => wage.gold)

  for done, wage in wages {
    invariant every name: Name {
      has_gained(old scores, scores, name, tally.paid_to(wages[..done], name))
    }

    invariant scores.values().sum()
      == (old scores).values().sum() + wages[..done].sum(paid => paid.gold)

    pay(edit scores, wage.name, wage.gold)
    announce(edit news, :earned(wage.name, wage.gold))
  }
}

fn pay(edit scores: Map<Name, Size>, name: Name, gold: Size) {
  scores[name] = (scores.get(name) else 0) + gold
}

// Puts down what the explorer is hauling, or else lifts a treasure that's at their feet. Returns
// false if there's neither.
pub fn Cave.lift_or_put_down(edit self, id: Id) -> Bool {
  require @has(id)
  spec was = (old self).ledger
  spec in_arms = Whereabouts.carried(id)
  spec at_feet = Whereabouts.lying(was.explorers[id].at)

  claim result == was.treasures.any(
    treasure => treasure.whereabouts == in_arms or treasure.whereabouts == at_feet
  )
  claim identical(@ledger, Ledger {
    ..was,
    treasures: @ledger.treasures,
    explorers: @ledger.explorers,
  })

  claim @ledger.explorers.get(id) == without_call(was.explorers[id])
  claim others_stay(was, @ledger, id)
  claim if result {
    any index in 0..was.treasures.size {
      is_moved(was, @ledger, index, in_arms, at_feet)
        or is_moved(was, @ledger, index, at_feet, in_arms)
    }
  } else {
    @ledger.treasures == was.treasures
  }

  here = @explorer(id).at
  if @ledger.load_index(id) is some(index) {
    @ledger.treasures[index].whereabouts = :lying(here)
    @ledger.explorers[id].end_call()
  } else {
    index = @ledger.treasure_index_at(here) else return false
    @ledger.treasures[index].whereabouts = :carried(id)
  }

  true
}

spec fn without_call(explorer: Explorer) -> Explorer {
  if explorer.signal is some(:call) { Explorer { ..explorer, signal: none } } else { explorer }
}

// Starts a hauler's call for a beacon, or ends it. Returns false for anyone else.
pub fn Cave.start_or_end_call(edit self, id: Id) -> Bool {
  require @has(id)
  spec was = (old self).ledger
  spec caller = was.explorers[id]

  claim result == (was.load_index(id) is not none)
  claim identical(@ledger, Ledger { ..was, explorers: @ledger.explorers })
  claim others_stay(was, @ledger, id)
  claim @ledger.explorers.get(id)
    == if result and caller.signal is not some(:call) {
      Explorer { ..caller, signal: :call }
    } else {
      without_call(caller)
    }

  if @ledger.load_index(id) is none { return false }
  edit hauler = @ledger.explorers[id]
  hauler.signal = if hauler.is_calling() { none } else { :call }
  true
}

// Records whether the explorer's flame is a beacon, for the others to read.
pub fn Cave.show_flame(edit self, id: Id, is_beacon: Bool) {
  require @has(id)
  spec was = (old self).ledger

  claim identical(@ledger, Ledger { ..was, explorers: @ledger.explorers })
  claim others_stay(was, @ledger, id)
  claim @ledger.explorers.get(id) is some(now)
    and now == Explorer { ..was.explorers[id], signal: now.signal }
    and (now.signal is some(:beacon)) == is_beacon

  edit explorer = @ledger.explorers[id]
  if is_beacon {
    explorer.signal = :beacon
  } else if explorer.signal is some(:beacon) {
    explorer.signal = none
  }
}

// Whether this treasure has gone from here to there, and no other has changed.
spec fn is_moved(was: Ledger, now: Ledger, index: Int, from: Whereabouts, to: Whereabouts) -> Bool {
  0 <= index < was.treasures.size
    and was.treasures[index].whereabouts == from
    and now.treasures
      == was.treasures.with_item_at(index, Treasure { ..was.treasures[index], whereabouts: to })
}

// Removes an explorer whose process has ended, however it ended.
pub fn Cave.snuff_out(edit self, id: Id) {
  claim not @has(id) and others_stay((old self).ledger, @ledger, id)

  // What they hauled now lies where they stood, and no other treasure has changed.
  claim @ledger.treasures.size == (old self).ledger.treasures.size
  claim every index, was in (old self).ledger.treasures {
    if was.whereabouts == :carried(id) {
      @ledger.treasures[index]
        == Treasure { ..was, whereabouts: :lying((old self).explorer(id).at) }
    } else {
      @ledger.treasures[index] == was
    }
  }

  claim @ledger.next_id == (old self).ledger.next_id

  // So it makes no difference how many players notice the same death.
  claim if not (old self).has(id) { identical(self, old self) }

  explorer = @ledger.explorers.get(id) else return
  announce(edit @ledger.news, :went_out(explorer.name))
  for index in 0..@ledger.treasures.size {
    if @ledger.treasures[index].whereabouts == :carried(id) {
      @ledger.treasures[index].whereabouts = :lying(explorer.at)
      announce(edit @ledger.news, :dropped(explorer.name, @ledger.treasures[index].kind))
    }
  }

  _ = @ledger.explorers.swap_remove(id)
}

// Records where these lights went out. Of two with one name, the one who entered later counts.
pub fn Cave.keep_places(edit self, dead: Map<Id, Explorer>) {
  spec was = (old self).ledger

  claim identical(@ledger, Ledger { ..was, last_places: @ledger.last_places })
  claim every id, explorer in dead {
    if is_last_of_name(dead, id) { @ledger.last_places.get(explorer.name) == explorer.at }
  }

  claim every name: Name {
    @ledger.last_places.get(name) == was.last_places.get(name)
      or any _, explorer in dead { explorer.name == name }
  }

  // Ids are given out in the order of entering, which a Map's order loses when someone leaves.
  ids = dead.keys().sorted()
  for done, id in ids {
    invariant identical(@ledger, Ledger { ..was, last_places: @ledger.last_places })
    invariant every earlier in ids[..done] {
      if is_last_of_name(dead, earlier) {
        @ledger.last_places.get(dead[earlier].name) == dead[earlier].at
      }
    }

    @ledger.last_places[dead[id].name] = dead[id].at
  }
}

spec fn is_last_of_name(dead: Map<Id, Explorer>, id: Id) -> Bool {
  every other_id, other in dead { other_id <= id or other.name != dead.get(id)?.name }
}

// Hides a new hoard, if all of the last one is home.
pub fn Cave.restock(edit self, edit rng: Rng) {
  claim identical(@ledger.scores, (old self).ledger.scores)
  claim identical(@ledger.explorers, (old self).ledger.explorers)
  claim every treasure in (old self).ledger.treasures {
    if treasure.whereabouts is not :home { identical(self, old self) }
  }

  claim identical(self, old self)
    or every treasure in @ledger.treasures { treasure.tally.steps == 0 }

  if @ledger.treasures.any(treasure => treasure.whereabouts is not :home) { return }
  @ledger.treasures = hoard.hide(@terrain, edit rng)
  @ledger.hoards_cleared += 1
  announce(edit @ledger.news, :new_hoard)
}

// Clears the first rubble among the `dark` cells, and blocks the first passage among them that
// nobody needs. If either is lacking, nothing changes.
pub fn Cave.shift(edit self, dark: [Cell]) -> Shift? {
  claim every cell: Cell {
    if not dark.has(cell) { @terrain.cells[cell] == (old self).terrain.cells[cell] }
  }

  claim if result is some(shift) { dark.has(shift.opens) and dark.has(shift.closes) }
  claim terrain.is_shifted((old self).terrain.cells, @terrain.cells, result)
  claim identical(@ledger, (old self).ledger)

  opens = try dark.first_where(cell => @terrain.cells[cell] is :rubble)
  for closes in dark {
    if @terrain.cells[closes] is not :passage or @ledger.occupies(closes) { continue }
    shift = Shift { opens, closes }
    @terrain = @terrain.after(shift) else continue
    return shift
  }

  none
}
