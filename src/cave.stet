// The rules of the game. There are no files or locks here.
import ./grid { Cell, Direction, entrance }
import ./ledger { Explorer, Id, Ledger, Name, announce }
import ./terrain { Terrain }

pub type Cave { pub readonly terrain: Terrain, pub readonly ledger: Ledger }
  // Everyone is on open ground, all of which is connected to the entrance.
  claim every _, explorer in @ledger.explorers { @terrain.is_open(explorer.at) }
  claim every id, _ in @ledger.explorers { id < @ledger.next_id }

pub fn Cave.new(terrain: Terrain) -> Cave { Cave { terrain, ledger: Ledger {} } }

// Returns none if the two don't fit together, as when the file was edited.
pub fn Cave.of(terrain: Terrain, take ledger: Ledger) -> Cave? {
  for id, explorer in ledger.explorers {
    if id >= ledger.next_id or not terrain.is_open(explorer.at) { return none }
  }

  Cave { terrain, ledger }
}

pub fn Cave.has(self, id: Id) -> Bool { @ledger.explorers.has(id) }

pub fn Cave.explorer(self, id: Id) -> Explorer {
  require @has(id)

  @ledger.explorers[id]
}

pub fn Cave.enter(edit self, name: Name) -> Id {
  claim not (old self).has(result) and @has(result)

  id = @ledger.next_id
  @ledger.next_id += 1
  @ledger.explorers[id] = Explorer { name, at: entrance }
  announce(edit @ledger.news, :entered(name))
  id
}

// Where a step would lead, or none if the way is blocked. Explorers can squeeze past each other.
pub fn Cave.destination(self, id: Id, direction: Direction) -> Cell? {
  require @has(id)

  next = try grid.neighbor(@explorer(id).at, direction)
  if @terrain.is_open(next) { next } else { none }
}

pub fn Cave.step(edit self, id: Id, direction: Direction) -> Bool {
  require @has(id)

  next = @destination(id, direction) else return false
  @ledger.explorers[id].at = next
  true
}

// Removes an explorer whose process has ended, however it ended.
pub fn Cave.snuff_out(edit self, id: Id) {
  claim not @has(id)

  explorer = @ledger.explorers.swap_remove(id) else return
  announce(edit @ledger.news, :went_out(explorer.name))
}
