// What the locks on a cave file mean. The kernel ends them all when their process ends.
//
// - A shared lock on a cell's byte is light.
// - An exclusive lock on a cell's byte lets its holder shift that cell.
// - A lock on `turn_offset` is a turn: exclusive to change the cave, or shared to read it.
// - The rest of the title's bytes are for the line for a turn, which is in waiting.stet.
// - A shared lock on an explorer's own byte, far past the file's end, says that they're alive.
//
// A lock belongs to an open file, and never conflicts with another lock of the same one. So a
// player opens the cave twice, as Hands and as a Light, and their own light stops their own shifts.
part waiting

import io
import system { Lock }
import tasks
import ./cave_file { offset_of }
import ./grid { Cell, cell_count }
import ./ledger { Id }

const turn_offset = 0

fn life_offset(id: Id) -> Int { (1 << 40) + id }

// No lock can be taken for another cell's, another explorer's, or one of another kind.
pub proof fn locks_are_apart(cell: Cell, other_cell: Cell, id: Id, other_id: Id) {
  claim turn_offset < offset_of(cell) < life_offset(id)
  claim every rank: Rank {
    turn_offset < rank_offset(rank) < guest_offset < badge_offset
  }

  claim badge_offset + badge_bits <= spare_offset < offset_of(cell)
  claim if cell != other_cell { offset_of(cell) != offset_of(other_cell) }
  claim if id != other_id { life_offset(id) != life_offset(other_id) }
}

// Returns false if someone else has a lock that's in the way.
fn try_lock(file: io.File, at: Int, count: Int, mode: Lock) -> Bool {
  match Disk.lock(file.handle, at, count, mode) {
    :done => true
    :failed(:busy) => false
    :failed(reason) => fail file.error(reason)
  }
}

fn unlock(file: io.File, at: Int, count: Int) {
  if Disk.lock(file.handle, at, count, :unlock) is :failed(reason) { fail file.error(reason) }
}

fn is_locked(file: io.File, at: Int, count: Int) -> Bool {
  match Disk.is_locked(file.handle, at, count) {
    :locked => true
    :unlocked => false
    :failed(reason) => fail file.error(reason)
  }
}

pub type Hands { pub readonly file: io.File }

pub fn Hands.new(take file: io.File) -> Hands { Hands { file } }

// Runs `work` during a turn, and then lets go of the turn and of any cells that were seized. It
// waits for as long as other turns keep ending, and fails with Stalled if one outlasts `patience`.
pub fn Hands.in_turn<T, E>(self, mode: Lock, patience: Duration, work: fn() -> T fails E) -> T {
  outcome = {
    @begin_turn(mode, patience)
    work()
  } catch e {
    @end_turn()
    fail e
  }

  @end_turn()
  outcome
}

fn Hands.begin_turn(self, mode: Lock, patience: Duration) {
  claim if succeeds {
    Disk.lock(at: turn_offset, count: 1, mode: mode) returned :done
  }

  claim mode is :unlock or has_only_left_ranks()

  var wait = Wait.new(patience, is_reader: mode is :shared)
  loop {
    wait.note_if_free(@file)
    if wait.admission(@file) is some(admission) and try_lock(@file, turn_offset, 1, mode) {
      return show_admission(@file, admission)
    }

    wait.move_up(@file)
    wait.fail_if_stalled(@file)
    wait.take_nap(@file)
  }
}

// Nothing has been unlocked but ranks in the line, so no turn and no cell has been given up.
pub spec fn has_only_left_ranks() -> Bool {
  every Disk.lock(_, at, count, mode) returned _ {
    mode is not :unlock or (turn_offset < at and at + count <= guest_offset)
  }
}

// This also gives up the rank, and the badge or the guest's mark.
fn Hands.end_turn(self) {
  claim if succeeds {
    any Disk.lock(_, at, count, mode) returned :done {
      mode is :unlock and at <= turn_offset and covers_every_cell(at, count)
    }
  }

  unlock(@file, turn_offset, offset_of(cell_count - 1) + 1)
}

spec fn covers_every_cell(at: Int, count: Int) -> Bool {
  every cell: Cell { at <= offset_of(cell) < at + count }
}

// Locks a cell so that it can be shifted. Returns false if it's lit.
pub fn Hands.seize(self, cell: Cell) -> Bool {
  claim if succeeds and result {
    Disk.lock(at: offset_of(cell), count: 1, mode: :exclusive) returned :done
  }

  try_lock(@file, offset_of(cell), 1, :exclusive)
}

// Lets go of every cell that was seized, and keeps the turn.
pub fn Hands.release_cells(self) {
  claim before Disk.lock(_, at, count, mode) {
    mode is :unlock and at > turn_offset and covers_every_cell(at, count)
  }

  claim if succeeds { Disk.lock returned :done }

  unlock(@file, offset_of(0), offset_of(cell_count - 1) + 1 - offset_of(0))
}

pub fn Hands.is_alive(self, id: Id) -> Bool {
  claim if succeeds {
    if result { is_seen_alive(id) } else { is_seen_dead(id) }
  }

  is_locked(@file, life_offset(id), 1)
}

// Whether another program's lock runs on over the explorers' bytes, so that the dead look alive.
// No explorer has the byte that's asked about.
pub fn Hands.are_deaths_hidden(self) -> Bool { is_locked(@file, life_offset(0) - 1, 1) }

pub spec fn is_seen_alive(id: Id) -> Bool {
  Disk.is_locked(at: life_offset(id), count: 1) returned :locked
}

pub spec fn is_seen_dead(id: Id) -> Bool {
  Disk.is_locked(at: life_offset(id), count: 1) returned :unlocked
}

pub spec fn is_seen_lit(cell: Cell) -> Bool {
  Disk.is_locked(at: offset_of(cell), count: 1) returned :locked
}

// The cells that anybody lights. Ask during a turn, when nobody else has any seized.
pub fn Hands.lit_cells(self) -> Set<Cell> {
  claim if succeeds {
    every cell in result { is_seen_lit(cell) }
  }

  var lit = Set<Cell>()
  for first in 0..cell_count by grid.width {
    if not is_locked(@file, offset_of(first), grid.width) { continue }
    for cell in first..first + grid.width {
      if is_locked(@file, offset_of(cell), 1) { lit.add(cell) }
    }
  }

  lit
}

// A player's light and life are on one open file, so they end at the same instant.
pub type Light { file: io.File, pub readonly cells: Set<Cell> = Set() }

pub fn Light.new(take file: io.File) -> Light { Light { file } }

// The lock is shared because a process that died before it could save this id may still have it.
pub fn Light.show_alive(self, id: Id) {
  claim if succeeds { has_shown_alive(self, id) }

  if not try_lock(@file, life_offset(id), 1, :shared) { fail @file.error(:busy) }
}

pub spec fn has_shown_alive(light: Light, id: Id) -> Bool {
  any Disk.lock(file, at, count, mode) returned :done {
    identical(file, light.file.handle) and at == life_offset(id) and count == 1 and mode is :shared
  }
}

// The kernel has granted a lock on each cell that's newly lit, and ended each one that's been left.
pub spec fn has_moved(was: Light, now: Light) -> Bool {
  identical(now.file, was.file) and every cell: Cell {
    was.cells.has(cell) == now.cells.has(cell)
      or has_set(now, cell, if now.cells.has(cell) { :shared } else { :unlock })
  }
}

pub spec fn has_set(light: Light, cell: Cell, wanted: Lock) -> Bool {
  any Disk.lock(file, at, count, mode) returned :done {
    identical(file, light.file.handle) and at == offset_of(cell) and count == 1 and mode == wanted
  }
}

// Only an exclusive lock is in a lantern's way, and players only have those during their own turns.
pub spec fn is_held_by_another(cell: Cell) -> Bool {
  Disk.lock(at: offset_of(cell), count: 1, mode: :shared) returned :failed(:busy)
}

// Moves the light. A cell that stays lit is never unlocked, and one that can't be locked stays
// dark.
pub fn Light.shine_on(edit self, wanted: Set<Cell>) {
  claim if succeeds { has_moved(old self, self) }
  claim if succeeds {
    every cell: Cell {
      if wanted.has(cell) {
        @cells.has(cell) or is_held_by_another(cell)
      } else {
        not @cells.has(cell)
      }
    }
  }

  claim before Disk.lock(file, at, count, mode) {
    identical(file, (old self).file.handle) and count == 1 and any cell: Cell {
      at == offset_of(cell) and mode == if wanted.has(cell) { :shared } else { :unlock }
    }
  }

  for cell in wanted.difference(@cells) {
    if try_lock(@file, offset_of(cell), 1, :shared) { _ = @cells.add(cell) }
  }

  for cell in @cells.difference(wanted) {
    unlock(@file, offset_of(cell), 1)
    _ = @cells.swap_remove(cell)
  }
}
