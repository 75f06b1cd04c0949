// The cave file: a title line, a drawing with one byte for each cell, and a journal that holds the
// ledger. The drawing is changed in place, so a lock on a cell is a lock on that very byte.
import io
import json
import ./cave { Cave }
import ./grid { Cell }
import ./journal { Journal }
import ./ledger { Ledger }
import ./terrain { Cells, Ground, Shift, Terrain }

// Every save writes the title, so an older program can't go on to drop what it doesn't know.
const title = "Lanterns in a Shifting Cave (version 3)\n"

const known_titles: List<Text> = [
  "Lanterns in a Shifting Cave (version 1)\n",
  "Lanterns in a Shifting Cave (version 2)\n",
  title,
]

pub type BadCave =
  | not_a_cave
  | damaged
  | not_at_path  // the player's path no longer leads to the file that they opened
  | copied_over  // it's the same file, but it no longer holds the cave that the player was in

pub BadCave is Shown {
  fn text(self) -> LogLine {
    match self {
      :not_a_cave => "that file isn't a cave"
      :damaged => "the cave file is damaged"
      :not_at_path => "the cave has been moved, removed or replaced"
      :copied_over => "the cave file was replaced or altered"
    }
  }
}

// A cave as it was read from its file.
pub type Stored { pub readonly cave: Cave, journal: Journal }

pub fn offset_of(cell: Cell) -> Size {
  claim title.size <= result < journal.start

  title.size + terrain.drawn_at(cell)
}

// Whether a write of that size would leave every cell's byte alone.
pub spec fn misses_the_cells(at: Int, size: Int) -> Bool {
  at + size <= title.size or at >= journal.start
}

// Whether each cell's byte in a file is the symbol for its ground.
pub spec fn shows(contents: [u8], cells: Cells) -> Bool {
  contents.size >= journal.start
    and every cell: Cell { contents[offset_of(cell)] == cells[cell].symbol }
}

pub fn create(path: Path, cave: Cave) {
  claim before io.save_new(_, bytes) { shows(bytes, cave.terrain.cells) }

  var contents = concat([title, cave.terrain.drawing()])
  contents.grow_to(journal.start, 0)
  io.save_new(path, contents + journal.first_bytes(json.encode(cave.ledger)))
}

pub fn read_stored(file: io.File) -> Stored {
  claim never uses files except [files.read]
  claim every contents: List<u8> {
    if succeeds and io.holds(file.name, contents) { is_read_from(contents, result) }
  }

  first_line = file.read_exact(0, title.size) else fail BadCave.not_a_cave
  if not known_titles.any(known => first_line == known.bytes) { fail BadCave.not_a_cave }
  contents = file.read_exact(0, file.size()) else fail BadCave.damaged
  parse(contents) else fail BadCave.damaged
}

spec fn is_read_from(contents: [u8], stored: Stored) -> Bool {
  shows(contents, stored.cave.terrain.cells)
    and Journal.of(contents) == stored.journal
    and identical(ledger_in(stored.journal), stored.cave.ledger)
}

fn ledger_in(tail: Journal) -> Ledger? { json.try_decode<Ledger>(try tail.last.body.utf8()) }

fn parse(contents: [u8]) -> Stored? {
  claim if result is some(stored) { is_read_from(contents, stored) }

  // No whole cave is refused.
  claim every cells: Cells {
    if shows(contents, cells)
        and terrain.is_all_connected(cells)
        and Journal.of(contents) is some(tail)
        and ledger_in(tail) is some(ledger)
        and cave.fits(cells, ledger) {
      result is not none
    }
  }

  drawing = try contents.slice(title.size, title.size + terrain.drawing_size)
  tail = try Journal.of(contents)
  ledger = try ledger_in(tail)
  Stored { cave: try Cave.of(try Terrain.from_drawing(drawing), ledger), journal: tail }
}

// Saves a turn, which began with `shift` and left the cave as `after`. Wherever a kill or a power
// cut stops it, the file holds a whole cave:
// - The new way is open, and on the disk, before the old one closes or anybody is recorded in it.
// - The same sync saves the last turn's ledger, before the journal gives up the one before that.
// - It does so even if an earlier sync has failed, since all that one could have lost is written
//   again. The title stands in for the cells, which may be lit: a disk saves them in one block.
pub fn save(path: Path, file: io.File, before: Stored, shift: Shift?, after: Cave) {
  proved require is_one_turn(before.cave, shift, after)

  // The only cells that are written are the shift's two, and the new way is synced first.
  claim before io.File.write_at(target, at, data) {
    identical(target, file)
      and (misses_the_cells(at, data.size)
        or (shift is some(made)
          and (is_cell_write(at, data, made.opens, :passage)
            or (is_cell_write(at, data, made.closes, :rubble) and io.File.sync returned _))))
  }

  claim before io.File.sync(target) {
    identical(target, file)
      and io.File.write_at(at: 0) returned _
      and Journal.rewrite_last returned _
      and (after.ledger == before.cave.ledger or Journal.make_room returned _)
      and if shift is some(made) { has_written(made.opens, :passage) }
  }

  // Nothing is changed or synced in a file that the path no longer leads to.
  claim before io.File.write_at(target, _, _) { is_seen_at(path, target) }
  claim before io.File.resize(target, _) { is_seen_at(path, target) }
  claim before io.File.sync(target) { is_seen_at(path, target) }

  claim before Journal.write_next(tail, _, body) {
    io.File.sync returned _ and identical(tail, before.journal) and json.spells(body, after.ledger)
  }

  claim Journal.write_next.calls.size <= 1

  // Nothing is left out.
  claim if succeeds and shift is some(made) {
    has_written(made.opens, :passage) and has_written(made.closes, :rubble)
  }

  claim if succeeds and after.ledger != before.cave.ledger { Journal.write_next returned _ }

  has_new_ledger = after.ledger != before.cave.ledger
  if shift is none and not has_new_ledger { return }
  if not leads_to(path, file) { fail BadCave.not_at_path }

  body = json.encode(after.ledger)
  file.write_at(0, title)
  before.journal.rewrite_last(file)
  if has_new_ledger { before.journal.make_room(file, body.size) }
  if shift is some(made) { write_cell(file, made.opens, :passage) }

  // A sync fails in this way if the file has been removed since the turn began.
  file.sync() catch io.Error { reason: :missing, .. } { fail BadCave.not_at_path }
  if shift is some(made) { write_cell(file, made.closes, :rubble) }
  if has_new_ledger { before.journal.write_next(file, body) }
}

// A path leads nowhere if its links form a loop, or a folder on the way can't be entered.
fn leads_to(path: Path, file: io.File) -> Bool {
  found = io.stat(path) catch io.Error { reason: :invalid | :denied, .. } { return false }
  found is some(there) and there.is_same_file(file.stat())
}

pub spec fn is_seen_at(path: Path, file: io.File) -> Bool {
  any io.stat(asked) returned found {
    identical(asked, path) and found is some(there) and any io.File.stat(opened) returned own {
      identical(opened, file) and there.device == own.device and there.inode == own.inode
    }
  }
}

fn write_cell(file: io.File, cell: Cell, ground: Ground) {
  file.write_at(offset_of(cell), [ground.symbol])
}

spec fn is_cell_write(at: Int, data: [u8], cell: Cell, ground: Ground) -> Bool {
  at == offset_of(cell) and data == [ground.symbol]
}

spec fn has_written(cell: Cell, ground: Ground) -> Bool {
  any io.File.write_at(_, at, data) returned _ { is_cell_write(at, data, cell, ground) }
}

// The shift is all that has changed the terrain, and it spares everyone in the old ledger too.
spec fn is_one_turn(before: Cave, shift: Shift?, after: Cave) -> Bool {
  terrain.is_shifted(before.terrain.cells, after.terrain.cells, shift)
    and cave.fits(after.terrain.cells, before.ledger)
}

// The two writes of a shift turn the old cave's bytes into the new one's. Between them, and after
// them, nobody is cut off or buried, whichever of the two ledgers the journal has.
pub proof fn every_stage_is_whole(contents: [u8], before: Cave, shift: Shift, after: Cave) {
  require shows(contents, before.terrain.cells), is_one_turn(before, shift, after)

  spec opened = contents.with_item_at(offset_of(shift.opens), Ground.passage.symbol)
  spec closed = opened.with_item_at(offset_of(shift.closes), Ground.rubble.symbol)
  spec halfway = terrain.with_passage(before.terrain.cells, shift.opens)

  claim shows(opened, halfway) and shows(closed, after.terrain.cells)
  claim every cells in [halfway, after.terrain.cells] {
    terrain.is_all_connected(cells)
      and cave.fits(cells, before.ledger)
      and cave.fits(cells, after.ledger)
  }

  terrain.is_connected_halfway(before.terrain, shift, after.terrain)
}
