import system { FakeDisk }
import ./testing/caves { cave_on_disk, create_sketch }
import ./testing/sketches { at, ring }

with Fs, Disk, FileInfo, FileControl = FakeDisk.new()

fn open_new_ring() -> io.File {
  create_sketch(ring, [at(3, 1)])
  io.open_to_write("cave")
}

// Opens the north way and closes the south one, and has someone walk into the new way.
fn take_a_turn(file: io.File) -> Cave {
  before = read_stored(file)
  var cave = before.cave
  shift = cave.shift([at(2, 0), at(2, 2)])
  ann = cave.enter("ann")
  expect shift is not none and cave.step(ann, :east) and cave.step(ann, :east)
  save("cave", file, before, shift, cave)
  cave
}

test "a turn reads back, with each cell in its own byte" {
  file = open_new_ring()
  cave = take_a_turn(file)
  expect read_stored(file).cave == cave
  expect io.read("cave")[offset_of(at(2, 0))] == ','
}

test "a power cut at any point of a turn leaves a whole cave" {
  file = open_new_ring()
  Disk.power_loss_after = each(0..7)
  _ = take_a_turn(file) catch _ {}
  Disk.restart(each(0..10))
  expect cave_on_disk().ledger.treasure_index_at(at(3, 1)) is not none
}

test "other files and damaged caves are refused" {
  io.save("list", each("", "eggs\n".repeat(100)))
  expect read_stored(io.open("list")) fails BadCave.not_a_cave

  file = open_new_ring()
  if each(true, false) { file.resize(file.size() - 1) } else { write_cell(file, at(2, 2), :rubble) }
  expect read_stored(file) fails BadCave.damaged
}

test "a treasure that credits more steps than it has counted is refused" {
  file = open_new_ring()
  credits = each(2, 3)
  tally = `"tally":{"steps":3,"credits":{"ann":1,"bob":N}}`.replace("N", "{credits}")
  ledger = `{"treasures":[{"kind":"cup","place":"home",T}]}`.replace("T", tally)
  read_stored(file).journal.write_next(file, ledger)
  if credits == 2 { _ = read_stored(file) } else { expect read_stored(file) fails BadCave.damaged }
}

test "a cave of version 1 or 2 opens, and is version 3 once it's saved" {
  file = open_new_ring()
  file.write_at(0, "Lanterns in a Shifting Cave (version {each(1, 2)})\n")
  cave = take_a_turn(file)
  expect read_stored(file).cave == cave
  expect io.read("cave").starts_with("Lanterns in a Shifting Cave (version 3)\n")

  file.write_at(0, "Lanterns in a Shifting Cave (version 4)\n")
  expect read_stored(file) fails BadCave.not_a_cave
}

// Makes the one shift that the ring allows, and lets in someone whose name makes the ledger grow.
fn shift_and_enter(name_size: Size) -> Cave {
  file = io.open_to_write("cave", create: false)
  before = read_stored(file)
  var cave = before.cave
  shift = cave.shift([at(2, 0), at(2, 2)])
  _ = cave.enter("x".repeat(name_size))
  save("cave", file, before, shift, cave)
  cave
}

// What a failed sync lost still reads back, so later turns can't tell that it isn't on the disk.
// The longer names take the ledger into blocks that the file has never had.
test "a power cut in the turns after a failed sync leaves a whole cave, and loses at most a move" {
  set_time_limit(120s)
  _ = open_new_ring()
  name_size = each(1, 700, 3000)
  var saved = cave_on_disk().ledger.next_id
  for _ in 0..each(0..3) { saved = shift_and_enter(name_size).ledger.next_id }
  for _ in 0..each(1, 2) {
    Disk.failing_syncs = 1
    expect shift_and_enter(name_size) fails io.Error { .. }
  }

  Disk.power_loss_after = each(0..24)
  for _ in 0..3 {
    saved = shift_and_enter(name_size).ledger.next_id catch _ { break }
  }

  Disk.restart(each(0..6))
  expect cave_on_disk().ledger.next_id >= saved - 1
}

type ChangeCount = Int where 0 <= it <= 10
type NameSize = Int where 1 <= it <= 3000

type Mishap =
  | nothing
  | failed_sync
  | failed_change(ChangeCount)
  | forgotten_cache
  | power_cut(ChangeCount, u8)

type Turns = List<(NameSize, Mishap)> where it.size <= 12

test "no run of disk errors and power cuts spoils the cave" (turns: Turns) {
  _ = open_new_ring()
  var synced = 0
  for (name_size, mishap) in turns {
    match mishap {
      :nothing => {}
      :failed_sync => Disk.failing_syncs = 1
      :failed_change(count) => Disk.failing_changes = [count]
      :forgotten_cache => Disk.drop_cache()
      :power_cut(count, _) => Disk.power_loss_after = count
    }

    // Each turn lets one explorer in. One that succeeds has put all before it on the disk for good.
    synced = (shift_and_enter(name_size).ledger.next_id - 1) catch io.Error(_) { synced }
    if mishap is :power_cut(_, seed) { Disk.restart(seed) }
    Disk.failing_changes = []
    expect cave_on_disk().ledger.next_id >= synced
  }
}
