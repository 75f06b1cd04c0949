// Caves that are moved, removed or replaced while someone plays in them.
import file_details { make_hard_link, make_symlink }
import io
import random
import system { FakeDisk }
import ./app { App }
import ./cave_file
import ./grid
import ./ledger { Name }
import ./player
import ./seed_seven { create_still_cave, crown, hauler_at, join, message, place, walk }
import ./sketches { at, cave_with_cups }

with Fs, Disk, FileInfo, FileControl = FakeDisk.new()

fn join_at(path: Path, name: Name, resume: Bool = false) -> App {
  App.new(player.enter(path, name, random.new(1), resume))
}

fn is_stopped(game: App) -> Bool {
  game.failure is some(reason) and "{reason}" == "the cave has been moved, removed or replaced"
}

test "a player is stopped in a cave that's moved aside, and changes neither file" {
  create_still_cave()
  var ann = join("ann")
  io.copy_file("cave", "backup")
  io.rename("cave", "old")
  match each("new", "restored", "nothing") {
    "new" => cave_file.create("cave", cave_with_cups(["..."], [at(2, 0)]))
    "restored" => io.rename("backup", "cave")
    else => {}
  }

  before = copy Fs.files
  ann.perform(:step(:east))
  expect is_stopped(ann) and Fs.files == before
}

test "a second name doesn't hide that mine is gone, and whoever came in by it plays on" {
  create_still_cave()
  make_hard_link("cave", "other")
  var ann = join("ann"), bob = join_at("other", "bob")
  io.copy_file("cave", "backup")
  if each(true, false) { io.remove("cave") } else { io.rename("backup", "cave") }
  ann.perform(:step(:east))
  bob.perform(:step(:east))
  expect is_stopped(ann) and bob.failure is none and bob.sight().at() == place(1, 9)
}

test "a hauler who was stopped can resume in the old file, with the treasure at their feet" {
  create_still_cave()
  {
    var ann = hauler_at("ann", crown)
    walk(edit ann, place(20, 11))
    io.rename("cave", "old")
    walk(edit ann, grid.entrance, most: 1)
    expect is_stopped(ann)
  }

  var again = join_at("old", "ann", resume: true)
  expect again.sight().at() == place(20, 11)
  expect message(edit again) == "The moon crown lies here, worth 70 gold. Press g to lift it."
}

test "links and passing names do no harm, until the path leads to another file" {
  create_still_cave()
  make_symlink("cave", "link")
  var ann = join_at("link", "ann")
  ann.perform(:step(:east))
  make_hard_link("cave", "other")
  io.remove("other")
  io.rename("cave", "old")
  ann.perform(:watch)
  io.rename("old", "cave")
  ann.perform(:step(:west))
  expect ann.failure is none and ann.sight().at() == grid.entrance

  io.copy_file("cave", "backup")
  io.remove("link")
  make_symlink("backup", "link")
  ann.perform(:step(:east))
  expect is_stopped(ann)
}
