// Caves that are moved, removed, replaced or copied over while someone plays in them.
import file_details { make_hard_link, make_symlink }
import io
import system { FakeDisk }
import ./actions { Action }
import ./app { App }
import ./cave_file { BadCave }
import ./grid
import ./locks { Hands }
import ./player { Player }
import ./testing/caves { cave_on_disk, create_ring, create_sketch }
import ./testing/games { hauler_at, join, walk }
import ./testing/outsiders { copy_over }
import ./testing/players { enter_as, kill, play }
import ./testing/screens { message }
import ./testing/seed_seven { create_still_cave, crown, on_map }
import ./testing/sketches { at, ring, shifted_ring }

with Fs, Disk, FileInfo, FileControl = FakeDisk.new()

fn is_stopped(game: App) -> Bool {
  game.failure is some(reason) and "{reason}" == "the cave has been moved, removed or replaced"
}

test "a player is stopped in a cave that's moved aside, and changes neither file" {
  create_still_cave()
  var ann = join("ann")
  io.copy_file("cave", "backup")
  io.rename("cave", "old")
  match each("new", "restored", "nothing") {
    "new" => create_sketch(["..."], [at(2, 0)])
    "restored" => io.rename("backup", "cave")
    else => {}
  }

  before = copy Fs.files
  ann.perform(:step(:east))
  expect is_stopped(ann) and Fs.files == before
}

test "a second name doesn't hide that mine is gone, and whoever came in by it plays on" {
  create_still_cave()
  make_hard_link("cave", "other")
  var ann = join("ann"), bob = join("bob", path: "other")
  io.copy_file("cave", "backup")
  if each(true, false) { io.remove("cave") } else { io.rename("backup", "cave") }
  ann.perform(:step(:east))
  bob.perform(:step(:east))
  expect is_stopped(ann) and bob.failure is none and bob.sight().at() == on_map(1, 9)
}

test "a hauler who was stopped can resume in the old file, with the treasure at their feet" {
  create_still_cave()
  var ann = hauler_at("ann", crown)
  walk(edit ann, on_map(20, 11))
  io.rename("cave", "old")
  walk(edit ann, grid.entrance, most: 1)
  expect is_stopped(ann)
  kill(ann)

  var again = join("ann", resume: true, path: "old")
  expect again.sight().at() == on_map(20, 11)
  expect message(edit again) == "The moon crown lies here, worth 70 gold. Press g to lift it."
}

test "links and passing names do no harm, until the path leads to another file" {
  create_still_cave()
  make_symlink("cave", "link")
  var ann = join("ann", path: "link")
  ann.perform(:step(:east))
  make_hard_link("cave", "other")
  io.remove("other")
  io.rename("cave", "old")
  ann.perform(:watch)
  io.rename("old", "cave")
  ann.perform(:step(:west))
  expect ann.failure is none and ann.sight().at() == grid.entrance

  io.copy_file("cave", "backup")
  io.remove("link")
  make_symlink("backup", "link")
  ann.perform(:step(:east))
  expect is_stopped(ann)
}

type Label = cave | other | old

type Change =
  | move(Label, Label)
  | remove(Label)
  | put_copy(Label, Label)
  | hard_link(Label, Label)
  | symlink(Label, Label)

fn path_of(label: Label) -> Path {
  match label {
    :cave => "cave"
    :other => "other"
    :old => "old"
  }
}

fn make(change: Change) {
  match change {
    :move(from, to) => io.rename(path_of(from), path_of(to))
    :remove(label) => io.remove(path_of(label))
    :put_copy(from, to) => {
      io.copy_file(path_of(from), "copy")
      io.rename("copy", path_of(to))
    }
    :hard_link(from, to) => make_hard_link(path_of(from), path_of(to))
    :symlink(from, to) => make_symlink(path_of(from), path_of(to))
  }
}

// Only the file that a player is in has their lock, so this needn't compare files as the game does.
fn would_a_newcomer_meet(game: App, path: Path) -> Bool {
  file = io.open(path) catch io.Error { reason: :missing | :invalid, .. } { return false }
  Hands.new(file).is_alive(game.sight().id)
}

test "whatever becomes of the names, I play on just while my path would lead a newcomer to me" (
  rounds: List<List<Change>>,
  is_through_link: Bool,
) {
  create_sketch(["..."], [at(2, 0)])
  if is_through_link { make_symlink("cave", "other") }
  path = path_of(if is_through_link { :other } else { :cave })
  own_file = io.open(path)
  var ann = join("ann", path: path)
  for round, changes in rounds {
    // Like the shell's commands, a change fails if the names don't allow it.
    for change in changes {
      make(change) catch io.Error(_) {}
    }

    before = own_file.read_all()
    ann.perform(:watch)
    expect ann.failure is none

    ann.perform(:step(if round % 2 == 0 { :east } else { :west }))
    if not would_a_newcomer_meet(ann, path) {
      expect is_stopped(ann) and own_file.read_all() == before
      return
    }

    expect ann.failure is none and cave_on_disk(path) == ann.sight().cave
  }
}

test "a cave that's removed during a turn stops the player in the same words" {
  create_still_cave()
  var ann = join("ann")
  Disk.sync_yielding.answer_next(:failed(:missing))
  ann.perform(:step(:east))
  expect is_stopped(ann)
}

test "a player stops if another cave is copied over theirs" {
  create_ring()
  backup = io.read("cave")
  var ann = enter_as("ann")
  copy_over(backup)
  expect ann.take_turn(:rest, 1s) fails BadCave.copied_over
}

test "a backup that only lacks a player's flame doesn't stop them" {
  create_ring()
  var ann = enter_as("ann")
  backup = io.read("cave")
  play(edit ann, [:set_flame(:beacon)])
  copy_over(backup)
  play(edit ann, [:watch])
  expect cave_on_disk().explorer(ann.sight.id).signal == :beacon
}

// Whoever leaves a cave last stays in its ledger, and the first visit to any cave has the same id.
test "a player doesn't become the last visitor of a cave that's copied over theirs" {
  create_ring()
  create_sketch(["..."], [at(1, 0), at(2, 0)], "other")
  var bob = enter_as("bob", path: "other")
  play(edit bob, [:step(:east), :lift_or_put_down])
  kill(bob)

  var ann = enter_as("ann")
  copy_over(io.read("other"))
  expect ann.take_turn(:step(:west), 1s) fails BadCave.copied_over
}

type Visit { is_ann: Bool, is_north_open: Bool, seed: u8, actions: List<Action> }

// Plays in a new ring. Returns the player, and a backup of the file from after each of their turns.
fn visit_ring(path: Path, visit: Visit) -> (Player, List<List<u8>>) {
  rows = if visit.is_north_open { shifted_ring } else { ring }
  create_sketch(rows, [at(1, 0), at(1, 1), at(3, 0)], path)
  var visitor = enter_as(if visit.is_ann { "ann" } else { "bob" }, path: path, seed: visit.seed)
  var backups: List<List<u8>> = [io.read(path)]
  for action in [Action.step(:east)] + visit.actions {
    _ = visitor.take_turn(action, 1s)
    backups.push(io.read(path))
  }

  (visitor, backups)
}

test "whatever is copied over the cave, a player stops or finds things as they left them" (
  own: Visit,
  other: Visit,
) {
  var (player, backups) = visit_ring("cave", own)
  (_, other_backups) = visit_ring("other", other)
  current = io.read("cave")
  was = copy player.sight
  for backup in backups + other_backups {
    copy_over(backup)
    copied = io.read("cave")
    _ = player.take_turn(:watch, 1s) catch BadCave.copied_over {
      expect backup != current and io.read("cave") == copied
      continue
    }

    now = player.sight
    expect now.cave.explorer(now.id) == was.cave.explorer(was.id) and now.load() == was.load()
    for cell in was.own_light {
      expect now.cave.terrain.cells[cell] == was.cave.terrain.cells[cell]
    }
  }
}
