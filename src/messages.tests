// Which message comes first, the notices that say why a key did nothing, and what ends those.
import io
import random
import system { FakeDisk }
import tasks
import ./actions { Action }
import ./app { App }
import ./cave_file
import ./grid { Direction }
import ./testing/caves { cave_on_disk, create_carved, create_sketch }
import ./testing/games { hauler_at, join, walk }
import ./testing/outsiders { while_held_still }
import ./testing/players { kill }
import ./testing/screens { message, screen_after }
import ./testing/seed_seven { create_still_cave, crown, cup, on_map }
import ./testing/sketches { at }

with Fs, Disk, FileInfo, FileControl = FakeDisk.new()

// Its rubble is right beside the entrance.
const small_ring: [Str] = [".%.", ".#.", ".,."]

const rock_message = "Solid rock. It will never shift."
const way_out_message = "That's the way out. Press q to leave."
const rubble_message = "The way is blocked. Rubble can shift, if you rest with no light on it."
const nothing_to_lift = "There's nothing here to lift."
const crown_at_feet = "The moon crown lies here, worth 70 gold. Press g to lift it."

test "a notice, a load, a treasure underfoot and a dry lantern each come before a call" {
  create_still_cave()
  var ann = hauler_at("ann", crown), bob = join("bob")
  _ = screen_after(edit ann, "c")
  expect screen_after(edit bob, "g").contains("There's nothing here to lift.")
  walk(edit bob, cup)
  expect message(edit bob).starts_with("The tin cup lies here")
  expect screen_after(edit bob, "g").contains("You're hauling the tin cup. Take it")
  _ = screen_after(edit bob, "g")
  walk(edit bob, on_map(1, 9))
  expect message(edit bob) == "ann calls for a beacon, at the !"
  _ = tasks.sleep(10m)
  expect message(edit bob).starts_with("You're out of oil.")
}

test "the way out, rock and rubble each have their own message" {
  var rng = random.new(7)
  create_carved(edit rng)
  var ann = join("ann")
  expect screen_after(edit ann, "h").contains(way_out_message)
  expect screen_after(edit ann, "j").contains(rock_message)
  expect screen_after(edit ann, "ll").contains(rubble_message) and ann.sight().at() == at(1, 0)
}

test "a refused step says what the file has in the way, and isn't a move" (
  seed: Int,
  walk: List<Direction>,
) {
  var rng = random.new(seed)
  create_carved(edit rng)
  var ann = join("ann")
  for direction in walk {
    before = io.read("cave")
    ahead =
      grid.neighbor(ann.sight().at(), direction).map(cell => before[cave_file.offset_of(cell)])
    ann.perform(:step(direction))
    screen = screen_after(edit ann, "")
    expect screen.contains(way_out_message) == (ahead is none)
    expect screen.contains(rock_message) == (ahead is some('#'))
    expect screen.contains(rubble_message) == (ahead is some('%'))
    expect (io.read("cave") != before) == (ahead is some('.' | ','))
  }
}

test "a treasure at my feet ends the notice that there's nothing to lift, for good" {
  create_still_cave()
  var ann = hauler_at("ann", crown), bob = join("bob")
  walk(edit ann, on_map(20, 11))
  walk(edit bob, on_map(20, 11))
  _ = screen_after(edit bob, "g")
  expect message(edit bob) == nothing_to_lift
  _ = screen_after(edit ann, "g")
  expect message(edit bob) == crown_at_feet
  _ = screen_after(edit ann, "g")
  expect message(edit bob) == "Treasure glints in the dark, at each *."
}

test "a treasure that falls at my feet is offered, even in the turn that found nothing to lift" {
  create_still_cave()
  var ann = hauler_at("ann", crown), bob = join("bob")
  walk(edit bob, crown)
  is_key_first = each(true, false)
  if is_key_first { _ = screen_after(edit bob, "g") }
  kill(ann)
  if is_key_first { bob.perform(:watch) } else { bob.perform(:lift_or_put_down) }
  expect screen_after(edit bob, "").contains(crown_at_feet)
}

// Whether the file and the lantern bear out a refusal of this key.
fn is_true(game: App, key: Action) -> Bool {
  cave = cave_on_disk()
  sight = game.sight()
  match key {
    :lift_or_put_down =>
      cave.ledger.treasures.all(treasure => treasure.whereabouts != :lying(sight.at()))
    :step(way) => cave.destination(sight.id, way) is none
    :set_flame(_) => sight.lantern.oil == 0s or sight.load() is not none
    :call => sight.load() is none
    :watch | :rest => false
  }
}

test "whatever a friend does, a refusal is shown until it's untrue, and never after" (seed: Int) {
  set_time_limit(120s)
  create_sketch(small_ring, [at(0, 1), at(0, 2), at(2, 0)])
  var rng = random.new(seed), ann = join("ann"), bob = join("bob")
  others: List<Action> = [:lift_or_put_down, :lift_or_put_down, :rest, :call, :set_flame(:ember)]
  friendly = others + Direction.all.map(way => Action.step(way))
  keys = friendly + [:set_flame(:low)]
  for _ in 0..60 {
    if rng.chance(0.2) { _ = tasks.sleep(10m) }
    key = keys[rng.below(keys.size)]
    _ = tasks.sleep(1s)
    ann.perform(key)
    var is_shown = ann.notice is some(:refused(_))
    expect not is_shown or is_true(ann, key)
    for _ in 0..8 {
      bob.perform(friendly[rng.below(friendly.size)])
      ann.perform(:watch)
      is_shown = is_shown and is_true(ann, key)
      expect (ann.notice is some(:refused(_))) == is_shown
    }
  }
}

test "the way isn't said to be blocked once a friend's move has cleared it" {
  create_sketch(small_ring, [at(2, 0)])
  var ann = join("ann"), bob = join("bob")
  _ = (screen_after(edit ann, "--l"), screen_after(edit bob, "--"))
  while ann.sight().cave.terrain.cells[at(1, 0)] is :rubble {
    expect message(edit ann).starts_with("The way is blocked.")
    _ = tasks.sleep(1s)
    bob.perform(:rest)
    ann.perform(:watch)
  }

  expect message(edit ann) == "You feel your way. Rest beside rubble, and it may give."
}

test "nobody whose tank has just been filled is said to be out of oil" {
  create_still_cave()
  var ann = join("ann")
  _ = tasks.sleep(3m)
  screen = screen_after(edit ann, "b")
  expect screen.contains("Oil [==========] ember") and not screen.contains("out of oil")
}

test "a stall ends a refusal's notice, which a key that does nothing leaves alone" {
  create_still_cave()
  var ann = join("ann")
  expect screen_after(edit ann, "gx").contains(nothing_to_lift)
  while_held_still(() => {
    expect message(edit ann).starts_with("Another process is holding the cave still.")
  })

  expect message(edit ann) == "Treasure glints in the dark, at each *."
}
