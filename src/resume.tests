// A name's place, and the players who come back to it.
import system { FakeDisk }
import tasks
import ./app { App }
import ./cave_file
import ./grid { Cell, entrance }
import ./testing/caves { cave_on_disk, create_ring, create_sketch }
import ./testing/games { beacon_at, explorer_at, hauler_at, join, scores, walk }
import ./testing/outsiders { let_go, lock_to_the_end, while_held_still }
import ./testing/players { enter_as, kill, play }
import ./testing/screens { message, news, screen, screen_after, tile }
import ./testing/seed_seven { create_still_cave, crown, on_map }
import ./testing/sketches { at, ring }
import ./wording

with Fs, Disk, FileInfo, FileControl = FakeDisk.new()

const no_place = "You start at the entrance."

test "a name's place is where its last light went out, until that name enters again" {
  create_ring()
  var bob = enter_as("bob"), first = enter_as("ann"), second = enter_as("ann")
  play(edit first, [:step(:east)])
  play(edit second, [:step(:east), :step(:south)])
  expect cave_on_disk().ledger.last_places.is_empty()

  kill(second)
  play(edit bob, [:watch])
  expect cave_on_disk().ledger.last_places == Map.of_pairs([("ann", at(1, 1))])
  kill(first)
  _cy = enter_as("cy")
  expect cave_on_disk().ledger.last_places == Map.of_pairs([("ann", at(1, 0))])
  _third = enter_as("ann")
  expect cave_on_disk().ledger.last_places.is_empty()
}

test "of two lights that are found out together, the place is that of the later to enter" {
  create_ring()
  var bob = enter_as("bob")
  var early = enter_as("early")
  var first = enter_as("ann")
  var second = enter_as("ann")

  // When someone leaves, the last to enter moves ahead in the ledger.
  if each(false, true) { kill(early) }
  play(edit second, [:step(:east), :step(:south)])
  play(edit first, [:step(:east)])
  kill(first)
  kill(second)
  play(edit bob, [:watch])
  expect cave_on_disk().ledger.last_places.get("ann") == at(1, 1)
}

test "a player comes back where they left, as a newcomer in every other way" {
  create_still_cave()
  var ann = explorer_at("ann", on_map(13, 5))
  _ = tasks.sleep(1m)
  expect screen_after(edit ann, "-").contains("Oil [=======   ] low")
  expect screen(edit ann).contains("░░")
  kill(ann)
  kill(join("bob"))

  ann = join("ann", resume: true)
  expect ann.sight().at() == on_map(13, 5) and tile(edit ann, on_map(13, 5)) == "@ "
  expect screen(edit ann).starts_with("Oil [==========] bright")
  expect news(edit ann)[1] == "ann came back into the cave." and message(edit ann) != no_place
  expect not screen(edit ann).contains("░░") and not screen(edit ann).contains("::")
}

test "a killed hauler comes back with empty hands, and their beacon loses nothing" {
  create_still_cave()
  var ann = hauler_at("ann", crown)
  _bob = beacon_at("bob", on_map(27, 11))
  walk(edit ann, entrance, 20)
  expect screen_after(edit ann, "c").contains("@!")
  kill(ann)

  ann = join("ann", resume: true)
  expect tile(edit ann, on_map(20, 11)) == "@ "
  expect message(edit ann) == "The moon crown lies here, worth 70 gold. Press g to lift it."
  _ = screen_after(edit ann, "g")
  walk(edit ann, entrance)
  expect scores(ann) == [("ann", 70), ("bob", 36)]
}

fn kill_ann_on_the_way_home() {
  var ann = hauler_at("ann", crown)
  walk(edit ann, on_map(20, 11))
  kill(ann)
}

test "a player who comes back can be the first to notice their own death" {
  create_still_cave()
  kill_ann_on_the_way_home()
  ann = join("ann", resume: true)
  expect ann.sight().at() == on_map(20, 11)
  expect ann.sight().cave.ledger.news.last_items(3).map(item => wording.news(item)) == [
    "ann's light went out.",
    "The moon crown fell where ann stood.",
    "ann came back into the cave.",
  ]
}

test "what a player dropped stays wherever it is by then" {
  create_still_cave()
  kill_ann_on_the_way_home()
  var dee = hauler_at("dee", on_map(20, 11))
  walk(edit dee, entrance)
  ann = join("ann", resume: true)
  expect ann.sight().at() == on_map(20, 11) and ann.sight().load() is none
  expect scores(ann) == [("dee", 70)]
}

test "someone who has never played starts at the entrance" {
  create_still_cave()
  var cy = join("cy", resume: true)
  expect cy.sight().at() == entrance and news(edit cy).has("cy came into the cave.")
  expect message(edit cy) == no_place
}

test "the message that I start at the entrance lasts until my first key, whichever it is" {
  create_still_cave()
  var cy = join("cy", resume: true), ann = hauler_at("ann", crown)
  _ = screen_after(edit ann, "c")
  while_held_still(() => {
    expect message(edit cy).starts_with("Another process is holding the cave still.")
  })

  expect message(edit cy) == no_place
  _ = screen_after(edit cy, each("l", " ", "-", "x", "\r", "\t"))
  expect message(edit cy) == "ann calls for a beacon, at the !"
}

test "a place on the entrance is a place like any other" {
  create_still_cave()
  kill(join("bob"))
  var bob = join("bob", resume: true)
  expect news(edit bob)[1] == "bob came back into the cave." and message(edit bob) != no_place
}

test "entering uses a place up, and a living player gives none" {
  create_still_cave()
  kill(explorer_at("ann", on_map(13, 5)))
  var first = join("ann")
  expect first.sight().at() == entrance and message(edit first) != no_place
  walk(edit first, on_map(7, 5))
  var second = join("ann", resume: true)
  expect second.sight().at() == entrance and message(edit second) == no_place
  expect tile(edit first, on_map(7, 5)) == "@ " and first.failure is none
}

test "of two who are killed together, a third comes back where the later one was" {
  create_still_cave()
  first = explorer_at("ann", on_map(13, 5))
  kill(explorer_at("ann", on_map(7, 5)))
  kill(first)
  expect join("ann", resume: true).sight().at() == on_map(7, 5)
}

test "a place lasts through a year and a new hoard" {
  create_sketch([".".repeat(32)], [at(1, 0)])
  kill(explorer_at("ann", at(9, 0)))
  var bob = hauler_at("bob", at(1, 0))
  expect screen_after(edit bob, "h").contains("Hoard 2")
  _ = tasks.sleep(365 * 24h)
  expect join("ann", resume: true).sight().at() == at(9, 0)
}

fn rest_until_open(edit game: App, cell: Cell) {
  while not game.sight().cave.terrain.is_open(cell) {
    _ = tasks.sleep(1s)
    game.perform(:rest)
  }
}

test "a place can shift, and nobody comes back under rubble" {
  create_sketch(ring, [at(3, 0)])
  kill(explorer_at("ann", at(2, 2)))
  var bob = join("bob")
  bob.perform(:set_flame(:ember))
  rest_until_open(edit bob, at(2, 0))
  has_reopened = each(false, true)
  if has_reopened { rest_until_open(edit bob, at(2, 2)) }

  var ann = join("ann", resume: true)
  expect ann.sight().at() == if has_reopened { at(2, 2) } else { entrance }
  expect news(edit ann)[1].contains("came back") == has_reopened
  expect (message(edit ann) == no_place) == not has_reopened
  expect ann.sight().cave.terrain == bob.sight().cave.terrain
  expect not ann.sight().cave.ledger.last_places.has("ann")
}

test "while another program's lock hides a death, it leaves no place" {
  create_still_cave()
  kill(explorer_at("ann", on_map(13, 5)))
  other = lock_to_the_end(cave_file.offset_of(on_map(0, 13)))
  second = join("ann", resume: true)
  expect second.sight().at() == entrance
  let_go(other)
  expect join("ann", resume: true).sight().at() == on_map(13, 5) and second.sight().at() == entrance
}

test "a game that was resumed too soon leaves its own place, instead of the first game's" {
  create_still_cave()
  first = explorer_at("ann", on_map(13, 5))
  var second = join("ann", resume: true)
  expect message(edit second) == no_place
  walk(edit second, on_map(7, 5))
  kill(first)
  expect news(edit second)[1] == "ann's light went out."
  kill(second)
  expect join("ann", resume: true).sight().at() == on_map(7, 5)
}
