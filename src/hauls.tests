// Haulers and their friends in seed 7's cave, played by the keys and read from the screen.
import io
import system { FakeDisk }
import tasks
import ./app { App }
import ./cave_file
import ./grid { Cell, entrance }
import ./locks { Light }
import ./lookout
import ./tally { Tally }
import ./testing/caves { all_cells }
import ./testing/games { beacon_at, hauler_at, join, scores, walk }
import ./testing/outsiders { lock_to_the_end }
import ./testing/players { kill }
import ./testing/screens { message, news, screen, screen_after, tile, tiles }
import ./testing/seed_seven { bell, create_still_cave, crown, cup, harp, on_map }
import ./trail

with Fs, Disk, FileInfo, FileControl = FakeDisk.new()

// The cells that the screen marks with an o.
fn marked(edit game: App) -> List<Cell> {
  drawn = tiles(edit game)
  all_cells().filter(cell => drawn[cell].starts_with("o"))
}

test "only a hauler can call, and the others hear of the richest" {
  create_still_cave()
  var ann = join("ann"), bob = join("bob")
  expect screen_after(edit ann, "c").contains("Only a hauler can call for a beacon.")
  walk(edit ann, crown)
  expect screen_after(edit ann, "gc").contains("@!")
  expect tile(edit bob, crown) == "A!" and message(edit bob) == "ann calls for a beacon, at the !"
  expect lookout.look("cave").contains("ann is hauling the moon crown, and calls for a beacon.\n")

  var cy = hauler_at("cy", cup)
  _ = screen_after(edit cy, "c")
  expect message(edit bob) == "ann calls for a beacon, at the !"
  _ = screen_after(edit ann, "g")
  expect message(edit bob) == "cy calls for a beacon, at the !"
  _ = screen_after(edit ann, "g")
  expect tile(edit bob, crown) == "A$"
}

test "a call lasts until it's ended, or the treasure is put down, brought home or dropped" {
  create_still_cave()
  var bob = join("bob"), cy = hauler_at("cy", cup)
  _ = screen_after(edit cy, "c")
  walk(edit cy, on_map(1, 9))
  expect tile(edit bob, on_map(1, 9)) == "C!"
  match each("end", "put down", "bring home", "die") {
    "end" => cy.perform(:call)
    "put down" => cy.perform(:lift_or_put_down)
    "bring home" => walk(edit cy, entrance)
    else => kill(cy)
  }

  expect not screen(edit bob).contains("!") and not lookout.look("cave").contains("calls")
}

test "where friends share a cell, a caller is drawn first, and then a beacon" {
  create_still_cave()
  var ann = join("ann"), bob = join("bob")
  walk(edit bob, cup)
  var cy = hauler_at("cy", cup)
  expect tile(edit ann, cup) == "B "
  var dee = beacon_at("dee", cup)
  expect tile(edit ann, cup) == "D^"
  _ = screen_after(edit cy, "c")
  expect tile(edit ann, cup) == "C!" and tile(edit bob, cup) == "@ " and tile(edit dee, cup) == "@^"
}

test "a beacon is seen until their flame comes down, however that happens" {
  create_still_cave()
  var ann = join("ann"), bob = beacon_at("bob", cup)
  expect tile(edit ann, cup) == "B^" and lookout.look("cave").contains("bob stands as a beacon.\n")
  match each("b", "-", "k", "g", "run dry", "die") {
    "run dry" => {
      // Until his next turn, he's as if suspended.
      _ = tasks.sleep(10m)
      expect tile(edit ann, cup) == "B^"
      bob.perform(:watch)
    }
    "die" => kill(bob)
    key => _ = screen_after(edit bob, key)
  }

  expect not lookout.look("cave").contains("beacon") and not screen(edit ann).contains("^")
}

const no_trail = "You're hauling the moon crown. Take it to the entrance, <<."

test "a hauler in a beacon's light sees the way home, as far as it's lit" {
  create_still_cave()
  var ann = hauler_at("ann", crown), bob = beacon_at("bob", on_map(27, 11))
  expect tile(edit ann, on_map(27, 11)) == "B^"
  expect message(edit ann) == "You're hauling the moon crown. Steps home: 58, of which 30 lit."
  cells = trail.seen_in(ann.sight())?.cells else []
  expect cells[..3] == [on_map(35, 13), on_map(35, 12), on_map(35, 11)]
    and cells[29] == on_map(16, 7)
  expect marked(edit bob) == []

  // Bob and the bronze bell are drawn over it.
  expect marked(edit ann) == cells.filter(cell => cell != on_map(27, 11) and cell != bell).sorted()

  _cy = beacon_at("cy", on_map(13, 5))
  expect message(edit ann) == "You're hauling the moon crown. Steps home: 58, of which 58 lit."
  expect tile(edit ann, entrance) == "<<"
}

test "there's no trail outside every beacon's light, or without a load" {
  create_still_cave()
  var ann = hauler_at("ann", crown)
  _bob = beacon_at("bob", on_map(17, 11))
  expect message(edit ann) == no_trail and marked(edit ann) == []

  _cy = beacon_at("cy", on_map(27, 11))
  _ = screen_after(edit ann, "g")
  expect marked(edit ann) == []
}

test "a notice hides the count of steps, but not the trail" {
  create_still_cave()
  var ann = hauler_at("ann", crown)
  _bob = beacon_at("bob", on_map(27, 11))
  _ = screen_after(edit ann, "+")
  expect message(edit ann).starts_with("You can't hold") and tile(edit ann, on_map(35, 13)) == "o "
}

test "another program's lock lights a trail, but isn't a beacon" {
  create_still_cave()
  var ann = hauler_at("ann", crown), bob = join("bob")
  walk(edit bob, on_map(35, 13))
  var other = Light.new(io.open_to_write("cave"))
  other.shine_on(Set.of(all_cells()))
  expect message(edit ann) == no_trail
  _ = screen_after(edit bob, "b")
  expect message(edit ann) == "You're hauling the moon crown. Steps home: 58, of which 58 lit."
}

fn tally_of(game: App) -> Tally { game.sight().load()?.tally else panic("there's no load") }

test "a step is credited to the nearest beacon, and then to the one who entered first" {
  create_still_cave()
  var early = join("early"), ann = hauler_at("ann", crown)
  _bob = beacon_at("bob", on_map(27, 11))
  _cy = beacon_at("cy", on_map(13, 5))

  // When the first to enter leaves, the last moves ahead in the ledger.
  if each(false, true) { kill(early) }

  walk(edit ann, entrance, 57)
  expect tally_of(ann).steps == 57
    and tally_of(ann).credits == Map.of_pairs([("bob", 27), ("cy", 30)])
}

test "the counts stay with a treasure that's put down and changes hands" {
  create_still_cave()
  var ann = hauler_at("ann", crown)
  bob = beacon_at("bob", on_map(27, 11))
  walk(edit ann, entrance, 20)
  kill(bob)

  // Neither a rest, a refused step nor a walk with empty hands counts.
  _ = screen_after(edit ann, " kgl")
  dee = hauler_at("dee", on_map(20, 11))
  expect tally_of(dee).steps == 20 and tally_of(dee).credits == Map.of_pairs([("bob", 20)])
}

test "a beacon earns a share of the worth, on top of the hauler's" {
  create_still_cave()
  var ann = hauler_at("ann", crown), bob = beacon_at("bob", on_map(27, 11))
  walk(edit ann, entrance)
  expect scores(ann) == [("ann", 70), ("bob", 36)] and screen(edit bob).contains("Gold 36")
  expect news(edit ann)
    == ["bob earned 36 gold as a beacon.", "ann brought the moon crown home, for 70 gold."]
}

test "two beacons share the steps, and a tie goes to the one who entered first" {
  create_still_cave()
  var ann = hauler_at("ann", crown)
  bob = ("bob", on_map(27, 11))
  cy = ("cy", on_map(13, 5))
  (order, bobs, cys) = each(([bob, cy], 32, 37), ([cy, bob], 31, 38))
  _beacons = order.map(((name, cell)) => beacon_at(name, cell))
  walk(edit ann, entrance)
  expect scores(ann) == [("ann", 70), ("bob", bobs), ("cy", cys)]
  expect ann.sight().cave.ledger.news.last_items(3)
    == [:earned("bob", bobs), :earned("cy", cys), :brought_home("ann", :crown)]
}

test "a killed beacon keeps their credit, and gets no more though nobody has noticed" {
  create_still_cave()
  var ann = hauler_at("ann", crown)
  bob = beacon_at("bob", on_map(27, 11))
  walk(edit ann, entrance, 10)
  kill(bob)

  walk(edit ann, entrance)
  expect scores(ann) == [("ann", 70), ("bob", 12)]
}

test "a killed hauler gets nothing, and their beacon loses nothing" {
  create_still_cave()
  var ann = hauler_at("ann", crown)
  _bob = beacon_at("bob", on_map(27, 11))
  walk(edit ann, entrance, 20)
  expect ann.sight().at() == on_map(20, 11)
  kill(ann)

  var dee = hauler_at("dee", on_map(20, 11))
  walk(edit dee, entrance)
  expect scores(dee) == [("bob", 36), ("dee", 70)]
}

test "a beacon on the entrance gives a trail, but is passed over for credit" {
  create_still_cave()
  var ann = hauler_at("ann", harp)
  _bob = beacon_at("bob", entrance)
  cy: App? = if each(false, true) { beacon_at("cy", on_map(7, 5)) } else { none }
  walk(edit ann, on_map(11, 5))
  expect message(edit ann) == "You're hauling the silver harp. Steps home: 15, of which 15 lit."
  walk(edit ann, entrance)
  expect scores(ann) == if cy is none { [("ann", 15)] } else { [("ann", 15), ("cy", 15)] }
  expect not ann.sight().cave.ledger.news.any(item => item is :earned("bob", _))
}

test "a hauler who stood as the treasure's beacon gets the wage too" {
  create_still_cave()
  var ann = hauler_at("ann", crown), bob = beacon_at("bob", on_map(27, 11))
  walk(edit ann, entrance, 20)
  _ = screen_after(edit ann, "g")
  walk(edit bob, on_map(20, 11))
  _ = screen_after(edit bob, "g")
  walk(edit bob, entrance)
  expect scores(bob) == [("bob", 70 + 70 * 20 / 58)]
}

// Such a lock covers every explorer's own byte, so nobody's death is noticed.
test "a lock that runs on past the file's end neither makes a beacon nor keeps a killed one" {
  create_still_cave()
  var ann = hauler_at("ann", crown)
  _other = lock_to_the_end(cave_file.offset_of(on_map(0, 13)))
  expect message(edit ann) == no_trail
  bob = beacon_at("bob", on_map(27, 11))
  walk(edit ann, entrance, 10)
  kill(bob)

  expect message(edit ann) == no_trail and tile(edit ann, on_map(27, 11)) == "B "
  walk(edit ann, entrance)
  expect scores(ann) == [("ann", 70), ("bob", 12)]
}

test "a hauler who puts the crown down on the cup is offered the cup, and lifts that" {
  create_still_cave()
  var ann = hauler_at("ann", crown)
  walk(edit ann, cup)
  _ = screen_after(edit ann, "g")
  expect message(edit ann) == "The tin cup lies here, worth 5 gold. Press g to lift it."
  _ = screen_after(edit ann, "g")
  expect message(edit ann) == "You're hauling the tin cup. Take it to the entrance, <<."
}
