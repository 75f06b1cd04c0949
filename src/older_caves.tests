// Caves with ledgers as the earlier versions of the game wrote them.
import io
import system { FakeDisk }
import ./grid { entrance }
import ./journal
import ./testing/games { beacon_at, hauler_at, join, scores, walk }
import ./testing/screens { message }
import ./testing/seed_seven { create_still_cave, on_map }

with Fs, Disk, FileInfo, FileControl = FakeDisk.new()

// The ground is seed 7's, held still.
fn create_older_cave(version: u8, ledger: Str) {
  create_still_cave()
  var contents = copy io.read("cave")[..journal.start]
  contents[contents.find('3') else panic("the title has no version")] = '0' + version
  io.save("cave", contents + journal.first_bytes(ledger))
}

// As version 1 wrote it, after ann had brought the cup home and left the crown on the way.
const version_1_ledger = """
  \{"explorers":[[0,\{"name":"ann","at":449}]],"next_id":1,"treasures":[
  \{"kind":"cup","place":"home"},\{"kind":"crown","place":\{"lying":449}}],
  "hoards_cleared":0,"scores":\{"ann":5},"news":[\{"brought_home":["ann","cup"]}]}
  """

test "a cave of version 1 keeps its scores, and its counts start from nothing" {
  create_older_cave(1, version_1_ledger)
  var ann = hauler_at("ann", on_map(20, 11))
  _bob = beacon_at("bob", on_map(27, 11))
  walk(edit ann, entrance)
  expect scores(ann) == [("ann", 75), ("bob", 18)]
}

// As version 2 wrote it, after bob had quit at (13, 5) and ann was killed at (7, 5).
const version_2_ledger = """
  \{"explorers":[[1,\{"name":"ann","at":202}]],"next_id":2,"treasures":[
  \{"kind":"crown","place":\{"lying":543},"tally":\{"steps":0,"credits":\{}}}],"hoards_cleared":0,
  "scores":\{},"news":[\{"entered":"bob"},\{"went_out":"bob"},\{"entered":"ann"}]}
  """

test "a cave of version 2 only has places for the lights that nobody had noticed" {
  create_older_cave(2, version_2_ledger)
  ann = join("ann", resume: true)
  var bob = join("bob", resume: true)
  expect ann.sight().at() == on_map(7, 5) and bob.sight().at() == entrance
  expect message(edit bob) == "You start at the entrance."
}
