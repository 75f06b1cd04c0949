// A notice that says why a key did nothing, and what ends it.
import system { FakeDisk }
import ./seed_seven { create_still_cave, crown, hauler_at, join, message, place, walk }
import ./terminals { screen_after }

with Fs, Disk, FileInfo, FileControl = FakeDisk.new()

const nothing_to_lift = "There's nothing here to lift."
const crown_at_feet = "The moon crown lies here, worth 70 gold. Press g to lift it."

test "a treasure at my feet ends the notice that there's nothing to lift, for good" {
  create_still_cave()
  var ann = hauler_at("ann", crown), bob = join("bob")
  walk(edit ann, place(20, 11))
  walk(edit bob, place(20, 11))
  _ = screen_after(edit bob, "g")
  expect message(edit bob) == nothing_to_lift
  _ = screen_after(edit ann, "g")
  expect message(edit bob) == crown_at_feet
  _ = screen_after(edit ann, "g")
  expect message(edit bob) == "Treasure glints in the dark, at each *."
}

test "so does one that falls there, even in the turn of my own key" {
  create_still_cave()
  var ann = hauler_at("ann", crown), bob = join("bob")
  walk(edit bob, crown)
  is_key_first = each(true, false)
  if is_key_first { _ = screen_after(edit bob, "g") }
  _ = take ann
  if is_key_first { bob.perform(:watch) } else { bob.perform(:lift_or_put_down) }
  expect screen_after(edit bob, "").contains(crown_at_feet)
}
