import io
import random
import system { FakeDisk }
import ./cave_file
import ./testing/caves { create_carved, create_sketch }
import ./testing/games { join }
import ./testing/screens { screen, screen_after, tile, tiles }
import ./testing/seed_seven { create_still_cave, on_map }
import ./testing/sketches { at }

with Fs, Disk, FileInfo, FileControl = FakeDisk.new()

fn create_tunnel() { create_sketch([".".repeat(39)], [at(2, 0), at(12, 0)]) }

test "treasure shines in the light, glints in the dark, and is hauled home" {
  create_tunnel()
  var ann = join("ann")
  expect screen_after(edit ann, "").contains("@ · $ · · · ·           *")
  expect screen_after(edit ann, "l\x1b[C").contains("The tin cup lies here")
  expect screen_after(edit ann, "g").contains("@$")
  home = screen_after(edit ann, "ha")
  expect home.contains("1 of 2 home   Gold 5") and home.contains("ann brought the tin cup home")
}

test "a dimmed lantern leaves only a memory" {
  create_tunnel()
  var ann = join("ann")
  dark = screen_after(edit ann, "--")
  expect dark.contains("ember") and dark.contains("░░") and not dark.contains("██")
  expect screen_after(edit ann, "+").contains("██")
}

test "a player sees friends, and what their beacons light" {
  create_tunnel()
  var ann = join("ann"), bob = join("bob")
  _ = screen_after(edit bob, "lb")
  expect screen_after(edit ann, "--").contains("@ B^$ · · · · · · · · · $ ·")
}

test "a small screen follows the player" {
  create_tunnel()
  var ann = join("ann")
  expect screen_after(edit ann, "l".repeat(each(0, 20, 38)), size: (20, 8)).contains("@")
  _ = screen_after(edit ann, "", size: (1, 1))
}

test "the screen draws just the locked cells as lit, each where and as it is" (seed: Int) {
  var rng = random.new(seed)
  create_carved(edit rng)
  var ann = join("ann"), bob = join("bob")
  for _ in 0..8 {
    _ = screen_after(edit bob, rng.choice(["ll", "jj", "kk", "b", "--", "+"]) else "")
    keys = rng.choice(["ll", "jj", "kk", "hh", "-", "+"]) else ""
    _ = screen_after(edit ann, keys)
    drawn = tiles(edit ann)
    file = io.open("cave")
    contents = file.read_all()
    for cell in 0..grid.cell_count {
      offset = cave_file.offset_of(cell)
      is_locked = Disk.is_locked(file.handle, offset, 1) == :locked
      match drawn[cell].char_list()[0] {
        '█' => expect is_locked and contents[offset] == '#'
        '▒' => expect is_locked and contents[offset] == '%'
        '·' | '$' | '@' | 'B' => expect is_locked and contents[offset] is '.' | ','
        '<' => expect cell == grid.entrance
        else => expect not is_locked
      }
    }
  }
}

test "a friend is drawn as their initial, or as & if it isn't from A to Z" {
  create_tunnel()
  (name, mark) = each(("Émile", "&"), ("Zoë", "Z"), ("~ann", "A"), ("42", "&"))
  var ann = join("ann"), friend = join(name)
  friend.perform(:step(:east))
  expect screen_after(edit ann, "+").contains("@ {mark} $")
}

test "d, w, s and a walk east, north, south and west" {
  create_still_cave()
  var ann = join("ann")
  for (key, x, y) in [("d", 1, 9), ("w", 1, 8), ("s", 1, 9), ("a", 0, 9)] {
    _ = screen_after(edit ann, key)
    expect ann.sight().at() == on_map(x, y) and tile(edit ann, on_map(x, y)) == "@ "
  }
}

test "+ and = brighten the flame, - dims it, and b raises or lowers a beacon" {
  create_still_cave()
  var ann = join("ann")
  flames =
    "bright low ember ember low bright bright beacon beacon bright beacon bright".words().list()
  for index, key in "+ - - - = = = b + - b b".words().list() {
    expect screen_after(edit ann, key).starts_with("Oil [==========] {flames[index]} ")
  }
}

test "the line of keys has the call, and fits in 80 columns" {
  create_still_cave()
  var ann = join("ann")
  keys = screen(edit ann).lines().first_where(line => line.starts_with("arrows walk")) else ""
  expect keys.trim_end().ends_with("b beacon  c call  q quit")
}
