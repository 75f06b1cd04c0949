// Draws the map, with two columns for each cell.
import extra/tui { Color, Frame, Style }
import ./app { Memory }
import ./grid { Cell, cell_count, entrance }
import ./ledger { Id, Name }
import ./sight { Sight }
import ./terrain { Ground }

// A remembered cell has its own shapes, so that it can be told from a lit one without colors.
table Lighting | rock: Str | rubble: Str | open: Str | wall_color: Color | floor_color: Color {
  own          | "██"      | "▒▒"        | "· "      | :numbered(178)    | :numbered(222)
  friends      | "██"      | "▒▒"        | "· "      | :numbered(73)     | :numbered(116)
  remembered   | "░░"      | "::"        | "  "      | :numbered(241)    | :numbered(241)
}

data Tile { text: Text, style: Style }

// If the frame is too small for the cave, it shows the part around the player.
pub fn draw(edit frame: Frame, sight: Sight, memory: Memory, trail: [Cell]) {
  left = origin(frame.columns, 2 * grid.width, 2 * grid.column(sight.at()))
  top = origin(frame.rows, grid.height, grid.row(sight.at()))
  for cell in 0..cell_count {
    tile = tile_for(cell, sight, memory[cell], trail.has(cell)) else continue
    frame.put(left + 2 * grid.column(cell), top + grid.row(cell), tile.text, tile.style)
  }
}

// Where the map begins along one side of the frame.
fn origin(room: Int, size: Int, focus: Int) -> Int {
  if room >= size { (room - size) / 2 } else { (room / 2 - focus).clamp(room - size, 0) }
}

fn tile_for(cell: Cell, sight: Sight, known: Ground?, is_on_trail: Bool) -> Tile? {
  // Only a locked cell is drawn as lit, and a locked one is never drawn as a memory.
  claim if result is some(tile) {
    if sight.all_light.has(cell) {
      tile.text != "░░" and tile.text != "::" and tile.text != "  " and tile.text != "* "
    } else {
      tile.text != "██" and tile.text != "▒▒" and tile.text != "· " and tile.text != "$ "
    }
  }

  ledger = sight.cave.ledger
  if cell == sight.at() {
    return explorer_tile("@", role_of(sight.id, sight), :numbered(231))
  }

  if friend_to_draw(cell, sight) is some(id) {
    return explorer_tile(initial(ledger.explorers[id].name), role_of(id, sight), :numbered(123))
  }

  lighting: Lighting = if not sight.all_light.has(cell) {
    :remembered
  } else if sight.own_light.has(cell) {
    :own
  } else {
    :friends
  }

  // Treasure glints even in the dark, so players know where to go, but not how to get there.
  if ledger.treasure_index_at(cell) is not none {
    if lighting is :remembered {
      return Tile { text: "* ", style: Style { color: :numbered(136) } }
    }

    return Tile { text: "$ ", style: Style { color: :numbered(226), bold: true } }
  }

  if cell == entrance {
    return Tile { text: "<<", style: Style { color: :green, bold: true } }
  }

  if is_on_trail { return Tile { text: "o ", style: Style { color: :green } } }

  match try known {
    :rock => Tile { text: lighting.rock, style: Style { color: lighting.wall_color } }
    :rubble => Tile { text: lighting.rubble, style: Style { color: rubble_color(lighting) } }
    :floor | :passage => Tile { text: lighting.open, style: Style { color: lighting.floor_color } }
  }
}

fn rubble_color(lighting: Lighting) -> Color {
  :numbered(if lighting is :remembered { 95 } else { 131 })
}

// Where friends share a cell, the lowest rank is drawn.
table Role | sign: Str | rank: Int {
  caller   | "!"       | 0
  beacon   | "^"       | 1
  hauler   | "$"       | 2
  explorer | " "       | 2
}

fn role_of(id: Id, sight: Sight) -> Role {
  if sight.cave.explorer(id).is_calling() { return :caller }
  if sight.beacons.has(id) { return :beacon }
  if sight.cave.ledger.load_index(id) is not none { :hauler } else { :explorer }
}

fn friend_to_draw(cell: Cell, sight: Sight) -> Id? {
  explorers = sight.cave.ledger.explorers
  here = explorers.filter_map((id, explorer) => if explorer.at == cell { id } else { none })
  here.min_by(id => role_of(id, sight).rank)
}

fn explorer_tile(mark: Str, role: Role, color: Color) -> Tile {
  Tile { text: mark + role.sign, style: Style { color, bold: true } }
}

// Other characters may be too wide for a cell.
fn initial(name: Name) -> Text {
  claim result.size == 1 and (result == "&" or result[0].is_letter())

  // There's a letter just when the name has one with nothing but ASCII before it.
  claim (result != "&") == any at in 0..name.size {
    name[at].is_letter() and every earlier in 0..at { name[earlier] < 128 }
  }

  if name.bytes.first_where(byte => byte.is_letter() or byte >= 128) is some(letter)
      and letter.is_letter() {
    "{Char(letter)}".upper_ascii()
  } else {
    "&"
  }
}
