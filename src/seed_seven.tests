// Seed 7's cave, held still, with ways to play in it and to read a player's screen.
import random
import ./app { App }
import ./carving
import ./cave { Cave }
import ./cave_file
import ./grid { Cell, Direction }
import ./ledger { Name }
import ./player
import ./terminals { screen_after }
import ./terrain { Terrain }

pub fn place(x: Int, y: Int) -> Cell { grid.cell_at(x, y) else panic("that's outside the cave") }

pub const crown = place(36, 13)

// The passages are made floor, so that nothing shifts.
pub fn create_still_cave() {
  var rng = random.new(7)
  carved = Cave.new(carving.carve(edit rng), edit rng)
  var cells = copy carved.terrain.cells
  for edit ground in cells {
    if ground is :passage { ground = :floor }
  }

  still = Terrain.of(cells) else panic("the same cells are open")
  cave_file.create("cave", Cave.of(still, carved.ledger) else panic("the same cells are open"))
}

pub fn join(name: Name) -> App { App.new(player.enter("cave", name, random.new(1))) }

// Takes the shortest walk, or its first few steps.
pub fn walk(edit game: App, goal: Cell, most: Int = grid.cell_count) {
  steps = terrain.steps_from(game.sight().cave.terrain.cells, goal)
  for _ in 0..most {
    here = game.sight().at()
    if here == goal { return }
    ways = Direction.all.filter_map(way => (try steps[try grid.neighbor(here, way)], way))
    (_, way) = ways.min_by(((left, _)) => left) else panic("there's no way")
    game.perform(:step(way))
  }
}

pub fn hauler_at(name: Name, treasure: Cell) -> App {
  var game = join(name)
  walk(edit game, treasure)
  expect screen_after(edit game, "g").contains("@$")
  game
}

pub fn beacon_at(name: Name, cell: Cell) -> App {
  var game = join(name)
  walk(edit game, cell)
  expect screen_after(edit game, "b").contains("@^")
  game
}

// The screen, once it has caught up with the others.
pub fn screen(edit game: App) -> Text {
  game.perform(:watch)
  screen_after(edit game, "")
}

// The line above the news.
pub fn message(edit game: App) -> Text {
  lines = screen(edit game).lines()
  lines[22 - min(game.sight().cave.ledger.news.size, 2)].trim_end()
}

pub fn tile(edit game: App, cell: Cell) -> Text {
  row = screen(edit game).lines()[1 + grid.row(cell)].pad_end(80).char_list()
  "{row[1 + 2 * grid.column(cell)]}{row[2 + 2 * grid.column(cell)]}"
}

pub fn scores(game: App) -> List<(Text, Int)> {
  game.sight().cave.ledger.scores.map((name, gold) => ("{name}", Int(gold))).sorted()
}

pub fn news(edit game: App) -> List<Text> {
  screen(edit game).lines()[21..23].map(line => "{line.trim_end()}")
}
