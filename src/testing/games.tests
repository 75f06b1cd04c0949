// Games without a terminal, in the file "cave", and ways to play them.
import ../app { App }
import ../grid { Cell, Direction }
import ../ledger { Name }
import ../terrain
import ./players { enter_as }
import ./screens { screen_after }

pub fn join(name: Name, resume: Bool = false, path: Path = "cave") -> App {
  App.new(enter_as(name, resume, path))
}

// Takes the shortest walk, or its first few steps.
pub fn walk(edit game: App, goal: Cell, most: Int = grid.cell_count) {
  steps = terrain.steps_from(game.sight().cave.terrain.cells, goal)
  for _ in 0..most {
    here = game.sight().at()
    if here == goal { return }
    ways = Direction.all.filter_map(way => (try steps[try grid.neighbor(here, way)], way))
    (_, way) = ways.min_by(((left, _)) => left) else panic("there's no way")
    game.perform(:step(way))
  }
}

pub fn explorer_at(name: Name, cell: Cell) -> App {
  var game = join(name)
  walk(edit game, cell)
  game
}

pub fn hauler_at(name: Name, treasure: Cell) -> App {
  var game = explorer_at(name, treasure)
  expect screen_after(edit game, "g").contains("@$")
  game
}

pub fn beacon_at(name: Name, cell: Cell) -> App {
  var game = explorer_at(name, cell)
  expect screen_after(edit game, "b").contains("@^")
  game
}

pub fn scores(game: App) -> List<(Text, Int)> {
  game.sight().cave.ledger.scores.map((name, gold) => ("{name}", Int(gold))).sorted()
}
