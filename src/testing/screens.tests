// Types keys into a game that has no terminal, and reads its screen.
import extra/term_ui as ui
import ../app { App }
import ../grid { Cell }
import ../view

// Returns the text on the screen after these keys are typed.
pub fn screen_after(edit game: App, keys: Str, size: (Int, Int) = (80, 24)) -> Text {
  var session = ui.Session.new(size)
  session.send_keys(keys)
  session.render((edit provider) => with ui.View = edit provider { view.show(edit game) }).text()
}

// The screen, once it has caught up with the others.
pub fn screen(edit game: App) -> Text {
  game.perform(:watch)
  screen_after(edit game, "")
}

// The line above the news.
pub fn message(edit game: App) -> Text {
  lines = screen(edit game).lines()
  lines[22 - min(game.sight().cave.ledger.news.size, 2)].trim_end()
}

pub fn news(edit game: App) -> List<Text> {
  screen(edit game).lines()[21..23].map(line => "{line.trim_end()}")
}

// The two columns that are drawn for each cell, in the order of the cells.
pub fn tiles(edit game: App) -> List<Text> {
  rows = screen(edit game).lines()[1..].map(row => row.pad_end(80).char_list())
  List.filled_by(grid.cell_count, index => {
    (row, left) = (grid.row(Cell(index)), 1 + 2 * grid.column(Cell(index)))
    "{rows[row][left]}{rows[row][left + 1]}"
  })
}

pub fn tile(edit game: App, cell: Cell) -> Text { tiles(edit game)[cell] }
