// A look into the cave from outside, for someone who may only read its file.
import io
import ./beacons { Beacons }
import ./cave { Cave }
import ./cave_file
import ./deaths
import ./grid { Cell, cell_count }
import ./locks { Hands }
import ./wording

pub fn look(path: Path) -> Text {
  claim before cave_file.read_stored(_) {
    Hands.begin_turn returned _ and Hands.end_turn never called
  }

  hands = Hands.new(io.open(path))
  hands.in_turn(:shared, locks.patience_to_start, () => {
    // The dead are left out of this copy. The next player's turn will save the same.
    var cave = copy cave_file.read_stored(hands.file).cave
    deaths.snuff_out_the_dead(hands, edit cave)
    standing = deaths.living_beacons(hands, cave)
    lit_map(cave, hands.lit_cells()) + roll_call(cave, standing) + scoreboard(cave)
  })
}

// The rows that have any light in them.
fn lit_map(cave: Cave, lit: Set<Cell>) -> Text {
  var map = ""
  for first in 0..cell_count by grid.width {
    var row = ""
    for cell in first..first + grid.width {
      row.add(if lit.has(cell) { tile(cave, cell) } else { "  " })
    }

    if not row.is_blank() { map.add("{row.trim_end()}\n") }
  }

  if map.is_empty() { "The cave is dark.\n" } else { map }
}

fn tile(cave: Cave, cell: Cell) -> Str {
  if cave.ledger.explorers.any((_, explorer) => explorer.at == cell) { return "@ " }
  if cave.ledger.treasure_index_at(cell) is not none { return "$ " }
  match cave.terrain.cells[cell] {
    :rock => "##"
    :rubble => "%%"
    :floor | :passage => ". "
  }
}

fn roll_call(cave: Cave, standing: Beacons) -> Text {
  ledger = cave.ledger
  var text = "\n{wording.progress(ledger)}\n"
  for id, explorer in ledger.explorers {
    text.add(
      if ledger.load_index(id) is some(index) {
        call = if explorer.is_calling() { ", and calls for a beacon" } else { "" }
        "{explorer.name} is hauling the {ledger.treasures[index].kind.title}{call}.\n"
      } else if standing.has(id) {
        "{explorer.name} stands as a beacon.\n"
      } else {
        "{explorer.name} is exploring.\n"
      }
    )
  }

  text
}

fn scoreboard(cave: Cave) -> Text {
  scores = cave.ledger.scores.entry_list().sorted_by(score => (-score.value, score.key[..]))
  if scores.is_empty() { return "" }
  var text = "\nGold brought home:\n"
  for score in scores { text.add("{"{score.value}".pad_start(6)}  {score.key}\n") }
  text
}
