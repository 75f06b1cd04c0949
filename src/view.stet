// What the screen shows, and what each key does.
import extra/term_ui as ui
import extra/tui { Key, Style }
import ./app { App }
import ./grid { Direction }
import ./lantern { brighter, dimmer, full_tank }
import ./picture
import ./player { Action, Sight }
import ./trail { Trail }
import ./wording

const key_help = "arrows walk  space rest  g lift/drop  - dim  + bright  b beacon  c call  q quit"

pub fn show(edit game: App) {
  sight = game.sight()
  way_home = trail.seen_in(sight)
  ui.label(status(sight), style: Style { bold: true })
  ui.canvas((edit frame) => picture.draw(edit frame, sight, game.memory, way_home?.cells else []))
  ui.label(message(game, way_home), style: Style { color: :yellow })
  for item in sight.cave.ledger.news.last_items(2) { ui.label(wording.news(item)) }
  ui.label(key_help, style: Style { dim: true })

  ui.intercept_keys(_ => {
    game.note_key()
    false
  })

  if pressed_action(game.sight()) is some(action) { game.perform(action) }
  if ui.every("refresh", refresh_period(game.sight())) { game.refresh() }
  if ui.is_pressed(:char('q')) or game.failure is not none { ui.quit() }
}

// How often to look at what the others have done. Looking takes a turn, so a crowd looks less
// often, and leaves as many turns for moves as a few players do.
fn refresh_period(sight: Sight) -> Duration { max(100ms, 20ms * sight.cave.ledger.explorers.size) }

table walking_keys(direction: Direction) -> [Key; 3] {
  :north => [:up, :char('k'), :char('w')]
  :south => [:down, :char('j'), :char('s')]
  :west  => [:left, :char('h'), :char('a')]
  :east  => [:right, :char('l'), :char('d')]
}

fn pressed_action(sight: Sight) -> Action? {
  for direction in Direction.all {
    if walking_keys(direction).any(key => ui.is_pressed(key)) { return :step(direction) }
  }

  flame = sight.lantern.flame
  if ui.is_pressed(:char(' ')) { return :rest }
  if ui.is_pressed(:char('g')) { return :lift_or_put_down }
  if ui.is_pressed(:char('c')) { return :call }
  if ui.is_pressed(:char('-')) { return :set_flame(dimmer(flame)) }
  if ui.is_pressed(:char('+')) or ui.is_pressed(:char('=')) { return :set_flame(brighter(flame)) }
  if ui.is_pressed(:char('b')) {
    return :set_flame(if flame is :beacon { :bright } else { :beacon })
  }

  none
}

const gauge_width = 10

fn status(sight: Sight) -> Text {
  ledger = sight.cave.ledger
  filled = (gauge_width * sight.lantern.oil.ms()).ceil_div(full_tank.ms())
  gauge = "=".repeat(filled).pad_end(gauge_width)
  gold = ledger.scores.get(sight.name()) else 0
  "Oil [{gauge}] {sight.lantern.flame.name.pad_end(6)}   {wording.progress(ledger)}   Gold {gold}   {ledger.explorers.size} in the cave"
}

fn message(game: App, way_home: Trail?) -> Text {
  if game.notice is some(notice) { return wording.notice(notice) }
  if game.tells_of_no_place() { return "You start at the entrance." }
  situation(game.sight(), way_home)
}

fn situation(sight: Sight, way_home: Trail?) -> Text {
  ledger = sight.cave.ledger
  if sight.load() is some(load) {
    hauling = "You're hauling the {load.kind.title}."
    way = way_home else return "{hauling} Take it to the entrance, <<."
    return "{hauling} Steps home: {way.steps_home}, of which {way.cells.size} lit."
  }

  if ledger.treasure_at(sight.at()) is some(index) {
    kind = ledger.treasures[index].kind
    return "The {kind.title} lies here, worth {kind.gold} gold. Press g to lift it."
  }

  if sight.lantern.oil == 0s { return wording.notice(:refused(:no_oil)) }
  if ledger.richest_caller() is some(caller) { return "{caller.name} calls for a beacon, at the !" }
  match sight.lantern.flame {
    :beacon => "You stand as a beacon. Nothing in your light can shift."
    :ember => "You feel your way. Rest beside rubble, and it may give."
    :low | :bright => "Treasure glints in the dark, at each *."
  }
}
