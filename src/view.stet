// How the screen is laid out, and what each key does.
import extra/term_ui as ui
import extra/tui { Key, Style }
import ./actions { Action }
import ./app { App }
import ./grid { Direction }
import ./lantern { brighter, dimmer }
import ./messages
import ./picture
import ./sight { Sight }
import ./trail
import ./wording

pub fn show(edit game: App) {
  sight = game.sight()
  way_home = trail.seen_in(sight)
  message = messages.choose(game.stall is not none, game.notice, sight, way_home)
  ui.label(wording.status(sight), style: Style { bold: true })
  ui.canvas((edit frame) => picture.draw(edit frame, sight, game.memory, way_home?.cells else []))
  ui.label(wording.message(message), style: Style { color: :yellow })
  for item in sight.cave.ledger.news.last_items(2) { ui.label(wording.news(item)) }
  ui.label(wording.key_help, style: Style { dim: true })

  ui.intercept_keys(_ => {
    game.note_key()
    false
  })

  if pressed_action(game.sight()) is some(action) { game.perform(action) }
  if ui.every("refresh", refresh_period(game.sight())) { game.refresh() }
  if ui.is_pressed(:char('q')) or game.failure is not none { ui.quit() }
}

// How often to look at what the others have done. Looking takes a turn, so a crowd looks less
// often, and leaves as many turns for moves as a few players do.
fn refresh_period(sight: Sight) -> Duration { max(100ms, 20ms * sight.cave.ledger.explorers.size) }

table walking_keys(direction: Direction) -> [Key; 3] {
  :north => [:up, :char('k'), :char('w')]
  :south => [:down, :char('j'), :char('s')]
  :west  => [:left, :char('h'), :char('a')]
  :east  => [:right, :char('l'), :char('d')]
}

fn pressed_action(sight: Sight) -> Action? {
  for direction in Direction.all {
    if walking_keys(direction).any(key => ui.is_pressed(key)) { return :step(direction) }
  }

  flame = sight.lantern.flame
  if ui.is_pressed(:char(' ')) { return :rest }
  if ui.is_pressed(:char('g')) { return :lift_or_put_down }
  if ui.is_pressed(:char('c')) { return :call }
  if ui.is_pressed(:char('-')) { return :set_flame(dimmer(flame)) }
  if ui.is_pressed(:char('+')) or ui.is_pressed(:char('=')) { return :set_flame(brighter(flame)) }
  if ui.is_pressed(:char('b')) {
    return :set_flame(if flame is :beacon { :bright } else { :beacon })
  }

  none
}
