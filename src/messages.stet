// Decides what the message line says. The sentences themselves are in wording.stet.
import ./actions { Action, Refusal }
import ./grid { Cell }
import ./lantern { Flame }
import ./ledger { Kind, Name }
import ./player { Outcome, Player }
import ./sight { Sight }
import ./trail { Trail }

pub type Message =
  | stalled
  | notice(Notice)
  | hauling(Kind)
  | on_the_trail(Kind, Trail)
  | treasure_at_feet(Kind)
  | out_of_oil
  | call(Name)
  | flame(Flame)

// Something that has happened to this player. It's shown until a rule below ends it.
pub type Notice = no_place | refused(Refusal) | rumble_nearby

// The most urgent comes first.
pub fn choose(is_stalled: Bool, notice: Notice?, sight: Sight, way_home: Trail?) -> Message {
  ledger = sight.cave.ledger
  if is_stalled { return :stalled }
  if notice is some(shown) { return :notice(shown) }
  if sight.load() is some(load) {
    way = way_home else return :hauling(load.kind)
    return :on_the_trail(load.kind, way)
  }

  if ledger.treasure_index_at(sight.at()) is some(index) {
    return :treasure_at_feet(ledger.treasures[index].kind)
  }

  if sight.lantern.oil == 0s { return :out_of_oil }
  if ledger.richest_caller() is some(caller) { return :call(caller.name) }
  :flame(sight.lantern.flame)
}

pub fn first_notice(player: Player) -> Notice? {
  if player.had_no_place { :no_place } else { none }
}

// This is for any key, even one that does nothing.
pub table notice_after_key(notice: Notice?) -> Notice? {
  some(:no_place) => none
  else            => notice
}

// A player may not have had time to read their first notice, so that one is shown again afterwards.
pub table notice_after_stall(notice: Notice?) -> Notice? {
  some(:no_place) => notice
  else            => none
}

// An action replaces the notice, and a refusal also ends as soon as it's untrue.
pub fn notice_after_turn(
  notice: Notice?,
  action: Action,
  outcome: Outcome,
  sight: Sight,
) -> Notice? {
  latest = if action is :watch { notice } else { notice_of(outcome, sight.at()) }
  if latest is some(:refused(refusal)) and not is_still_true(refusal, sight) {
    none
  } else {
    latest
  }
}

const earshot = 3

fn notice_of(outcome: Outcome, at: Cell) -> Notice? {
  if outcome.refusal is some(refusal) { return :refused(refusal) }
  shift = try outcome.shift
  is_heard = [shift.opens, shift.closes].any(cell => grid.distance(at, cell) <= earshot)
  if is_heard { :rumble_nearby } else { none }
}

fn is_still_true(refusal: Refusal, sight: Sight) -> Bool {
  match refusal {
    :blocked(:rock | :way_out) => true
    :blocked(:rubble(cell)) => sight.cave.terrain.cells[cell] is :rubble
    :nothing_to_lift => sight.cave.ledger.treasure_index_at(sight.at()) is none
    :no_oil => sight.lantern.oil == 0s
    :hands_full => sight.load() is not none
    :not_hauling => sight.load() is none
  }
}
