// One player's game: their visit to the cave, and what only their own screen knows.
import ./actions { Action }
import ./grid { Direction, cell_count }
import ./locks { Badge, Stalled }
import ./messages { Notice }
import ./player { Player }
import ./sight { Sight }
import ./terrain { Ground }

// Without this, holding the key down would clear any rubble in an instant.
const rest_time = 400ms

// While the cave is stalled, keys fail quickly, so that they don't pile up ahead of a q.
const patience_when_stalled = 10ms

// An event that's handled this soon after a turn may have been waiting for it to end.
const straight_after = 10ms

// What the player last saw or felt of each cell, which the dark may have changed since.
pub type Memory = [Ground?; cell_count]

pub type App {
  player: Player,
  next_rest: MonotonicTime,
  // Keys wait while turns follow straight after each other. This is when the latest run began.
  busy_since: MonotonicTime,
  last_turn_ended: MonotonicTime,
  pub readonly memory: Memory,
  pub readonly notice: Notice?,
  // Who was holding the cave still, at the last try for a turn.
  pub readonly stall: Badge? = none,
  // Why the game can't go on.
  pub readonly failure: LogLine? = none,
}
  claim @failure is not none or matches_the_light(@memory, @player.sight)

// What's lit is remembered as it really is.
spec fn matches_the_light(memory: Memory, sight: Sight) -> Bool {
  every cell in sight.all_light { memory[cell] == sight.cave.terrain.cells[cell] }
}

pub fn App.new(take player: Player) -> App {
  var memory: Memory = [none; cell_count]
  remember(edit memory, player.sight)
  now = Clock.monotonic()
  notice = messages.first_notice(player)
  App { player, next_rest: now, busy_since: now, last_turn_ended: now, memory, notice }
}

pub fn App.sight(self) -> read Sight { @player.sight }

pub fn App.note_key(edit self) { @notice = messages.notice_after_key(@notice) }

// Looks at what the others have done, unless a turn has just shown that. In a busy cave, each look
// holds this player's keys up for a round of turns.
pub fn App.refresh(edit self) {
  if not @has_just_had_a_turn() { @perform(:watch) }
}

fn App.has_just_had_a_turn(self) -> Bool { Clock.monotonic() - @last_turn_ended < straight_after }

pub fn App.perform(edit self, action: Action) {
  if @failure is not none { return }
  if not @has_just_had_a_turn() { @busy_since = Clock.monotonic() }
  if action is :rest {
    if Clock.monotonic() < @next_rest { return }

    // A rest counts from the earliest that it can have been pressed, so a late one costs no other.
    @next_rest = max(@next_rest, @busy_since) + rest_time
  }

  @take_turn(action)
  @last_turn_ended = Clock.monotonic()
}

fn App.take_turn(edit self, action: Action) {
  known = @stall
  @try_turn(action)

  // If the turn has changed hands, the known stall is over, and the cave may only be busy. So a key
  // gets another try, with full patience.
  if known is not none and @stall is not none and @stall != known {
    @stall = none
    if action is not :watch { @try_turn(action) }
  }
}

fn App.try_turn(edit self, action: Action) {
  patience = if @stall is none { locks.longest_turn } else { patience_when_stalled }
  outcome = @player.take_turn(action, patience) catch e {
    match e {
      Stalled(stall) => (@stall, @notice) = (stall.holder, messages.notice_after_stall(@notice))
      else => @failure = "{e}"
    }

    return
  }

  remember(edit @memory, @player.sight)
  @stall = none
  @notice = messages.notice_after_turn(@notice, action, outcome, @player.sight)
}

// Even in the dark, a player can feel the four cells beside them.
fn remember(edit memory: Memory, sight: Sight) {
  claim matches_the_light(memory, sight)

  felt = Direction.all.filter_map(direction => grid.neighbor(sight.at(), direction))
  for cell in sight.all_light.keys() + felt { memory[cell] = sight.cave.terrain.cells[cell] }
}
