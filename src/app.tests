import io
import system { FakeDisk }
import tasks
import ./locks { Hands }
import ./testing/caves { create_sketch }
import ./testing/games { join }
import ./testing/outsiders { while_held_still }
import ./testing/sketches { at, ring }

with Fs, Disk, FileInfo, FileControl = FakeDisk.new()

// The player stands in the dark, beside rubble that can shift.
fn beside_rubble() -> App {
  create_sketch(ring, [at(3, 0)])
  var game = join("ann")
  game.perform(:step(:east))
  game.perform(:set_flame(:ember))
  game
}

test "a rest takes time, and a player hears and feels the rubble give" {
  var game = beside_rubble()
  game.perform(:rest)
  for _ in 0..50 {
    game.perform(:rest)
    expect game.memory[at(2, 0)] == :rubble
  }

  while game.notice != :rumble_nearby {
    _ = tasks.sleep(rest_time)
    game.perform(:rest)
  }

  // The far passage has closed, but nobody has seen that.
  expect game.memory[at(2, 0)] == :passage and game.memory[at(2, 2)] == :passage
}

test "a stalled cave refuses moves without ending the game" {
  var game = beside_rubble()
  while_held_still(() => {
    began = Clock.monotonic()
    for _ in 0..20 { game.perform(:step(:south)) }
    expect game.stall is not none and Clock.monotonic() - began < 2s
  })

  game.perform(:watch)
  expect game.stall is none and game.notice is none
  expect game.failure is none and game.sight().at() == at(1, 0)
}

// Presses the rest key after each of these gaps, while a friend takes one long turn after another.
// The screen is refreshing at the first press. Returns how many of the presses were rests.
fn rests_beside_a_busy_friend(turn_time: Duration, gaps: [Duration]) -> Int {
  var game = beside_rubble(), rests = 0
  game.perform(:set_flame(:low))
  friend = Hands.new(io.open_to_write("cave"))
  _ = tasks.sleep(1s)
  _ = tasks.all(
    () => {
      var pressed = Clock.monotonic()
      game.refresh()
      for gap in gaps {
        pressed += gap
        _ = tasks.sleep(max(pressed - Clock.monotonic(), 1ms))
        oil = game.sight().lantern.oil
        game.perform(:rest)
        if game.sight().lantern.oil < oil { rests += 1 }
      }
    },
    () => {
      for _ in 0..2s.ms() / turn_time.ms() {
        _ = friend.in_turn(:exclusive, 1s, () => tasks.sleep(turn_time))
      }
    },
  )

  rests
}

test "a rest that a friend made late doesn't cost me the next" {
  expect rests_beside_a_busy_friend(150ms, [10ms, 450ms]) == 2
}

type TurnMs = Int where 10 <= it <= 900
type ExtraMs = List<u8> where it.size <= 6

test "however slow the turns, rests that are pressed far enough apart all count" (
  turn_ms: TurnMs,
  extra_ms: ExtraMs,
) {
  gaps = [10ms] + extra_ms.map(extra => rest_time + 10ms + Duration.from_ms(extra))
  expect rests_beside_a_busy_friend(Duration.from_ms(turn_ms), gaps) == gaps.size
}

test "holding the rest key down in a busy cave gains no rests" {
  expect rests_beside_a_busy_friend(each(30ms, 150ms), List.filled(60, 30ms)) == 5
}
