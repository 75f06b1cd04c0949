// A player beside any number of people who only look. A simulated look would take no time, so these
// onlookers sleep during their turns.
import io
import system { FakeDisk }
import tasks
import ./app { App }
import ./grid { Direction }
import ./locks { Hands }
import ./testing/caves { create_sketch }
import ./testing/games { join }
import ./testing/outsiders { let_go, try_lock_to_the_end }
import ./testing/players { kill }
import ./testing/sketches { at }

with Fs, Disk, FileInfo, FileControl = FakeDisk.new()

type Ms = Int where 1 <= it <= 200
type Onlooker { reads_for: Ms, rests_for: Ms? }
type Onlookers = List<Onlooker> where 1 <= it.size <= 12

fn join_new_cave() -> App {
  create_sketch(["..."], [at(2, 0)])
  join("ann")
}

// Runs `play` while they all look again and again. No look may give up, or wait for over `most`.
fn beside(onlookers: [Onlooker], most: Duration, play: fn()) {
  tasks.cancel_when(play, () => _ = tasks.map(onlookers, onlooker => {
    while tasks.sleep(Duration.from_ms(onlooker.rests_for else 0)) is :woke {
      began = Clock.monotonic()
      Hands.new(io.open("cave")).in_turn(:shared, 5s, () => {
        expect Clock.monotonic() - began <= most
        _ = tasks.sleep(Duration.from_ms(onlooker.reads_for))
      }) catch _ {
        expect tasks.is_canceled()
      }
    }
  }))
}

// Long enough for each of them to have two turns.
fn two_rounds(onlookers: [Onlooker]) -> Duration {
  Duration.from_ms(2 * onlookers.sum(onlooker => onlooker.reads_for + 10))
}

fn play_beside(onlookers: [Onlooker]) {
  var ann = join_new_cave()
  most = two_rounds(onlookers)
  beside(onlookers, most, () => {
    for (way, column) in [(Direction.east, 1), (:west, 0)] {
      _ = tasks.sleep(300ms)
      began = Clock.monotonic()
      ann.perform(:step(way))
      expect ann.stall is none and ann.notice is none and ann.sight().at() == at(column, 0)
      expect Clock.monotonic() - began <= most
    }

    kill(join("bob"))
  })
}

test "however onlookers overlap, everyone gets their turn, and nobody is told of a stall" (
  onlookers: Onlookers,
) {
  play_beside(onlookers)
}

test "a line of onlookers that takes longer than anyone's patience is no stall" {
  play_beside(List.filled_by(40, index => Onlooker { reads_for: 150 + index, rests_for: none }))
}

// A lock on just the turn is much like that of a look which has been stopped.
fn play_under_a_lock(onlookers: [Onlooker], is_whole_file: Bool) {
  var ann = join_new_cave()
  backup = io.open("cave")
  if is_whole_file {
    expect try_lock_to_the_end(backup, 0)

    // Under a backup's lock, a look needs no patience at all.
    Hands.new(io.open("cave")).in_turn(:shared, 0s, () => {})
  } else {
    expect Disk.lock(backup.handle, 0, 1, :shared) is :done
  }

  beside(onlookers, 1200ms + two_rounds(onlookers), () => {
    for _ in 0..3 {
      began = Clock.monotonic()
      ann.perform(:step(:east))
      expect ann.stall is not none and Clock.monotonic() - began < 1200ms
      _ = tasks.sleep(400ms)
    }

    let_go(backup)
    _ = tasks.sleep(250ms)
    ann.perform(:step(:east))
    expect ann.stall is none and ann.notice is none and ann.sight().at() == at(1, 0)
  })
}

test "onlookers neither hide another program's lock nor are kept out by it" (
  onlookers: Onlookers,
  is_whole_file: Bool,
) {
  play_under_a_lock(onlookers, is_whole_file)
}

test "onlookers who shared another program's lock don't keep the cave still after it ends" {
  staggered = List.filled_by(20, index => Onlooker { reads_for: 200, rests_for: 1 + 10 * index })
  play_under_a_lock(staggered, each(false, true))
}
