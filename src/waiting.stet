// The line for a turn. This only decides when to try the turn's lock, which alone keeps two turns
// apart. Everyone shows where they are by shared locks on the title's bytes:
//
// - Whoever waits shows a *rank*, which rises with their wait. The highest goes next, and one who's
//   stopped in line is passed. Readers wait in line too, or a run of them that overlapped would
//   never leave the turn free.
// - Whoever has the turn shows a *badge*, which is new for each turn. While the badges keep
//   changing, the cave is only busy. One that outlasts a waiter's patience is a *stall*.
// - A *guest* is a reader who leaves the line to share a turn that holds the cave still. They show
//   a mark and no badge, since a badge would hide the stall.
//
// The kernel answers each question by a search of all the file's locks, and the player whose turn
// it is waits meanwhile. So those in line ask little.
part of locks

// These bytes come before the cells, so a lock from a cell to the end can't hide them.
const rank_count = 24
type Rank = Int where 0 <= it < rank_count

fn rank_offset(rank: Rank) -> Int { turn_offset + 1 + rank }

const guest_offset = turn_offset + 1 + rank_count
const badge_offset = guest_offset + 1
const badge_bits = 13

// The game never locks this byte, so a lock here is one on the whole file, such as a backup takes.
const spare_offset = badge_offset + badge_bits

// Earlier builds that play in the same cave use these bytes too.
expect (rank_offset(0), guest_offset, badge_offset, spare_offset) == (1, 25, 26, 39)

const shortest_nap = 100us
const longest_nap = 4ms
const longest_doze = 400ms

// How long a free turn is left for each rank ahead. Whoever misses it has probably been stopped.
const time_to_step_up = 8ms

const time_between_badge_readings = 100ms

// A turn that has lasted this long holds the cave still.
pub const longest_turn = 1s

// How long `play` and `look` put up with that before they give up on starting.
pub const patience_to_start = 5s

// A random number, with a locked byte for each bit that's set. A backup's lock covers all of those
// bytes, so the number alone couldn't tell it from a player's turn.
pub data Badge { number: u16, is_backup: Bool }

// Somebody else has had the turn for too long. Their process has probably been stopped.
pub data Stalled { holder: Badge }

pub Stalled is Shown {
  fn text(self) -> LogLine { "another process is holding the cave still" }
}

type Wait {
  is_reader: Bool,
  began: MonotonicTime,
  patience: Duration,
  next_badge_reading: MonotonicTime,
  nap_ends: MonotonicTime,
  rank: Rank? = none,
  free_since: MonotonicTime? = none,
  holder: Holder? = none,
}

// Whoever has the turn, and when they were first seen with it.
type Holder { badge: Badge, since: MonotonicTime }

fn Wait.new(patience: Duration, is_reader: Bool) -> Wait {
  now = Clock.monotonic()
  Wait { is_reader, began: now, patience, next_badge_reading: now, nap_ends: now }
}

fn Wait.note_if_free(edit self, file: io.File) {
  if is_locked(file, turn_offset, 1) {
    @free_since = none
  } else {
    (@free_since, @holder) = (@free_since else Clock.monotonic(), none)
  }
}

// The grounds on which a waiter may try the turn's lock.
type Admission = next_in_line | guest

fn Wait.admission(self, file: io.File) -> Admission? {
  if @is_next(file) { :next_in_line } else if @may_be_guest(file) { :guest } else { none }
}

// Whether the turn is free, and everyone ahead has had time to take it.
fn Wait.is_next(self, file: io.File) -> Bool {
  since = @free_since else return false
  now = Clock.monotonic()
  var passed = rank_after(now - @began)
  for _ in 0..(now - since).ms() / time_to_step_up.ms() {
    passed = next_rank_in_use(file, passed) else break
  }

  not is_anyone_above(file, passed)
}

// A reader may share a backup's turn at once, and any other that has held the cave still. Guests of
// the second kind go in one by one, or they could keep that turn going for ever.
fn Wait.may_be_guest(self, file: io.File) -> Bool {
  if not @is_reader { return false }
  if is_held_by_a_backup(file) { return true }
  holder = @holder else return false
  Clock.monotonic() - holder.since >= longest_turn and not is_locked(file, guest_offset, 1)
}

fn is_held_by_a_backup(file: io.File) -> Bool { is_locked(file, spare_offset, 1) }

fn show_admission(file: io.File, admission: Admission) {
  match admission {
    :next_in_line => show_new_badge(file)
    :guest => _ = try_lock(file, guest_offset, 1, :shared)
  }
}

fn next_rank_in_use(file: io.File, rank: Rank) -> Rank? {
  for higher in rank + 1..rank_count {
    if is_locked(file, rank_offset(higher), 1) { return higher }
  }

  none
}

fn is_anyone_above(file: io.File, rank: Rank) -> Bool {
  next = rank + 1
  next < rank_count and is_locked(file, rank_offset(next), rank_count - next)
}

// There are two ranks for each doubling of the wait, from 4 ms to 8 seconds.
fn rank_after(waited: Duration) -> Rank { (min(waited, 8192ms).ms() / 4).pow(2).bit_width() }

expect [3ms, 4ms, 128ms, 184ms, 256ms, 8192ms, 24h].map(rank_after) == [0, 1, 11, 12, 13, 23, 23]

fn Wait.move_up(edit self, file: io.File) {
  rank = rank_after(Clock.monotonic() - @began)
  if @rank == rank or not try_lock(file, rank_offset(rank), 1, :shared) { return }
  if @rank is some(lower) { unlock(file, rank_offset(lower), 1) }
  @rank = rank
}

// A stall is one badge that's seen twice, `patience` apart. The clock is read after the first
// sight and before the second, so that a pause of this process can't pass for one.
fn Wait.fail_if_stalled(edit self, file: io.File) {
  now = Clock.monotonic()
  if @free_since is not none or now < @next_badge_reading { return }

  badge = read_badge(file)
  holder = if @holder is some(known) and known.badge == badge {
    known
  } else {
    Holder { badge, since: Clock.monotonic() }
  }

  deadline = holder.since + @patience
  if now >= deadline { fail Stalled { holder: badge } }
  @holder = holder
  @next_badge_reading = min(now + time_between_badge_readings, deadline)
}

// Fails with Stalled if the task is canceled meanwhile.
fn Wait.take_nap(edit self, file: io.File) {
  waited = Clock.monotonic() - @began
  is_behind = is_anyone_above(file, rank_after(waited))
  now = Clock.monotonic()
  has_overslept = now - @nap_ends > longest_nap
  nap = nap_length(@is_reader, has_overslept, is_behind, waited)
  @nap_ends = now + nap
  if tasks.sleep(nap) is not :woke { fail Stalled { holder: read_badge(file) } }
}

table nap_length(
  is_reader: Bool,
  has_overslept: Bool,
  is_behind: Bool,
  waited: Duration,
) -> Duration {
  // Oversleeping is the sign of an overloaded machine, where hundreds of readers in line could
  // starve whoever has the turn.
  true | true | _     | _ => min(waited / 4, longest_doze)
  _    | _    | true  | _ => longest_nap
  // The cave is idle until the first in line wakes, so their nap is a small part of their wait.
  _    | _    | false | _ => min(shortest_nap + waited / 256, longest_nap)
}

test nap_length {
  true, true, false, 1s     => 250ms
  true, true, true, 8s      => 400ms
  false, true, true, 1s     => 4ms
  true, false, true, 0s     => 4ms
  false, true, false, 256ms => 1100us
  true, false, false, 8s    => 4ms
}

// The number is never 0, which is how another program's lock on just the turn looks.
fn show_new_badge(file: io.File) {
  number = 1 + Random.below((1 << badge_bits) - 1)
  for bit in 0..badge_bits {
    if (number >> bit) & 1 == 1 { _ = try_lock(file, badge_offset + bit, 1, :shared) }
  }
}

fn read_badge(file: io.File) -> Badge {
  var number: u16 = 0
  for bit in 0..badge_bits {
    if is_locked(file, badge_offset + bit, 1) { number |= 1 << bit }
  }

  Badge { number, is_backup: is_held_by_a_backup(file) }
}
