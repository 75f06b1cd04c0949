// The line for a turn. Whoever has waited longest goes next, and one who's stopped in line is
// passed. This only decides when to try the turn's lock, which alone keeps two turns apart.
//
// The kernel answers each question by a search of all the file's locks, and the player whose turn
// it is waits meanwhile. So those in line ask little.
part of locks

const shortest_nap = 100us
const longest_nap = 4ms
const longest_doze = 400ms

// How long a free turn is left for each rank ahead. Whoever misses it has probably been stopped.
const time_to_step_up = 8ms

const time_between_badge_readings = 100ms

// A turn that has lasted this long holds the cave still.
pub const longest_turn = 1s

type Wait {
  began: MonotonicTime,
  patience: Duration,
  next_badge_reading: MonotonicTime,
  nap_ends: MonotonicTime,
  rank: Rank? = none,
  free_since: MonotonicTime? = none,
  holder: Holder? = none,
}

// Whoever has the turn, and when they were first seen with it.
type Holder { badge: Badge, since: MonotonicTime }

fn Wait.new(patience: Duration) -> Wait {
  now = Clock.monotonic()
  Wait { began: now, patience, next_badge_reading: now, nap_ends: now }
}

// Whether the turn is free, and everyone ahead has had time to take it.
fn Wait.is_next(edit self, file: io.File) -> Bool {
  if is_locked(file, turn_offset, 1) {
    @free_since = none
    return false
  }

  now = Clock.monotonic()
  since = @free_since else now
  (@free_since, @holder) = (since, none)
  var passed = rank_after(now - @began)
  for _ in 0..(now - since).ms() / time_to_step_up.ms() {
    passed = next_rank_in_use(file, passed) else break
  }

  not is_anyone_above(file, passed)
}

fn next_rank_in_use(file: io.File, rank: Rank) -> Rank? {
  for higher in rank + 1..rank_count {
    if is_locked(file, rank_offset(higher), 1) { return higher }
  }

  none
}

fn is_anyone_above(file: io.File, rank: Rank) -> Bool {
  next = rank + 1
  next < rank_count and is_locked(file, rank_offset(next), rank_count - next)
}

// There are two ranks for each doubling of the wait, from 4 ms to 8 seconds.
fn rank_after(waited: Duration) -> Rank { (min(waited, 8192ms).ms() / 4).pow(2).bit_width() }

expect [3ms, 4ms, 128ms, 184ms, 256ms, 8192ms, 24h].map(rank_after) == [0, 1, 11, 12, 13, 23, 23]

fn Wait.move_up(edit self, file: io.File) {
  rank = rank_after(Clock.monotonic() - @began)
  if @rank == rank or not try_lock(file, rank_offset(rank), 1, :shared) { return }
  if @rank is some(lower) { unlock(file, rank_offset(lower), 1) }
  @rank = rank
}

// The cave is idle until the first in line wakes, so their nap is a small part of their wait.
fn Wait.nap(edit self, file: io.File, mode: Lock) -> Duration {
  waited = Clock.monotonic() - @began
  is_behind = is_anyone_above(file, rank_after(waited))
  var nap = if is_behind { longest_nap } else { min(shortest_nap + waited / 256, longest_nap) }

  // Hundreds of readers in line could starve whoever has the turn. So one who has overslept,
  // which is the sign of an overloaded machine, dozes for longer.
  now = Clock.monotonic()
  if mode is :shared and now - @nap_ends > longest_nap { nap = min(waited / 4, longest_doze) }
  @nap_ends = now + nap
  nap
}

// A stall is one badge that's seen twice, `patience` apart. The clock is read after the first
// sight and before the second, so that a pause of this process can't pass for one.
fn Wait.fail_if_stalled(edit self, file: io.File) {
  now = Clock.monotonic()
  if @free_since is not none or now < @next_badge_reading { return }

  badge = read_badge(file)
  holder = if @holder is some(known) and known.badge == badge {
    known
  } else {
    Holder { badge, since: Clock.monotonic() }
  }

  deadline = holder.since + @patience
  if now >= deadline { fail Stalled { holder: badge } }
  @holder = holder
  @next_badge_reading = min(now + time_between_badge_readings, deadline)
}

// A reader may share a backup's turn, or one that holds the cave still. Guests of the second kind
// go in one by one, or they could keep that turn going for ever.
fn Wait.may_be_guest(self, file: io.File) -> Bool {
  if is_locked(file, top_bit_offset, 1) { return true }
  holder = @holder else return false
  Clock.monotonic() - holder.since >= longest_turn and not is_locked(file, guest_offset, 1)
}

// It's never all clear, which is how another program's lock on just the turn looks.
fn show_new_badge(file: io.File) {
  badge = 1 + Random.below((1 << (badge_bits - 1)) - 1)
  for bit in 0..badge_bits {
    if (badge >> bit) & 1 == 1 { _ = try_lock(file, badge_offset + bit, 1, :shared) }
  }
}

fn read_badge(file: io.File) -> Badge {
  var badge: Badge = 0
  for bit in 0..badge_bits {
    if is_locked(file, badge_offset + bit, 1) { badge |= 1 << bit }
  }

  badge
}
