// What other programs do to the file "cave".
import io
import ../locks { Hands }

// A lock of this length runs on past the file's end, and over every explorer's own byte.
const endless = 1 << 61

// Returns false if a turn is in the way. From 0, this is the lock that a backup takes.
pub fn try_lock_to_the_end(file: io.File, from: Size) -> Bool {
  Disk.lock(file.handle, from, endless, :shared) is :done
}

// The lock is shared, and lasts until `let_go`, or until the file is dropped.
pub fn lock_to_the_end(from: Size) -> io.File {
  file = io.open("cave")
  expect try_lock_to_the_end(file, from)
  file
}

pub fn let_go(file: io.File) { expect Disk.lock(file.handle, 0, endless, :unlock) is :done }

// Runs `work` during someone else's turn.
pub fn while_held_still(work: fn()) {
  Hands.new(io.open_to_write("cave")).in_turn(:exclusive, 0s, work)
}

// As `cp` does, this changes the bytes and keeps the file.
pub fn copy_over(bytes: [u8]) { io.open_to_write("cave").write_at(0, bytes) }
