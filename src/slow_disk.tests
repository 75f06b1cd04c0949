// Players of the real main, on a simulated machine where each sync takes 30 ms.
import io
import json
import tasks
import server/scenarios {
  HostProcess, becomes_true, read_file_bytes, run_command, set_disk_fault, start_command,
}
import ./cave_file
import ./grid { Cell, entrance }
import ./journal { Journal }
import ./ledger { Ledger }
import ./main
import ./terminals { wait_for }

// In this cave, the cell to the east of the entrance is open.
fn create_slow_cave() {
  expect run_command("new cave --seed 7").exit_code == 0
  set_disk_fault(:slow(30ms))
}

fn join(name: Str) -> HostProcess {
  process = start_command("play cave --name {name}", has_terminal: true)
  wait_for(process, "in the cave")
  process
}

fn cave_bytes() -> List<u8> { read_file_bytes("cave") else panic("there's no cave") }

fn place_of(name: Str) -> Cell? {
  tail = try Journal.of(cave_bytes())
  ledger = try json.try_decode<Ledger>(try tail.last.body.utf8())
  ledger.explorers.values().first_where(explorer => explorer.name == name)?.at
}

// The journal numbers its ledgers, and each step saves one.
fn ledgers_saved() -> Int {
  bytes = cave_bytes()
  Int(max(bytes.load_le64(journal.start), bytes.load_le64(journal.start + 512)))
}

fn was_told_of_a_stall(process: HostProcess) -> Bool {
  process.terminal_output().contains("holding")
}

fn east_or_west(step: Int) -> Str {
  if step % 2 == 0 { "l" } else { "h" }
}

fn pace(walkers: [HostProcess], steps: Int, period: Duration) {
  for step in 0..steps {
    for walker in walkers { walker.type_text(east_or_west(step)) }
    _ = tasks.sleep(period)
  }
}

// Ann takes each step once the last has happened.
fn stroll(ann: HostProcess) {
  for step in 0..20 {
    ann.type_text(east_or_west(step))
    expect becomes_true(1s, () => place_of("ann") == entrance + 1 - step % 2)
  }
}

test "friends who hold their keys down cost nobody a step, a look or their way in" with scenarios {
  scenarios.run(main.main, autostart: false, () => {
    create_slow_cave()
    (ann, bob, cy) = (join("ann"), join("bob"), join("cy"))
    _ = tasks.all(
      () => {
        stroll(ann)
        expect run_command("look cave").stdout.contains("cy is exploring")
        wait_for(join("dee"), "4 in the cave")
      },
      () => pace([bob, cy], 120, 33ms),
    )

    expect not [ann, bob, cy].any(was_told_of_a_stall)
  })
}

test "eight players who outrun the disk lose no step" with scenarios {
  scenarios.run(main.main, autostart: false, () => {
    create_slow_cave()
    names = List.filled_by(8, index => "p{index}")
    crowd = names.map(name => join(name))
    before = ledgers_saved()
    pace(crowd, 40, 200ms)
    expect becomes_true(5s, () => ledgers_saved() == before + 320)
    expect names.all(name => place_of(name) == entrance) and not crowd.any(was_told_of_a_stall)
  })
}

// Another program's shared lock, which lasts until the file is dropped.
fn lock_to_the_end(from: Size) -> io.File {
  file = io.open("cave")
  expect Disk.lock(file.handle, from, 1 << 61, :shared) is :done
  file
}

type SyncMs = Int where 10 <= it <= 300
type FriendCount = Int where 1 <= it <= 6

test "whatever the disk and the crowd, every key counts, and waits only for its share" (
  sync_ms: SyncMs,
  friend_count: FriendCount,
  has_endless_lantern: Bool,
) with scenarios {
  scenarios.run(main.main, autostart: false, () => {
    create_slow_cave()
    ann = join("ann")
    friends = List.filled_by(friend_count, index => join("p{index}"))
    _lantern = if has_endless_lantern { lock_to_the_end(cave_file.offset_of(0)) } else { none }
    before = ledgers_saved()
    sync = Duration.from_ms(sync_ms)
    set_disk_fault(:slow(sync))

    round = (sync + 5ms) * (friend_count + 1)
    for friend in friends { friend.type_text("lh".repeat(4)) }
    for step in 0..2 {
      ann.type_text(east_or_west(step))
      expect becomes_true(round * 2, () => place_of("ann") == entrance + 1 - step)
    }

    expect becomes_true(round * 8, () => ledgers_saved() == before + 2 + 8 * friend_count)
    expect not was_told_of_a_stall(ann) and not friends.any(was_told_of_a_stall)
  })
}
