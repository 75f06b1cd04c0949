// Players of the real main, on a simulated machine where each sync takes 30 ms.
import io
import json
import tasks
import server/scenarios { HostProcess, read_file_bytes, run_command, set_disk_fault, start_command }
import ./cave_file
import ./grid { Cell, entrance }
import ./journal { Journal }
import ./ledger { Ledger }
import ./main
import ./testing/outsiders { let_go, lock_to_the_end, try_lock_to_the_end }
import ./testing/terminals { start_player, wait_for }

// In this cave, the cell to the east of the entrance is open.
fn create_slow_cave() {
  expect run_command("new cave --seed 7").exit_code == 0
  set_disk_fault(:slow(30ms))
}

fn cave_bytes() -> List<u8> { read_file_bytes("cave") else panic("there's no cave") }

fn cell_of(name: Str) -> Cell? {
  tail = try Journal.of(cave_bytes())
  ledger = try json.try_decode<Ledger>(try tail.last.body.utf8())
  ledger.explorers.values().first_where(explorer => explorer.name == name)?.at
}

// The journal numbers its ledgers, and each step saves one.
fn ledgers_saved() -> Int {
  bytes = cave_bytes()
  Int(max(bytes.load_le64(journal.start), bytes.load_le64(journal.start + 512)))
}

fn was_told_of_a_stall(process: HostProcess) -> Bool {
  process.terminal_output().contains("holding")
}

// `becomes_true` only looks every 400 ms.
fn happens_within(time: Duration, has_happened: fn() -> Bool) -> Bool {
  deadline = Clock.monotonic() + time
  while not has_happened() {
    if Clock.monotonic() >= deadline { return false }
    _ = tasks.sleep(10ms)
  }

  true
}

fn east_or_west(step: Int) -> Str {
  if step % 2 == 0 { "l" } else { "h" }
}

fn pace(walkers: [HostProcess], steps: Int, period: Duration) {
  for step in 0..steps {
    for walker in walkers { walker.type_text(east_or_west(step)) }
    _ = tasks.sleep(period)
  }
}

// Ann takes each step once the last has happened.
fn stroll(ann: HostProcess) {
  for step in 0..20 {
    ann.type_text(east_or_west(step))
    expect happens_within(1s, () => cell_of("ann") == entrance + 1 - step % 2)
  }
}

test "friends who hold their keys down cost nobody a step, a look or their way in" with scenarios {
  scenarios.run(main.main, autostart: false, () => {
    create_slow_cave()
    (ann, bob, cy) = (start_player("ann"), start_player("bob"), start_player("cy"))
    _ = tasks.all(
      () => {
        stroll(ann)
        expect run_command("look cave").stdout.contains("cy is exploring")
        wait_for(start_player("dee"), "4 in the cave")
      },
      () => pace([bob, cy], 120, 33ms),
    )

    expect not [ann, bob, cy].any(was_told_of_a_stall)
  })
}

test "eight players who outrun the disk lose no step" with scenarios {
  scenarios.run(main.main, autostart: false, () => {
    create_slow_cave()
    names = List.filled_by(8, index => "p{index}")
    crowd = names.map(name => start_player(name))
    before = ledgers_saved()
    pace(crowd, 40, 200ms)
    expect happens_within(5s, () => ledgers_saved() == before + 320)
    expect names.all(name => cell_of(name) == entrance) and not crowd.any(was_told_of_a_stall)
  })
}

type SyncMs = Int where 10 <= it <= 300
type FriendCount = Int where 1 <= it <= 6

test "whatever the disk and the crowd, every key counts, and waits only for its share" (
  sync_ms: SyncMs,
  friend_count: FriendCount,
  has_endless_lantern: Bool,
) with scenarios {
  scenarios.run(main.main, autostart: false, () => {
    create_slow_cave()
    ann = start_player("ann")
    friends = List.filled_by(friend_count, index => start_player("p{index}"))
    _lantern = if has_endless_lantern { lock_to_the_end(cave_file.offset_of(0)) } else { none }
    before = ledgers_saved()
    sync = Duration.from_ms(sync_ms)
    set_disk_fault(:slow(sync))

    round = (sync + 5ms) * (friend_count + 1)
    for friend in friends { friend.type_text("lh".repeat(4)) }
    for step in 0..2 {
      ann.type_text(east_or_west(step))
      expect happens_within(round * 2, () => cell_of("ann") == entrance + 1 - step)
    }

    expect happens_within(round * 8, () => ledgers_saved() == before + 2 + 8 * friend_count)
    expect not was_told_of_a_stall(ann) and not friends.any(was_told_of_a_stall)
  })
}

test "a player who is stopped or killed in line stalls nobody, and the rest still share"
    with scenarios {
  scenarios.run(main.main, autostart: false, () => {
    create_slow_cave()
    (ann, bob, cy) = (start_player("ann"), start_player("bob"), start_player("cy"))
    backup = lock_to_the_end(0)
    bob.type_text("l")
    _ = tasks.sleep(each(20ms, 800ms))
    bob.signal(each(:stop, :kill))
    let_go(backup)

    cy.type_text("lh".repeat(40))
    stroll(ann)
    expect not [ann, cy].any(was_told_of_a_stall)
  })
}

test "a player who is stopped during their turn holds the cave still" with scenarios {
  scenarios.run(main.main, autostart: false, () => {
    create_slow_cave()
    (ann, bob) = (start_player("ann"), start_player("bob"))
    bob.type_text("l")
    _ = tasks.sleep(20ms)
    bob.signal(:stop)
    ann.type_text("l")
    expect not happens_within(900ms, () => was_told_of_a_stall(ann))
    expect happens_within(300ms, () => was_told_of_a_stall(ann))
    ann.type_text("l".repeat(20) + "q")
    expect ann.wait_for_exit(1s) == 0 and cell_of("ann") == entrance

    late = start_command(each("look cave", "play cave --name dee"), has_terminal: true)
    expect late.wait_for_exit(4900ms) is none and late.wait_for_exit(300ms) == 1
  })
}

test "a backup gets its lock on a busy cave, and once it lets go, no key is dropped"
    with scenarios {
  scenarios.run(main.main, autostart: false, () => {
    create_slow_cave()
    (ann, bob, cy) = (start_player("ann"), start_player("bob"), start_player("cy"))
    _ = tasks.all(
      () => {
        backup = io.open("cave")
        for tries in 0..=1000 {
          expect tries < 1000
          _ = tasks.sleep(1ms)
          if try_lock_to_the_end(backup, 0) { break }
        }

        wait_for(ann, "holding the cave still")
        expect start_command("look cave").wait_for_exit(100ms) == 0
        let_go(backup)

        // The notice is still up, and a friend has the first turn.
        _ = tasks.sleep(each(5ms, 20ms, 40ms))
        ann.type_text("l")
        expect happens_within(1s, () => cell_of("ann") == entrance + 1)
      },
      () => pace([bob, cy], 60, 33ms),
    )
  })
}
