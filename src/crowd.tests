// Players as separate processes on one simulated machine, paused and killed between any two of
// their file operations.
import io
import sim
import tasks
import server/scenarios { run_command }
import ./actions { Action }
import ./beacons { Beacons }
import ./cave_file
import ./grid
import ./ledger { Explorer, Name, Whereabouts }
import ./locks { Stalled }
import ./player { Player }
import ./testing/caves { cave_on_disk, create_sketch }
import ./testing/players { enter_as, kill }
import ./testing/sketches { at, cave_with_cups }

// Either passage can close, but if both did, the cup in the east would be cut off.
const two_bridges: [Str] = ["......,..", ".%.%.##.#", "......,.."]

// A simulation can pause another player for longer than `enter` will wait.
fn enter_patiently(resume: Bool = false) -> Player {
  loop {
    return enter_as("bot", resume, seed: Random.below(1000)) catch Stalled(_) { continue }
  }
}

// Takes the near cup two steps further in, if it's there, and rests until something shifts.
fn haul_and_shift() {
  var me = enter_patiently()
  actions: List<Action> = [:set_flame(:ember), :step(:east), :lift_or_put_down, :step(:east)]
  for action in actions { _ = me.take_turn(action, 1h) }
  for _ in 0..20 {
    if me.take_turn(:rest, 1h).shift is not none { return }
  }
}

// Rests in the dark until something shifts, and prints the row of the bridge that closed.
fn shift_with_seed(seed: Int) {
  var me = enter_as("bot", seed: seed)
  _ = me.take_turn(:set_flame(:ember), 1h)
  for _ in 0..5 {
    if me.take_turn(:rest, 1h).shift is some(shift) {
      return Console.print("{grid.row(shift.closes)}")
    }
  }
}

// Enters, which notices the dead, and prints what's left. It fails if anything is cut off.
fn inspect() {
  inspector = enter_as("inspector")
  cave = inspector.sight.cave
  Console.print("{cave.ledger.explorers.size} alive")
  Console.print("{cave.ledger.treasures.map(treasure => treasure.whereabouts)}")
  Console.print("{cave.ledger.news.count(item => item is :dropped(_, _))} dropped")
}

// A cup lies a step from home, and bob and cy have each lit two of the four that it has come.
fn create_with_credits() {
  var cave = cave_with_cups(["......."], [at(5, 0), at(6, 0)])
  ann = cave.enter("ann")
  for _ in 0..5 { _ = cave.step(ann, :east) }
  _ = cave.lift_or_put_down(ann)
  names: List<Name> = ["bob", "bob", "cy", "cy"]
  for name in names {
    standing: Beacons = Map.of_pairs([(1, Explorer { name, at: at(3, 0), signal: :beacon })])
    _ = cave.step(ann, :west, standing)
  }

  cave_file.create("cave", cave)
}

// Brings that cup home, if it's still there. A power cut may lose the last move, so it makes
// another.
fn deliver() {
  var me = enter_patiently()
  actions: List<Action> = [:step(:east), :lift_or_put_down, :step(:west), :step(:east)]
  for action in actions { _ = me.take_turn(action, 1h) }
}

fn print_accounts() {
  ledger = cave_on_disk().ledger
  Console.print(
    "{ledger.home_count()} home: {ledger.scores.map((name, gold) => "{name} {gold}").sorted().join(", ")}"
  )
}

// The bot has died while hauling a cup, three steps in, and nobody has noticed.
fn create_with_a_death() {
  var cave = cave_with_cups(["....."], [at(3, 0)])
  id = cave.enter("bot")
  for _ in 0..3 { _ = cave.step(id, :east) }
  _ = cave.lift_or_put_down(id)
  cave_file.create("cave", cave)
}

// Comes back, prints where, and stays for a while.
fn come_back(stay: Duration) {
  me = enter_patiently(resume: true)
  Console.print("column {grid.column(me.sight.at())}")
  _ = tasks.sleep(stay)
  kill(me)
}

fn bot() -> u8 {
  {
    match Env.args()[0] {
      "new" => create_sketch(two_bridges, [at(1, 0), at(8, 0)])
      "credit" => create_with_credits()
      "deliver" => deliver()
      "accounts" => print_accounts()
      "death" => create_with_a_death()
      "resume" => come_back(0s)
      "stay" => come_back(1h)
      "haul" => haul_and_shift()
      "shift" => shift_with_seed(Env.args()[1].to_int() else panic("that's no seed"))
      else => inspect()
    }
  } catch e {
    return io.report(1, "{e}")
  }

  0
}

// What `inspect` prints if the far cup hasn't moved, and only the inspector is left.
fn report(near_cup_column: Int, drops: Int) -> Text {
  "1 alive\n{[Whereabouts.lying(at(near_cup_column, 0)), :lying(at(8, 0))]}\n{drops} dropped\n"
}

test "a hauler who dies at any point drops the cup at most once" with scenarios {
  scenarios.run(bot, autostart: false, () => {
    expect run_command("new").exit_code == 0
    simulate(only: [:crash, :power_loss, :error], () => _ = run_command("haul"))
    first = run_command("inspect").stdout
    expect [report(1, 0), report(1, 1), report(2, 1)].has(first)
    expect run_command("inspect").stdout == first
  })
}

test "players who shift at the same moment cut nothing off" with scenarios {
  scenarios.run(bot, autostart: false, () => {
    expect run_command("new").exit_code == 0
    codes = simulate(only: [], () => tasks.map_index(3, _ => run_command("haul").exit_code))
    expect codes == [0, 0, 0]

    // The drop may have scrolled out of the news by now, so the last line is left out.
    expect run_command("inspect").stdout.lines()[..2] == report(2, 1).lines()[..2]
  })
}

// Left to themselves, these two close different bridges.
const closes_north = "shift 2"
const closes_south = "shift 4"

test "two shifts that are each safe alone are never both made" with scenarios {
  scenarios.run(bot, autostart: false, () => {
    expect run_command("new").exit_code == 0
    operation = each(1..=550)
    (first, second) = sim.pause_at_file_operation(
      operation,
      1s,
      () => run_command(closes_north),
      _ => run_command(closes_south),
    )

    // Whoever goes first closes their bridge, and the pauses go on past the first one's end.
    if operation == 1 { expect second?.stdout == "11\n" }
    if operation == 550 { expect first.stdout == "9\n" and second is none }

    expect first.exit_code == 0 and (second?.exit_code else 0) == 0
    expect run_command("inspect").stdout == report(1, 0)
  })
}

const nobody_paid = "0 home: \n"
const all_paid = "1 home: bob 2, bot 5, cy 2\n"

test "a kill, a disk error or a power cut pays everyone or nobody, and nobody twice"
    with scenarios {
  scenarios.run(bot, autostart: false, () => {
    expect run_command("credit").exit_code == 0
    simulate(only: [:crash, :power_loss, :error], () => _ = run_command("deliver"))
    expect [nobody_paid, all_paid].has(run_command("accounts").stdout)
    expect run_command("deliver").exit_code == 0
    expect run_command("accounts").stdout == all_paid
  })
}

test "players who race to bring one treasure home get its wages paid once" with scenarios {
  scenarios.run(bot, autostart: false, () => {
    expect run_command("credit").exit_code == 0
    codes = simulate(only: [], () => tasks.map_index(3, _ => run_command("deliver").exit_code))
    expect codes == [0, 0, 0] and run_command("accounts").stdout == all_paid
  })
}

test "a kill, a disk error or a power cut on the way back in doesn't lose the place"
    with scenarios {
  scenarios.run(bot, autostart: false, () => {
    expect run_command("death").exit_code == 0
    if each(false, true) { expect run_command("inspect").exit_code == 0 }
    simulate(only: [:crash, :power_loss, :error], () => _ = run_command("resume"))
    expect run_command("resume").stdout == "column 3\n"
    expect run_command("inspect").stdout.lines()[1] == "{[Whereabouts.lying(at(3, 0))]}"
  })
}

test "of players who race to come back under one name, just one gets the place" with scenarios {
  scenarios.run(bot, autostart: false, () => {
    expect run_command("death").exit_code == 0
    starts = simulate(only: [], () => tasks.map_index(3, _ => run_command("stay").stdout))
    expect starts.sorted() == ["column 0\n", "column 0\n", "column 3\n"]
  })
}
