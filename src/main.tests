// These tests run the real main, as processes on a simulated machine.
import server/scenarios {
  CommandResult, main_host, read_file, read_file_bytes, run_command, start_command, write_file,
}
import ./testing/caves { create_sketch }
import ./testing/outsiders { copy_over, while_held_still }
import ./testing/sketches { at, cave_with_cups }
import ./testing/terminals { start_player, terminal_text, wait_for }

test "a seed always carves the same cave" with scenarios {
  scenarios.run(main, autostart: false, () => {
    for arguments in ["a --seed 1", "b --seed 1", "c --seed 2"] {
      expect run_command("new {arguments}").exit_code == 0
    }

    expect read_file_bytes("a") == read_file_bytes("b")
    expect read_file_bytes("a") != read_file_bytes("c")
  })
}

test "a new cave never replaces a file" with scenarios {
  scenarios.run(main, autostart: false, () => {
    write_file("cave", "shopping list")
    expect run_command("new cave").exit_code == 1
    expect read_file("cave") == "shopping list"
  })
}

test "however a player leaves, the others see their light go out" with scenarios {
  scenarios.run(main, autostart: false, () => {
    expect run_command("new cave --seed 1").exit_code == 0
    ann = start_command("USER=ann play cave", has_terminal: true)
    bob = start_command("play cave --name bob", has_terminal: true)
    wait_for(ann, "2 in the cave")
    wait_for(bob, "2 in the cave")
    match each("quit", "interrupt", "term", "kill") {
      "quit" => ann.type_text("q")
      "interrupt" => ann.type_text("\x03")
      "term" => ann.signal(:term)
      else => ann.signal(:kill)
    }

    wait_for(bob, "ann's light went out")
    expect run_command("look cave").stdout.ends_with("0 of 7 home\nbob is exploring.\n")
    bob.type_text("q")
    expect bob.wait_for_exit(1s) == 0
  })
}

test "--resume brings a player back, however they left" with scenarios {
  scenarios.run(main, autostart: false, () => {
    create_sketch(["..."], [at(2, 0)])
    ann = start_command("play cave --name ann", has_terminal: true)
    ann.type_text("llg")
    wait_for(ann, "You're hauling")
    match each("quit", "hang up", "kill") {
      "quit" => ann.type_text("q")
      "hang up" => ann.signal(:hup)
      else => ann.signal(:kill)
    }

    _ = ann.wait_for_exit(1s)
    (option, news, message) = each(
      (" --resume", "ann came back into the cave.", "The tin cup lies here"),
      ("", "ann came into the cave.", "Treasure glints"),
    )
    again = start_command("USER=ann play cave{option}", has_terminal: true)
    wait_for(again, news)
    wait_for(again, message)
  })
}

test "the help has --resume" with scenarios {
  scenarios.run(main, autostart: false, () => {
    help = run_command("play --help").stdout
    expect help.lines().any(line => line.contains("--resume") and line.ends_with("went out"))
  })
}

test "play says why it can't start, and changes nothing" with scenarios {
  scenarios.run(main, autostart: false, () => {
    write_file("list", "eggs")
    (file, message) = each(("list", "isn't a cave"), ("missing", "no such file"))
    ann = start_command("play {file} --name ann", has_terminal: true)
    expect ann.wait_for_exit(1s) == 1
    wait_for(ann, message)
    expect read_file("list") == "eggs" and read_file("missing") is none
  })
}

test "nobody enters the cave without a terminal" with scenarios {
  scenarios.run(main, autostart: false, () => {
    expect run_command("new cave").exit_code == 0
    before = read_file_bytes("cave")
    expect run_command("play cave --name ann").exit_code == 1
    expect read_file_bytes("cave") == before
  })
}

test "a player is told when the cave is damaged under them" with scenarios {
  scenarios.run(main, autostart: false, () => {
    expect run_command("new cave").exit_code == 0
    ann = start_command("play cave --name ann", has_terminal: true)
    wait_for(ann, "1 in the cave")
    main_host().edit_disk(disk => disk.files["cave"].truncate(900))
    expect ann.wait_for_exit(1s) == 1
    wait_for(ann, "the cave file is damaged")
  })
}

test "play stops with one line, and needs no key, once a backup is copied over its cave"
    with scenarios {
  scenarios.run(main, autostart: false, () => {
    expect run_command("new cave --seed 7").exit_code == 0
    backup = io.read("cave")
    ann = start_player("ann")
    while_held_still(() => copy_over(backup))
    expect ann.wait_for_exit(1s) == 1
    expect terminal_text(ann).trim() == "lanterns: the cave file was replaced or altered"
  })
}

test "a name may have 32 characters, and no more" with scenarios {
  scenarios.run(main, autostart: false, () => {
    expect run_command("new cave").exit_code == 0
    before = read_file_bytes("cave")
    too_long = "x".repeat(each(33, 5000))
    (command, code, message) = each(
      ("play cave --name {too_long}", 2, "32 characters"),
      ("USER={too_long} play cave", 1, "say who you are"),
    )
    refused = start_command(command, has_terminal: true)
    expect refused.wait_for_exit(1s) == code and refused.terminal_output().contains(message)
    expect read_file_bytes("cave") == before

    longest = "é".repeat(32)
    wait_for(
      start_command("USER={too_long} play cave --name {longest}", has_terminal: true),
      "1 in the cave",
    )
    wait_for(start_command("USER={longest} play cave", has_terminal: true), "2 in the cave")
  })
}

test "a cave from before names had a limit still opens, with its scores" with scenarios {
  scenarios.run(main, autostart: false, () => {
    var cave = cave_with_cups(["..."], [at(1, 0), at(2, 0)])
    name = "x".repeat(100)
    id = cave.enter(name)
    expect cave.step(id, :east) and cave.lift_or_put_down(id) and cave.step(id, :west)
    cave_file.create("cave", cave)

    expect run_command("look cave").stdout.ends_with("5  {name}\n")
    ann = start_command("play cave --name ann", has_terminal: true)
    ann.type_text("llq")
    expect ann.wait_for_exit(1s) == 0
    expect run_command("look cave").stdout.ends_with("5  {name}\n")
  })
}

test "a new cave is dark, and has no treasure home" with scenarios {
  scenarios.run(main, autostart: false, () => {
    expect run_command("new cave --seed 7") == CommandResult {}
    expect run_command("look cave")
      == CommandResult { stdout: "The cave is dark.\n\nHoard 1: 0 of 7 home\n" }
  })
}

test "the README's example prints what it shows" with scenarios {
  scenarios.run(main, autostart: false, () => {
    expect run_command("new cave --seed 7").exit_code == 0
    for (name, keys) in [("ann", "d-"), ("bob", "-")] {
      process = start_player(name)
      process.type_text(keys)
      wait_for(process, "] low")
    }

    expect run_command("look cave").stdout == """
      ##. %%
      ##. ##
      @ @ %%
      ######

      Hoard 1: 0 of 7 home
      ann is exploring.
      bob is exploring.

      """
  })
}

test "Ctrl-C ends play with 130, and prints no error" with scenarios {
  scenarios.run(main, autostart: false, () => {
    expect run_command("new cave --seed 7").exit_code == 0
    ann = start_player("ann")
    ann.type_text("\x03")
    expect ann.wait_for_exit(1s) == 130 and terminal_text(ann).is_blank()
  })
}

test "a blank name is refused" with scenarios {
  scenarios.run(main, autostart: false, () => {
    expect run_command("new cave --seed 7").exit_code == 0
    expect run_command(`play cave --name " "`) == CommandResult {
      exit_code: 2,
      stderr: "lanterns: --name: must be some printable text (see --help)\n",
    }
  })
}

fn stopped_with(reason: Str) -> CommandResult {
  CommandResult { exit_code: 1, stderr: "lanterns: {reason}\n" }
}

test "look prints just one line for a file that isn't a whole cave" with scenarios {
  scenarios.run(main, autostart: false, () => {
    write_file("list", "eggs")
    expect run_command("look list") == stopped_with("that file isn't a cave")

    expect run_command("new cave --seed 7").exit_code == 0
    write_file("stump", io.read("cave")[..900])
    expect run_command("look stump") == stopped_with("the cave file is damaged")
  })
}

test "look gives up on a cave that's held still after five seconds, with one line" with scenarios {
  scenarios.run(main, autostart: false, () => {
    expect run_command("new cave --seed 7").exit_code == 0
    other = io.open_to_write("cave")
    expect Disk.lock(other.handle, 0, 1, :exclusive) is :done
    began = Clock.monotonic()
    expect run_command("look cave") == stopped_with("another process is holding the cave still")
    expect 5s <= Clock.monotonic() - began < 5200ms
  })
}
