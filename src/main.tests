// These tests run the real main, as processes on a simulated machine.
import server/scenarios { read_file, run_command, write_file }

test "a seed always carves the same cave" with scenarios {
  scenarios.run(main, autostart: false, () => {
    for arguments in ["a --seed 1", "b --seed 1", "c --seed 2"] {
      expect run_command("new {arguments}").exit_code == 0
    }

    expect read_file("a") == read_file("b") and read_file("a") != read_file("c")
  })
}

test "a new cave never replaces a file" with scenarios {
  scenarios.run(main, autostart: false, () => {
    write_file("cave", "shopping list")
    expect run_command("new cave").exit_code == 1
    expect read_file("cave") == "shopping list"
  })
}
