// Lanterns in a Shifting Cave: a game that several players share through one file and its locks.
import cli
import error
import io
import random
import screen_io { ScreenIo }
import terminal
import extra/term_ui as ui
import ./app { App }
import ./carving
import ./cave { Cave }
import ./cave_file
import ./ctrl_z
import ./deaths
import ./journal
import ./ledger { Name }
import ./lookout
import ./player
import ./view

// So the claims in player.stet cover every write to a cave that's in use.
claim never uses io.File.write_at except [create, player.enter, player.Player.take_turn]

// So a cave that's in use only changes by its methods, and the claims in cave.stet cover that.
claim never uses Cave.of except [cave_file.read_stored]
claim never uses Cave.new except [create]

// So only a death leaves a place.
claim never uses Cave.keep_places except [deaths.snuff_out_the_dead]

// So the claims on `save` cover every sync of one.
claim never uses io.File.sync except [create, cave_file.save]

// However a name is given, a long one never gets in.
claim before Cave.enter(_, name, _) { name.char_count() <= 32 }

claim never uses files except [
  files.read,
  Disk.lock,
  io.open_to_write,
  io.File.sync,
  journal.Journal.make_room,
  io.File.write_at,
  create,
]

// Explores a shifting cave with friends, through one shared file.
data Options { command: Command }

type Command =
  | new(cave: cli.File, New)    // carve a new cave
  | play(cave: cli.File, Play)  // go in with a lantern
  | look(cave: cli.File)        // print what's lit, who's there, and the scores

data New {
  seed: Int?,  // the same seed carves the same cave
}

// The limit isn't on Name, since a cave may already have longer ones.
type NewName = Name where it.char_count() <= 32, "can't be longer than 32 characters"

data Play {
  name: NewName?,  // what the others call you, if not $USER
  resume: Bool,    // start where the last light of your name went out
}

Options is cli.Cli { command as "COMMAND" }
New is cli.Cli { seed as "--seed N" }
Play is cli.Cli { name as "--name NAME", resume as "--resume" }

// How long the program has to finish after a signal such as SIGTERM.
const time_to_stop = 5s

fn fresh_seed() -> i128 { Random.bytes(8).load_le64(0) }

fn create(path: Path, options: New) {
  var rng = random.new(if options.seed is some(seed) { seed } else { fresh_seed() })
  cave_file.create(path, Cave.new(carving.carve(edit rng), edit rng))
}

fn login_name() -> NewName? { NewName.of("{try Env.get("USER")}") }

fn play(path: Path, options: Play) -> u8 {
  name = options.name else login_name() else fail error.other("say who you are, with --name")
  var failure: LogLine? = none
  (ending, received) = terminal.full_screen(time_to_stop, screen => with ScreenIo = screen.io() {
    // The game is dropped as this block ends, so a slow terminal can't keep its light burning.
    var game = App.new(player.enter(path, name, random.new(fresh_seed()), options.resume))
    options_for_ui = ui.Options { uses_mouse: false }
    ending = ui.run_without_undo(options_for_ui, (edit provider) => with ui.View = edit provider {
      view.show(edit game)
    })

    failure = game.failure
    ending
  })

  // If a signal stopped the program, it exits by that signal once main has returned. The turn
  // that it cut short may have failed, which is no news.
  if received is some(signal) {
    Signals.exit_with_signal(signal)
  } else if failure is some(reason) {
    return io.report(1, "lanterns: {reason}")
  }

  match ending {
    :quit => 0
    :interrupted => 130  // as a shell reports Ctrl-C
  }
}

fn run(command: Command) -> u8 {
  match command {
    :new(cave, options) => create(cave.path(), options)
    :play(cave, options) => return play(cave.path(), options)
    :look(cave) => io.write_stdout(ctrl_z.suspend_outside(() => lookout.look(cave.path())))
  }

  0
}

fn main() -> u8 {
  options = cli.read<Options>("lanterns") catch e { return cli.report(e) }
  run(options.command) catch e { io.report(1, "lanterns: {e}") }
}
