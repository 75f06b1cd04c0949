// Lanterns in a Shifting Cave: a game that several players share through one file and its locks.
import cli
import io
import random
import ./carving
import ./cave { Cave }
import ./cave_file

// Explores a shifting cave with friends, through one shared file.
data Options { command: Command }

type Command =
  | new(cave: cli.File, New)  // carve a new cave

data New {
  seed: Int?,  // the same seed carves the same cave
}

Options is cli.Cli { command as "COMMAND" }
New is cli.Cli { seed as "--seed N" }

fn fresh_seed() -> i128 { Random.bytes(8).load_le64(0) }

fn create(path: Path, options: New) {
  var rng = random.new(if options.seed is some(seed) { seed } else { fresh_seed() })
  cave_file.create(path, Cave.new(carving.carve(edit rng), edit rng))
}

fn main() -> u8 {
  options = cli.read<Options>("lanterns") catch e { return cli.report(e) }
  {
    match options.command {
      :new(cave, new) => create(cave.path(), new)
    }
  } catch e {
    return io.report(1, "lanterns: {e}")
  }

  0
}
