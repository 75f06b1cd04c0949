// Lanterns in a Shifting Cave: a game that several players share through one file and its locks.
import cli

// Explores a shifting cave with friends.
data Options is cli.Cli {}

fn main() -> u8 {
  _ = cli.read<Options>("lanterns") catch e { return cli.report(e) }
  0
}
