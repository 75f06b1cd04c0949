// Runs `play` as a simulated process, and reads its terminal.
import extra/tui
import server/scenarios { HostProcess, becomes_true, start_command }

pub fn terminal_text(process: HostProcess) -> Text {
  var pane = tui.Pane.new(80, 24, 0)
  _ = pane.push(process.terminal_output().bytes)
  pane.frame(0).text()
}

pub fn wait_for(process: HostProcess, text: Str) {
  expect becomes_true(2s, () => terminal_text(process).contains(text))
}

// Starts a player in the file "cave", and waits until they're in.
pub fn start_player(name: Str) -> HostProcess {
  process = start_command("play cave --name {name}", has_terminal: true)
  wait_for(process, "in the cave")
  process
}
