// Reads the screens of simulated processes.
import extra/tui
import server/scenarios { HostProcess, becomes_true }

pub fn screen(process: HostProcess) -> Text {
  var pane = tui.Pane.new(80, 24, 0)
  _ = pane.push(process.terminal_output().bytes)
  pane.frame(0).text()
}

pub fn wait_for(process: HostProcess, text: Str) {
  expect becomes_true(2s, () => screen(process).contains(text))
}
