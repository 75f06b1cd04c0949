// Reads the screens of simulated processes, and of games that have no terminal.
import extra/term_ui as ui
import extra/tui
import server/scenarios { HostProcess, becomes_true }
import ./app { App }
import ./view

// Returns the text on the screen after these keys are typed.
pub fn screen_after(edit game: App, keys: Str, size: (Int, Int) = (80, 24)) -> Text {
  var session = ui.Session.new(size)
  session.send_keys(keys)
  session.render((edit provider) => with ui.View = edit provider { view.show(edit game) }).text()
}

pub fn screen(process: HostProcess) -> Text {
  var pane = tui.Pane.new(80, 24, 0)
  _ = pane.push(process.terminal_output().bytes)
  pane.frame(0).text()
}

pub fn wait_for(process: HostProcess, text: Str) {
  expect becomes_true(2s, () => screen(process).contains(text))
}
