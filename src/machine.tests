// Drives the real main on a simulated machine, for the tests that need its files and its clock.
import extra/tui
import server/scenarios { HostProcess, becomes_true, start_command }

// Starts a session, and waits for it to show this name from the tree.
pub fn start(name: Str, file: Str = "office.json") -> HostProcess {
  session = start_command(file, has_terminal: true)
  press(session, "", name)
  session
}

pub fn shows(session: HostProcess, text: Str) -> Bool {
  var pane = tui.Pane.new(80, 24, 0)
  _ = pane.push(session.terminal_output().bytes)
  pane.frame(0).text().contains(text)
}

// Types the keys, and waits for the screen to show the text.
pub fn press(session: HostProcess, keys: Str, expected: Str) {
  session.type_text(keys)
  expect becomes_true(5s, () => shows(session, expected))
}
