// These tests run whole sessions of the real main on a simulated machine.
import extra/tui
import server/scenarios { HostProcess, becomes_true, read_file, start_command }
import ./document
import ./helpers { describe }
import ./main

fn screen(session: HostProcess) -> Text {
  var pane = tui.Pane.new(80, 24, 0)
  _ = pane.push(session.terminal_output().bytes)
  pane.frame(0).text()
}

// Types the keys, and waits for the screen to show the text.
fn press(session: HostProcess, keys: Str, expected: Str) {
  session.type_text(keys)
  expect becomes_true(5s, () => screen(session).contains(expected))
}

fn start() -> HostProcess {
  session = start_command("office.json", has_terminal: true)
  press(session, "", "All")
  session
}

fn on_disk() -> List<Text> {
  describe(document.decode(read_file("office.json") else return []))
}

test "a change is saved without quitting, so it survives a kill" with scenarios {
  scenarios.run(main.main, autostart: false, () => {
    first = start()
    press(first, "apc-1\r", "Added pc-1.")
    expect becomes_true(1s, () => on_disk() == [".", "pc-1"])
    first.signal(:kill)
    press(start(), "", "pc-1")
  })
}

test "of two sessions that change the file at once, one is saved and the other is told"
    with scenarios {
  scenarios.run(main.main, autostart: false, () => {
    (first, second) = (start(), start())
    first.type_text("apc-1\rq")
    second.type_text("apc-2\rq")
    exits = (first.wait_for_exit(5s), second.wait_for_exit(5s))
    expect (exits == (0, 1) and on_disk() == [".", "pc-1"])
      or (exits == (1, 0) and on_disk() == [".", "pc-2"])
  })
}
