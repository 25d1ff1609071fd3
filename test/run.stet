// Types into the built program, PROGRAM, on a terminal of its own, with trees of 2,000 computers.
// This tries what a simulation can't: the real size, the real speed and the limits in package.stet.
import csv
import exec
import io
import net
import settings
import tasks
import extra/tui
import ./trees { Filling, Layout, computer_count, setting_count }

// This isn't in the working folder, so that the limits have to allow a rescue file beside it.
const tree_file: Path = "data/office.json"

const cleanup_limit = 5s
const consolidation_limit = 2s

type Session { child: exec.Child, terminal: net.ConnId, screen: tui.Pane }

// Opens the tree, and waits for the screen to show its top group.
fn Session.start(tree: Str, top: Str) -> Session {
  io.make_folders("data")
  io.save(tree_file, tree)
  program = settings.program("PROGRAM") else panic("PROGRAM isn't set")
  options = exec.Start {
    input: :terminal,
    output: :terminal,
    rows: 24,
    columns: 80,
    input_permit: exec.any_input(),
  }

  :started(child) = exec.start("{program} data/office.json", options) else panic("it didn't start")
  terminal = Exec.stream(child, :input) else panic("it has no terminal")
  var session = Session { child, terminal, screen: tui.Pane.new(80, 24, 0) }
  session.press("", "▾ {top}")
  session
}

fn Session.text(self) -> Text { @screen.frame(0).text() }

// Types the keys, and plays the program's output on the screen until that shows `text`.
fn Session.press(edit self, keys: Str, text: Str) {
  @terminal.add(keys.bytes)
  while not @text().contains(text) {
    output = tasks.limit_waits(30s, () => @terminal.next()) catch _ { none }
    _ = @screen.push(output else panic("it didn't show {text}, but {@text()}"))
  }
}

fn Session.press_within(edit self, limit: Duration, keys: Str, text: Str) {
  started = Clock.monotonic()
  @press(keys, text)
  elapsed = Clock.monotonic() - started
  if elapsed > limit { panic("it took {elapsed} to show {text}") }
}

fn Session.quit(self) {
  // Read to the end, since it can't end while the terminal's buffer is full.
  @terminal.add("q".bytes)
  while tasks.limit_waits(30s, () => @terminal.next()) is not none {}
  if not exec.wait_for_end(@child) is :exited(0) { panic("it didn't end cleanly") }
}

// Returns each row's computer, setting and value, without the groups that the computer is in.
fn exported_values() -> List<Text> {
  rows = csv.rows(io.read_text("effective-settings.csv"), ',')
  rows[1..].map(row => "{row[0].cut_last('/').1 else row[0]} {row[1]} {row[2]}").sorted()
}

// The export has the same values after a cleanup and a move. Then someone else changes the file,
// which has to be noticed, and the work rescued.
fn clean_up_and_move() {
  var session = Session.start(trees.sites(), "Acme")
  session.press("x", "Exported")
  before = exported_values()
  if before.size != computer_count * setting_count { panic("the export has {before.size} rows") }

  // The sites keep their 200 values. Each of the other 20 settings ends up on 90 teams, and on Acme
  // for the 10 teams that share a value.
  session.press("cy", "Cleaned up from 40,200 stored values to 2,020.")
  session.press("/team00\rmsite9\r", "420 values change")
  session.press("ky", "keeping its behavior")
  session.press("x", "Exported")
  if exported_values() != before { panic("a value changed") }

  // The export has just saved the tree.
  saved = io.read_text(tree_file)
  io.save(tree_file, trees.sites())
  session.press("", "Someone else has changed")
  session.press("x", "Not exported")
  session.press("anew-1\r", "Your work is in data/office.json.rescue-1")
  if not io.read_text("data/office.json.rescue-1").contains("new-1") { panic("it wasn't rescued") }
  io.save(tree_file, saved)

  session.quit()
  if not io.read_text(tree_file).contains("Acme/site9/team00/new-1") {
    panic("the move or the new computer wasn't saved")
  }

  if io.list_names("data") != ["office.json"] { panic("the rescue file was left behind") }
}

fn consolidate() {
  var session = Session.start(trees.inventory(), "Acme")
  session.press_within(consolidation_limit, "C", "from 76,100 stored values to 5,939.")

  // These rows account for all of that saving, so the tag has none.
  for n in 0..setting_count - 1 {
    setting = "s{n.zero_pad(2)}"
    session.press(if n == 0 { "" } else { "\x1b[B" }, "{setting}: 100 computers")
    shown = session.text().words().list().join(" ")
    if not shown.contains("[x] {setting} 1,900 101 100") { panic("a row is wrong in {shown}") }
  }

  session.press("\x1b[B\r", "2,001 changes")
  session.press("\x1b", "y consolidate")
  session.press("y", "taking the tree from 76,100 stored values to 5,939.")
  session.press("C", "Nothing to consolidate")
  session.quit()
  if io.read_text(tree_file).count("\"std\"") != setting_count - 1 {
    panic("the consolidation wasn't saved")
  }
}

fn move_and_drop() {
  var session = Session.start(trees.repetitive(), "Acme")
  session.press("/Old\rmNew\rk", "Takes 0 overrides and drops 80,000.")
  session.press("\x1b[F", "Acme/New/Old/pc1999: s39 goes from std to (inherited).")
  session.press("y", "keeping its behavior")
  session.quit()
  if io.read_text(tree_file).count("\"std\"") != setting_count { panic("the drops weren't saved") }
}

fn add_and_clean_up_campus() {
  var session = Session.start(trees.campus(has_spare: false), "A")
  session.press_within(cleanup_limit, "c", "Nothing to clean up")
  session.press("anew", "New computer")
  session.press_within(cleanup_limit, "\rc", "Nothing to clean up")

  // The computer is saved with no other key, so closing the terminal wouldn't lose it.
  deadline = Clock.monotonic() + 5s
  while not io.read_text(tree_file).contains("\"A/new\"") {
    if Clock.monotonic() > deadline { panic("the new computer wasn't saved") }
    _ = tasks.sleep(100ms)
  }

  session.quit()
}

fn clean_up_spare() {
  var session = Session.start(trees.campus(has_spare: true), "A")
  session.press_within(cleanup_limit, "c", "from 120,041 stored values to 120,040.")
  session.press("", "A/spare: s0 goes from std to (inherited).")
  session.press("y", "Cleaned up")
  session.quit()
}

fn clean_up_shape(layout: Layout, filling: Filling) {
  Log.line("cleaning up {layout.name} with {filling.name}")
  var session = Session.start(trees.shaped(layout, filling), "A")
  if filling is :pairs {
    session.press_within(cleanup_limit, "c", "Nothing to clean up")
  } else {
    session.press_within(cleanup_limit, "c", "This goes from")
    session.press("y", "Cleaned up")
  }

  session.quit()
}

fn main() {
  clean_up_and_move()
  consolidate()
  move_and_drop()
  add_and_clean_up_campus()
  clean_up_spare()
  for layout in Layout.all {
    for filling in Filling.all { clean_up_shape(layout, filling) }
  }
}
