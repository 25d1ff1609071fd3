// Types into the built program, PROGRAM, on a terminal of its own. It cleans up a fleet of 2,000
// computers and moves a branch, and checks that the export has the same values afterward. Then it
// changes the file, and checks that that's noticed and that the work is rescued. The file isn't in
// the working folder, so this also tries the limits in package.stet. A second session times
// the consolidation of an inventory of the same size. In a third, a move drops 80,000 values. The
// rest time cleanup on trees with 1,000 groups.
import csv
import exec
import io
import net
import random
import settings
import tasks
import extra/tui

const site_count = 10
const teams_per_site = 10
const computers_per_team = 20
const setting_count = 40

fn node(path: Str, kind: Str, values: [Text]) -> Text {
  "\{\"path\":\"{path}\",\"kind\":\"{kind}\",\"settings\":\{{values.join(",")}}}"
}

// Half of the settings come from a computer's site. The others are repeated throughout its team.
fn large_fleet() -> Text {
  var nodes: List<Text> = [node("Acme", "group", [])]
  for site in 0..site_count {
    nodes.push(
      node(
        "Acme/site{site}",
        "group",
        List.filled_by(setting_count / 2, n => "\"a{n}\":\"{site}\""),
      )
    )
    for team in 0..teams_per_site {
      path = "Acme/site{site}/team{site}{team}"
      nodes.push(node(path, "group", []))
      for desk in 0..computers_per_team {
        nodes.push(
          node(
            "{path}/pc{site}{team}-{desk}",
            "computer",
            List.filled_by(setting_count / 2, n => "\"b{n}\":\"{team}\""),
          )
        )
      }
    }
  }

  "\{\"nodes\":[{nodes.join(",")}]}"
}

// No group has a value. Every computer has a tag of its own, and all but one in each team have the
// same value for every other setting.
fn inventory() -> Text {
  var nodes: List<Text> = [node("Acme", "group", [])]
  for team in 0..site_count * teams_per_site {
    nodes.push(node("Acme/team{team}", "group", []))
    for desk in 0..computers_per_team {
      var values: List<Text> = ["\"tag\":\"{team}-{desk}\""]
      if desk > 0 {
        values.append(List.filled_by(setting_count - 1, n => "\"s{n.zero_pad(2)}\":\"std\""))
      }

      nodes.push(node("Acme/team{team}/pc{team}-{desk}", "computer", values))
    }
  }

  "\{\"nodes\":[{nodes.join(",")}]}"
}

// Every computer is in Old, and repeats all of Acme's values.
fn repetitive_fleet() -> Text {
  values = List.filled_by(setting_count, n => "\"s{n.zero_pad(2)}\":\"std\"")
  var nodes: List<Text> = [
    node("Acme", "group", values),
    node("Acme/New", "group", []),
    node("Acme/Old", "group", []),
  ]
  for desk in 0..site_count * teams_per_site * computers_per_team {
    nodes.push(node("Acme/Old/pc{desk.zero_pad(4)}", "computer", values))
  }

  "\{\"nodes\":[{nodes.join(",")}]}"
}

const room_count = 1000

fn all_settings(value: Str) -> List<Text> {
  List.filled_by(setting_count, n => "\"s{n}\":\"{value}\"")
}

// Each room repeats A's values from three levels down, and both of its computers override them.
fn campus(more_nodes: [Text]) -> Text {
  var nodes: List<Text> = [node("A", "group", all_settings("std"))], path = "A"
  for name in ["Europe", "Berlin", "Campus"] {
    path.add("/{name}")
    nodes.push(node(path, "group", []))
  }

  for room in 0..room_count {
    nodes.push(node("{path}/room{room}", "group", all_settings("std")))
    for desk in 0..2 {
      nodes.push(node("{path}/room{room}/pc{desk}", "computer", all_settings("v{room}")))
    }
  }

  "\{\"nodes\":[{(nodes + more_nodes).join(",")}]}"
}

// Where the groups are: side by side at the bottom of one chain, in many chains, or anywhere.
type Layout = wide | chains | bushy

// What they hold: the top's value, which their computers override in pairs or each in its own way,
// or nothing at all, or one of a few values that's drawn for each setting.
type Filling = pairs | singles | bare_groups | drawn

// The top group is at level 0, and a computer is one below its group.
const max_level = 10

fn drawn_settings(edit rng: random.Rng, unset_count: Int) -> List<Text> {
  var values = List<Text>()
  for n in 0..setting_count {
    if rng.below(4) >= unset_count { values.push("\"s{n}\":\"{rng.below(3)}\"") }
  }

  values
}

// Returns a tree of 1,000 groups and 2,000 computers. Those are in the groups with no subgroups.
fn shaped_fleet(layout: Layout, filling: Filling) -> Text {
  var rng = random.new(1), groups: List<Text> = ["A"], parents = Set<Text>()
  var nodes: List<Text> = [node("A", "group", all_settings("std"))]
  for n in 1..room_count {
    open = groups.filter(path => path.count("/") < max_level - 1)
    parent: Text = match layout {
      :wide => open[open.size - 1]
      :chains => if open.has(groups[n - 1]) { groups[n - 1] } else { "A" }
      :bushy => open[rng.below(open.size)]
    }

    parents.add(parent)
    groups.push("{parent}/g{n}")
  }

  for path in groups[1..] {
    values: List<Text> = match filling {
      :pairs | :singles if not parents.has(path) => all_settings("std")
      :drawn => drawn_settings(edit rng, 2)
      else => []
    }

    nodes.push(node(path, "group", values))
  }

  rooms = groups.filter(path => not parents.has(path))
  for n in 0..2 * room_count {
    room = n % rooms.size
    values = match filling {
      :pairs | :bare_groups => all_settings("v{room}")
      :singles => all_settings("v{n}")
      :drawn => drawn_settings(edit rng, 0)
    }

    nodes.push(node("{rooms[room]}/pc{n}", "computer", values))
  }

  "\{\"nodes\":[{nodes.join(",")}]}"
}

// Returns each row's computer, setting and value, without the groups that the computer is in.
fn exported_values() -> List<Text> {
  rows = csv.rows(io.read_text("effective-settings.csv"), ',')
  rows[1..].map(row => "{row[0].cut_last('/').1 else row[0]} {row[1]} {row[2]}").sorted()
}

// Types the keys, and plays the program's output on `screen` until that shows `text`.
fn press(terminal: net.Conn, edit screen: tui.Pane, keys: Str, text: Str) {
  terminal.add(keys.bytes)
  while not screen.frame(0).text().contains(text) {
    output = tasks.limit_waits(30s, () => terminal.next()) catch _ { none }
    _ = screen.push(output else panic("it didn't show {text}, but {screen.frame(0).text()}"))
  }
}

fn start(fleet: Str) -> exec.Child {
  io.make_folders("data")
  io.save("data/office.json", fleet)
  program = settings.program("PROGRAM") else panic("PROGRAM isn't set")
  options = exec.Start {
    input: :terminal,
    output: :terminal,
    rows: 24,
    columns: 80,
    input_permit: exec.any_input(),
  }

  :started(child) = exec.start("{program} data/office.json", options) else panic("it didn't start")
  child
}

fn quit(child: exec.Child, terminal: net.Conn) {
  // Read to the end, since it can't end while the terminal's buffer is full.
  terminal.add("q".bytes)
  while tasks.limit_waits(30s, () => terminal.next()) is not none {}
  if not exec.wait_for_end(child) is :exited(0) { panic("it didn't end cleanly") }
}

fn clean_up_and_move() {
  child = start(large_fleet())
  terminal = Exec.stream(child, :input) else panic("it has no terminal")
  var screen = tui.Pane.new(80, 24, 0)
  press(terminal, edit screen, "", "▾ Acme")
  press(terminal, edit screen, "x", "Exported")
  before = exported_values()
  if before.size != site_count * teams_per_site * computers_per_team * setting_count {
    panic("the export has {before.size} rows")
  }

  // The sites keep their 200 values. Each of the other 20 settings ends up on 90 teams, and on Acme
  // for the 10 teams that share a value.
  press(terminal, edit screen, "cy", "Cleaned up from 40,200 stored values to 2,020.")
  press(terminal, edit screen, "/team00\rmsite9\r", "420 values change")
  press(terminal, edit screen, "ky", "keeping its behavior")
  press(terminal, edit screen, "x", "Exported")
  if exported_values() != before { panic("a value changed") }

  // The export has just saved the tree.
  saved = io.read_text("data/office.json")
  io.save("data/office.json", large_fleet())
  press(terminal, edit screen, "", "Someone else has changed")
  press(terminal, edit screen, "x", "Not exported")
  press(terminal, edit screen, "anew-1\r", "Your work is in data/office.json.rescue-1")
  if not io.read_text("data/office.json.rescue-1").contains("new-1") { panic("it wasn't rescued") }
  io.save("data/office.json", saved)

  quit(child, terminal)
  if not io.read_text("data/office.json").contains("Acme/site9/team00/new-1") {
    panic("the move or the new computer wasn't saved")
  }

  if io.list_names("data") != ["office.json"] { panic("the rescue file was left behind") }
}

fn consolidate() {
  child = start(inventory())
  terminal = Exec.stream(child, :input) else panic("it has no terminal")
  var screen = tui.Pane.new(80, 24, 0)
  press(terminal, edit screen, "", "▾ Acme")
  started = Clock.monotonic()
  press(terminal, edit screen, "C", "from 76,100 stored values to 5,939.")
  elapsed = Clock.monotonic() - started
  if elapsed > 2s { panic("the preview took {elapsed}") }

  // These rows account for all of that saving, so the tag has none.
  for n in 0..setting_count - 1 {
    setting = "s{n.zero_pad(2)}"
    press(terminal, edit screen, if n == 0 { "" } else { "\x1b[B" }, "{setting}: 100 computers")
    shown = screen.frame(0).text().words().list().join(" ")
    if not shown.contains("[x] {setting} 1,900 101 100") { panic("a row is wrong in {shown}") }
  }

  press(terminal, edit screen, "\x1b[B\r", "2,001 changes")
  press(terminal, edit screen, "\x1b", "y consolidate")
  press(terminal, edit screen, "y", "taking the tree from 76,100 stored values to 5,939.")
  press(terminal, edit screen, "C", "Nothing to consolidate")
  quit(child, terminal)
  if io.read_text("data/office.json").count("\"std\"") != setting_count - 1 {
    panic("the consolidation wasn't saved")
  }
}

fn move_and_drop() {
  child = start(repetitive_fleet())
  terminal = Exec.stream(child, :input) else panic("it has no terminal")
  var screen = tui.Pane.new(80, 24, 0)
  press(terminal, edit screen, "", "▾ Acme")
  press(terminal, edit screen, "/Old\rmNew\rk", "Takes 0 overrides and drops 80,000.")
  press(terminal, edit screen, "\x1b[F", "Acme/New/Old/pc1999: s39 goes from std to (inherited).")
  press(terminal, edit screen, "y", "keeping its behavior")
  quit(child, terminal)
  if io.read_text("data/office.json").count("\"std\"") != setting_count {
    panic("the drops weren't saved")
  }
}

// Like `press`, for keys that end in c.
fn time_cleanup(terminal: net.Conn, edit screen: tui.Pane, keys: Str, text: Str) {
  started = Clock.monotonic()
  press(terminal, edit screen, keys, text)
  elapsed = Clock.monotonic() - started
  if elapsed > 5s { panic("cleanup took {elapsed}") }
}

fn add_and_clean_up_campus() {
  child = start(campus([]))
  terminal = Exec.stream(child, :input) else panic("it has no terminal")
  var screen = tui.Pane.new(80, 24, 0)
  press(terminal, edit screen, "", "▾ A")
  time_cleanup(terminal, edit screen, "c", "Nothing to clean up")
  press(terminal, edit screen, "anew", "New computer")
  time_cleanup(terminal, edit screen, "\rc", "Nothing to clean up")

  // The computer is saved with no other key, so closing the terminal wouldn't lose it.
  deadline = Clock.monotonic() + 5s
  while not io.read_text("data/office.json").contains("\"A/new\"") {
    if Clock.monotonic() > deadline { panic("the new computer wasn't saved") }
    _ = tasks.sleep(100ms)
  }

  quit(child, terminal)
}

fn clean_up_spare() {
  child = start(campus([node("A/spare", "computer", [`"s0":"std"`])]))
  terminal = Exec.stream(child, :input) else panic("it has no terminal")
  var screen = tui.Pane.new(80, 24, 0)
  press(terminal, edit screen, "", "▾ A")
  time_cleanup(terminal, edit screen, "c", "from 120,041 stored values to 120,040.")
  press(terminal, edit screen, "", "A/spare: s0 goes from std to (inherited).")
  press(terminal, edit screen, "y", "Cleaned up")
  quit(child, terminal)
}

fn clean_up_shape(layout: Layout, filling: Filling) {
  Log.line("cleaning up {layout.name} with {filling.name}")
  child = start(shaped_fleet(layout, filling))
  terminal = Exec.stream(child, :input) else panic("it has no terminal")
  var screen = tui.Pane.new(80, 24, 0)
  press(terminal, edit screen, "", "▾ A")
  if filling is :pairs {
    time_cleanup(terminal, edit screen, "c", "Nothing to clean up")
  } else {
    time_cleanup(terminal, edit screen, "c", "This goes from")
    press(terminal, edit screen, "y", "Cleaned up")
  }

  quit(child, terminal)
}

fn main() {
  clean_up_and_move()
  consolidate()
  move_and_drop()
  add_and_clean_up_campus()
  clean_up_spare()
  for layout in Layout.all {
    for filling in Filling.all { clean_up_shape(layout, filling) }
  }
}
