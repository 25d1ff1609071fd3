// Generated sessions, typed into the real view and compared with a plain model. They cover what the
// proofs don't: which command each key runs and on what, and the text of a preview's rows.
import ./fleet { Entry }
import ./helpers { Setting, Value, fleet_of, model_path }
import ./user { User, down, escape, home }

// The model has the entries of each path. A name that starts with "pc" is a computer's.
type Model = Map<Text, Map<Text, Entry>>

fn name_of(path: Str) -> Str { path.cut_last('/').1 else path }

fn parent_of(path: Str) -> Str { path.cut_last('/').0 }

fn is_computer(path: Str) -> Bool { name_of(path).starts_with("pc") }

fn is_in(path: Str, top: Str) -> Bool { path == top or path.starts_with("{top}/") }

// Returns the entry that decides the setting: the highest lock, or else the nearest.
fn winner(model: Model, path: Str, setting: Str) -> Entry? {
  above = model.keys().filter(group => is_in(path, group)).sorted_by(group => group.size)
  entries = above.filter_map(group => model[group].get(setting))
  entries.first_where(entry => entry.is_locked) else entries.last()
}

fn value_at(model: Model, path: Str, setting: Str) -> Text? { winner(model, path, setting)?.value }

fn is_below_lock(model: Model, path: Str, setting: Str) -> Bool {
  path != "Acme" and winner(model, parent_of(path), setting)?.is_locked == true
}

fn relocated(path: Str, from: Str, to: Str) -> Text {
  if is_in(path, from) { to + path[from.size..] } else { path }
}

fn with_branch_at(model: Model, from: Str, to: Str) -> Model {
  Map.of_pairs(model.map((path, own) => (relocated(path, from, to), own)))
}

// Moves the branch, and gives its top any value or lock that it would lose.
fn with_overrides(model: Model, from: Str, to: Str) -> Model {
  var moved = with_branch_at(model, from, to)
  for setting in Setting.all {
    if is_below_lock(moved, to, setting.name) { continue }
    wanted = Entry {
      value: value_at(model, from, setting.name),
      is_locked: winner(model, from, setting.name)?.is_locked == true and not is_computer(from),
    }

    if wanted != (winner(moved, to, setting.name) else Entry { value: none }) {
      moved[to][setting.name] = wanted
    }
  }

  moved
}

// Drops each of the branch's values that's the same as its parent's, unless any value would change.
fn without_supplied(model: Model, top: Str) -> Model {
  var smaller = copy model
  for path in model.keys().filter(path => is_in(path, top)) {
    for setting, entry in model[path] {
      if entry.is_locked or is_below_lock(model, path, setting) { continue }
      if entry.value != value_at(model, parent_of(top), setting) { continue }

      var trial = copy smaller
      trial[path].swap_remove(setting)
      if model.all(
        (other, _) => value_at(trial, other, setting) == value_at(model, other, setting)
      ) {
        smaller = trial
      }
    }
  }

  smaller
}

// Returns a row for each setting whose two cells differ, in the words of a preview.
fn differences(model: Model, cells: fn(Str, Str) -> (Text, Text)) -> List<Text> {
  var rows = List<Text>()
  for path, _ in model {
    for setting in Setting.all {
      (now, after) = cells(path, setting.name)
      if now != after { rows.push("{name_of(path)} {setting.name} {now} {after}") }
    }
  }

  rows.sorted()
}

fn value_cell(model: Model, path: Str, setting: Str) -> Text {
  value_at(model, path, setting) else "(not set)"
}

fn entry_cell(model: Model, path: Str, setting: Str) -> Text {
  entry = model[path].get(setting) else return "(inherited)"
  "{entry.value else "(not set)"}{if entry.is_locked { ", locked" } else { "" }}"
}

// Returns the lines of the screen, without borders or runs of spaces.
fn User.lines_after(edit self, keys: Str) -> List<Text> {
  @press(keys)
  @text.lines().map(line => line.replace("│", " ").words().list().join(" "))
}

fn table_rows(lines: [Text]) -> List<Text> {
  header = lines.find_where(line => line == "Where Setting Now After") else return []
  lines[header + 1..]
    .filter(
      line => line.words().get(1) is some(word)
        and Setting.from_name(word) is not none
        and not line.contains(":")
    )
    .sorted()
}

// Returns the paths in the order of the tree's rows.
fn User.paths(self) -> List<Text> { @app().rows.map(id => model_path(@app().fleet.value, id)) }

fn User.actual(self) -> Model {
  fleet = @app().fleet.value
  Map.of(fleet.tree.nodes.keys(), id => (model_path(fleet, id), fleet.entries.get(id) else Map()))
}

// Returns false if the table has no row for the setting.
fn User.press_on(edit self, setting: Str, key: Str) -> Bool {
  row = @app().settings.find_where(name => name == setting) else return false
  @press("\t{home}{down.repeat(row)}{key}\t")
  true
}

// Returns the model after the move, or none if it's refused.
fn User.move(edit self, model: Model, top: Str, pick: u8, keeps_behavior: Bool) -> Model? {
  groups =
    @paths().filter(path => not (is_computer(path) or is_in(path, top) or path == parent_of(top)))
  if groups.is_empty() { return none }
  row = Int(pick) % groups.size
  to = "{groups[row]}/{name_of(top)}"
  adopt_screen = @lines_after("m{down.repeat(row)}\r")
  if model.has(to) {
    expect adopt_screen.any(line => line.contains("already has a member"))
    @press(escape)
    return none
  }

  adopted = with_branch_at(model, top, to)
  expect table_rows(adopt_screen) == differences(
    model,
    (path, setting) => (
      value_cell(model, path, setting),
      value_cell(adopted, relocated(path, top, to), setting),
    ),
  )
  if not keeps_behavior {
    @press("y")
    return adopted
  }

  lock_count = Setting.all.count(setting => {
    is_below_lock(adopted, to, setting.name)
      and model.any(
        (path, _) => value_at(model, path, setting.name)
          != value_at(adopted, relocated(path, top, to), setting.name)
      )
  })

  keep_screen = @lines_after("k")
  expect keep_screen.count(line => line.contains(" locks ")) == lock_count
  @press("y")
  if lock_count > 0 {
    @press("{escape}{escape}")
    return none
  }

  kept = without_supplied(with_overrides(model, top, to), to)
  expect table_rows(keep_screen) == differences(
    adopted,
    (path, setting) => (entry_cell(adopted, path, setting), entry_cell(kept, path, setting)),
  )
  expect differences(
    model,
    (path, setting) => (
      value_cell(model, path, setting),
      value_cell(kept, relocated(path, top, to), setting),
    ),
  ).is_empty()
  kept
}

fn User.clean_up(edit self, model: Model) -> Model? {
  shown = table_rows(@lines_after("c"))
  if shown.is_empty() { return none }
  @press("y")
  cleaned = @actual()
  expect Set.of(cleaned.keys()) == Set.of(model.keys())
  expect shown == differences(
    model,
    (path, setting) => (entry_cell(model, path, setting), entry_cell(cleaned, path, setting)),
  )
  for path in model.keys().filter(path => is_computer(path)) {
    expect Setting.all.all(
      setting => value_at(cleaned, path, setting.name) == value_at(model, path, setting.name)
    )
  }

  for path, own in model {
    expect own.all((name, _) => value_at(cleaned, path, name) == value_at(model, path, name))
  }

  cleaned
}

fn total(model: Model) -> Int { model.values().sum(own => own.size) }

// Returns the row that a consolidation's summary should have for a ticked setting.
fn summary_row(before: Model, after: Model, top: Str, setting: Str) -> Text {
  paths = before.keys().filter(path => is_in(path, top))
  had = paths.filter(path => before[path].has(setting))
  have = paths.filter(path => after[path].has(setting))
  "[x] {setting} {had.size} {have.size} {have.count(path => is_computer(path) and not had.has(path))}"
}

// Reads each row's list of changes, unticks the row for `skipped` if there's one, and accepts.
fn User.consolidate(edit self, model: Model, selected: Str, skipped: Setting?) -> Model? {
  top = if is_computer(selected) { parent_of(selected) } else { selected }
  var summary = @lines_after("C"), listed = List<Text>()
  rows = summary.filter(line => line.starts_with("[x]"))
  if rows.is_empty() {
    expect summary.has("Nothing to consolidate in {name_of(top)}.")
    return none
  }

  for row in rows {
    changes = table_rows(@lines_after("\r"))
    is_skipped = row.words().get(1) == skipped?.name
    if not is_skipped { listed.extend(changes) }
    summary = @lines_after("y{escape}{if is_skipped { " " } else { "" }}{down}")
  }

  expect @actual() == model and summary.has("Branch: {top}")
  @press("y{escape}")
  if listed.is_empty() { return none }

  after = @actual()
  expect listed.sorted() == differences(
    model,
    (path, setting) => (entry_cell(model, path, setting), entry_cell(after, path, setting)),
  )
  expect summary.any(
    line => line.contains("from {total(model)} stored") and line.ends_with("to {total(after)}.")
  )
  for row in summary.filter(line => line.starts_with("[x]")) {
    expect row == summary_row(model, after, top, row.words().list()[1])
  }

  for path in model.keys().filter(path => is_computer(path) or not is_in(path, top)) {
    expect Setting.all.all(
      setting => value_at(after, path, setting.name) == value_at(model, path, setting.name)
    )
  }

  after
}

type Name = one | two

type Command =
  | set(Setting, Value)
  | lock(Setting)
  | inherit(Setting)
  | add(is_computer: Bool, Name)
  | rename(Name)
  | delete
  | move(pick: u8, keeps_behavior: Bool)
  | clean_up
  | consolidate(skipped: Setting?)

// Runs the command on `path`, which is selected. Returns the model after it, or none if it's
// refused.
fn User.run(edit self, model: Model, path: Str, command: Command) -> Model? {
  var next = copy model
  match command {
    :set(setting, value) => {
      is_refused = is_below_lock(model, path, setting.name)
      if value is :unset {
        if not @press_on(setting.name, "n") { return none }
      } else {
        @press("s{setting.name}\r{value.name}\r{if is_refused { escape } else { "" }}")
      }

      if is_refused { return none }
      next[path][setting.name] = Entry {
        value: if value is :unset { none } else { value.name },
        is_locked: model[path].get(setting.name)?.is_locked == true,
      }
    }
    :lock(setting) => {
      if not @press_on(setting.name, "l")
          or is_computer(path)
          or is_below_lock(model, path, setting.name) {
        return none
      }

      next[path][setting.name] = Entry {
        value: value_at(model, path, setting.name),
        is_locked: model[path].get(setting.name)?.is_locked != true,
      }
    }
    :inherit(setting) => {
      _ = @press_on(setting.name, "i")
      _ = try next[path].swap_remove(setting.name)
    }
    :add(adds_computer, name) => {
      (key, prefix) = if adds_computer { ("a", "pc-") } else { ("g", "") }
      added = "{if is_computer(path) { parent_of(path) } else { path }}/{prefix}{name.name}"
      @press("{key}{name_of(added)}\r{escape}")
      if model.has(added) { return none }
      next[added] = Map()
    }
    :rename(name) => {
      if path == "Acme" { return none }
      renamed = "{parent_of(path)}/{if is_computer(path) { "pc-" } else { "" }}{name.name}"
      @press("r\x15{name_of(renamed)}\r{escape}")
      if renamed != path and model.has(renamed) { return none }
      next = with_branch_at(model, path, renamed)
    }
    :delete => {
      @press("dy")
      if path == "Acme" { return none }
      next.retain((other, _) => not is_in(other, path))
    }
    :move(pick, keeps_behavior) => return @move(model, path, pick, keeps_behavior)
    :clean_up => return @clean_up(model)
    :consolidate(skipped) => return @consolidate(model, path, skipped)
  }

  next
}

type Step = run(row: u8, Command) | undo | redo

const start: List<Text> = [
  ". proxy=red",
  "Lab proxy=blue vpn!=red",
  "Lab/Bench/pc-one vpn=blue",
  "Lab/pc-two proxy=red",
  "Sales/East vpn=red",
  "Sales/East/pc-one proxy=blue",
  "Sales/East/pc-two proxy=blue",
  "Sales/pc-one vpn=blue",
]

fn check_session(steps: [Step]) {
  var user = User.new(fleet_of(start), (100, 70))

  // These are all the versions that undo and redo can reach, and the position of the present one.
  var versions: List<Model> = [user.actual()], at = 0
  for step in steps {
    match step {
      :run(pick, command) => {
        paths = user.paths()
        row = Int(pick) % paths.size
        user.press("{home}{down.repeat(row)}")
        if user.run(versions[at], paths[row], command) is some(next) {
          at += 1
          versions.truncate(at)
          versions.push(next)
        }
      }
      :undo => {
        user.press("u")
        if at > 0 { at -= 1 }
      }
      :redo => {
        user.press("U")
        if at + 1 < versions.size { at += 1 }
      }
    }

    expect user.actual() == versions[at]
  }
}

test "a session agrees with the model after every command" (
  commands: [(u8, Command); 4],
  steps: [Step; 6],
) {
  set_time_limit(120s)
  check_session(commands.map(((row, command)) => Step.run(row, command)) + steps)
}

test "each move of the starting tree shows what it then does" {
  set_time_limit(120s)
  check_session([:run(u8(each(1..10)), :move(u8(each(0..4)), each(false, true))), :undo, :redo])
}

test "each consolidation shows what it then does" {
  set_time_limit(120s)

  // A computer in East repeats that group's vpn, so that both settings can shrink.
  check_session([
    :run(7, :set(:vpn, :red)),
    :run(u8(each(0..10)), :consolidate(Setting.all.get(each(0..3)))),
    :undo,
    :redo,
  ])
}
