// What the screen shows, and what each key does.
import extra/term_ui as ui
import extra/tui { Style }
import ./app { App, Notice, is_unchanged }
import ./cleanup_dialog { CleanupDialog }
import ./consolidation_dialog { ConsolidationDialog }
import ./details { show_details }
import ./fleet { Fleet }
import ./forms { NameForm, SettingForm }
import ./move_dialog { MoveDialog }
import ./picker { Picker }
import ./tree { Id, Problem, root }
import ./warning { show_warnings }
import ./wording { exact_text, explanation, place_text, source_text, value_text }

type Dialog =
  | name(NameForm)
  | setting(SettingForm)
  | removal
  | find(Picker)
  | move(MoveDialog)
  | cleanup(CleanupDialog)
  | consolidation(ConsolidationDialog)

// A large dialog would cover the warnings, so it shows them itself.
fn Dialog.shows_warnings(self) -> Bool {
  match self {
    :find(_) | :move(_) | :cleanup(_) | :consolidation(_) => true
    :name(_) | :setting(_) | :removal => false
  }
}

pub type Screen { pub readonly app: App, dialog: Dialog? = none }
  // A preview is never out of date.
  claim is_current(@dialog, @app.fleet)

spec fn is_current(dialog: Dialog?, fleet: Frozen<Fleet>) -> Bool {
  opaque

  match dialog {
    some(:move(move)) => move.is_for(fleet)
    some(:cleanup(cleanup)) => cleanup.is_for(fleet)
    some(:consolidation(consolidation)) => consolidation.is_for(fleet)
    else => true
  }
}

pub fn Screen.new(take app: App) -> Screen { Screen { app } }

pub fn Screen.notify(edit self, take notice: Notice) { @app.notice = notice }

const setting_columns = [
  ui.TableColumn { title: "Setting" },
  ui.TableColumn { title: "Value" },
  ui.TableColumn { title: "Source" },
]

// This runs again after every key, so it changes the state only inside a handler.
pub fn show(edit screen: Screen, warnings: [Text] = []) {
  // While a preview is open, nothing changes until it's accepted.
  claim if old screen.dialog is some(:move(_) | :cleanup(_) | :consolidation(_)) {
    is_unchanged(old screen.app, screen.app) or ui.is_pressed(key: :char('y')) returned true
  }

  // A notice lasts until the next key.
  ui.intercept_keys(_ => {
    screen.app.notice = none
    false
  })

  // A dialog takes all the keys anyway, but the claims can't rely on that. So each command also
  // tests that none is open.
  ui.row(() => {
    tree_panel(edit screen.app, edit screen.dialog)
    settings_panel(edit screen.app, edit screen.dialog)
  })

  // This step and the next keep the proof quick.
  prove is_current(screen.dialog, screen.app.fleet)
  if screen.dialog is none { command_keys(edit screen) }
  prove is_current(screen.dialog, screen.app.fleet)  // as above
  status_line(screen.app)
  ui.key_help()

  if not (screen.dialog is some(open) and open.shows_warnings()) { show_warnings(warnings) }
  if edit screen.dialog is some(dialog) and show_dialog(edit screen.app, edit dialog, warnings) {
    screen.dialog = none
  }
}

fn command_keys(edit screen: Screen) {
  proved require screen.dialog is none

  if ui.is_pressed(:char('s'), help: "set") {
    screen.dialog = :setting(SettingForm {})
  } else if ui.is_pressed(:char('c'), help: "clean up") {
    if CleanupDialog.open(screen.app.fleet) is some(cleanup) {
      screen.dialog = :cleanup(cleanup)
    } else {
      screen.app.notice = :done(
        "Nothing to clean up. A repeated value stays put while a neighbor inherits that setting. Press C to consolidate, which can add exceptions."
      )
    }
  } else if ui.is_pressed(:char('C'), help: "consolidate") {
    if ConsolidationDialog.open(screen.app) is some(consolidation) {
      screen.dialog = :consolidation(consolidation)
    } else {
      group = screen.app.fleet.tree.name(screen.app.current_group())
      screen.app.notice = :done("Nothing to consolidate in {group}.")
    }
  } else if ui.is_pressed(:char('/'), help: "find") {
    tree = screen.app.fleet.tree
    screen.dialog = :find(Picker.new(tree, tree.outline()))
  } else if ui.is_pressed(:char('u'), help: "undo") {
    screen.app.undo()
  } else if ui.is_pressed(:char('U'), help: "redo") {
    screen.app.redo()
  } else if ui.is_pressed(:char('q'), help: "quit") {
    ui.quit()
  }
}

// Returns true when it's time to close the dialog.
fn show_dialog(edit app: App, edit dialog: Dialog, warnings: [Text]) -> Bool {
  proved require is_current(dialog, app.fleet)
  claim result or is_current(dialog, app.fleet)
  claim if old dialog is :move(_) | :cleanup(_) | :consolidation(_) {
    is_unchanged(old app, app) or ui.is_pressed(key: :char('y')) returned true
  }

  match edit dialog {
    :name(form) => forms.name_dialog(edit app, edit form)
    :setting(form) => forms.setting_dialog(edit app, edit form)
    :removal => forms.removal_dialog(edit app)
    :find(picker) => find_dialog(edit app, edit picker, warnings)
    :move(move) => move.show(edit app, warnings)
    :cleanup(cleanup) => cleanup.show(edit app, warnings)
    :consolidation(consolidation) => consolidation.show(edit app, warnings)
  }
}

fn find_dialog(edit app: App, edit picker: Picker, warnings: [Text]) -> Bool {
  answer = picker.show("Find a group or a computer", warnings)
  if answer is :picked(id) { app.select(id) }
  answer is not :waiting
}

fn status_line(app: App) {
  match app.notice {
    some(:done(message)) => ui.text(message, style: Style { color: :green })
    some(:refused(message)) => ui.text(message, style: ui.theme().error)
    none => ui.label("")
  }
}

fn tree_panel(edit app: App, edit dialog: Dialog?) {
  claim is_unchanged(old app, app)
  claim if old dialog is none {
    is_current(dialog, app.fleet)
  } else {
    identical(dialog, old dialog)
  }

  ui.panel("Groups and computers", width: :percent(35), () => {
    row = ui.list("tree", app.rows.size, app.selected_row(), at => tree_row(app, app.rows[at]))
    app.select_row(row)
    if ui.is_pressed(:left) { app.fold() }
    if ui.is_pressed(:right) { app.unfold() }
    if ui.is_pressed(:tab, help: "settings") { ui.focus("settings") }
    if dialog is none { tree_keys(edit app, edit dialog) }
  })
}

fn tree_keys(edit app: App, edit dialog: Dialog?) {
  if ui.is_pressed(:char('m'), help: "move") {
    if MoveDialog.open(app) is some(move) {
      dialog = :move(move)
    } else {
      app.refuse("There's no other group that {app.selected_name()} could move into.")
    }
  }

  if ui.is_pressed(:char('a'), help: "add computer") {
    dialog = :name(NameForm { purpose: :add(:computer) })
  }

  if ui.is_pressed(:char('g'), help: "add group") {
    dialog = :name(NameForm { purpose: :add(:group) })
  }

  if ui.is_pressed(:char('r'), help: "rename") {
    dialog = :name(NameForm { purpose: :rename, name: app.selected_name() })
  }

  if ui.is_pressed(:char('d'), help: "delete") {
    if app.selected == root { app.refuse(Problem.is_root.message) } else { dialog = :removal }
  }
}

// A row ends in the number of settings that its group or computer has a value of its own for.
fn tree_row(app: App, id: Id) {
  node = app.fleet.tree.nodes[id]
  mark = if node.kind is :computer { " " } else if app.folded.has(id) { "▸" } else { "▾" }
  ui.row(gap: 1, () => {
    ui.label(
      "{"  ".repeat(node.depth)}{mark} {node.name}",
      style: Style { bold: node.kind is :group },
      width: :fill,
    )
    if app.fleet.entries.get(id) is some(own) and not own.is_empty() {
      ui.label("{own.size}", style: Style {
        color: if own.any((_, entry) => entry.is_locked) { :yellow } else { :green },
      })
    }
  })
}

fn settings_panel(edit app: App, edit dialog: Dialog?) {
  claim if old dialog is not none { is_unchanged(old app, app) and identical(dialog, old dialog) }
  claim if old dialog is none { dialog is none or dialog is some(:setting(_)) }

  ui.panel(place_text(app.fleet.tree, app.selected), width: :fill, padding: (1, 0), () => {
    app.setting_row = ui.table_list(
      "settings",
      setting_columns,
      app.settings.size,
      app.setting_row,
      (row, column) => setting_cell(app, app.settings[row], column),
    )
    if ui.is_pressed(:tab, help: "tree") { ui.focus("tree") }
    setting = app.selected_setting() else return
    show_details(explanation(app.fleet.value, app.selected, setting))
    if dialog is none { setting_keys(edit app, edit dialog, setting) }
  })
}

fn setting_keys(edit app: App, edit dialog: Dialog?, setting: Str) {
  if ui.is_pressed(:enter, help: "edit") {
    if app.lock_refusal(setting) is some(reason) { return app.refuse(reason) }
    value = app.fleet.effective(app.selected, setting).value else ""
    dialog = :setting(SettingForm { setting, value, is_new: false })
  }

  if ui.is_pressed(:char('l'), help: "lock") { app.toggle_lock(setting) }
  if ui.is_pressed(:char('i'), help: "inherit") { app.inherit(setting) }
  if ui.is_pressed(:char('n'), help: "not set") { app.set_value(setting, none) }
}

fn setting_cell(app: App, setting: Str, column: Size) {
  found = app.fleet.effective(app.selected, setting)
  style = Style {
    color: if found.is_locked {
      :yellow
    } else if found.source == app.selected {
      :green
    } else {
      :usual
    },
    dim: found.source is none,
  }

  match column {
    0 => ui.label(exact_text(setting), style: style)
    1 => ui.label(value_text(found.value), style: style)
    else => ui.label(source_text(app.fleet.value, app.selected, found), style: style)
  }
}
