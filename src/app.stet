// The state of a session, and what each command does to it. This module doesn't draw anything.
part proofs/app

import ./fleet { Entry, Fleet, SettingProblem, is_edit_of, is_without, locks, resolved }
import ./tree { Id, Kind, is_added, is_renamed, root }
import ./wording { entry_text }

pub type Notice = done(Text) | refused(Text)

// A state to go back or forward to, and the command that lies between it and the present.
type Checkpoint { fleet: Frozen<Fleet>, selected: Id, summary: Text }

pub type App {
  pub readonly fleet: Frozen<Fleet>,
  // Goes up whenever the fleet is replaced.
  pub readonly revision: Int = 0,
  pub readonly selected: Id = root,
  pub readonly folded: Set<Id> = Set(),
  // The rows of the tree on the screen, which leave out what's in a folded group.
  pub readonly rows: List<Id> = [],
  // The rows of the table of settings. It's the same for every group and computer, so that one
  // setting can be followed down the tree.
  pub readonly settings: List<Text> = [],
  pub setting_row: Size = 0,
  // What came of the last command.
  pub notice: Notice? = none,
  past: List<Checkpoint> = [],
  undone: List<Checkpoint> = [],
}
  // Saving goes by the revision, so a change that didn't raise it would never be saved.
  claim every method {
    @revision > old @revision or (@revision == old @revision and identical(@fleet, old @fleet))
  }
  // Undo can always go back to the start of the session.
  claim every method except [switch_to] {
    identical(first_fleet(@past, @fleet), first_fleet(old @past, old @fleet))
  }

spec fn first_fleet(past: [Checkpoint], present: Frozen<Fleet>) -> Frozen<Fleet> {
  if past.is_empty() { present } else { past[0].fleet }
}

// Says that the fleet is the same, and so is what can be undone and redone.
pub spec fn is_unchanged(before: App, after: App) -> Bool {
  identical(after.fleet, before.fleet)
    and identical(after.past, before.past)
    and identical(after.undone, before.undone)
    and after.revision == before.revision
}

// Says that `longer` is `shorter` with one more checkpoint, which holds `fleet`.
spec fn is_stacked(longer: [Checkpoint], shorter: [Checkpoint], fleet: Frozen<Fleet>) -> Bool {
  longer.size == shorter.size + 1
    and identical(longer[..shorter.size], shorter)
    and identical(longer[shorter.size].fleet, fleet)
}

// Says that one command lies between the two, and can be undone.
pub spec fn is_one_step(before: App, after: App) -> Bool {
  is_stacked(after.past, before.past, before.fleet) and after.undone.is_empty()
}

// Says that `earlier` is one undo away from `later`, which is one redo away from it.
pub spec fn is_one_undo(later: App, earlier: App) -> Bool {
  is_stacked(later.past, earlier.past, earlier.fleet)
    and is_stacked(earlier.undone, later.undone, later.fleet)
}

pub fn App.new(take fleet: Fleet) -> App {
  var app = App { settings: fleet.settings(), fleet: Frozen.of(fleet) }
  app.list_rows()
  app
}

fn App.list_rows(edit self) {
  var closed = copy @folded
  @rows.clear()
  for id in @fleet.tree.outline() {
    if @fleet.tree.parent(id) is some(parent) and closed.has(parent) {
      closed.add(id)
    } else {
      @rows.push(id)
    }
  }
}

pub fn App.selected_row(self) -> Size {
  @rows.find(@selected) else panic("the selection is never inside a folded group")
}

pub fn App.selected_name(self) -> Str { @fleet.tree.name(@selected) }

pub fn App.select_row(edit self, row: Size) { @selected = @rows[row] }

// Selects `id`, and unfolds whatever hides it.
pub fn App.select(edit self, id: Id) {
  @selected = id
  @folded.retain(group => group == id or not @fleet.tree.is_within(id, group))
  @list_rows()
}

// Returns the selected group, or the group of the selected computer.
pub fn App.current_group(self) -> Id {
  if not @fleet.tree.is_computer(@selected) { return @selected }
  @fleet.tree.parent(@selected) else panic("a computer is in a group")
}

pub fn App.selected_setting(self) -> Text? { @settings.get(@setting_row) }

// If the setting is gone, the selection stays on its row.
fn App.select_setting(edit self, setting: Str) {
  if @settings.find_where(name => name == setting) is some(row) { @setting_row = row }
}

// Folds the selected group. If there's nothing to fold, this goes up to its parent.
pub fn App.fold(edit self) {
  if @fleet.tree.is_computer(@selected) or @folded.has(@selected) {
    @selected = @fleet.tree.parent(@selected) else root
  } else {
    @folded.add(@selected)
    @list_rows()
  }
}

pub fn App.unfold(edit self) {
  @folded.swap_remove(@selected)
  @list_rows()
}

fn App.switch_to(edit self, take fleet: Frozen<Fleet>, selected: Id) {
  followed = @selected_setting()
  @settings = fleet.settings()
  if followed is some(setting) { @select_setting(setting) }
  @fleet = fleet
  @revision += 1
  @select(selected)
}

fn App.checkpoint(self, summary: Str) -> Checkpoint {
  Checkpoint { fleet: @fleet, selected: @selected, summary }
}

// Every command ends here, with the fleet that it made and the id to select in that.
pub fn App.commit(edit self, take fleet: Frozen<Fleet>, selected: Id, summary: Str) {
  claim identical(@fleet, old fleet) and is_one_step(old self, self)

  @past.push(@checkpoint(summary))
  @undone.clear()
  @switch_to(fleet, selected)
  @notice = :done("{summary}.")
}

pub fn App.refuse(edit self, reason: Str) { @notice = :refused(reason) }

pub fn App.undo(edit self) {
  claim if (old @past).is_empty() {
    is_unchanged(old self, self)
  } else {
    is_one_undo(old self, self)
  }

  earlier = @past.pop() else return @refuse("There's nothing to undo.")
  @undone.push(@checkpoint(earlier.summary))
  @switch_to(earlier.fleet, earlier.selected)
  @notice = :done("Undone: {earlier.summary}.")
}

pub fn App.redo(edit self) {
  claim if (old @undone).is_empty() {
    is_unchanged(old self, self)
  } else {
    is_one_undo(self, old self)
  }

  later = @undone.pop() else return @refuse("There's nothing to redo.")
  @past.push(@checkpoint(later.summary))
  @switch_to(later.fleet, later.selected)
  @notice = :done("Redone: {later.summary}.")
}

pub fn App.add(edit self, name: Str, kind: Kind) {
  spec group = (old @current_group())
  claim succeeds == (old @fleet).tree.can_add(group, name)
  claim if fails {
    is_unchanged(old self, self)
  } else {
    is_one_step(old self, self)
      and is_added((old @fleet).tree, @fleet.tree, @selected, group, name, kind)
  }

  claim identical(@fleet.entries, (old @fleet).entries)
  claim if succeeds { not @folded.has(@selected) }

  var fleet = copy @fleet.value
  id = fleet.add(@current_group(), name, kind)
  @commit(Frozen.of(fleet), id, "Added {name}")
  @unfold()  // The id may have been that of a folded group that was undone.
}

pub fn App.rename(edit self, name: Str) {
  claim succeeds == (old @fleet).tree.can_rename(old @selected, name)
  claim if fails {
    is_unchanged(old self, self)
  } else {
    is_one_step(old self, self) and is_renamed((old @fleet).tree, @fleet.tree, old @selected, name)
  }

  claim identical(@fleet.entries, (old @fleet).entries)

  var fleet = copy @fleet.value
  fleet.rename(@selected, name)
  @commit(Frozen.of(fleet), @selected, "Renamed {@selected_name()} to {name}")
}

pub fn App.remove(edit self) {
  claim if old @selected == root {
    is_unchanged(old self, self)
  } else {
    is_one_step(old self, self) and is_without(old @fleet.value, @fleet.value, old @selected)
  }

  var fleet = copy @fleet.value
  fleet.remove(@selected) catch problem { return @refuse(problem.message) }
  parent = @fleet.tree.parent(@selected) else panic("the root can't be removed")
  @commit(Frozen.of(fleet), parent, "Deleted {@selected_name()}")
}

// Says that a higher group has locked the setting for what's selected.
spec fn App.is_below_lock(self, setting: Str) -> Bool {
  @fleet.tree.parent(@selected) is some(parent)
    and resolved(@fleet.value, parent, setting).is_locked
}

// Says that one command gave what's selected this entry, or none, and changed nothing else.
spec fn is_entry_step(before: App, after: App, setting: Str, entry: Entry?) -> Bool {
  is_one_step(before, after)
    and is_edit_of(before.fleet.value, after.fleet.value, before.selected, setting)
    and after.fleet.entry(before.selected, setting) == entry
}

// Returns why the selected group or computer can't have its own say about the setting, if it can't.
pub fn App.lock_refusal(self, setting: Str) -> Text? {
  claim (result is not none) == @is_below_lock(setting)

  above = @fleet.inherited(@selected, setting)
  if not above.is_locked { return none }
  holder = above.source else panic("a lock has a source")
  "{setting} is locked by {@fleet.tree.path(holder)}."
}

fn App.put(edit self, setting: Str, entry: Entry) {
  claim if (old self).is_below_lock(setting) {
    is_unchanged(old self, self)
  } else {
    is_entry_step(old self, self, setting, entry)
  }

  if @lock_refusal(setting) is some(reason) { return @refuse(reason) }
  var fleet = copy @fleet.value
  fleet.put(@selected, setting, entry)
  @commit(Frozen.of(fleet), @selected, "{@selected_name()} now has {setting} = {entry_text(entry)}")
  @select_setting(setting)
}

// A lock that's held here stays on.
pub fn App.set_value(edit self, setting: Str, value: Text?) {
  claim if (old self).is_below_lock(setting) {
    is_unchanged(old self, self)
  } else {
    is_entry_step(old self, self, setting, Entry {
      value,
      is_locked: locks(old @fleet.value, old @selected, setting),
    })
  }

  @put(setting, Entry { value, is_locked: @fleet.entry(@selected, setting)?.is_locked else false })
}

// A value that was inherited becomes the group's own as it's locked.
pub fn App.toggle_lock(edit self, setting: Str) {
  claim if (old self).is_below_lock(setting) or (old @fleet).tree.is_computer(old @selected) {
    is_unchanged(old self, self)
  } else {
    is_entry_step(old self, self, setting, Entry {
      value: resolved(old @fleet.value, old @selected, setting).value,
      is_locked: not locks(old @fleet.value, old @selected, setting),
    })
  }

  if @fleet.tree.is_computer(@selected) { return @refuse(SettingProblem.computer_lock.message) }
  found = @fleet.effective(@selected, setting)
  @put(setting, Entry { value: found.value, is_locked: not found.is_locked })
}

pub fn App.inherit(edit self, setting: Str) {
  claim if (old @fleet).entry(old @selected, setting) is none {
    is_unchanged(old self, self)
  } else {
    is_entry_step(old self, self, setting, none)
  }

  if @fleet.entry(@selected, setting) is none {
    return @refuse("{@selected_name()} has no value of its own for {setting}.")
  }

  var fleet = copy @fleet.value
  fleet.clear(@selected, setting)
  @commit(Frozen.of(fleet), @selected, "{@selected_name()} now inherits {setting}")
}
