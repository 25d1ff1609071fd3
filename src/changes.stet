// The differences between two versions of a fleet. A preview compares the fleet with the very one
// that would replace it, so it can't drift from what the command does.
import ./fleet { Effective, Entry, Fleet, resolved }
import ./tree { Id }

pub data Change<T> { id: Id, setting: Text, before: T, after: T }
pub type ValueChange = Change<Effective>
pub type EntryChange = Change<Entry?>

// A preview holds its rows together with the two fleets that they were taken from.
pub type ValuePreview {
  pub readonly before: Frozen<Fleet>,
  pub readonly after: Frozen<Fleet>,
  pub readonly rows: List<ValueChange>,
}
  claim lists_values(@rows, @before.value, @after.value)

pub type EntryPreview {
  pub readonly before: Frozen<Fleet>,
  pub readonly after: Frozen<Fleet>,
  pub readonly rows: List<EntryChange>,
}
  claim lists_entries(@rows, @before.value, @after.value)

pub fn ValuePreview.new(before: Frozen<Fleet>, take after: Fleet) -> ValuePreview {
  claim identical(result.before, before) and identical(result.after.value, old after)

  rows = value_changes(before.value, after)
  ValuePreview { before, after: Frozen.of(after), rows }
}

pub fn EntryPreview.new(before: Frozen<Fleet>, take after: Fleet) -> EntryPreview {
  claim identical(result.before, before) and identical(result.after.value, old after)

  rows = entry_changes(before.value, after)
  EntryPreview { before, after: Frozen.of(after), rows }
}

// Says that the list has every value that differs, and no others.
pub spec fn lists_values(changes: [ValueChange], before: Fleet, after: Fleet) -> Bool {
  (every change in changes { is_real_value(change, before, after) })
    and every id: Id, setting: Text {
      if after.tree.has(id) { is_value_accounted_for(changes, before, after, id, setting) }
    }
}

// Says that the list has every entry that differs, and no others.
pub spec fn lists_entries(changes: [EntryChange], before: Fleet, after: Fleet) -> Bool {
  (every change in changes { is_real_entry(change, before, after) })
    and every id: Id, setting: Text {
      if after.tree.has(id) { is_entry_accounted_for(changes, before, after, id, setting) }
    }
}

pub spec fn is_real_value(change: ValueChange, before: Fleet, after: Fleet) -> Bool {
  change.before == resolved(before, change.id, change.setting)
    and change.after == resolved(after, change.id, change.setting)
    and change.before.value != change.after.value
}

// Says that if the value differs, it's in the list.
pub spec fn is_value_accounted_for(
  changes: [ValueChange],
  before: Fleet,
  after: Fleet,
  id: Id,
  setting: Str,
) -> Bool {
  resolved(before, id, setting).value == resolved(after, id, setting).value
    or any change in changes { change.id == id and change.setting == setting }
}

pub spec fn is_real_entry(change: EntryChange, before: Fleet, after: Fleet) -> Bool {
  change.before == before.entry(change.id, change.setting)
    and change.after == after.entry(change.id, change.setting)
    and change.before != change.after
}

// Says that if the entry differs, it's in the list.
pub spec fn is_entry_accounted_for(
  changes: [EntryChange],
  before: Fleet,
  after: Fleet,
  id: Id,
  setting: Str,
) -> Bool {
  before.entry(id, setting) == after.entry(id, setting)
    or any change in changes { change.id == id and change.setting == setting }
}

pub fn settings_in_either(before: Fleet, after: Fleet) -> List<Text> {
  claim every id: Id, setting: Text {
    result.has(setting) or resolved(before, id, setting) == resolved(after, id, setting)
  }

  claim every id: Id, setting: Text {
    result.has(setting) or before.entry(id, setting) == after.entry(id, setting)
  }

  Set.of(before.settings() + after.settings()).keys().sorted()
}

// Returns each effective value that differs, on groups as well as computers, in reading order.
fn value_changes(before: Fleet, after: Fleet) -> List<ValueChange> {
  claim lists_values(result, before, after)

  settings = settings_in_either(before, after)
  ids = after.tree.outline()
  var changes = List<ValueChange>()
  for at, id in ids {
    invariant every done in ids[..at] {
      every setting in settings {
        is_value_accounted_for(changes, before, after, done, setting)
      }
    }

    changes.append(value_changes_at(before, after, id, settings))
  }

  changes
}

fn value_changes_at(before: Fleet, after: Fleet, id: Id, settings: [Text]) -> List<ValueChange> {
  claim every change in result { is_real_value(change, before, after) }
  claim every setting in settings { is_value_accounted_for(result, before, after, id, setting) }

  var changes = List<ValueChange>()
  for setting in settings {
    change = ValueChange {
      id,
      setting,
      before: before.effective(id, setting),
      after: after.effective(id, setting),
    }

    if change.before.value != change.after.value { changes.push(change) }
  }

  changes
}

// Returns each entry that was added, replaced or removed, in reading order.
fn entry_changes(before: Fleet, after: Fleet) -> List<EntryChange> {
  claim lists_entries(result, before, after)

  settings = settings_in_either(before, after)
  ids = after.tree.outline()
  var changes = List<EntryChange>()
  for at, id in ids {
    invariant every done in ids[..at] {
      every setting in settings {
        is_entry_accounted_for(changes, before, after, done, setting)
      }
    }

    changes.append(entry_changes_at(before, after, id, settings))
  }

  changes
}

fn entry_changes_at(before: Fleet, after: Fleet, id: Id, settings: [Text]) -> List<EntryChange> {
  claim every change in result { is_real_entry(change, before, after) }
  claim every setting in settings { is_entry_accounted_for(result, before, after, id, setting) }

  var changes = List<EntryChange>()
  for setting in settings {
    change = EntryChange {
      id,
      setting,
      before: before.entry(id, setting),
      after: after.entry(id, setting),
    }

    if change.before != change.after { changes.push(change) }
  }

  changes
}
