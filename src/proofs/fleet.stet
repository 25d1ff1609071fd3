// Which effective values each kind of change leaves alone.
part of fleet

// Setting, locking or inheriting changes no other setting, and nothing outside that branch.
pub proof fn edit_stays_in_branch(
  before: Fleet,
  after: Fleet,
  top: Id,
  setting: Text,
  id: Id,
  name: Text,
) {
  require is_edit_of(before, after, top, setting)
  require name != setting or not before.tree.covers(top, id)
  claim resolved(after, id, name) == resolved(before, id, name)
  decreases before.tree.depth(id)

  if before.tree.parent(id) is some(parent) {
    edit_stays_in_branch(before, after, top, setting, parent, name)
  }
}

// No edit below a lock gets past it.
pub proof fn edit_below_lock_changes_nothing(
  before: Fleet,
  after: Fleet,
  top: Id,
  setting: Text,
  id: Id,
) {
  require is_edit_of(before, after, top, setting)
  require before.tree.parent(top) is some(above) and resolved(before, above, setting).is_locked
  claim resolved(after, id, setting) == resolved(before, id, setting)
  decreases before.tree.depth(id)

  if before.tree.parent(id) is some(parent) {
    edit_below_lock_changes_nothing(before, after, top, setting, parent)
  }
}

pub proof fn deleting_changes_no_other_value(
  before: Fleet,
  after: Fleet,
  top: Id,
  id: Id,
  setting: Text,
) {
  require is_without(before, after, top) and after.tree.has(id)
  claim resolved(after, id, setting) == resolved(before, id, setting)
  decreases before.tree.depth(id)

  if before.tree.parent(id) is some(parent) {
    deleting_changes_no_other_value(before, after, top, parent, setting)
  }
}

pub proof fn adding_changes_no_value(
  before: Fleet,
  after: Fleet,
  id: Id,
  parent: Id,
  name: Text,
  kind: Kind,
) {
  require is_added(before.tree, after.tree, id, parent, name, kind)
  require identical(after.entries, before.entries)
  claim same_values(before, after)

  prove every other: Id, setting: Text {
    if before.tree.has(other) {
      resolved(after, other, setting) == resolved(before, other, setting)
    }
  } by {
    same_place_same_value(before, after, other, setting)
  }
}

pub proof fn renaming_changes_no_value(before: Fleet, after: Fleet, id: Id, name: Text) {
  require is_renamed(before.tree, after.tree, id, name) and identical(after.entries, before.entries)
  claim same_values(before, after)

  prove every other: Id, setting: Text {
    if before.tree.has(other) {
      resolved(after, other, setting) == resolved(before, other, setting)
    }
  } by {
    same_place_same_value(before, after, other, setting)
  }
}

proof fn same_place_same_value(before: Fleet, after: Fleet, id: Id, setting: Text) {
  require every other: Id {
    if before.tree.has(other) { after.tree.parent(other) == before.tree.parent(other) }
  }

  require identical(after.entries, before.entries) and before.tree.has(id)
  claim resolved(after, id, setting) == resolved(before, id, setting)
  decreases before.tree.depth(id)

  if before.tree.parent(id) is some(parent) {
    same_place_same_value(before, after, parent, setting)
  }
}

// No setting depends on another's entries.
pub proof fn same_entries_same_value(before: Fleet, after: Fleet, id: Id, setting: Str) {
  require identical(after.tree, before.tree)
  require every other: Id { after.entry(other, setting) == before.entry(other, setting) }
  claim resolved(after, id, setting) == resolved(before, id, setting)
  decreases before.tree.depth(id)

  if before.tree.parent(id) is some(parent) {
    same_entries_same_value(before, after, parent, setting)
  }
}

// Dropping an entry that repeats what it would inherit changes no value and no lock.
pub proof fn drop_changes_no_value(
  before: Fleet,
  after: Fleet,
  holder: Id,
  setting: Str,
  id: Id,
  name: Text,
) {
  require identical(after.tree, before.tree) and same_entries_except(after, before, holder, setting)
  require after.entry(holder, setting) is none
  require before.entry(holder, setting) is some(own)
    and not own.is_locked
    and own.value
      == if before.tree.parent(holder) is some(parent) {
        resolved(before, parent, setting).value
      } else {
        none
      }

  claim resolved(after, id, name).value == resolved(before, id, name).value
  claim resolved(after, id, name).is_locked == resolved(before, id, name).is_locked
  decreases before.tree.depth(id)

  if before.tree.parent(id) is some(parent) {
    drop_changes_no_value(before, after, holder, setting, parent, name)
  }
}
