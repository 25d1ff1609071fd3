// Cleanup, which says the same with fewer entries. It's made of two steps, each of which keeps
// every computer's values: giving a group a value that no computer inherits yet, and dropping an
// entry that repeats what it would inherit. Locks, and the values that they overrule, are left
// alone.
part proofs/cleanup

import ./fleet { Entry, Fleet, locks, resolved, same_entries_except }
import ./tree { Id }

// Says that the tree, every computer's values, every lock and every value that a lock overrules are
// the same, and that no computer has a new override.
pub spec fn is_equivalent(before: Fleet, after: Fleet) -> Bool {
  identical(after.tree, before.tree)
    and every id: Id, setting: Text { is_equivalent_at(before, after, id, setting) }
}

pub spec fn is_equivalent_at(before: Fleet, after: Fleet, id: Id, setting: Str) -> Bool {
  was = resolved(before, id, setting)
  now = resolved(after, id, setting)
  has_lock = was.is_locked or locks(before, id, setting) or locks(after, id, setting)
  has_same_entry = after.entry(id, setting) == before.entry(id, setting)
  now.is_locked == was.is_locked
    and (not has_lock or has_same_entry)
    and (not before.tree.is_computer(id)
      or (now.value == was.value and (has_same_entry or after.entry(id, setting) is none)))
}

pub fn cleaned(fleet: Fleet) -> Fleet {
  claim is_equivalent(fleet, result)

  // Dropping a group's entry can show that the values below it repeat others, so this goes on until
  // a round finds nothing.
  var tidy = copy fleet
  loop {
    count = tidy.entry_count()
    lift_all(edit tidy)
    for setting in tidy.settings() { drop_repeats(edit tidy, tidy.tree.nodes.keys(), setting) }

    if tidy.entry_count() == count { return tidy }
  }
}

// Takes the members of a group before the group, so that a value can rise by several levels.
fn lift_all(edit fleet: Fleet) {
  claim is_equivalent(old fleet, fleet)

  settings = fleet.settings()
  for group in reverse fleet.tree.outline() {
    if fleet.tree.is_computer(group) { continue }
    branch = fleet.tree.branch(group).keys()
    for setting in settings { lift(edit fleet, group, branch, setting) }
  }
}

// Says that `id` is `group`, or is below it with no entry on the way to hide the group's value.
spec fn follows(fleet: Fleet, id: Id, group: Id, setting: Str) -> Bool {
  claim if result { fleet.tree.covers(group, id) }
  decreases fleet.tree.depth(id)

  id == group
    or (fleet.entry(id, setting) is none
      and fleet.tree.parent(id) is some(parent)
      and follows(fleet, parent, group, setting))
}

fn is_following(fleet: Fleet, id: Id, group: Id, setting: Str) -> Bool {
  claim result == follows(fleet, id, group, setting)

  if id == group { return true }
  fleet.entry(id, setting) is none
    and fleet.tree.parent(id) is some(parent)
    and is_following(fleet, parent, group, setting)
}

// Moves the value that's most repeated below `group` into it, unless a computer would notice.
fn lift(edit fleet: Fleet, group: Id, branch: [Id], setting: Str) {
  proved require not fleet.tree.is_computer(group)
  proved require every id: Id {
    if fleet.tree.has(id) and fleet.tree.covers(group, id) { branch.has(id) }
  }

  claim is_equivalent(old fleet, fleet)

  if fleet.effective(group, setting).is_locked { return }
  if branch.any(id => fleet.tree.is_computer(id) and is_following(fleet, id, group, setting)) {
    return
  }

  (entry, holders) = most_repeated(fleet, group, branch, setting) else return

  fleet.put(group, setting, Entry { value: entry.value })
  prove every id: Id, name: Text { is_equivalent_at(old fleet, fleet, id, name) } by {
    lift_reaches_only_followers(old fleet, fleet, group, setting, id, name)
  }

  drop_repeats(edit fleet, holders, setting)
}

// Looks at the unlocked entries that directly override `group`, and returns the commonest with the
// ids that have it, if there are two or more. A tie goes to the value that the group has now.
fn most_repeated(fleet: Fleet, group: Id, branch: [Id], setting: Str) -> (Entry, List<Id>)? {
  var holders = Map<Entry, List<Id>>()
  for id in branch {
    entry = fleet.entry(id, setting) else continue
    parent = fleet.tree.parent(id) else continue
    if not entry.is_locked and is_following(fleet, parent, group, setting) {
      holders.get_or_insert(entry, []).push(id)
    }
  }

  current = fleet.effective(group, setting).value
  repeated = holders.into_list().filter(((_, ids)) => ids.size >= 2)
  repeated.max_by(((entry, ids)) => (ids.size, entry.value == current))
}

// Drops each of these ids' entries that only repeats the value that it would inherit.
fn drop_repeats(edit fleet: Fleet, ids: [Id], setting: Str) {
  claim is_equivalent(old fleet, fleet)

  for id in ids { drop_if_repeat(edit fleet, id, setting) }
}

fn drop_if_repeat(edit fleet: Fleet, holder: Id, setting: Str) {
  claim is_equivalent(old fleet, fleet)

  own = fleet.entry(holder, setting) else return
  above = fleet.inherited(holder, setting)
  if own.is_locked or above.is_locked or own.value != above.value { return }

  fleet.clear(holder, setting)
  prove every id: Id, name: Text { is_equivalent_at(old fleet, fleet, id, name) } by {
    drop_changes_no_value(old fleet, fleet, holder, setting, id, name)
  }
}
