// Cleanup, which says the same with fewer entries. It's made of two steps, each of which keeps
// every computer's values, and those of the groups that had their own: giving a group a value that
// no computer inherits yet, and dropping an entry that repeats what it would inherit. Locks, and
// the values that they overrule, are left alone.
part proofs/cleanup

import ./census { Census }
import ./fleet { Entry, Fleet, drop_changes_no_value, locks, resolved, same_entries_except }
import ./tree { Id }

// Says that the tree, every computer's values, every lock and every value that a lock overrules are
// the same, as is the value of each group that had its own, and that no computer has a new
// override.
pub spec fn is_equivalent(before: Fleet, after: Fleet) -> Bool {
  identical(after.tree, before.tree)
    and every id: Id, setting: Text { is_equivalent_at(before, after, id, setting) }
}

pub spec fn is_equivalent_at(before: Fleet, after: Fleet, id: Id, setting: Str) -> Bool {
  was = resolved(before, id, setting)
  now = resolved(after, id, setting)
  has_lock = was.is_locked or locks(before, id, setting) or locks(after, id, setting)
  has_same_entry = after.entry(id, setting) == before.entry(id, setting)
  now.is_locked == was.is_locked
    and (not has_lock or has_same_entry)
    and (before.entry(id, setting) is none or now.value == was.value)
    and (not before.tree.is_computer(id)
      or (now.value == was.value and (has_same_entry or after.entry(id, setting) is none)))
}

// The fleet that a cleanup started from, and the branch of each of its groups.
type Start { fleet: Fleet, branches: Map<Id, List<Id>> }
  claim every group, branch in @branches {
    every id: Id {
      if @fleet.tree.has(id) and @fleet.tree.covers(group, id) { branch.has(id) }
    }
  }

fn Start.new(fleet: Fleet) -> Start {
  claim identical(result.fleet, fleet)

  groups = fleet.tree.nodes.keys().filter(id => not fleet.tree.is_computer(id))
  Start { fleet, branches: Map.of(groups, group => (group, fleet.tree.branch(group).keys())) }
}

pub fn cleaned(fleet: Fleet) -> Fleet {
  claim is_equivalent(fleet, result)

  start = Start.new(fleet)
  outline = fleet.tree.outline()
  blank = Census.new(fleet.tree)
  var tidy = copy fleet
  for setting in fleet.settings() {
    // The outline has each group before its members, which is the order that `recount` needs.
    var census = copy blank
    for id in outline {
      if tidy.entry(id, setting) is not none { census.recount(tidy, id, setting, none) }
    }

    clean_setting(start, edit tidy, edit census, outline, setting)
  }

  tidy
}

fn clean_setting(
  start: Start,
  edit fleet: Fleet,
  edit census: Census,
  outline: [Id],
  setting: Str,
) {
  proved require is_equivalent(start.fleet, fleet)
  claim is_equivalent(start.fleet, fleet)

  // Dropping a group's entry can show that the values below it repeat others, so this goes on until
  // a round finds nothing.
  loop {
    count = census.entry_count

    // The members of a group come before the group, so that a value can rise by several levels.
    for id in reverse outline {
      if not fleet.tree.is_computer(id) { lift(start, edit fleet, edit census, id, setting) }
    }

    drop_repeats(start, edit fleet, edit census, fleet.tree.nodes.keys(), setting)
    if census.entry_count == count { return }
  }
}

// Says that `id` is `group`, or is below it with no entry on the way to hide the group's value.
spec fn follows(fleet: Fleet, id: Id, group: Id, setting: Str) -> Bool {
  claim if result { fleet.tree.covers(group, id) }
  decreases fleet.tree.depth(id)

  id == group
    or (fleet.entry(id, setting) is none
      and fleet.tree.parent(id) is some(parent)
      and follows(fleet, parent, group, setting))
}

fn is_following(fleet: Fleet, id: Id, group: Id, setting: Str) -> Bool {
  claim result == follows(fleet, id, group, setting)

  if id == group { return true }
  fleet.entry(id, setting) is none
    and fleet.tree.parent(id) is some(parent)
    and is_following(fleet, parent, group, setting)
}

// Moves the value that's most repeated below `group` into it, unless a computer would notice.
fn lift(start: Start, edit fleet: Fleet, edit census: Census, group: Id, setting: Str) {
  proved require is_equivalent(start.fleet, fleet) and not fleet.tree.is_computer(group)
  claim is_equivalent(start.fleet, fleet)

  if census.groups[group].repeated.is_empty() or fleet.effective(group, setting).is_locked {
    return
  }

  branch = start.branches[group]
  if branch.any(id => fleet.tree.is_computer(id) and is_following(fleet, id, group, setting)) {
    return
  }

  // A group that started with its own value has to keep it, even if it's inherited by now.
  is_fixed = branch.any(
    id => start.fleet.entry(id, setting) is not none and is_following(fleet, id, group, setting)
  )

  (entry, holders) = most_repeated(start, fleet, census, group, setting, is_fixed) else return

  was = fleet.entry(group, setting)
  fleet.put(group, setting, Entry { value: entry.value })
  census.recount(fleet, group, setting, was)
  prove every id: Id, name: Text { is_equivalent_at(start.fleet, fleet, id, name) } by {
    lift_reaches_only_followers(old fleet, fleet, group, setting, id, name)
    prove is_equivalent_at(start.fleet, old fleet, id, name)
    prove if start.fleet.entry(id, name) is not none { start.fleet.tree.has(id) }
    prove if name == setting
        and follows(old fleet, id, group, setting)
        and start.fleet.tree.has(id) {
      branch.has(id)
        and not fleet.tree.is_computer(id)
        and (is_fixed or start.fleet.entry(id, name) is none)
    }

    prove not is_fixed
      or resolved(fleet, group, setting).value == resolved(old fleet, group, setting).value
  }

  drop_repeats(start, edit fleet, edit census, holders, setting)
}

// Returns the unlocked entries that directly override `group`, each with the ids that have it.
fn overrides(start: Start, fleet: Fleet, group: Id, setting: Str) -> Map<Entry, List<Id>> {
  var holders = Map<Entry, List<Id>>()
  for id in start.branches[group] {
    entry = fleet.entry(id, setting) else continue
    parent = fleet.tree.parent(id) else continue
    if not entry.is_locked and is_following(fleet, parent, group, setting) {
      holders.get_or_insert(entry, []).push(id)
    }
  }

  holders
}

// Returns the override that most ids could drop if `group` had it, with those ids, if there are two
// or more. A tie goes to the value that the group has now, and if that's fixed, no other counts.
fn most_repeated(
  start: Start,
  fleet: Fleet,
  census: Census,
  group: Id,
  setting: Str,
  is_fixed: Bool,
) -> (Entry, List<Id>)? {
  claim if is_fixed and result is some((entry, _)) {
    entry.value == resolved(fleet, group, setting).value
  }

  current = fleet.effective(group, setting).value
  droppable = overrides(start, fleet, group, setting).map(
    (entry, ids) => (entry, ids.filter(id => not is_shield(fleet, census, id, setting, group)))
  )
  repeated =
    droppable.filter(((entry, ids)) => ids.size >= 2 and (entry.value == current or not is_fixed))
  repeated.max_by(((entry, ids)) => (ids.size, entry.value == current))
}

// Says that without `holder`'s entry, another value could be lifted into it, or into a group that
// it would inherit through. The next cleanup couldn't tell that it once had its own, so the entry
// has to stay. `source` is a group above it that's about to get the same value.
fn is_shield(fleet: Fleet, census: Census, holder: Id, setting: Str, source: Id? = none) -> Bool {
  own = fleet.entry(holder, setting) else return false

  // Before the round ends, an heir will inherit from its group, which closes that to any lift.
  if fleet.tree.is_computer(holder) or census.groups[holder].has_heir(own) { return false }

  // The highest group that's open to a lift would see every override that a lower one would.
  var top = holder
  while fleet.tree.parent(top) is some(parent)
      and parent != source
      and fleet.entry(parent, setting) is none
      and not census.groups[parent].has_heir(own) {
    top = parent
  }

  // Two overrides of a value could be below the holder, beside it, or one in each place.
  below = census.groups[holder]
  beside = census.groups[top]
  below.repeated.any(entry => entry != own)
    or (top != holder
      and (beside.repeated.any(entry => entry != own)
        or below.overrides.any((entry, _) => entry != own and beside.overrides.has(entry))))
}

// Drops each of these ids' entries that only repeats the value that it would inherit.
fn drop_repeats(start: Start, edit fleet: Fleet, edit census: Census, ids: [Id], setting: Str) {
  proved require is_equivalent(start.fleet, fleet)
  claim is_equivalent(start.fleet, fleet)

  for id in ids { drop_if_repeat(start, edit fleet, edit census, id, setting) }
}

fn drop_if_repeat(start: Start, edit fleet: Fleet, edit census: Census, holder: Id, setting: Str) {
  proved require is_equivalent(start.fleet, fleet)
  claim is_equivalent(start.fleet, fleet)

  own = fleet.entry(holder, setting) else return
  above = fleet.inherited(holder, setting)
  if own.is_locked or above.is_locked or own.value != above.value { return }
  if is_shield(fleet, census, holder, setting) { return }

  fleet.clear(holder, setting)
  census.recount(fleet, holder, setting, own)
  prove every id: Id, name: Text { is_equivalent_at(start.fleet, fleet, id, name) } by {
    drop_changes_no_value(old fleet, fleet, holder, setting, id, name)
  }
}
