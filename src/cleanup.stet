// Cleanup, which says the same with fewer entries. It's made of two steps, each of which keeps
// every computer's values, and those of the groups that had their own: giving a group a value that
// no computer inherits yet, and dropping an entry that repeats what it would inherit. Locks, and
// the values that they overrule, are left alone.
//
// It knows what's below a group in two ways. The census has counts, which are quick but name nobody
// and aren't proved. They only choose among safe steps: whether a lift is worth looking into, and
// whether a repeat is better kept. A search of the group's branch is slow, so it's only made for a
// lift that the counts allow. It finds the ids to change, and the proof rests on it alone, so a
// wrong count can't change a computer's value. src/census.stet explains followers and heirs.
part proofs/cleanup

import ./census { Blank, Census }
import ./fleet { Entry, Fleet, drop_changes_no_value, locks, resolved, same_entries_except }
import ./tree { Id }

// Says that the tree, every computer's values, every lock and every value that a lock overrules are
// the same, as is the value of each group that had its own, and that no computer has a new
// override.
pub spec fn is_equivalent(before: Fleet, after: Fleet) -> Bool {
  identical(after.tree, before.tree)
    and every id: Id, setting: Text { is_equivalent_at(before, after, id, setting) }
}

pub spec fn is_equivalent_at(before: Fleet, after: Fleet, id: Id, setting: Str) -> Bool {
  was = resolved(before, id, setting)
  now = resolved(after, id, setting)
  has_lock = was.is_locked or locks(before, id, setting) or locks(after, id, setting)
  has_same_entry = after.entry(id, setting) == before.entry(id, setting)
  now.is_locked == was.is_locked
    and (not has_lock or has_same_entry)
    and (before.entry(id, setting) is none or now.value == was.value)
    and (not before.tree.is_computer(id)
      or (now.value == was.value and (has_same_entry or after.entry(id, setting) is none)))
}

// The fleet that a cleanup started from, and the branch of each of its groups.
type Start { fleet: Fleet, branches: Map<Id, List<Id>> }
  claim every group, branch in @branches {
    every id: Id {
      if @fleet.tree.has(id) and @fleet.tree.covers(group, id) { branch.has(id) }
    }
  }

fn Start.new(fleet: Fleet) -> Start {
  claim identical(result.fleet, fleet)

  groups = fleet.tree.nodes.keys().filter(id => not fleet.tree.is_computer(id))
  Start { fleet, branches: Map.of(groups, group => (group, fleet.tree.branch(group).keys())) }
}

// The cleanup of one setting. The census holds the fleet as it is so far.
type Sweep { start: read Start, census: Census }
  claim is_equivalent(@start.fleet, @census.fleet)

pub fn cleaned(fleet: Fleet) -> Fleet {
  claim is_equivalent(fleet, result)

  start = Start.new(fleet)
  blank = Blank.new(fleet.tree)
  var tidy = copy fleet
  for setting in fleet.settings() {
    var sweep = Sweep { start, census: Census.new(tidy, setting, blank) }
    sweep.run(blank.outline)
    tidy = sweep.census.into_fleet()
  }

  tidy
}

fn Sweep.run(edit self, outline: [Id]) {
  tree = @start.fleet.tree

  // Dropping a group's entry can show that the values below it repeat others, so this goes on until
  // a round finds nothing.
  loop {
    count = @census.entry_count

    // The members of a group come before the group, so that a value can rise by several levels.
    for id in reverse outline {
      if not tree.is_computer(id) { @lift(id) }
    }

    for id in tree.nodes.keys() { @drop_if_repeat(id) }
    if @census.entry_count == count { return }
  }
}

// Says that `id` is `group`, or is below it with no entry on the way to hide the group's value.
spec fn follows(fleet: Fleet, id: Id, group: Id, setting: Str) -> Bool {
  claim if result { fleet.tree.covers(group, id) }
  decreases fleet.tree.depth(id)

  id == group
    or (fleet.entry(id, setting) is none
      and fleet.tree.parent(id) is some(parent)
      and follows(fleet, parent, group, setting))
}

fn Sweep.is_following(self, id: Id, group: Id) -> Bool {
  claim result == follows(@census.fleet, id, group, @census.setting)

  if id == group { return true }
  @census.entry(id) is none
    and @census.fleet.tree.parent(id) is some(parent)
    and @is_following(parent, group)
}

// Moves the value that's most repeated below `group` into it, unless a computer would notice.
fn Sweep.lift(edit self, group: Id) {
  proved require not @start.fleet.tree.is_computer(group)

  if @census.groups[group].repeated.is_empty() or @census.effective(group).is_locked { return }

  start = @start.fleet
  branch = @start.branches[group]
  if branch.any(id => start.tree.is_computer(id) and @is_following(id, group)) { return }

  // A group that started with its own value has to keep it, even if it's inherited by now.
  is_fixed =
    branch.any(id => start.entry(id, @census.setting) is not none and @is_following(id, group))
  (entry, holders) = @most_repeated(group, is_fixed) else return

  spec before = @census.fleet
  spec setting = @census.setting
  @census.put(group, entry.value)
  prove every id: Id, name: Text { is_equivalent_at(start, @census.fleet, id, name) } by {
    lift_reaches_only_followers(before, @census.fleet, group, setting, id, name)
    prove is_equivalent_at(start, before, id, name)
    prove if start.entry(id, name) is not none { start.tree.has(id) }
    prove if name == setting and follows(before, id, group, setting) and start.tree.has(id) {
      branch.has(id)
        and not start.tree.is_computer(id)
        and (is_fixed or start.entry(id, name) is none)
    }

    prove not is_fixed
      or resolved(@census.fleet, group, setting).value == resolved(before, group, setting).value
  }

  for id in holders { @drop_if_repeat(id) }
}

// Returns the unlocked entries that override `group`, each with the ids that have it. The census
// only has their numbers.
fn Sweep.overrides(self, group: Id) -> Map<Entry, List<Id>> {
  var holders = Map<Entry, List<Id>>()
  for id in @start.branches[group] {
    entry = @census.entry(id) else continue
    parent = @census.fleet.tree.parent(id) else continue
    if not entry.is_locked and @is_following(parent, group) {
      holders.get_or_insert(entry, []).push(id)
    }
  }

  holders
}

// Returns the override that most ids could drop if `group` had it, with those ids, if there are two
// or more. A tie goes to the value that the group has now, and if that's fixed, no other counts.
fn Sweep.most_repeated(self, group: Id, is_fixed: Bool) -> (Entry, List<Id>)? {
  claim if is_fixed and result is some((entry, _)) {
    entry.value == resolved(@census.fleet, group, @census.setting).value
  }

  current = @census.effective(group).value
  droppable = @overrides(group)
    .map((entry, ids) => (entry, ids.filter(id => not is_shield(@census, id, group))))
  repeated =
    droppable.filter(((entry, ids)) => ids.size >= 2 and (entry.value == current or not is_fixed))
  repeated.max_by(((entry, ids)) => (ids.size, entry.value == current))
}

// Says that without `holder`'s entry, another value could be lifted into it, or into a group that
// it would inherit through. The next cleanup couldn't tell that it once had its own, so the entry
// has to stay. `source` is a group above it that's about to get the same value.
//
//     Acme usb=blocked
//       Team usb=blocked    is a shield. Without it, the next cleanup would give Team "allowed"
//         pc1 usb=allowed
//         pc2 usb=allowed
fn is_shield(census: Census, holder: Id, source: Id? = none) -> Bool {
  own = census.entry(holder) else return false
  tree = census.fleet.tree

  // Before the round ends, an heir will inherit from its group, which closes that to any lift.
  if tree.is_computer(holder) or census.groups[holder].has_heir(own) { return false }

  // The highest group that's open to a lift would see every override that a lower one would.
  var top = holder
  while tree.parent(top) is some(parent)
      and parent != source
      and census.entry(parent) is none
      and not census.groups[parent].has_heir(own) {
    top = parent
  }

  // Two overrides of a value could be below the holder, beside it, or one in each place.
  below = census.groups[holder]
  beside = census.groups[top]
  below.repeated.any(entry => entry != own)
    or (top != holder
      and (beside.repeated.any(entry => entry != own)
        or below.overrides.any((entry, _) => entry != own and beside.overrides.has(entry))))
}

// Drops the entry if it only repeats the value that its holder would inherit.
fn Sweep.drop_if_repeat(edit self, holder: Id) {
  own = @census.entry(holder) else return
  above = @census.fleet.inherited(holder, @census.setting)
  if own.is_locked or above.is_locked or own.value != above.value { return }
  if is_shield(@census, holder) { return }

  @census.clear(holder)
  prove every id: Id, name: Text { is_equivalent_at(@start.fleet, @census.fleet, id, name) } by {
    drop_changes_no_value(old @census.fleet, @census.fleet, holder, @census.setting, id, name)
  }
}
