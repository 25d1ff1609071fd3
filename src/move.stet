// Moving a branch, so that it either adopts its new surroundings or keeps its behavior. Both return
// a new fleet, which can be previewed before it takes the old one's place.
part proofs/move

import ./fleet {
  Entry, Fleet, drop_changes_no_value, is_edit_of, locks, resolved, same_entries_except,
  same_values,
}
import ./tree { Id, Problem, is_moved }

// The branch keeps its own entries, and inherits everything else from `destination`.
pub fn adopting(fleet: Fleet, top: Id, destination: Id) -> Fleet {
  require fleet.tree.has(top) and fleet.tree.has(destination)
  claim if succeeds { is_moved(fleet.tree, result.tree, top, destination) }
  claim if succeeds { identical(result.entries, fleet.entries) }
  claim if fails Problem(problem) { fleet.tree.blocks_move(problem, top, destination) }

  var moved = copy fleet
  moved.reparent(top, destination)
  moved
}

// A lock at or above the destination, and something in the branch that has another value.
pub data Conflict { setting: Text, holder: Id, locked_value: Text?, member: Id }

pub type Outcome = kept(Fleet) | refused(List<Conflict>)

// Says that the conflict names the winning lock at `destination`, and that the lock would change a
// value in the branch. No override could stop it, since the highest lock wins.
pub spec fn prevents(fleet: Fleet, top: Id, destination: Id, conflict: Conflict) -> Bool {
  lock = resolved(fleet, destination, conflict.setting)
  lock.is_locked
    and lock.source == conflict.holder
    and lock.value == conflict.locked_value
    and fleet.tree.has(conflict.member)
    and fleet.tree.covers(top, conflict.member)
    and resolved(fleet, conflict.member, conflict.setting).value != lock.value
}

// Says that only `top` gains or replaces an entry, and that a group stays under its locks.
pub spec fn only_overrides(before: Fleet, after: Fleet, top: Id) -> Bool {
  (every id: Id, setting: Text {
    id == top
      or after.entry(id, setting) is none
      or after.entry(id, setting) == before.entry(id, setting)
  })
    and every setting: Text {
      if resolved(before, top, setting).is_locked and not before.tree.is_computer(top) {
        resolved(after, top, setting).is_locked
      }
    }
}

// Says that `id` would get `value` with no entry of its own, and not from a lock.
pub spec fn would_inherit(fleet: Fleet, id: Id, setting: Str, value: Text?) -> Bool {
  if fleet.tree.parent(id) is some(parent) {
    above = resolved(fleet, parent, setting)
    above.value == value and not above.is_locked
  } else {
    value is none
  }
}

// Says that `own` is the destination's value with no lock, and that `id` would inherit the same.
pub spec fn is_supplied(own: Entry?, fleet: Fleet, destination: Id, id: Id, setting: Str) -> Bool {
  offered = resolved(fleet, destination, setting).value
  own == Entry { value: offered } and would_inherit(fleet, id, setting, offered)
}

// Says that the branch is left with no value that `destination` supplies, and has lost no other,
// except an overruled one at `top` whose replacement was supplied.
pub spec fn drops_just_supplied(before: Fleet, after: Fleet, top: Id, destination: Id) -> Bool {
  every id: Id, setting: Text {
    if before.tree.covers(top, id) {
      not is_supplied(after.entry(id, setting), after, destination, id, setting)
        and (not is_dropped(before, after, id, setting)
          or is_supplied(before.entry(id, setting), after, destination, id, setting)
          or (id == top
            and before.tree.is_computer(id)
            and resolved(before, id, setting).is_locked))
    }
  }
}

// Says that nothing that's dropped is a lock, is overruled afterward or is outside the branch.
pub spec fn drops_safely(before: Fleet, after: Fleet, top: Id) -> Bool {
  every id: Id, setting: Text {
    if is_dropped(before, after, id, setting) {
      not locks(before, id, setting)
        and not resolved(after, id, setting).is_locked
        and before.tree.covers(top, id)
    }
  }
}

pub spec fn is_dropped(before: Fleet, after: Fleet, id: Id, setting: Str) -> Bool {
  before.entry(id, setting) is not none and after.entry(id, setting) is none
}

// Adds overrides at the top of the branch, so that no value changes, and drops the branch's values
// that `destination` supplies.
pub fn keeping(fleet: Fleet, top: Id, destination: Id) -> Outcome {
  require fleet.tree.has(top) and fleet.tree.has(destination)
  claim if succeeds {
    match result {
      :kept(moved) => is_moved(fleet.tree, moved.tree, top, destination)
        and same_values(fleet, moved)
        and only_overrides(fleet, moved, top)
        and drops_just_supplied(fleet, moved, top, destination)
        and drops_safely(fleet, moved, top)
      :refused(found) => not found.is_empty()
        and every conflict in found { prevents(fleet, top, destination, conflict) }
    }
  }

  claim if fails Problem(problem) { fleet.tree.blocks_move(problem, top, destination) }

  var moved = adopting(fleet, top, destination)
  found = conflicts(fleet, top, destination)
  if not found.is_empty() { return :refused(found) }

  add_overrides(edit moved, fleet, top, destination)
  prove every id: Id, setting: Text {
    if fleet.tree.has(id) {
      resolved(moved, id, setting).value == resolved(fleet, id, setting).value
    }
  } by {
    value_is_kept(fleet, moved, top, destination, id, setting)
  }

  prove every setting: Text {
    resolved(moved, destination, setting) == resolved(fleet, destination, setting)
  } by {
    outside_is_untouched(fleet, moved, top, destination, destination, setting)
  }

  spec overridden = moved
  branch = fleet.tree.branch(top).keys()
  drop_supplied(edit moved, branch, destination)
  proof drops_are_right(fleet, overridden, moved, branch, top, destination)

  :kept(moved)
}

spec fn is_clear(fleet: Fleet, top: Id, destination: Id, setting: Str) -> Bool {
  lock = resolved(fleet, destination, setting)
  not lock.is_locked or every id: Id {
    if fleet.tree.has(id) and fleet.tree.covers(top, id) {
      resolved(fleet, id, setting).value == lock.value
    }
  }
}

// Returns a conflict for each setting that has any.
fn conflicts(fleet: Fleet, top: Id, destination: Id) -> List<Conflict> {
  claim every conflict in result { prevents(fleet, top, destination, conflict) }
  claim if result.is_empty() {
    every setting: Text { is_clear(fleet, top, destination, setting) }
  }

  // Computers come first, since one of those makes the best example.
  members = fleet.tree.branch(top).keys().sorted_by(id => not fleet.tree.is_computer(id))
  settings = fleet.settings()
  var found = List<Conflict>()
  for at, setting in settings {
    invariant every conflict in found { prevents(fleet, top, destination, conflict) }
    invariant if found.is_empty() {
      every done in settings[..at] { is_clear(fleet, top, destination, done) }
    }

    lock = fleet.effective(destination, setting)
    if not lock.is_locked { continue }
    holder = lock.source else panic("a lock has a source")
    if members.first_where(id => fleet.effective(id, setting).value != lock.value) is some(member) {
      found.push(Conflict { setting, holder, locked_value: lock.value, member })
    }
  }

  found
}

// Says that `own`, as the entry of `top` under `destination`, makes it behave as it does now. A
// group that leaves a lock has to take the lock along, or the values that it overruled would wake
// up.
spec fn compensates(own: Entry?, fleet: Fleet, top: Id, destination: Id, setting: Str) -> Bool {
  offered = resolved(fleet, destination, setting)
  now = resolved(fleet, top, setting)
  got = own else Entry { value: offered.value }
  offered.is_locked
    or (got.value == now.value
      and got.is_locked == (now.is_locked and not fleet.tree.is_computer(top)))
}

// Returns the entry that `top` needs under `destination`, or none if what it has will do.
fn override_for(fleet: Fleet, top: Id, destination: Id, setting: Str) -> Entry? {
  claim compensates(result else fleet.entry(top, setting), fleet, top, destination, setting)

  offered = fleet.effective(destination, setting)
  if offered.is_locked { return none }

  now = fleet.effective(top, setting)
  wanted = Entry { value: now.value, is_locked: now.is_locked and not fleet.tree.is_computer(top) }
  unaided = fleet.entry(top, setting) else Entry { value: offered.value }
  if unaided == wanted { none } else { wanted }
}

fn add_overrides(edit moved: Fleet, fleet: Fleet, top: Id, destination: Id) {
  proved require identical(moved.entries, fleet.entries)
  claim identical(moved.tree, old moved.tree)
  claim every id: Id, setting: Text {
    id == top or moved.entry(id, setting) == fleet.entry(id, setting)
  }

  claim every setting: Text {
    compensates(moved.entry(top, setting), fleet, top, destination, setting)
      and not is_dropped(fleet, moved, top, setting)
  }

  settings = fleet.settings()
  for at, setting in settings {
    invariant identical(moved.tree, old moved.tree)
    invariant every id: Id, name: Text {
      id == top or moved.entry(id, name) == fleet.entry(id, name)
    }

    invariant every name: Text { not is_dropped(fleet, moved, top, name) }
    invariant every name: Text {
      compensates(moved.entry(top, name), fleet, top, destination, name)
        or (not settings[..at].has(name) and moved.entry(top, name) == fleet.entry(top, name))
    }

    if override_for(fleet, top, destination, setting) is some(entry) {
      moved.put(top, setting, entry)
    }
  }
}

// A drop changes nothing that's inherited, so the order doesn't matter.
fn drop_supplied(edit fleet: Fleet, branch: [Id], destination: Id) {
  claim is_thinned(old fleet, fleet, branch, destination)
  claim every setting: Text {
    has_none_supplied(old fleet, fleet, branch, destination, setting)
  }

  settings = fleet.settings()
  for at, setting in settings {
    invariant is_thinned(old fleet, fleet, branch, destination)
    invariant every done in settings[..at] {
      has_none_supplied(old fleet, fleet, branch, destination, done)
    }

    offered = fleet.effective(destination, setting).value
    for position, id in branch {
      invariant is_thinned(old fleet, fleet, branch, destination)
      invariant every done in settings[..at] {
        has_none_supplied(old fleet, fleet, branch, destination, done)
      }

      invariant has_none_supplied(old fleet, fleet, branch[..position], destination, setting)

      drop_if_supplied(edit fleet, id, setting, offered)
    }
  }
}

fn drop_if_supplied(edit fleet: Fleet, holder: Id, setting: Str, offered: Text?) {
  claim is_edit_of(old fleet, fleet, holder, setting) and same_behavior(old fleet, fleet)
  claim if (old fleet).entry(holder, setting) == Entry { value: offered }
      and would_inherit(old fleet, holder, setting, offered) {
    fleet.entry(holder, setting) is none
  } else {
    identical(fleet, old fleet)
  }

  own = fleet.entry(holder, setting) else return
  if own.is_locked or own.value != offered { return }

  // A group between the holder and the destination may have another value, which would take over.
  above = fleet.inherited(holder, setting)
  if above.is_locked or above.value != offered { return }

  fleet.clear(holder, setting)
  prove every id: Id, name: Text { same_behavior_at(old fleet, fleet, id, name) } by {
    drop_changes_no_value(old fleet, fleet, holder, setting, id, name)
  }
}
