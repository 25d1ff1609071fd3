// Why the overrides at the top of a moved branch keep every value. Each lemma goes by induction up
// the tree.
part of move

// Only the entries at the top of the branch differ.
spec fn is_moved_with_entries(
  fleet: Fleet,
  moved: Fleet,
  top: Id,
  destination: Id,
  setting: Str,
) -> Bool {
  is_moved(fleet.tree, moved.tree, top, destination) and every id: Id {
    id == top or moved.entry(id, setting) == fleet.entry(id, setting)
  }
}

proof fn outside_is_untouched(
  fleet: Fleet,
  moved: Fleet,
  top: Id,
  destination: Id,
  id: Id,
  setting: Text,
) {
  require is_moved_with_entries(fleet, moved, top, destination, setting)
  require not fleet.tree.covers(top, id)
  claim resolved(moved, id, setting) == resolved(fleet, id, setting)
  decreases fleet.tree.depth(id)

  if fleet.tree.parent(id) is some(parent) {
    outside_is_untouched(fleet, moved, top, destination, parent, setting)
  }
}

proof fn lock_takes_over(
  fleet: Fleet,
  moved: Fleet,
  top: Id,
  destination: Id,
  id: Id,
  setting: Text,
) {
  require is_moved(fleet.tree, moved.tree, top, destination)
  require fleet.tree.covers(top, id) and resolved(moved, destination, setting).is_locked
  claim resolved(moved, id, setting) == resolved(moved, destination, setting)
  decreases fleet.tree.depth(id)

  if id != top and fleet.tree.parent(id) is some(parent) {
    lock_takes_over(fleet, moved, top, destination, parent, setting)
  }
}

spec fn behaves_alike(fleet: Fleet, moved: Fleet, id: Id, setting: Str) -> Bool {
  before = resolved(fleet, id, setting)
  after = resolved(moved, id, setting)
  after.value == before.value
    and (after.is_locked == before.is_locked or fleet.tree.is_computer(id))
}

proof fn branch_follows_top(
  fleet: Fleet,
  moved: Fleet,
  top: Id,
  destination: Id,
  id: Id,
  setting: Text,
) {
  require is_moved_with_entries(fleet, moved, top, destination, setting)
  require fleet.tree.covers(top, id) and behaves_alike(fleet, moved, top, setting)
  claim behaves_alike(fleet, moved, id, setting)
  decreases fleet.tree.depth(id)

  if id != top and fleet.tree.parent(id) is some(parent) {
    branch_follows_top(fleet, moved, top, destination, parent, setting)
  }
}

proof fn value_is_kept(
  fleet: Fleet,
  moved: Fleet,
  top: Id,
  destination: Id,
  id: Id,
  setting: Text,
) {
  require is_moved_with_entries(fleet, moved, top, destination, setting)
  require is_clear(fleet, top, destination, setting)
    and compensates(moved.entry(top, setting), fleet, top, destination, setting)
  require fleet.tree.has(id)
  claim resolved(moved, id, setting).value == resolved(fleet, id, setting).value

  outside_is_untouched(fleet, moved, top, destination, destination, setting)
  if not fleet.tree.covers(top, id) {
    outside_is_untouched(fleet, moved, top, destination, id, setting)
  } else if resolved(fleet, destination, setting).is_locked {
    lock_takes_over(fleet, moved, top, destination, id, setting)
  } else {
    branch_follows_top(fleet, moved, top, destination, id, setting)
  }
}
