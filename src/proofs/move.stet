// Why the overrides at the top of a moved branch keep every value, by induction up the tree, and
// why the drops that follow are the right ones.
part of move

// Only the entries at the top of the branch differ.
spec fn is_moved_with_entries(
  fleet: Fleet,
  moved: Fleet,
  top: Id,
  destination: Id,
  setting: Str,
) -> Bool {
  is_moved(fleet.tree, moved.tree, top, destination) and every id: Id {
    id == top or moved.entry(id, setting) == fleet.entry(id, setting)
  }
}

proof fn outside_is_untouched(
  fleet: Fleet,
  moved: Fleet,
  top: Id,
  destination: Id,
  id: Id,
  setting: Text,
) {
  require is_moved_with_entries(fleet, moved, top, destination, setting)
  require not fleet.tree.covers(top, id)
  claim resolved(moved, id, setting) == resolved(fleet, id, setting)
  decreases fleet.tree.depth(id)

  if fleet.tree.parent(id) is some(parent) {
    outside_is_untouched(fleet, moved, top, destination, parent, setting)
  }
}

proof fn lock_takes_over(
  fleet: Fleet,
  moved: Fleet,
  top: Id,
  destination: Id,
  id: Id,
  setting: Text,
) {
  require is_moved(fleet.tree, moved.tree, top, destination)
  require fleet.tree.covers(top, id) and resolved(moved, destination, setting).is_locked
  claim resolved(moved, id, setting) == resolved(moved, destination, setting)
  decreases fleet.tree.depth(id)

  if id != top and fleet.tree.parent(id) is some(parent) {
    lock_takes_over(fleet, moved, top, destination, parent, setting)
  }
}

spec fn behaves_alike(fleet: Fleet, moved: Fleet, id: Id, setting: Str) -> Bool {
  before = resolved(fleet, id, setting)
  after = resolved(moved, id, setting)
  after.value == before.value
    and (after.is_locked == before.is_locked or fleet.tree.is_computer(id))
}

proof fn branch_follows_top(
  fleet: Fleet,
  moved: Fleet,
  top: Id,
  destination: Id,
  id: Id,
  setting: Text,
) {
  require is_moved_with_entries(fleet, moved, top, destination, setting)
  require fleet.tree.covers(top, id) and behaves_alike(fleet, moved, top, setting)
  claim behaves_alike(fleet, moved, id, setting)
  decreases fleet.tree.depth(id)

  if id != top and fleet.tree.parent(id) is some(parent) {
    branch_follows_top(fleet, moved, top, destination, parent, setting)
  }
}

proof fn value_is_kept(
  fleet: Fleet,
  moved: Fleet,
  top: Id,
  destination: Id,
  id: Id,
  setting: Text,
) {
  require is_moved_with_entries(fleet, moved, top, destination, setting)
  require is_clear(fleet, top, destination, setting)
    and compensates(moved.entry(top, setting), fleet, top, destination, setting)
  require fleet.tree.has(id)
  claim resolved(moved, id, setting).value == resolved(fleet, id, setting).value

  outside_is_untouched(fleet, moved, top, destination, destination, setting)
  if not fleet.tree.covers(top, id) {
    outside_is_untouched(fleet, moved, top, destination, id, setting)
  } else if resolved(fleet, destination, setting).is_locked {
    lock_takes_over(fleet, moved, top, destination, id, setting)
  } else {
    branch_follows_top(fleet, moved, top, destination, id, setting)
  }
}

spec fn same_behavior(before: Fleet, after: Fleet) -> Bool {
  every id: Id, setting: Text { same_behavior_at(before, after, id, setting) }
}

spec fn same_behavior_at(before: Fleet, after: Fleet, id: Id, setting: Str) -> Bool {
  was = resolved(before, id, setting)
  now = resolved(after, id, setting)
  now.value == was.value and now.is_locked == was.is_locked
}

// Says that nothing differs, except that some of the branch's supplied values are gone.
spec fn is_thinned(before: Fleet, after: Fleet, branch: [Id], destination: Id) -> Bool {
  identical(after.tree, before.tree)
    and same_behavior(before, after)
    and every id: Id, setting: Text {
      after.entry(id, setting) == before.entry(id, setting)
        or (after.entry(id, setting) is none
          and branch.has(id)
          and is_supplied(before.entry(id, setting), before, destination, id, setting))
    }
}

spec fn has_none_supplied(
  before: Fleet,
  after: Fleet,
  ids: [Id],
  destination: Id,
  setting: Str,
) -> Bool {
  every id in ids {
    if is_supplied(before.entry(id, setting), before, destination, id, setting) {
      after.entry(id, setting) is none
    }
  }
}

proof fn drops_are_right(
  fleet: Fleet,
  overridden: Fleet,
  moved: Fleet,
  branch: [Id],
  top: Id,
  destination: Id,
) {
  require fleet.tree.has(top) and is_moved(fleet.tree, overridden.tree, top, destination)
  require every id: Id {
    branch.has(id) == (fleet.tree.has(id) and fleet.tree.covers(top, id))
  }

  require every id: Id, setting: Text {
    id == top or overridden.entry(id, setting) == fleet.entry(id, setting)
  }

  require every setting: Text {
    compensates(overridden.entry(top, setting), fleet, top, destination, setting)
      and not is_dropped(fleet, overridden, top, setting)
  }

  require is_thinned(overridden, moved, branch, destination)
  require every setting: Text {
    has_none_supplied(overridden, moved, branch, destination, setting)
  }

  claim drops_just_supplied(fleet, moved, top, destination)
  claim drops_safely(fleet, moved, top)

  prove every setting: Text {
    resolved(overridden, destination, setting) == resolved(fleet, destination, setting)
  } by {
    outside_is_untouched(fleet, overridden, top, destination, destination, setting)
  }

  prove every id: Id, setting: Text, own: Entry? {
    is_supplied(own, moved, destination, id, setting)
      == is_supplied(own, overridden, destination, id, setting)
  } by {
    prove same_behavior_at(overridden, moved, destination, setting)
    if moved.tree.parent(id) is some(parent) {
      prove same_behavior_at(overridden, moved, parent, setting)
    }
  }
}
