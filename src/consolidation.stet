// Consolidating, which leaves a branch with the fewest entries that keep its computers' values.
// Unlike cleanup, it adds overrides in order to remove more, and never touches a group's entry.
//
// It first chooses the value that each group comes to, and then stores a value wherever it differs
// from the one above. So computers keep their values whatever is chosen for the groups.
part proofs/consolidation

import ./fleet { Entry, Fleet, resolved, same_entries_same_value }
import ./offers { best_offers }
import ./tree { Id, Tree }

// Says that the entry is one that consolidating may add or drop. It's in the branch, is neither a
// lock nor below one, and isn't one that a group holds.
pub spec fn is_free(fleet: Fleet, top: Id, id: Id, setting: Str) -> Bool {
  fleet.tree.has(id)
    and fleet.tree.covers(top, id)
    and not resolved(fleet, id, setting).is_locked
    and (fleet.tree.is_computer(id) or fleet.entry(id, setting) is none)
}

// Says that the tree is the same, as are what's locked, every entry that isn't free, and the values
// of every computer and of everything that isn't free.
pub spec fn is_harmless(before: Fleet, after: Fleet, top: Id) -> Bool {
  identical(after.tree, before.tree)
    and every id: Id, setting: Text { is_harmless_at(before, after, top, id, setting) }
}

pub spec fn is_harmless_at(before: Fleet, after: Fleet, top: Id, id: Id, setting: Str) -> Bool {
  was = resolved(before, id, setting)
  now = resolved(after, id, setting)
  now.is_locked == was.is_locked
    and (not before.tree.is_computer(id) or now.value == was.value)
    and (is_free(before, top, id, setting)
      or (after.entry(id, setting) == before.entry(id, setting) and now.value == was.value))
}

pub fn consolidated(fleet: Fleet, top: Id) -> Fleet {
  claim is_harmless(fleet, result, top)

  outline = fleet.tree.outline()
  branch = outline.filter(id => fleet.tree.is_within(id, top))
  var smaller = copy fleet
  for setting in fleet.settings() { consolidate(edit smaller, top, outline, branch, setting) }

  smaller
}

fn consolidate(edit fleet: Fleet, top: Id, outline: [Id], branch: [Id], setting: Str) {
  proved require every id: Id { outline.has(id) == fleet.tree.has(id) }
  proved require every id: Id {
    branch.has(id) == (fleet.tree.has(id) and fleet.tree.covers(top, id))
  }

  claim is_harmless(old fleet, fleet, top)

  found = fleet.effective_throughout(outline, setting)
  free = branch.filter(id => {
    not found[id].is_locked and (fleet.tree.is_computer(id) or fleet.entry(id, setting) is none)
  })

  var values = Map.of(outline, id => (id, found[id].value))
  choose_for_groups(edit values, fleet.tree, free)
  store(edit fleet, free, values, setting)
  prove every id: Id { free.has(id) == is_free(old fleet, top, id, setting) }
  prove every id: Id, name: Text { is_harmless_at(old fleet, fleet, top, id, name) } by {
    if name == setting {
      stored_values_apply(old fleet, fleet, free, values, setting, id)
    } else {
      same_entries_same_value(old fleet, fleet, id, name)
    }
  }
}

fn value_above(values: Map<Id, Text?>, tree: Tree, id: Id) -> Text? { values[try tree.parent(id)] }

// Goes from the top down, since each choice depends on the one above it.
fn choose_for_groups(edit values: Map<Id, Text?>, tree: Tree, free: [Id]) {
  claim every id, value in old values {
    values.has(id) and (values[id] == value or (free.has(id) and not tree.is_computer(id)))
  }

  offers = best_offers(tree, free, values)
  for id in free {
    if tree.is_computer(id) { continue }
    inherited = value_above(values, tree, id)
    values[id] = if offers.get(id) is some(offer) { offer.choose(inherited) } else { inherited }
  }
}

// Gives each of `free` an entry if it wouldn't inherit its value, and otherwise none.
fn store(edit fleet: Fleet, free: [Id], values: Map<Id, Text?>, setting: Str) {
  claim is_stored(old fleet, fleet, free, values, setting)

  for at, id in free {
    invariant is_stored(old fleet, fleet, free[..at], values, setting)

    if values[id] == value_above(values, fleet.tree, id) {
      fleet.clear(id, setting)
    } else {
      fleet.put(id, setting, Entry { value: values[id] })
    }
  }
}
