// Why storing just the differences gives everything the value that was chosen for it.
part of consolidation

// Says that each of `free` has an entry just if its value isn't the one above it, and that no other
// entry has changed.
spec fn is_stored(
  before: Fleet,
  after: Fleet,
  free: [Id],
  values: Map<Id, Text?>,
  setting: Str,
) -> Bool {
  identical(after.tree, before.tree) and every id: Id, name: Text {
    after.entry(id, name)
      == if name == setting and free.has(id) {
        difference(values, before.tree, id)
      } else {
        before.entry(id, name)
      }
  }
}

spec fn difference(values: Map<Id, Text?>, tree: Tree, id: Id) -> Entry? {
  value = try values.get(id)
  above: Text? = if tree.parent(id) is some(parent) { try values.get(parent) } else { none }
  if value == above { none } else { Entry { value } }
}

proof fn stored_values_apply(
  before: Fleet,
  after: Fleet,
  free: [Id],
  values: Map<Id, Text?>,
  setting: Str,
  id: Id,
) {
  require is_stored(before, after, free, values, setting)
  require every other, _ in before.tree.nodes {
    values.has(other)
      and if free.has(other) {
        not resolved(before, other, setting).is_locked
      } else {
        values[other] == resolved(before, other, setting).value
      }
  }

  // Whatever inherits from a free group is free too.
  require every other: Id {
    if before.tree.parent(other) is some(parent) and free.has(parent) {
      free.has(other) or before.entry(other, setting) is not none
    }
  }

  claim resolved(after, id, setting).is_locked == resolved(before, id, setting).is_locked
  claim if before.tree.has(id) { resolved(after, id, setting).value == values[id] }
  decreases before.tree.depth(id)

  if before.tree.parent(id) is some(parent) {
    stored_values_apply(before, after, free, values, setting, parent)
  }
}
