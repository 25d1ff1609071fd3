// Consolidating, which leaves a branch with the fewest entries that keep its computers' values.
// Unlike cleanup, it adds overrides in order to remove more, and never touches a group's entry.
//
// It first chooses the value that each group comes to, and then stores a value wherever it differs
// from the one above. So computers keep their values whatever is chosen for the groups.
import ./fleet { Entry, Fleet }
import ./offers { best_offers }
import ./tree { Id, Tree }

pub fn consolidated(fleet: Fleet, top: Id) -> Fleet {
  outline = fleet.tree.outline()
  branch = outline.filter(id => fleet.tree.is_within(id, top))
  var smaller = copy fleet
  for setting in fleet.settings() { consolidate(edit smaller, outline, branch, setting) }
  smaller
}

fn consolidate(edit fleet: Fleet, outline: [Id], branch: [Id], setting: Str) {
  found = fleet.effective_throughout(outline, setting)
  free = branch.filter(id => {
    not found[id].is_locked and (fleet.tree.is_computer(id) or fleet.entry(id, setting) is none)
  })

  var values = Map.of(outline, id => (id, found[id].value))
  choose_for_groups(edit values, fleet.tree, free)
  store(edit fleet, free, values, setting)
}

fn value_above(values: Map<Id, Text?>, tree: Tree, id: Id) -> Text? { values[try tree.parent(id)] }

// Goes from the top down, since each choice depends on the one above it.
fn choose_for_groups(edit values: Map<Id, Text?>, tree: Tree, free: [Id]) {
  offers = best_offers(tree, free, values)
  for id in free {
    if tree.is_computer(id) { continue }
    inherited = value_above(values, tree, id)
    values[id] = if offers.get(id) is some(offer) { offer.choose(inherited) } else { inherited }
  }
}

// Gives each of `free` an entry if it wouldn't inherit its value, and otherwise none.
fn store(edit fleet: Fleet, free: [Id], values: Map<Id, Text?>, setting: Str) {
  for id in free {
    if values[id] == value_above(values, fleet.tree, id) {
      fleet.clear(id, setting)
    } else {
      fleet.put(id, setting, Entry { value: values[id] })
    }
  }
}
