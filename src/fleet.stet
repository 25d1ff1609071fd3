// The settings on a tree, and how they're inherited.
part proofs/fleet

import ./tree { Id, Kind, Problem, Tree, is_added, is_moved, is_removed, is_renamed, root }

// What one group or computer says about a setting. A value of none means "not set", and overrides
// a value above it as any other does.
pub data Entry { value: Text?, is_locked: Bool = false }

// What a setting comes to at a group or a computer, and whose entry decided that.
pub data Effective { value: Text? = none, source: Id? = none, is_locked: Bool = false }

pub type Fleet { pub readonly tree: Tree, pub readonly entries: Map<Id, Map<Text, Entry>> = Map() }
  claim every id, _ in @entries { @tree.has(id) }
  // Only a group can lock. A file that said otherwise would be refused when it's next opened.
  claim every id, own in @entries {
    every _, entry in own { not (entry.is_locked and @tree.is_computer(id)) }
  }

// Why a setting is refused, whether it's typed or in a file.
pub table SettingProblem | message: Str {
  no_name                | "A setting needs a name."
  computer_lock          | "Only a group can lock a setting."
}

pub fn Fleet.new(root_name: Str) -> Fleet { Fleet { tree: Tree.new(root_name) } }

pub fn Fleet.entry(self, id: Id, setting: Str) -> Entry? { (try @entries.get(id)).get(setting) }

pub fn Fleet.entry_count(self) -> Int { @entries.map((_, own) => own.size).sum() }

// Returns the name of every setting that has an entry anywhere, in order.
pub fn Fleet.settings(self) -> List<Text> {
  claim every id: Id, setting: Text {
    if @entry(id, setting) is not none { result.has(setting) }
  }

  claim every id: Id, setting: Text {
    result.has(setting) or resolved(self, id, setting) == Effective {}
  } by {
    source_is_true(self, id, setting)
  }

  var names = Set<Text>()
  for _, own in @entries { names.extend(own.keys()) }

  names.keys().sorted()
}

// The rule of inheritance. The lemmas at the end of this file say what it means for a whole tree.
pub spec fn resolved(fleet: Fleet, id: Id, setting: Str) -> Effective {
  decreases fleet.tree.depth(id)

  above = if fleet.tree.parent(id) is some(parent) {
    resolved(fleet, parent, setting)
  } else {
    Effective {}
  }

  if not above.is_locked and fleet.entry(id, setting) is some(own) {
    Effective { value: own.value, source: id, is_locked: own.is_locked }
  } else {
    above
  }
}

pub fn Fleet.effective(self, id: Id, setting: Str) -> Effective {
  claim result == resolved(self, id, setting)

  @effective_under(@inherited(id, setting), id, setting)
}

fn Fleet.effective_under(self, take above: Effective, id: Id, setting: Str) -> Effective {
  if above.is_locked { return above }
  own = @entry(id, setting) else return above
  Effective { value: own.value, source: id, is_locked: own.is_locked }
}

// Returns what the setting comes to throughout the tree's outline, in one pass however deep it is.
pub fn Fleet.effective_throughout(self, outline: [Id], setting: Str) -> Map<Id, Effective> {
  claim every id, effective in result { effective == resolved(self, id, setting) }
  claim every id in outline { result.has(id) }

  var found = Map<Id, Effective>()
  for id in outline {
    above = if @tree.parent(id) is some(parent) { found[parent] } else { Effective {} }
    found[id] = @effective_under(above, id, setting)
  }

  found
}

// Returns what the setting would come to here if there were no entry for it here.
pub fn Fleet.inherited(self, id: Id, setting: Str) -> Effective {
  if @tree.parent(id) is some(parent) { @effective(parent, setting) } else { Effective {} }
}

// Says that the two fleets have the same entries, apart from the one for `setting` at `id`.
pub spec fn same_entries_except(a: Fleet, b: Fleet, id: Id, setting: Str) -> Bool {
  every other: Id, name: Text {
    (other == id and name == setting) or a.entry(other, name) == b.entry(other, name)
  }
}

// Says that nothing differs but the entry for `setting` at `id`.
pub spec fn is_edit_of(before: Fleet, after: Fleet, id: Id, setting: Str) -> Bool {
  identical(after.tree, before.tree) and same_entries_except(after, before, id, setting)
}

pub fn Fleet.put(edit self, id: Id, setting: Str, take entry: Entry) {
  require @tree.has(id) and not (entry.is_locked and @tree.is_computer(id))
  claim @entry(id, setting) == old entry
  claim is_edit_of(old self, self, id, setting)

  @entries.get_or_insert(id, Map()).set(setting, entry)
}

pub fn Fleet.clear(edit self, id: Id, setting: Str) {
  claim @entry(id, setting) is none
  claim is_edit_of(old self, self, id, setting)

  if edit @entries.get(id) is some(own) { own.swap_remove(setting) }
}

pub spec fn same_values(before: Fleet, after: Fleet) -> Bool {
  every id: Id, setting: Text {
    if before.tree.has(id) {
      resolved(after, id, setting).value == resolved(before, id, setting).value
    }
  }
}

pub fn Fleet.add(edit self, parent: Id, name: Str, kind: Kind) -> Id {
  require @tree.has(parent)
  claim succeeds == (old @tree).can_add(parent, name)
  claim if succeeds { is_added(old @tree, @tree, result, parent, name, kind) }
  claim identical(@entries, old @entries)

  @tree.add(parent, name, kind)
}

pub fn Fleet.rename(edit self, id: Id, name: Str) {
  require @tree.has(id)
  claim succeeds == (old @tree).can_rename(id, name)
  claim if succeeds { is_renamed(old @tree, @tree, id, name) }
  claim identical(@entries, old @entries)

  @tree.rename(id, name)
}

pub fn Fleet.reparent(edit self, top: Id, destination: Id) {
  require @tree.has(top) and @tree.has(destination)
  claim if succeeds { is_moved(old @tree, @tree, top, destination) }
  claim if fails Problem(problem) { (old @tree).blocks_move(problem, top, destination) }
  claim identical(@entries, old @entries)

  @tree.reparent(top, destination)
}

// Says that the branch of `top` is gone, and that all else has the same place, name and entries.
pub spec fn is_without(before: Fleet, after: Fleet, top: Id) -> Bool {
  is_removed(before.tree, after.tree, top) and every id: Id, setting: Text {
    if after.tree.has(id) { after.entry(id, setting) == before.entry(id, setting) }
  }
}

// Removes `top` and everything below it, along with their entries.
pub fn Fleet.remove(edit self, top: Id) {
  claim fails == (top == root)
  claim if succeeds { is_without(old self, self, top) }

  @tree.remove(top)
  @entries.retain((id, _) => @tree.has(id))
}

pub spec fn locks(fleet: Fleet, id: Id, setting: Str) -> Bool {
  fleet.entry(id, setting) is some(own) and own.is_locked
}

// If nothing above `holder` locks the setting, its lock decides the value throughout its branch.
pub proof fn highest_lock_wins(fleet: Fleet, holder: Id, id: Id, setting: Text) {
  require fleet.tree.covers(holder, id) and locks(fleet, holder, setting)
  require every above: Id {
    if above != holder and fleet.tree.covers(above, holder) { not locks(fleet, above, setting) }
  }

  claim fleet.entry(holder, setting) is some(own)
    and resolved(fleet, id, setting)
      == Effective { value: own.value, source: holder, is_locked: true }
  decreases fleet.tree.depth(id)

  if id != holder and fleet.tree.parent(id) is some(parent) {
    highest_lock_wins(fleet, holder, parent, setting)
  } else if fleet.tree.parent(id) is some(parent) {
    source_is_true(fleet, parent, setting)
  }
}

// With no lock in the way, the nearest entry at or above `id` decides its value.
pub proof fn nearest_value_wins(fleet: Fleet, nearest: Id, id: Id, setting: Text) {
  require fleet.tree.covers(nearest, id) and fleet.entry(nearest, setting) is not none
  require every above: Id {
    if fleet.tree.covers(above, id) { not locks(fleet, above, setting) }
  }

  require every above: Id {
    if fleet.tree.covers(above, id) and fleet.entry(above, setting) is not none {
      fleet.tree.depth(above) <= fleet.tree.depth(nearest)
    }
  }

  claim fleet.entry(nearest, setting) is some(own)
    and resolved(fleet, id, setting) == Effective { value: own.value, source: nearest }
  decreases fleet.tree.depth(id)

  if fleet.tree.parent(id) is some(parent) {
    if id != nearest {
      nearest_value_wins(fleet, nearest, parent, setting)
    } else {
      source_is_true(fleet, parent, setting)
    }
  }
}

// No value comes from nowhere or from another branch. Its source is at or above `id`, and has
// exactly that entry.
pub proof fn source_is_true(fleet: Fleet, id: Id, setting: Text) {
  claim match resolved(fleet, id, setting) {
    Effective { value, source: some(source), is_locked } => fleet.tree.covers(source, id)
      and fleet.entry(source, setting) == Entry { value, is_locked }
    Effective { value, source: none, is_locked } => value is none and not is_locked
  }

  decreases fleet.tree.depth(id)

  if fleet.tree.parent(id) is some(parent) { source_is_true(fleet, parent, setting) }
}
