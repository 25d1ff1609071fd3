// A fleet, with counts of what lies below each group for one setting. Cleanup asks about the same
// groups for each of their members, and a search of the branch each time would take minutes.
//
// An entry *overrides* the groups above it, as far as the first that has an entry. Anything with no
// entry on its way up to a group, counting its own, is a *follower* of that group. A computer is an
// *heir* for an entry if it meets just that entry on the way, once or more. So it would follow the
// group if the group had that entry and the repeats were dropped. Here is what's below Site:
//
//     Site
//       pc1          follows Site
//       pc2 os=a     overrides Site, and is an heir for a
//       Lab os=a     overrides Site too, so a is repeated
//         pc3        follows Lab, and is Site's heir for a
//         pc4 os=b   overrides only Lab. It meets both b and a, so it's no heir of Site's
import ./fleet { Effective, Entry, Fleet, is_edit_of }
import ./tree { Id, Tree }

pub type Below {
  // The unlocked entries that override the group, each with how many ids have it.
  pub readonly overrides: Map<Entry, Int> = Map(),
  // Those that two or more ids have.
  pub readonly repeated: Set<Entry> = Set(),
  // The number of computers that follow the group.
  followers: Int = 0,
  // For each entry, the number of its heirs.
  heirs: Map<Entry, Int> = Map(),
}

// Returns how many computers would inherit from the group if the repeats of `entry` were dropped.
fn Below.heir_count(self, entry: Entry) -> Int { @followers + (@heirs.get(entry) else 0) }

// A follower counts as an heir for any entry.
pub fn Below.has_heir(self, entry: Entry) -> Bool { @heir_count(entry) > 0 }

// Returns what's left of these counts for the groups above one that holds `entry`.
fn Below.behind(self, entry: Entry) -> Below {
  var left = Below {}
  add_count(edit left.heirs, entry, @heir_count(entry))
  left
}

fn Below.add(edit self, other: Below, sign: Int) {
  @followers += sign * other.followers
  for entry, count in other.heirs { add_count(edit @heirs, entry, sign * count) }
  for entry, count in other.overrides {
    add_count(edit @overrides, entry, sign * count)
    if @overrides.get(entry) is some(total) and total >= 2 {
      @repeated.add(entry)
    } else {
      @repeated.swap_remove(entry)
    }
  }
}

// A count of 0 isn't kept.
fn add_count(edit counts: Map<Entry, Int>, entry: Entry, amount: Int) {
  count = amount + (counts.get(entry) else 0)
  if count == 0 { counts.swap_remove(entry) } else { counts[entry] = count }
}

// The counts for a tree with no entries, which each setting's census starts from.
pub type Blank { pub readonly outline: List<Id>, groups: Map<Id, Below> }

pub fn Blank.new(tree: Tree) -> Blank {
  outline = tree.outline()
  var groups = Map<Id, Below>()
  for id in reverse outline {
    followers = if tree.is_computer(id) { 1 } else { groups.get_or_insert(id, Below {}).followers }
    if tree.parent(id) is some(parent) {
      groups.get_or_insert(parent, Below {}).followers += followers
    }
  }

  Blank { outline, groups }
}

// The fleet can only change through `put` and `clear`, so the counts can't go stale.
pub type Census {
  pub readonly fleet: Fleet,
  pub readonly setting: Text,
  pub readonly groups: Map<Id, Below>,
  pub readonly entry_count: Int = 0,
}

// `blank` has to be of this fleet's tree.
pub fn Census.new(take fleet: Fleet, setting: Str, blank: Blank) -> Census {
  claim identical(result.fleet, old fleet)

  // The outline has each group before its members, which is the order that `recount` needs.
  var census = Census { fleet, setting, groups: blank.groups }
  for id in blank.outline {
    if census.entry(id) is not none { census.recount(id, none) }
  }

  census
}

pub fn Census.into_fleet(take self) -> Fleet { @fleet }

pub fn Census.entry(self, id: Id) -> Entry? { @fleet.entry(id, @setting) }

pub fn Census.effective(self, id: Id) -> Effective { @fleet.effective(id, @setting) }

// Gives `id` a value of its own, with no lock.
pub fn Census.put(edit self, id: Id, value: Text?) {
  claim @setting == old @setting and is_edit_of(old @fleet, @fleet, id, @setting)
  claim @entry(id) == Entry { value }

  was = @entry(id)
  @fleet.put(id, @setting, Entry { value })
  @recount(id, was)
}

pub fn Census.clear(edit self, id: Id) {
  claim @setting == old @setting and is_edit_of(old @fleet, @fleet, id, @setting)
  claim @entry(id) is none

  was = @entry(id)
  @fleet.clear(id, @setting)
  @recount(id, was)
}

// Takes in that the entry at `id`, which was counted as `was`, is now what the fleet has. The
// groups above it have to be up to date.
fn Census.recount(edit self, id: Id, was: Entry?) {
  var change = @seen_from_above(id, @entry(id)), at = id
  change.add(@seen_from_above(id, was), -1)
  while @fleet.tree.parent(at) is some(parent) {
    @groups[parent].add(change, 1)
    if @entry(parent) is some(entry) { change = change.behind(entry) }
    at = parent
  }

  if was is not none { @entry_count -= 1 }
  if @entry(id) is not none { @entry_count += 1 }
}

// Returns what `id` adds to its group's counts while it has this entry.
fn Census.seen_from_above(self, id: Id, entry: Entry?) -> Below {
  below = @groups.get(id) else Below { followers: 1 }  // A computer counts as following itself.
  own = entry else return below
  var seen = below.behind(own)
  if not own.is_locked { seen.overrides[own] = 1 }
  seen
}
