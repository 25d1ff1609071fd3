// What lies below each group, for one setting. Cleanup asks about the same groups for each of their
// members, so this keeps counts up to date where it would otherwise search a branch every time.
import ./fleet { Entry, Fleet }
import ./tree { Id, Tree }

pub type Below {
  // The unlocked entries that directly override the group, each with how many ids have it.
  pub readonly overrides: Map<Entry, Int> = Map(),
  // Those that two or more ids have.
  pub readonly repeated: Set<Entry> = Set(),
  // The number of computers with no entry on their way up to the group.
  followers: Int = 0,
  // For each entry, the number of computers that meet it on that way, and no other.
  heirs: Map<Entry, Int> = Map(),
}

// Returns how many computers would inherit from the group if the repeats of `entry` were dropped.
fn Below.heir_count(self, entry: Entry) -> Int { @followers + (@heirs.get(entry) else 0) }

pub fn Below.has_heir(self, entry: Entry) -> Bool { @heir_count(entry) > 0 }

// Returns what's left of these counts for the groups above one that holds `entry`.
fn Below.behind(self, entry: Entry) -> Below {
  var left = Below {}
  add_count(edit left.heirs, entry, @heir_count(entry))
  left
}

fn Below.add(edit self, other: Below, sign: Int) {
  @followers += sign * other.followers
  for entry, count in other.heirs { add_count(edit @heirs, entry, sign * count) }
  for entry, count in other.overrides {
    add_count(edit @overrides, entry, sign * count)
    if @overrides.get(entry) is some(total) and total >= 2 {
      @repeated.add(entry)
    } else {
      @repeated.swap_remove(entry)
    }
  }
}

// A count of 0 isn't kept.
fn add_count(edit counts: Map<Entry, Int>, entry: Entry, amount: Int) {
  count = amount + (counts.get(entry) else 0)
  if count == 0 { counts.swap_remove(entry) } else { counts[entry] = count }
}

pub type Census { pub readonly groups: Map<Id, Below>, pub readonly entry_count: Int = 0 }

// Counts a tree that has no entries.
pub fn Census.new(tree: Tree) -> Census {
  var groups = Map<Id, Below>()
  for id in reverse tree.outline() {
    followers = if tree.is_computer(id) { 1 } else { groups.get_or_insert(id, Below {}).followers }
    if tree.parent(id) is some(parent) {
      groups.get_or_insert(parent, Below {}).followers += followers
    }
  }

  Census { groups }
}

// Takes in that the entry at `id`, which was counted as `was`, is now what the fleet has. The
// groups above it have to be up to date.
pub fn Census.recount(edit self, fleet: Fleet, id: Id, setting: Str, was: Entry?) {
  var change = @seen_from_above(id, fleet.entry(id, setting)), at = id
  change.add(@seen_from_above(id, was), -1)
  while fleet.tree.parent(at) is some(parent) {
    @groups[parent].add(change, 1)
    if fleet.entry(parent, setting) is some(entry) { change = change.behind(entry) }
    at = parent
  }

  if was is not none { @entry_count -= 1 }
  if fleet.entry(id, setting) is not none { @entry_count += 1 }
}

// Returns what `id` adds to its group's counts while it has this entry.
fn Census.seen_from_above(self, id: Id, entry: Entry?) -> Below {
  below = @groups.get(id) else Below { followers: 1 }  // A computer counts as following itself.
  own = entry else return below
  var seen = below.behind(own)
  if not own.is_locked { seen.overrides[own] = 1 }
  seen
}
