// A consolidation that's waiting to be accepted, and which of its settings are ticked. Its rows and
// totals come from comparing whole fleets, so they can't drift from what's applied.
import ./changes { EntryPreview, settings_in_either }
import ./consolidation { consolidated, is_harmless, is_harmless_at }
import ./fleet { Fleet, same_entries_same_value }
import ./tree { Id }

// A setting's entries in the branch, and how many computers would gain one.
pub data Row { setting: Text, now: Int, after: Int, new_overrides: Int }

pub type Proposal {
  pub readonly top: Id,
  pub readonly before: Frozen<Fleet>,
  // The fleet with every setting consolidated, and with just the ticked ones.
  pub readonly full: Frozen<Fleet>,
  pub readonly after: Frozen<Fleet>,
  pub readonly rows: List<Row>,
  pub readonly unticked: Set<Text> = Set(),
}
  claim is_harmless(@before.value, @full.value, @top)
  claim has_rows_for(@rows, @before.value, @full.value)
  claim identical(@after.tree, @before.tree) and every id: Id, setting: Text {
    @after.entry(id, setting)
      == if @unticked.has(setting) { @before.entry(id, setting) } else { @full.entry(id, setting) }
  }

// Says that no setting differs without having a row.
spec fn has_rows_for(rows: [Row], before: Fleet, after: Fleet) -> Bool {
  every id: Id, setting: Text {
    before.entry(id, setting) == after.entry(id, setting)
      or any row in rows { row.setting == setting }
  }
}

pub proof fn any_ticks_are_harmless(proposal: Proposal) {
  claim is_harmless(proposal.before.value, proposal.after.value, proposal.top)

  (before, after) = (proposal.before.value, proposal.after.value)
  prove every id: Id, setting: Text {
    is_harmless_at(before, after, proposal.top, id, setting)
  } by {
    if proposal.unticked.has(setting) {
      same_entries_same_value(before, after, id, setting)
    } else {
      same_entries_same_value(proposal.full.value, after, id, setting)
    }
  }
}

// Every setting starts out ticked.
pub fn Proposal.new(before: Frozen<Fleet>, top: Id) -> Proposal {
  claim identical(result.before, before) and result.top == top and result.unticked.is_empty()

  full = Frozen.of(consolidated(before.value, top))
  Proposal { top, before, full, after: full, rows: summary(before.value, full.value, top) }
}

// Returns a row for each setting that differs, with the greatest saving first.
fn summary(before: Fleet, after: Fleet, top: Id) -> List<Row> {
  proved require is_harmless(before, after, top)
  claim has_rows_for(result, before, after)

  branch = before.tree.branch(top).keys()
  settings_in_either(before, after)
    .filter(setting => branch.any(id => before.entry(id, setting) != after.entry(id, setting)))
    .map(setting => row_for(before, after, branch, setting))
    .sorted_by(row => row.after - row.now)
}

fn row_for(before: Fleet, after: Fleet, branch: [Id], setting: Str) -> Row {
  Row {
    setting,
    now: branch.count(id => before.entry(id, setting) is not none),
    after: branch.count(id => after.entry(id, setting) is not none),
    new_overrides: branch.count(id => {
      before.tree.is_computer(id)
        and before.entry(id, setting) is none
        and after.entry(id, setting) is not none
    }),
  }
}

pub fn Proposal.is_ticked(self, setting: Str) -> Bool { not @unticked.has(setting) }

pub fn Proposal.has_ticks(self) -> Bool { @rows.any(row => @is_ticked(row.setting)) }

pub fn Proposal.toggle(edit self, setting: Str) {
  claim every name: Text {
    @is_ticked(name) == ((old self).is_ticked(name) != (name == setting))
  }

  if @is_ticked(setting) {
    @after = Frozen.of(with_setting_of(@after.value, @before.value, setting))
    @unticked.add(setting)
  } else {
    @after = Frozen.of(with_setting_of(@after.value, @full.value, setting))
    @unticked.swap_remove(setting)
  }
}

// Lists what consolidating the setting would change, whether or not it's ticked.
pub fn Proposal.changes(self, setting: Str) -> EntryPreview {
  claim identical(result.before, @before)
  claim is_mix(result.after.value, @before.value, @full.value, setting)

  EntryPreview.new(@before, with_setting_of(@before.value, @full.value, setting))
}

// Says that `mixed` is `fleet` with the entries that `source` has for the setting.
pub spec fn is_mix(mixed: Fleet, fleet: Fleet, source: Fleet, setting: Str) -> Bool {
  identical(mixed.tree, fleet.tree) and every id: Id, name: Text {
    mixed.entry(id, name)
      == if name == setting { source.entry(id, name) } else { fleet.entry(id, name) }
  }
}

fn with_setting_of(fleet: Fleet, source: Fleet, setting: Str) -> Fleet {
  proved require identical(source.tree, fleet.tree)
  claim is_mix(result, fleet, source, setting)

  var mixed = copy fleet
  ids = source.tree.nodes.keys()
  for at, id in ids {
    invariant identical(mixed.tree, fleet.tree) and every other: Id, name: Text {
      mixed.entry(other, name)
        == if name == setting and ids[..at].has(other) {
          source.entry(other, name)
        } else {
          fleet.entry(other, name)
        }
    }

    if source.entry(id, setting) is some(entry) {
      mixed.put(id, setting, entry)
    } else {
      mixed.clear(id, setting)
    }
  }

  mixed
}
