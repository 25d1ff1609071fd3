// A consolidation that's waiting to be accepted, and which of its settings are ticked. Its rows and
// totals come from comparing whole fleets, so they can't drift from what's applied.
import ./changes { EntryPreview }
import ./consolidation { consolidated }
import ./fleet { Fleet }
import ./tree { Id }

// A setting's entries in the branch, and how many computers would gain one.
pub data Row { setting: Text, now: Int, after: Int, new_overrides: Int }

pub type Proposal {
  pub readonly top: Id,
  pub readonly before: Frozen<Fleet>,
  // The fleet with every setting consolidated, and with just the ticked ones.
  pub readonly full: Frozen<Fleet>,
  pub readonly after: Frozen<Fleet>,
  pub readonly rows: List<Row>,
  pub readonly unticked: Set<Text> = Set(),
}

// Every setting starts out ticked.
pub fn Proposal.new(before: Frozen<Fleet>, top: Id) -> Proposal {
  full = Frozen.of(consolidated(before.value, top))
  Proposal { top, before, full, after: full, rows: summary(before.value, full.value, top) }
}

// Returns a row for each setting that differs, with the greatest saving first.
fn summary(before: Fleet, after: Fleet, top: Id) -> List<Row> {
  branch = before.tree.branch(top).keys()
  before.settings()
    .filter(setting => branch.any(id => before.entry(id, setting) != after.entry(id, setting)))
    .map(setting => row_for(before, after, branch, setting))
    .sorted_by(row => row.after - row.now)
}

fn row_for(before: Fleet, after: Fleet, branch: [Id], setting: Str) -> Row {
  Row {
    setting,
    now: branch.count(id => before.entry(id, setting) is not none),
    after: branch.count(id => after.entry(id, setting) is not none),
    new_overrides: branch.count(id => {
      before.tree.is_computer(id)
        and before.entry(id, setting) is none
        and after.entry(id, setting) is not none
    }),
  }
}

pub fn Proposal.is_ticked(self, setting: Str) -> Bool { not @unticked.has(setting) }

pub fn Proposal.has_ticks(self) -> Bool { @rows.any(row => @is_ticked(row.setting)) }

pub fn Proposal.toggle(edit self, setting: Str) {
  if @is_ticked(setting) {
    @after = Frozen.of(with_setting_of(@after.value, @before.value, setting))
    @unticked.add(setting)
  } else {
    @after = Frozen.of(with_setting_of(@after.value, @full.value, setting))
    @unticked.swap_remove(setting)
  }
}

// Lists what consolidating the setting would change, whether or not it's ticked.
pub fn Proposal.changes(self, setting: Str) -> EntryPreview {
  EntryPreview.new(@before, with_setting_of(@before.value, @full.value, setting))
}

// Returns `fleet` with the entries that `source` has for the setting in place of its own.
fn with_setting_of(fleet: Fleet, source: Fleet, setting: Str) -> Fleet {
  var mixed = copy fleet
  for id in source.tree.nodes.keys() {
    if source.entry(id, setting) is some(entry) {
      mixed.put(id, setting, entry)
    } else {
      mixed.clear(id, setting)
    }
  }

  mixed
}
