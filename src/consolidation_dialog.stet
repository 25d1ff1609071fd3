// The preview of a consolidation: a summary by setting, and a list of one setting's changes.
import extra/term_ui as ui
import extra/tui { Style }
import ./app { App, is_one_step, is_unchanged }
import ./changes { EntryPreview }
import ./consolidation { is_harmless }
import ./details { show_details }
import ./fleet { Fleet }
import ./previews
import ./proposal { Proposal, any_ticks_are_harmless }
import ./warning { show_warnings }
import ./wording { exact_text, totals_text }

type Listing { preview: Frozen<EntryPreview>, is_ticked: Bool, row: Size = 0 }

pub type ConsolidationDialog { proposal: Proposal, row: Size = 0, listing: Listing? = none }

// Says that the preview starts from this fleet.
pub spec fn ConsolidationDialog.is_for(self, fleet: Frozen<Fleet>) -> Bool {
  identical(@proposal.before, fleet)
}

// Returns none if no setting can shrink.
pub fn ConsolidationDialog.open(app: App) -> ConsolidationDialog? {
  claim if result is some(dialog) {
    dialog.is_for(app.fleet) and dialog.proposal.top == app.current_group()
  }

  proposal = Proposal.new(app.fleet, app.current_group())
  if proposal.rows.is_empty() { none } else { ConsolidationDialog { proposal } }
}

// Returns true when it's time to close.
pub fn ConsolidationDialog.show(edit self, edit app: App, warnings: [Text]) -> Bool {
  proved require @is_for(app.fleet)
  claim result or @is_for(app.fleet)
  claim @proposal.top == old @proposal.top

  // Only y in the summary changes anything, and it applies the fleet that was just summed up.
  claim before App.commit(_, _, _, _) { ui.is_pressed(key: :char('y')) returned true }
  claim before App.commit(current, applied, _, _) {
    last summary_table(shown, _) returned _
      and identical(shown.before, current.fleet)
      and identical(shown.after, applied)
  }

  claim if old @listing is not none or not (old @proposal).has_ticks() { App.commit never called }
  claim after ui.is_pressed(key, _, _) returned true { key != :char('y') or App.commit called }
  claim if App.commit called {
    result and is_one_step(old app, app)
  } else {
    is_unchanged(old app, app)
  }

  // No key changes a computer's values, a lock, a group's entry or anything outside the branch.
  claim is_harmless(old app.fleet.value, app.fleet.value, @proposal.top) by {
    any_ticks_are_harmless(@proposal)
  }

  // The summary is drawn even while the list covers it, or it would forget how far it's scrolled.
  var is_done = false
  name: Text = @proposal.before.tree.name(@proposal.top)
  ui.dialog("consolidation", "Consolidate {name}", width: :fill, height: :fill, () => {
    @row = summary_table(@proposal, @row)
    if @listing is none { is_done = @summary_keys(edit app, name) }

    // ui.key_help would get shorter under the list, which would scroll the table.
    accept = if @proposal.has_ticks() { "y consolidate  " } else { "" }
    ui.text(
      "↑↓ select  Space tick  Enter list  → read on  {accept}Esc cancel",
      style: ui.theme().muted,
    )
    show_warnings(warnings)
  })

  if edit @listing is some(listing) and listing.show(name, warnings) { @listing = none }
  is_done
}

// Returns true when it's time to close.
fn ConsolidationDialog.summary_keys(edit self, edit app: App, name: Str) -> Bool {
  if @proposal.has_ticks() and ui.is_pressed(:char('y')) {
    totals = totals_text(@proposal.before.value, @proposal.after.value)
    app.commit(@proposal.after, app.selected, "Consolidated {name}, taking the tree {totals}")
    return true
  }

  setting = copy @proposal.rows[@row].setting
  if ui.is_pressed(:char(' ')) { @proposal.toggle(setting) }
  if ui.is_pressed(:enter) {
    @listing = Listing {
      preview: Frozen.of(@proposal.changes(setting)),
      is_ticked: @proposal.is_ticked(setting),
    }
  }

  ui.is_pressed(:escape)
}

// Returns true when it's time to go back to the summary.
fn Listing.show(edit self, name: Str, warnings: [Text]) -> Bool {
  var is_done = false
  ui.dialog("listing", "Consolidate {name}", width: :fill, height: :fill, () => {
    changes = @preview.rows.size.with_noun("change", "changes")
    ui.text(
      if @is_ticked {
        "This setting takes {changes}."
      } else {
        "This setting is unticked. If ticked, it would take {changes}."
      }
    )
    ui.separator()
    @row = previews.entry_table(@preview.value, @row)
    if ui.is_pressed(:escape, help: "back") { is_done = true }
    ui.key_help()
    show_warnings(warnings)
  })

  is_done
}

const columns = [
  ui.TableColumn { title: "Setting" },
  ui.TableColumn { title: "Now", width: :fixed(8), align: :right },
  ui.TableColumn { title: "After", width: :fixed(8), align: :right },
  ui.TableColumn { title: "New overrides", width: :fixed(15), align: :right },
]

// Returns the selected row.
fn summary_table(proposal: Proposal, selected: Size) -> Size {
  path = proposal.before.tree.path(proposal.top)
  ui.label("Branch: {path}")
  ui.text("The whole tree goes {totals_text(proposal.before.value, proposal.after.value)}.")
  ui.text("No computer's settings change.")
  ui.separator()
  rows = proposal.rows
  chosen = ui.table_list(
    "summary",
    columns,
    rows.size,
    selected,
    takes_focus: false,
    (at, column) => {
      row = rows[at]
      is_ticked = proposal.is_ticked(row.setting)
      text = match column {
        0 => "{if is_ticked { "[x]" } else { "[ ]" }} {exact_text(row.setting)}"
        1 => row.now.with_commas()
        2 => row.after.with_commas()
        else => row.new_overrides.with_commas()
      }

      ui.label(text, style: Style { dim: not is_ticked }, align: columns[column].align)
    },
  )

  row = rows[chosen]
  gains = row.new_overrides.with_noun("computer", "computers")
  show_details("{exact_text(row.setting)}: {gains} would gain an override in {path}.")
  chosen
}
