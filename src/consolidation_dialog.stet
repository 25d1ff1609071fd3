// The preview of a consolidation.
import extra/term_ui as ui
import extra/tui { Style }
import ./app { App }
import ./previews
import ./proposal { Proposal }
import ./warning { show_warnings }
import ./wording { exact_text, totals_text }

pub type ConsolidationDialog { proposal: Proposal, row: Size = 0 }

// Returns none if no setting can shrink.
pub fn ConsolidationDialog.open(app: App) -> ConsolidationDialog? {
  proposal = Proposal.new(app.fleet, app.current_group())
  if proposal.rows.is_empty() { none } else { ConsolidationDialog { proposal } }
}

// Returns true when it's time to close.
pub fn ConsolidationDialog.show(edit self, edit app: App, warnings: [Text]) -> Bool {
  var is_done = false
  name: Text = @proposal.before.tree.name(@proposal.top)
  ui.dialog("consolidation", "Consolidate {name}", width: :fill, height: :fill, () => {
    @row = summary_table(@proposal, @row)
    if ui.is_pressed(:char(' '), help: "tick or untick") {
      @proposal.toggle(@proposal.rows[@row].setting)
    } else if @proposal.has_ticks() and ui.is_pressed(:char('y'), help: "consolidate") {
      totals = totals_text(@proposal.before.value, @proposal.after.value)
      app.commit(@proposal.after, app.selected, "Consolidated {name}, taking the tree {totals}")
      is_done = true
    }

    if ui.is_pressed(:escape, help: "cancel") { is_done = true }
    ui.key_help()
    show_warnings(warnings)
  })

  is_done
}

const columns = [
  ui.TableColumn { title: "Setting" },
  ui.TableColumn { title: "Now", width: :fixed(8), align: :right },
  ui.TableColumn { title: "After", width: :fixed(8), align: :right },
  ui.TableColumn { title: "New overrides", width: :fixed(15), align: :right },
]

// Returns the selected row.
fn summary_table(proposal: Proposal, selected: Size) -> Size {
  path = proposal.before.tree.path(proposal.top)
  ui.label("Branch: {path}")
  ui.text("The whole tree goes {totals_text(proposal.before.value, proposal.after.value)}.")
  ui.separator()
  rows = proposal.rows
  chosen = ui.table_list(
    "summary",
    columns,
    rows.size,
    selected,
    takes_focus: false,
    (at, column) => {
      row = rows[at]
      is_ticked = proposal.is_ticked(row.setting)
      text = match column {
        0 => "{if is_ticked { "[x]" } else { "[ ]" }} {exact_text(row.setting)}"
        1 => row.now.with_commas()
        2 => row.after.with_commas()
        else => row.new_overrides.with_commas()
      }

      ui.label(text, style: Style { dim: not is_ticked }, align: columns[column].align)
    },
  )

  row = rows[chosen]
  gains = row.new_overrides.with_noun("computer", "computers")
  previews.details(
    "{exact_text(row.setting)}: {gains} would gain an override in {path}. No computer's value changes."
  )
  chosen
}
