// Tables of what a command would change. A cell may be cut short, so the selected row is spelled
// out below.
import extra/term_ui as ui
import extra/tui { Style }
import ./changes { EntryPreview, ValuePreview }
import ./fleet { Entry }
import ./wording { entry_text, exact_text, sourced_text, value_text }

const columns = [
  ui.TableColumn { title: "Where" },
  ui.TableColumn { title: "Setting" },
  ui.TableColumn { title: "Now" },
  ui.TableColumn { title: "After" },
]

const max_detail_rows = 6

// Shows the whole text, however long it is. Up and Down belong to the table, so Left and Right
// scroll this.
pub fn details(text: Str) {
  ui.separator()

  // Each new text starts at its top.
  ui.component(text, () => {
    ui.scroll("details", takes_focus: false, height: :at_most(max_detail_rows), () => ui.text(text))
    if ui.is_pressed(:left) { ui.scroll_by("details", -1) }
    if ui.is_pressed(:right, help: "read on") { ui.scroll_by("details", 1) }
  })
}

// Returns the selected row.
pub fn value_table(preview: ValuePreview, selected: Size) -> Size {
  before = preview.before.value
  after = preview.after.value
  changes = preview.rows
  row = ui.table_list(
    "values",
    columns,
    changes.size,
    selected,
    takes_focus: false,
    (at, column) => {
      change = changes[at]
      match column {
        0 => ui.label(after.tree.name(change.id), style: Style {
          bold: not after.tree.is_computer(change.id),
        })
        1 => ui.label(exact_text(change.setting))
        2 => ui.label(value_text(change.before.value))
        else => ui.label(value_text(change.after.value), style: Style {
          color: if change.after.is_locked { :yellow } else { :cyan },
        })
      }
    },
  )

  if changes.get(row) is some(change) {
    details(
      "{before.tree.path(change.id)}: {exact_text(change.setting)} goes from {sourced_text(before, change.id, change.before)} to {sourced_text(after, change.id, change.after)}."
    )
  }

  row
}

fn own_text(entry: Entry?) -> Text {
  if entry is some(own) { entry_text(own) } else { "(inherited)" }
}

// Returns the selected row.
pub fn entry_table(preview: EntryPreview, selected: Size) -> Size {
  after = preview.after.value
  changes = preview.rows
  row = ui.table_list(
    "entries",
    columns,
    changes.size,
    selected,
    takes_focus: false,
    (at, column) => {
      change = changes[at]
      match column {
        0 => ui.label(after.tree.name(change.id), style: Style {
          bold: not after.tree.is_computer(change.id),
        })
        1 => ui.label(exact_text(change.setting))
        2 => ui.label(own_text(change.before), style: Style { dim: change.before is none })
        else => ui.label(
          own_text(change.after),
          style: if change.after is none { Style { dim: true } } else { Style { color: :green } },
        )
      }
    },
  )

  if changes.get(row) is some(change) {
    details(
      "{after.tree.path(change.id)}: {exact_text(change.setting)} goes from {own_text(change.before)} to {own_text(change.after)}."
    )
  }

  row
}
