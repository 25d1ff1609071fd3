// Tables of what a command would change. Each returns its selected row.
import extra/term_ui as ui
import extra/tui { Style }
import ./changes { Change, EntryPreview, ValuePreview }
import ./details { show_details }
import ./fleet { Entry }
import ./tree { Tree }
import ./wording { entry_text, exact_text, sourced_text, value_text }

const columns = [
  ui.TableColumn { title: "Where" },
  ui.TableColumn { title: "Setting" },
  ui.TableColumn { title: "Now" },
  ui.TableColumn { title: "After" },
]

fn change_table<T>(
  name: Str,
  tree: Tree,
  changes: [Change<T>],
  selected: Size,
  now_cell: fn(T),
  after_cell: fn(T),
) -> Size {
  ui.table_list(name, columns, changes.size, selected, takes_focus: false, (at, column) => {
    change = changes[at]
    match column {
      0 => ui.label(tree.name(change.id), style: Style { bold: not tree.is_computer(change.id) })
      1 => ui.label(exact_text(change.setting))
      2 => now_cell(change.before)
      else => after_cell(change.after)
    }
  })
}

fn spell_out(path: Str, setting: Str, now: Str, after: Str) {
  show_details("{path}: {exact_text(setting)} goes from {now} to {after}.")
}

pub fn value_table(preview: ValuePreview, selected: Size) -> Size {
  before = preview.before.value
  after = preview.after.value
  row = change_table(
    "values",
    after.tree,
    preview.rows,
    selected,
    now_cell: found => ui.label(value_text(found.value)),
    after_cell: found => ui.label(value_text(found.value), style: Style {
      color: if found.is_locked { :yellow } else { :cyan },
    }),
  )

  if preview.rows.get(row) is some(change) {
    spell_out(
      before.tree.path(change.id),
      change.setting,
      sourced_text(before, change.id, change.before),
      sourced_text(after, change.id, change.after),
    )
  }

  row
}

fn own_text(entry: Entry?) -> Text {
  if entry is some(own) { entry_text(own) } else { "(inherited)" }
}

fn entry_cell(entry: Entry?, style: Style) {
  ui.label(own_text(entry), style: if entry is none { Style { dim: true } } else { style })
}

pub fn entry_table(preview: EntryPreview, selected: Size) -> Size {
  tree = preview.after.tree
  row = change_table(
    "entries",
    tree,
    preview.rows,
    selected,
    now_cell: entry => entry_cell(entry, Style {}),
    after_cell: entry => entry_cell(entry, Style { color: :green }),
  )

  if preview.rows.get(row) is some(change) {
    spell_out(tree.path(change.id), change.setting, own_text(change.before), own_text(change.after))
  }

  row
}
