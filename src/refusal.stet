// The locks that refuse a move, as a list that can be read to its end however long it is.
import extra/term_ui as ui
import extra/tui
import ./fleet { Fleet }
import ./move { Conflict }
import ./wording { exact_text, value_text }

// This scrolls by rows and not by conflicts, since one can be taller than the dialog.
pub fn show_refusal(fleet: Fleet, conflicts: [Conflict]) {
  ui.with_size((columns, rows) => {
    ui.scroll_list("conflicts", conflicts.size, takes_focus: false, at => {
      for line in lines(fleet, conflicts[at]) { ui.text(line.text, style: line.style) }
    })

    // The list keeps its last column for a scroll bar.
    scroll_keys(conflicts.size, columns > 1 and fits(fleet, conflicts, columns - 1, rows))
  })
}

// Returns all that's drawn for the conflict: a line for the lock, and one for who it would change.
fn lines(fleet: Fleet, conflict: Conflict) -> [tui.Run; 2] {
  holder = fleet.tree.path(conflict.holder)
  member = fleet.tree.path(conflict.member)
  current = fleet.effective(conflict.member, conflict.setting).value
  [
    tui.Run {
      text: "{holder} locks {exact_text(conflict.setting)} to {value_text(conflict.locked_value)},",
      style: ui.theme().error,
    },
    tui.Run { text: "but {member} has {value_text(current)}." },
  ]
}

// The list can't say whether it has cut an item off, so this measures the same lines that it draws.
fn fits(fleet: Fleet, conflicts: [Conflict], columns: Size, rows: Size) -> Bool {
  var used = 0
  for conflict in conflicts {
    used += lines(fleet, conflict).sum(line => tui.wrap([line], columns).size)
    if used > rows { return false }
  }

  true
}

// The list takes Page Up and Page Down itself. A key with no help still works.
fn scroll_keys(count: Size, is_all_shown: Bool) {
  (down_help, up_help) = if is_all_shown { ("", "") } else { ("read on", "read back") }
  if ui.is_pressed(:down, help: down_help) { ui.scroll_by("conflicts", 1) }
  if ui.is_pressed(:up, help: up_help) { ui.scroll_by("conflicts", -1) }
  if ui.is_pressed(:home) { ui.scroll_to("conflicts", 0) }
  if ui.is_pressed(:end) { ui.scroll_to("conflicts", count) }
}
