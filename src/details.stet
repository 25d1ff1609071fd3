// The text below a table that spells out its selected row, since a cell may be cut short.
import extra/term_ui as ui

const max_rows = 6

// Shows the whole text, however long it is. Up and Down belong to the table, so Left and Right
// scroll this.
pub fn show_details(text: Str) {
  ui.separator()

  // Each new text starts at its top.
  ui.component(text, () => {
    ui.scroll("details", takes_focus: false, height: :at_most(max_rows), () => ui.text(text))
    if ui.is_pressed(:left) { ui.scroll_by("details", -1) }
    if ui.is_pressed(:right, help: "read on") { ui.scroll_by("details", 1) }
  })
}
