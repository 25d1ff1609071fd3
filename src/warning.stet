// Warnings about the tree's file, which stay in view whatever else is on the screen.
import extra/term_ui as ui
import extra/tui { Style }

pub fn show_warnings(warnings: [Text]) {
  for warning in warnings { ui.text(warning, style: Style { color: :red, bold: true }) }
}
