// What the screen shows, and what each key does.
import extra/term_ui as ui
import extra/tui { Style }
import ./app { App }
import ./tree { Id }

// This runs again after every key, so it changes the state only inside a handler.
pub fn show(edit app: App) {
  tree_panel(edit app)
  if ui.is_pressed(:char('q'), help: "quit") { ui.quit() }
  ui.key_help()
}

fn tree_panel(edit app: App) {
  ui.panel("Groups and computers", () => {
    row = ui.list("tree", app.rows.size, app.selected_row(), at => tree_row(app, app.rows[at]))
    app.select_row(row)
    if ui.is_pressed(:left) { app.fold() }
    if ui.is_pressed(:right) { app.unfold() }
  })
}

fn tree_row(app: App, id: Id) {
  node = app.tree.nodes[id]
  mark = if node.kind is :computer { " " } else if app.folded.has(id) { "▸" } else { "▾" }
  ui.label("{"  ".repeat(node.depth)}{mark} {node.name}", style: Style {
    bold: node.kind is :group,
  })
}
