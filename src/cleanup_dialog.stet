// The preview of a cleanup.
import extra/term_ui as ui
import ./app { App }
import ./changes { EntryChange, entry_changes }
import ./cleanup
import ./fleet { Fleet }
import ./previews

pub type CleanupDialog {
  cleaned: Frozen<Fleet>,
  changes: Frozen<List<EntryChange>>,
  effect: Text,
  row: Size = 0,
}

// Returns none if there's nothing to clean up.
pub fn CleanupDialog.open(fleet: Fleet) -> CleanupDialog? {
  cleaned = cleanup.cleaned(fleet)
  changes = entry_changes(fleet, cleaned)
  if changes.is_empty() { return none }

  effect = "from {fleet.entry_count().with_noun("stored value", "stored values")} to {cleaned.entry_count().with_commas()}"
  CleanupDialog { cleaned: Frozen.of(cleaned), changes: Frozen.of(changes), effect }
}

// Returns true when it's time to close.
pub fn CleanupDialog.show(edit self, edit app: App) -> Bool {
  var is_done = false
  ui.dialog("cleanup", "Clean up", width: :fill, height: :fill, () => {
    ui.text("This goes {@effect}. No computer's settings change.")
    ui.separator()
    @row = previews.entry_table(@cleaned.value, @changes.value, @row)
    if ui.is_pressed(:char('y'), help: "clean up") {
      app.commit(@cleaned, app.selected, "Cleaned up {@effect}")
      is_done = true
    }

    if ui.is_pressed(:escape, help: "cancel") { is_done = true }
    ui.key_help()
  })

  is_done
}
