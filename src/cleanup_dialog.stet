// The preview of a cleanup.
import extra/term_ui as ui
import ./app { App, is_one_step, is_unchanged }
import ./changes { EntryPreview }
import ./cleanup { is_equivalent }
import ./fleet { Fleet }
import ./previews
import ./warning { show_warnings }
import ./wording { totals_text }

pub type CleanupDialog { preview: Frozen<EntryPreview>, effect: Text, row: Size = 0 }
  claim is_equivalent(@preview.before.value, @preview.after.value)

// Says that the preview starts from this fleet.
pub spec fn CleanupDialog.is_for(self, fleet: Frozen<Fleet>) -> Bool {
  identical(@preview.before, fleet)
}

// Returns none if there's nothing to clean up.
pub fn CleanupDialog.open(fleet: Frozen<Fleet>) -> CleanupDialog? {
  claim if result is some(dialog) { dialog.is_for(fleet) }

  preview = EntryPreview.new(fleet, cleanup.cleaned(fleet.value))
  if preview.rows.is_empty() { return none }

  effect = totals_text(fleet.value, preview.after.value)
  CleanupDialog { preview: Frozen.of(preview), effect }
}

// Returns true when it's time to close.
pub fn CleanupDialog.show(edit self, edit app: App, warnings: [Text]) -> Bool {
  proved require @is_for(app.fleet)
  claim result or @is_for(app.fleet)

  // Only y changes anything, and it applies the fleet whose rows were just drawn.
  claim before App.commit(_, _, _, _) { ui.is_pressed(key: :char('y')) returned true }
  claim before App.commit(current, applied, _, _) {
    last previews.entry_table(shown, _) returned _
      and identical(shown.before, current.fleet)
      and identical(shown.after, applied)
  }

  claim after ui.is_pressed(key, _, _) returned true { key != :char('y') or App.commit called }
  claim if App.commit called {
    result and is_one_step(old app, app)
  } else {
    is_unchanged(old app, app)
  }

  // No key changes a computer's values.
  claim is_equivalent(old app.fleet.value, app.fleet.value)

  var is_done = false
  ui.dialog("cleanup", "Clean up", width: :fill, height: :fill, () => {
    ui.text("This goes {@effect}. No computer's settings change.")
    ui.separator()
    @row = previews.entry_table(@preview.value, @row)
    if ui.is_pressed(:char('y'), help: "clean up") {
      app.commit(@preview.after, app.selected, "Cleaned up {@effect}")
      is_done = true
    }

    if ui.is_pressed(:escape, help: "cancel") { is_done = true }
    ui.key_help()
    show_warnings(warnings)
  })

  is_done
}
