// Choosing where a branch goes, which leads to the preview of that move.
import extra/term_ui as ui
import ./app { App, is_unchanged }
import ./fleet { Fleet }
import ./move_plan { Plan }
import ./move_preview { MovePreview }
import ./picker { Picker }

pub type MoveDialog {
  picker: Picker,
  preview: MovePreview? = none,
  // The way to move that the last preview was left on, and that the next one starts with.
  keeps_behavior: Bool = false,
}

// Says that any preview starts from this fleet.
pub spec fn MoveDialog.is_for(self, fleet: Frozen<Fleet>) -> Bool {
  if @preview is some(preview) { preview.is_for(fleet) } else { true }
}

// Returns none if the selected branch has nowhere to go.
pub fn MoveDialog.open(app: App) -> MoveDialog? {
  claim if result is some(dialog) { dialog.is_for(app.fleet) }

  tree = app.fleet.tree
  groups = tree.outline().filter(id => {
    not (tree.is_computer(id)
      or tree.is_within(id, app.selected)
      or tree.parent(app.selected) == id)
  })

  if groups.is_empty() { none } else { MoveDialog { picker: Picker.new(tree, groups) } }
}

// Returns true when it's time to close.
pub fn MoveDialog.show(edit self, edit app: App, warnings: [Text]) -> Bool {
  proved require @is_for(app.fleet)
  claim result or (is_unchanged(old app, app) and @is_for(app.fleet))
  claim if old @preview is none { is_unchanged(old app, app) }
  claim is_unchanged(old app, app) or ui.is_pressed(key: :char('y')) returned true

  if edit @preview is some(preview) {
    answer = preview.show(edit app, warnings)
    if answer is :back { (@keeps_behavior, @preview) = (preview.keeps_behavior, none) }
    return answer is :moved
  }

  answer = @picker.show("Move {app.selected_name()} into which group?", warnings)
  if answer is :picked(destination) {
    plan = Plan.new(app.fleet, app.selected, destination) catch problem {
      @picker.problem = problem.message
      return false
    }

    @preview = MovePreview.new(plan, @keeps_behavior)
    @picker.problem.clear()
  }

  answer is :canceled
}
