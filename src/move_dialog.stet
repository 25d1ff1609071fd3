// Choosing where a branch goes, and previewing both ways to move it there.
import extra/term_ui as ui
import extra/tui { Style }
import ./app { App, is_one_step, is_unchanged }
import ./fleet { Fleet, same_values }
import ./move { drops_safely }
import ./move_plan { Plan }
import ./picker { Picker }
import ./previews
import ./refusal { show_refusal }
import ./tree { Id, is_moved }
import ./warning { show_warnings }

pub type MoveDialog {
  picker: Picker,
  plan: Frozen<Plan>? = none,
  keeps_behavior: Bool = false,
  row: Size = 0,
}

// Says that any preview starts from this fleet.
pub spec fn MoveDialog.is_for(self, fleet: Frozen<Fleet>) -> Bool {
  if @plan is some(plan) { identical(plan.adopting.before, fleet) } else { true }
}

// Returns none if the selected branch has nowhere to go.
pub fn MoveDialog.open(app: App) -> MoveDialog? {
  claim if result is some(dialog) { dialog.is_for(app.fleet) }

  tree = app.fleet.tree
  groups = tree.outline().filter(id => {
    not (tree.is_computer(id)
      or tree.is_within(id, app.selected)
      or tree.parent(app.selected) == id)
  })

  if groups.is_empty() { none } else { MoveDialog { picker: Picker.new(tree, groups) } }
}

// Returns true when it's time to close.
pub fn MoveDialog.show(edit self, edit app: App, warnings: [Text]) -> Bool {
  proved require @is_for(app.fleet)
  claim result or (is_unchanged(old app, app) and @is_for(app.fleet))
  claim if old @plan is none { is_unchanged(old app, app) }
  claim is_unchanged(old app, app) or ui.is_pressed(key: :char('y')) returned true

  if copy @plan is some(plan) { return @show_plan(edit app, plan.value, warnings) }

  answer = @picker.show("Move {app.selected_name()} into which group?", warnings)
  if answer is :picked(destination) {
    plan = Plan.new(app.fleet, app.selected, destination) catch problem {
      @picker.problem = problem.message
      return false
    }

    @plan = Frozen.of(plan)
    @picker.problem.clear()
    @row = 0
  }

  answer is :canceled
}

fn MoveDialog.show_plan(edit self, edit app: App, plan: Plan, warnings: [Text]) -> Bool {
  proved require identical(plan.adopting.before, app.fleet)
  claim @plan is none or identical(@plan, old @plan)

  // Only y changes anything, and it applies the fleet whose rows were just drawn.
  claim result == (ui.is_pressed(key: :char('y')) returned true)
  claim before App.commit(current, applied, _, _) {
    if old @keeps_behavior {
      last previews.entry_table(shown, _) returned _
        and identical(shown.before, current.fleet)
        and identical(shown.after, applied)
    } else {
      last previews.value_table(shown, _) returned _
        and identical(shown.before, current.fleet)
        and identical(shown.after, applied)
    }
  }

  claim if result {
    is_one_step(old app, app)
      and is_moved(old app.fleet.tree, app.fleet.tree, plan.top, plan.destination)
  } else {
    is_unchanged(old app, app)
  }

  // Once keeping is chosen, no key changes a value. If a lock has refused it, y does nothing.
  claim if old @keeps_behavior { same_values(old app.fleet.value, app.fleet.value) }
  claim if old @keeps_behavior and plan.keeping is :refused(_) { is_unchanged(old app, app) }

  claim if old @keeps_behavior {
    drops_safely(old app.fleet.value, app.fleet.value, plan.top)
  } else {
    identical(app.fleet.entries, old app.fleet.entries)
  }

  var is_done = false
  name = plan.adopting.before.tree.name(plan.top)
  ui.dialog("move", "Move {name}", width: :fill, height: :fill, () => {
    ui.text("Into {app.fleet.tree.path(plan.destination)}")
    choice_line("a  Adopt the new surroundings", plan.adopting_effect, not @keeps_behavior)
    choice_line("k  Keep the current behavior", plan.keeping.effect(), @keeps_behavior)
    ui.separator()
    shows_keeping = @keeps_behavior
    if not shows_keeping {
      @row = previews.value_table(plan.adopting, @row)
    } else {
      match plan.keeping {
        :kept(preview) => @row = previews.entry_table(preview, @row)
        :refused(conflicts) => show_refusal(app.fleet.value, conflicts)
      }
    }

    if ui.is_pressed(:char('a'), help: "adopt") { (@keeps_behavior, @row) = (false, 0) }
    if ui.is_pressed(:char('k'), help: "keep") { (@keeps_behavior, @row) = (true, 0) }
    if plan.outcome(shows_keeping) is some(moved) and ui.is_pressed(:char('y'), help: "move") {
      manner = if shows_keeping { "keeping its behavior" } else { "adopting its surroundings" }
      app.commit(
        moved,
        plan.top,
        "Moved {name} into {app.fleet.tree.name(plan.destination)}, {manner}",
      )
      is_done = true
    }

    if ui.is_pressed(:escape, help: "back") { @plan = none }
    ui.key_help()
    show_warnings(warnings)
  })

  is_done
}

fn choice_line(title: Str, effect: Str, is_chosen: Bool) {
  ui.row(gap: 1, style: Style { bold: is_chosen }, () => {
    ui.label("{if is_chosen { "(•)" } else { "( )" }} {title}", width: :fixed(34))
    ui.text(effect, width: :fill)
  })
}
