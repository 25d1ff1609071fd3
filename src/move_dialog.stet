// Choosing where a branch goes, and previewing both ways to move it there.
import extra/term_ui as ui
import extra/tui { Style }
import ./app { App }
import ./changes { EntryChange, ValueChange, entry_changes, value_changes }
import ./fleet { Fleet }
import ./move { Conflict }
import ./picker { Picker }
import ./previews
import ./tree { Id }
import ./wording { headcount, value_text }

type Keeping = kept(fleet: Frozen<Fleet>, overrides: List<EntryChange>) | refused(List<Conflict>)

type Plan {
  destination: Id,
  adopted: Frozen<Fleet>,
  changes: List<ValueChange>,
  effect: Text,
  keeping: Keeping,
}

pub type MoveDialog {
  picker: Picker,
  plan: Frozen<Plan>? = none,
  keeps_behavior: Bool = false,
  row: Size = 0,
}

// Returns none if the selected branch has nowhere to go.
pub fn MoveDialog.open(app: App) -> MoveDialog? {
  tree = app.fleet.tree
  groups = tree.outline().filter(id => {
    not (tree.is_computer(id)
      or tree.is_within(id, app.selected)
      or tree.parent(app.selected) == id)
  })

  if groups.is_empty() { none } else { MoveDialog { picker: Picker.new(tree, groups) } }
}

fn Plan.new(fleet: Fleet, top: Id, destination: Id) -> Plan {
  adopted = move.adopting(fleet, top, destination)
  changes = value_changes(fleet, adopted)
  affected = headcount(fleet.tree, Set.of(changes.map(change => change.id)).keys())
  effect = if changes.is_empty() {
    "No value changes."
  } else {
    "{changes.size.with_noun("value changes", "values change")}, on {affected}."
  }

  keeping: Keeping = match move.keeping(fleet, top, destination) {
    :kept(moved) => :kept(Frozen.of(moved), entry_changes(fleet, moved))
    :refused(conflicts) => :refused(conflicts)
  }

  Plan { destination, adopted: Frozen.of(adopted), changes, effect, keeping }
}

// Returns true when it's time to close.
pub fn MoveDialog.show(edit self, edit app: App) -> Bool {
  if copy @plan is some(plan) { return @show_plan(edit app, plan.value) }

  answer = @picker.show("Move {app.selected_name()} into which group?")
  if answer is :picked(destination) {
    plan = Plan.new(app.fleet.value, app.selected, destination) catch problem {
      @picker.problem = problem.message
      return false
    }

    @plan = Frozen.of(plan)
    @picker.problem.clear()
    @row = 0
  }

  answer is :canceled
}

fn MoveDialog.show_plan(edit self, edit app: App, plan: Plan) -> Bool {
  var is_done = false
  title = "Move {app.selected_name()} into {app.fleet.tree.path(plan.destination)}"
  ui.dialog("move", title, width: :fill, height: :fill, () => {
    choice_line("a  Adopt the new surroundings", plan.effect, not @keeps_behavior)
    choice_line("k  Keep the current behavior", plan.keeping.effect(), @keeps_behavior)
    ui.separator()
    @row = if not @keeps_behavior {
      previews.value_table(app.fleet.value, plan.adopted.value, plan.changes, @row)
    } else {
      match plan.keeping {
        :kept(moved, overrides) => previews.entry_table(moved.value, overrides, @row)
        :refused(conflicts) => conflict_list(app.fleet.value, conflicts, @row)
      }
    }

    if ui.is_pressed(:char('a'), help: "adopt") { (@keeps_behavior, @row) = (false, 0) }
    if ui.is_pressed(:char('k'), help: "keep") { (@keeps_behavior, @row) = (true, 0) }
    if plan.outcome(@keeps_behavior) is some(moved) and ui.is_pressed(:char('y'), help: "move") {
      manner = if @keeps_behavior { "keeping its behavior" } else { "adopting its surroundings" }
      app.commit(
        moved,
        app.selected,
        "Moved {app.selected_name()} into {app.fleet.tree.name(plan.destination)}, {manner}",
      )
      is_done = true
    }

    if ui.is_pressed(:escape, help: "back") { @plan = none }
    ui.key_help()
  })

  is_done
}

// Returns the fleet after the move, or none if it's refused.
fn Plan.outcome(self, keeps_behavior: Bool) -> Frozen<Fleet>? {
  if not keeps_behavior { return @adopted }
  if @keeping is :kept(moved, _) { moved } else { none }
}

fn Keeping.effect(self) -> Text {
  match self {
    :kept(_, overrides) =>
      "Takes {overrides.size.with_noun("override", "overrides")}. No value changes."
    :refused(conflicts) => "Refused, because of {conflicts.size.with_noun("lock", "locks")}."
  }
}

fn choice_line(title: Str, effect: Str, is_chosen: Bool) {
  ui.row(gap: 1, style: Style { bold: is_chosen }, () => {
    ui.label("{if is_chosen { "(•)" } else { "( )" }} {title}", width: :fixed(34))
    ui.text(effect, width: :fill)
  })
}

fn conflict_list(fleet: Fleet, conflicts: [Conflict], selected: Size) -> Size {
  ui.list("conflicts", conflicts.size, selected, takes_focus: false, at => {
    conflict = conflicts[at]
    current = fleet.effective(conflict.member, conflict.setting).value
    ui.text(
      "{fleet.tree.path(conflict.holder)} locks {conflict.setting} to {value_text(conflict.locked_value)},",
      style: ui.theme().error,
    )
    ui.text("but {fleet.tree.path(conflict.member)} has {value_text(current)}.")
  })
}
