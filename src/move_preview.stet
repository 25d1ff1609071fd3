// The preview of both ways to move a branch into the group that was chosen.
import extra/term_ui as ui
import extra/tui { Style }
import ./app { App, is_one_step, is_unchanged }
import ./fleet { Fleet, same_values }
import ./move { drops_safely }
import ./move_plan { Plan }
import ./previews
import ./refusal { show_refusal }
import ./tree { is_moved }
import ./warning { show_warnings }

pub type MovePreview { plan: Frozen<Plan>, pub readonly keeps_behavior: Bool, row: Size = 0 }

pub type Answer = waiting | moved | back

pub fn MovePreview.new(take plan: Plan, keeps_behavior: Bool) -> MovePreview {
  MovePreview { plan: Frozen.of(plan), keeps_behavior }
}

// Says that the preview starts from this fleet.
pub spec fn MovePreview.is_for(self, fleet: Frozen<Fleet>) -> Bool {
  identical(@plan.adopting.before, fleet)
}

pub fn MovePreview.show(edit self, edit app: App, warnings: [Text]) -> Answer {
  proved require @is_for(app.fleet)
  claim identical(@plan, old @plan)

  // Only y changes anything, and it applies the fleet whose rows were just drawn.
  claim (result is :moved) == (ui.is_pressed(key: :char('y')) returned true)
  claim before App.commit(current, applied, _, _) {
    if old @keeps_behavior {
      last previews.entry_table(shown, _) returned _
        and identical(shown.before, current.fleet)
        and identical(shown.after, applied)
    } else {
      last previews.value_table(shown, _) returned _
        and identical(shown.before, current.fleet)
        and identical(shown.after, applied)
    }
  }

  claim if result is :moved {
    is_one_step(old app, app)
      and is_moved(old app.fleet.tree, app.fleet.tree, @plan.top, @plan.destination)
  } else {
    is_unchanged(old app, app)
  }

  // Once keeping is chosen, no key changes a value. If a lock has refused it, y does nothing.
  claim if old @keeps_behavior { same_values(old app.fleet.value, app.fleet.value) }
  claim if old @keeps_behavior and @plan.keeping is :refused(_) { is_unchanged(old app, app) }

  claim if old @keeps_behavior {
    drops_safely(old app.fleet.value, app.fleet.value, @plan.top)
  } else {
    identical(app.fleet.entries, old app.fleet.entries)
  }

  var answer = Answer.waiting
  plan = @plan.value
  tree = plan.adopting.before.tree
  name = tree.name(plan.top)
  ui.dialog("move", "Move {name}", width: :fill, height: :fill, () => {
    ui.text("Into {tree.path(plan.destination)}")
    choice_line("a  Adopt the new surroundings", plan.adopting_effect, not @keeps_behavior)
    choice_line("k  Keep the current behavior", plan.keeping.effect(), @keeps_behavior)
    ui.separator()
    if not @keeps_behavior {
      @row = previews.value_table(plan.adopting, @row)
    } else {
      match plan.keeping {
        :kept(preview) => @row = previews.entry_table(preview, @row)
        :refused(conflicts) => show_refusal(app.fleet.value, conflicts)
      }
    }

    // Only one of these runs, so y can't apply a way to move that hasn't been drawn yet.
    if ui.is_pressed(:char('a'), help: "adopt") {
      (@keeps_behavior, @row) = (false, 0)
    } else if ui.is_pressed(:char('k'), help: "keep") {
      (@keeps_behavior, @row) = (true, 0)
    } else if plan.outcome(@keeps_behavior) is some(moved)
        and ui.is_pressed(:char('y'), help: "move") {
      manner = if @keeps_behavior { "keeping its behavior" } else { "adopting its surroundings" }
      app.commit(moved, plan.top, "Moved {name} into {tree.name(plan.destination)}, {manner}")
      answer = :moved
    } else if ui.is_pressed(:escape, help: "back") {
      answer = :back
    }

    ui.key_help()
    show_warnings(warnings)
  })

  answer
}

fn choice_line(title: Str, effect: Str, is_chosen: Bool) {
  ui.row(gap: 1, style: Style { bold: is_chosen }, () => {
    ui.label("{if is_chosen { "(•)" } else { "( )" }} {title}", width: :fixed(34))
    ui.text(effect, width: :fill)
  })
}
