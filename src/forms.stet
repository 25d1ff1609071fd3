// The small dialogs that ask for a name, a value or a yes. Each returns true when it's time to
// close.
import unicode
import extra/term_ui as ui
import ./app { App }
import ./fleet { SettingProblem }
import ./spelling { usual_spelling }
import ./tree { Kind }
import ./wording { headcount }

pub type Naming = add(Kind) | rename
pub data NameForm { purpose: Naming, name: Text = "", problem: Text = "" }

pub data SettingForm {
  setting: Text = "",
  value: Text = "",
  is_new: Bool = true,
  problem: Text = "",
}

fn show_problem(problem: Str) {
  if not problem.is_empty() { ui.text(problem, style: ui.theme().error) }
}

fn hint(text: Str) { ui.text(text, style: ui.theme().muted) }

pub fn name_dialog(edit app: App, edit form: NameForm) -> Bool {
  title = match form.purpose {
    :add(kind) => "New {kind.name} in {app.fleet.tree.name(app.current_group())}"
    :rename => "Rename {app.selected_name()}"
  }

  var is_done = false
  ui.dialog("name", title, gap: 1, () => {
    if ui.text_input("name", edit form.name, placeholder: "name") {
      name = unicode.trim(form.name)
      {
        match form.purpose {
          :add(kind) => app.add(name, kind)
          :rename => app.rename(name)
        }

        is_done = true
      } catch problem {
        form.problem = problem.message
      }
    }

    if ui.is_pressed(:escape) { is_done = true }
    show_problem(form.problem)
    hint("Enter accept  Esc cancel")
  })

  is_done
}

pub fn setting_dialog(edit app: App, edit form: SettingForm) -> Bool {
  var is_done = false
  ui.dialog(
    "setting",
    "Set {if form.is_new { "a value" } else { form.setting }} on {app.selected_name()}",
    gap: 1,
    () => {
      if form.is_new and ui.text_input("setting", edit form.setting, placeholder: "setting") {
        ui.focus("value")
      }

      if ui.text_input("value", edit form.value, placeholder: "value") {
        setting = if form.is_new {
          usual_spelling(app.settings, form.setting)
        } else {
          form.setting
        }

        problem: Text? = if setting.is_empty() {
          SettingProblem.no_name.message
        } else {
          app.lock_refusal(setting)
        }

        if problem is some(reason) {
          form.problem = reason
          ui.focus("setting")
        } else {
          app.set_value(setting, form.value)
          is_done = true
        }
      }

      if ui.is_pressed(:escape) { is_done = true }
      show_problem(form.problem)
      hint("Enter accept  Esc cancel")
    },
  )

  is_done
}

pub fn removal_dialog(edit app: App) -> Bool {
  var is_done = false
  ui.dialog("remove", "Delete {app.selected_name()}?", gap: 1, () => {
    tree = app.fleet.tree
    ui.text(tree.path(app.selected))
    ui.text("This deletes {headcount(tree, tree.branch(app.selected).keys())}.")
    hint("y delete  Esc keep")
    if ui.is_pressed(:char('y')) {
      app.remove()
      is_done = true
    }

    if ui.is_pressed(:escape) or ui.is_pressed(:char('n')) { is_done = true }
  })

  is_done
}
