// A dialog for choosing a group or a computer by typing part of its path.
import unicode
import extra/term_ui as ui
import ./tree { Id, Tree }
import ./warning { show_warnings }

type Choice { id: Id, path: Text }

pub type Picker {
  choices: Frozen<List<Choice>>,
  matches: Frozen<List<Choice>>,
  query: Text = "",
  row: Size = 0,
  pub problem: Text = "",
}

pub type Answer = waiting | picked(Id) | canceled

pub fn Picker.new(tree: Tree, ids: [Id]) -> Picker {
  choices = Frozen.of(ids.map(id => Choice { id, path: tree.path(id) }))
  Picker { choices, matches: choices }
}

fn Picker.narrow(edit self) {
  words = @query.words().map(word => unicode.name_key(word))
  @matches = Frozen.of(@choices.value.filter(choice => {
    path = unicode.name_key(choice.path)
    words.all(word => path.contains(word))
  }))

  @row = 0
  @problem.clear()
}

pub fn Picker.show(edit self, title: Str, warnings: [Text]) -> Answer {
  var answer = Answer.waiting
  ui.dialog("picker", title, width: :percent(80), height: :percent(80), () => {
    is_entered = ui.text_input("query", edit @query, placeholder: "type to search")
    if ui.has_changed("query", @query) { @narrow() }
    ui.separator()
    matches = @matches
    if matches.value.is_empty() { ui.label("Nothing matches.") }
    @row = ui.list(
      "matches",
      matches.value.size,
      @row,
      takes_focus: false,
      at => ui.text(matches.value[at].path),
    )
    if not @problem.is_empty() { ui.text(@problem, style: ui.theme().error) }
    ui.label("↑↓ choose  Enter accept  Esc cancel", style: ui.theme().muted)
    show_warnings(warnings)

    if is_entered and matches.value.get(@row) is some(choice) { answer = :picked(choice.id) }
    if ui.is_pressed(:escape) { answer = :canceled }
  })

  answer
}
