// A Session runs the view with no terminal.
import ./tree { Tree, root }

const down = "\x1b[B"
const right = "\x1b[C"
const left = "\x1b[D"

// Returns the text on the screen after these keys are typed.
fn screen_after(keys: Str) -> Text {
  var tree = Tree.new("Acme")
  sales = tree.add(root, "Sales", :group)
  _ = tree.add(sales, "pc-1", :computer)

  var app = App.new(tree), session = ui.Session.new((80, 24))
  session.send_keys(keys)
  frame = session.render((edit provider) => with ui.View = edit provider { show(edit app) })
  frame.text()
}

test "Left folds a group, and Right unfolds it" {
  expect screen_after("").contains("pc-1")
  expect screen_after("{down}{left}").contains("▸ Sales")
  expect not screen_after("{down}{left}").contains("pc-1")
  expect screen_after("{down}{left}{right}").contains("pc-1")
}

test "Left on a computer goes up to its group" {
  expect screen_after("{down}{down}{left}{left}").contains("▸ Sales")
}
