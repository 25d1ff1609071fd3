// The state of a session, and what each command does to it. This module doesn't draw anything.
import ./tree { Id, Tree, root }

pub type App {
  pub readonly tree: Frozen<Tree>,
  pub readonly selected: Id = root,
  // The rows of the tree on the screen, which leave out what's in a folded group.
  pub readonly rows: List<Id> = [],
  pub readonly folded: Set<Id> = Set(),
}

pub fn App.new(take tree: Tree) -> App {
  var app = App { tree: Frozen.of(tree) }
  app.list_rows()
  app
}

fn App.list_rows(edit self) {
  var closed = copy @folded
  @rows.clear()
  for id in @tree.outline() {
    if @tree.parent(id) is some(parent) and closed.has(parent) {
      closed.add(id)
    } else {
      @rows.push(id)
    }
  }
}

pub fn App.selected_row(self) -> Size {
  @rows.find(@selected) else panic("the selection is never inside a folded group")
}

pub fn App.select_row(edit self, row: Size) { @selected = @rows[row] }

// Folds the selected group. If there's nothing to fold, this goes up to its parent.
pub fn App.fold(edit self) {
  if @tree.is_computer(@selected) or @folded.has(@selected) {
    @selected = @tree.parent(@selected) else root
  } else {
    @folded.add(@selected)
    @list_rows()
  }
}

pub fn App.unfold(edit self) {
  @folded.swap_remove(@selected)
  @list_rows()
}
