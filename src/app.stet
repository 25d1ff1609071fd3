// The state of a session, and what each command does to it. This module doesn't draw anything.
import ./fleet { Fleet }
import ./tree { Id, root }

pub type App {
  pub readonly fleet: Frozen<Fleet>,
  pub readonly selected: Id = root,
  pub readonly folded: Set<Id> = Set(),
  // The rows of the tree on the screen, which leave out what's in a folded group.
  pub readonly rows: List<Id> = [],
  // The rows of the table of settings. It's the same for every group and computer, so that one
  // setting can be followed down the tree.
  pub readonly settings: List<Text> = [],
  pub setting_row: Size = 0,
}

pub fn App.new(take fleet: Fleet) -> App {
  var app = App { settings: fleet.settings(), fleet: Frozen.of(fleet) }
  app.list_rows()
  app
}

fn App.list_rows(edit self) {
  var closed = copy @folded
  @rows.clear()
  for id in @fleet.tree.outline() {
    if @fleet.tree.parent(id) is some(parent) and closed.has(parent) {
      closed.add(id)
    } else {
      @rows.push(id)
    }
  }
}

pub fn App.selected_row(self) -> Size {
  @rows.find(@selected) else panic("the selection is never inside a folded group")
}

pub fn App.select_row(edit self, row: Size) { @selected = @rows[row] }

pub fn App.selected_setting(self) -> Text? { @settings.get(@setting_row) }

// Folds the selected group. If there's nothing to fold, this goes up to its parent.
pub fn App.fold(edit self) {
  if @fleet.tree.is_computer(@selected) or @folded.has(@selected) {
    @selected = @fleet.tree.parent(@selected) else root
  } else {
    @folded.add(@selected)
    @list_rows()
  }
}

pub fn App.unfold(edit self) {
  @folded.swap_remove(@selected)
  @list_rows()
}
