// What undo and redo come to, from the user's side.
part of app

// Undoing a command gives back the very fleet that it started from, and the same steps to undo.
pub proof fn undo_takes_a_step_back(start: App, changed: App, undone: App) {
  require is_one_step(start, changed) and is_one_undo(changed, undone)
  claim identical(undone.fleet, start.fleet) and identical(undone.past, start.past)
}

pub proof fn redo_takes_an_undo_back(start: App, undone: App, redone: App) {
  require is_one_undo(start, undone) and is_one_undo(redone, undone)
  claim identical(redone.fleet, start.fleet) and identical(redone.undone, start.undone)
}
