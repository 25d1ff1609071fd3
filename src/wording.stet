// How values and their sources are put to the user.
import ./fleet { Effective, Entry, Fleet }
import ./tree { Id, Tree }

pub fn value_text(value: Text?) -> Text {
  text = value else return "(not set)"

  // Quotes keep a blank value visible, and tell a value in parentheses from "(not set)".
  if text.is_empty() or text.trim() != text or text.starts_with("(") { "“{text}”" } else { text }
}

pub fn entry_text(entry: Entry) -> Text {
  value_text(entry.value) + if entry.is_locked { ", locked" } else { "" }
}

// Says briefly where the value at `id` comes from.
pub fn source_text(fleet: Fleet, id: Id, found: Effective) -> Text {
  source = found.source else return ""
  if source == id {
    return if found.is_locked { "locked here" } else { "set here" }
  }

  "{if found.is_locked { "locked by" } else { "from" }} {fleet.tree.name(source)}"
}

// Gives a value with its source, as in "on (locked by Lab)".
pub fn sourced_text(fleet: Fleet, id: Id, found: Effective) -> Text {
  if found.source is none { return value_text(found.value) }
  "{value_text(found.value)} ({source_text(fleet, id, found)})"
}

// Says in full what a setting comes to at `id`, and what it overrides or is overruled by.
pub fn explanation(fleet: Fleet, id: Id, setting: Str) -> Text {
  found = fleet.effective(id, setting)
  source = found.source else return "Nothing here or above sets {setting}."
  verb = if found.is_locked { "locked" } else { "set" }
  origin = "{setting} is {value_text(found.value)}, {verb} by {fleet.tree.path(source)}."
  own = fleet.entry(id, setting) else return origin
  if source != id {
    return "{origin} That overrules the value here: {entry_text(own)}."
  }

  above = fleet.inherited(id, setting)
  if above.source is none { return origin }
  "{origin} Otherwise it would be {sourced_text(fleet, id, above)}."
}

// Puts the name first, as in "pc-01 in Acme/Sales", for a title whose end may be cut off.
pub fn place_text(tree: Tree, id: Id) -> Text {
  parent = tree.parent(id) else return tree.name(id)
  "{tree.name(id)} in {tree.path(parent)}"
}

// Counts the ids by kind, as in "3 computers and 1 group".
pub fn headcount(tree: Tree, ids: [Id]) -> Text {
  computer_count = ids.count(id => tree.is_computer(id))
  computers = computer_count.with_noun("computer", "computers")
  if computer_count == ids.size { return computers }
  "{computers} and {(ids.size - computer_count).with_noun("group", "groups")}"
}
