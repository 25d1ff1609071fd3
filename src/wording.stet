// How values and their sources are put to the user.
import unicode
import ./fleet { Effective, Entry, Fleet }
import ./tree { Id, Tree }

fn is_hidden(char: Char) -> Bool {
  not unicode.is_printable(char) or unicode.is_default_ignorable(char)
}

// Shows a value or a setting's name so that it can't be taken for another. It's quoted if it's hard
// to see, or resembles the screen's own words, such as "(not set)" and "on, locked".
pub fn exact_text(text: Str) -> Text {
  chars = text.char_list()
  is_visible =
    not text.is_empty() and text.trim() == text and not chars.any(char => is_hidden(char))
  is_like_ours = text.starts_with("(") or text.starts_with("“") or text.ends_with(", locked")
  if is_visible and not is_like_ours { return text }

  shown = chars.map(char => {
    if is_hidden(char) or char == '‹' { "‹U+{Int(char).hex(4).upper_ascii()}›" } else { "{char}" }
  })

  "“{shown.join("")}”"
}

pub fn value_text(value: Text?) -> Text { exact_text(value else return "(not set)") }

pub fn entry_text(entry: Entry) -> Text {
  value_text(entry.value) + if entry.is_locked { ", locked" } else { "" }
}

// Says briefly where the value at `id` comes from.
pub fn source_text(fleet: Fleet, id: Id, found: Effective) -> Text {
  source = found.source else return ""
  if source == id {
    return if found.is_locked { "locked here" } else { "set here" }
  }

  "{if found.is_locked { "locked by" } else { "from" }} {fleet.tree.name(source)}"
}

// Gives a value with its source, as in "on (locked by Lab)".
pub fn sourced_text(fleet: Fleet, id: Id, found: Effective) -> Text {
  if found.source is none { return value_text(found.value) }
  "{value_text(found.value)} ({source_text(fleet, id, found)})"
}

// Says in full what a setting comes to at `id`, and what it overrides or is overruled by.
pub fn explanation(fleet: Fleet, id: Id, setting: Str) -> Text {
  name = exact_text(setting)
  found = fleet.effective(id, setting)
  source = found.source else return "Nothing here or above sets {name}."
  verb = if found.is_locked { "locked" } else { "set" }
  origin = "{name} is {value_text(found.value)}, {verb} by {fleet.tree.path(source)}."
  own = fleet.entry(id, setting) else return origin
  if source != id {
    return "{origin} That overrules the value here: {entry_text(own)}."
  }

  above = fleet.inherited(id, setting)
  if above.source is none { return origin }
  "{origin} Otherwise it would be {sourced_text(fleet, id, above)}."
}

// Counts both fleets' entries, as in "from 22 stored values to 18".
pub fn totals_text(before: Fleet, after: Fleet) -> Text {
  "from {before.entry_count().with_noun("stored value", "stored values")} to {after.entry_count().with_commas()}"
}

// Puts the name first, as in "pc-01 in Acme/Sales", for a title whose end may be cut off.
pub fn place_text(tree: Tree, id: Id) -> Text {
  parent = tree.parent(id) else return tree.name(id)
  "{tree.name(id)} in {tree.path(parent)}"
}

// Counts the ids by kind, as in "3 computers and 1 group".
pub fn headcount(tree: Tree, ids: [Id]) -> Text {
  computer_count = ids.count(id => tree.is_computer(id))
  computers = computer_count.with_noun("computer", "computers")
  if computer_count == ids.size { return computers }
  "{computers} and {(ids.size - computer_count).with_noun("group", "groups")}"
}
