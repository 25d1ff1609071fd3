// The JSON that a fleet is saved as. It lists everything by path, so that it compares well between
// versions and a script can write it from an inventory.
import json { Json }
import ./escapes { first_unpaired_escape }
import ./fleet { Entry, Fleet, SettingProblem }
import ./spelling { spelling_key }
import ./tree { Id, Kind, Problem, root }
import ./wording { exact_text }

data Document { nodes: List<SavedNode> }

// A null value means "not set".
data SavedNode {
  path: Text,
  kind: Kind,
  settings: Map<Text, Text?> = Map(),
  locks: Map<Text, Text?> = Map(),
}

Document is Json { is_saved = true }

pub data Invalid { reason: Text }

fn invalid(node: SavedNode, why: Str) -> Invalid { Invalid { reason: "{node.path}: {why}" } }

// Returns the entry that the node gives for the setting.
spec fn SavedNode.entry(self, setting: Str) -> Entry? {
  if @locks.get(setting) is some(value) { return Entry { value, is_locked: true } }
  if @settings.get(setting) is some(value) { Entry { value } } else { none }
}

spec fn describes(node: SavedNode, fleet: Fleet, id: Id) -> Bool {
  fleet.tree.nodes.get(id)?.kind == node.kind
    and node.path.bytes == fleet.tree.path_of(id)
    and every setting: Text { node.entry(setting) == fleet.entry(id, setting) }
}

// Says that the nodes give every path, kind and entry of the fleet, and nothing else.
spec fn describe_all(nodes: [SavedNode], fleet: Fleet) -> Bool {
  (every node in nodes {
    any id: Id { describes(node, fleet, id) }
  })
    and every id: Id {
      if fleet.tree.has(id) {
        any node in nodes { describes(node, fleet, id) }
      }
    }
}

pub fn encode(fleet: Fleet) -> Text { json.pretty(json.encode(to_document(fleet))) + "\n" }

fn to_document(fleet: Fleet) -> Document {
  claim describe_all(result.nodes, fleet)

  Document { nodes: fleet.tree.outline().map(id => saved_node(fleet, id)) }
}

fn saved_node(fleet: Fleet, id: Id) -> SavedNode {
  claim describes(result, fleet, id)

  var node = SavedNode { path: fleet.tree.path(id), kind: fleet.tree.nodes[id].kind }
  own = fleet.entries.get(id) else return node
  settings = own.keys().sorted()
  for at, setting in settings {
    invariant node.path.bytes == fleet.tree.path_of(id) and node.kind == fleet.tree.nodes[id].kind
    invariant every name: Text {
      node.entry(name) == if settings[..at].has(name) { own.get(name) } else { none }
    }

    entry = own[setting]
    if entry.is_locked {
      node.locks[setting] = entry.value
    } else {
      node.settings[setting] = entry.value
    }
  }

  node
}

pub fn decode(bytes: [u8]) -> Fleet {
  claim if succeeds { has_clear_settings(result) }

  // The reader would turn such an escape into U+FFFD, and the next save would keep that.
  if first_unpaired_escape(bytes) is some(escape) {
    fail Invalid {
      reason: "Its text isn't valid Unicode, since it has the unpaired escape {escape}",
    }
  }

  document = json.decode_saved<Document>(bytes) catch e { fail Invalid { reason: "{e}" } }
  fleet = from_document(document)
  check_settings(fleet)
  fleet
}

// Says that every setting has a name, and is spelled the same way wherever it's used.
spec fn has_clear_settings(fleet: Fleet) -> Bool {
  every id: Id, setting: Text, other_id: Id, other: Text {
    if fleet.entry(id, setting) is not none and fleet.entry(other_id, other) is not none {
      not setting.is_empty() and (setting == other or spelling_key(setting) != spelling_key(other))
    }
  }
}

fn check_settings(fleet: Fleet) {
  claim if succeeds { has_clear_settings(fleet) }

  var spellings = Map<Text, Text>()
  settings = fleet.settings()
  for at, setting in settings {
    invariant every done in settings[..at] {
      not done.is_empty() and spellings.get(spelling_key(done)) == done
    }

    if setting.is_empty() {
      fail Invalid { reason: "{first_use(fleet, setting)}: {SettingProblem.no_name.message}" }
    }

    key = spelling_key(setting)
    if spellings.get(key) is some(other) {
      uses = [other, setting].map(name => "{exact_text(name)} in {first_use(fleet, name)}")
      fail Invalid { reason: "One setting is spelled in two ways: {uses.join(", and ")}" }
    }

    spellings[key] = setting
  }
}

fn first_use(fleet: Fleet, setting: Str) -> Text {
  id = fleet.tree.outline().first_where(id => fleet.entry(id, setting) is not none)
  fleet.tree.path(id else panic("the setting is in use"))
}

// The nodes may be in any order.
fn from_document(document: Document) -> Fleet {
  claim if succeeds { describe_all(document.nodes, result) }

  nodes = document.nodes.sorted_by(node => node.path.count("/"))
  top = nodes.first() else fail Invalid { reason: "There are no groups." }
  if top.kind is :computer or top.path.has('/') { fail invalid(top, "It needs a group above it.") }

  var fleet = Fleet.new(top.path) catch problem { fail invalid(top, problem.message) }
  var ids = Map<Text, Id>()
  ids[top.path] = root
  put_entries(edit fleet, root, top)
  prove describes(top, fleet, root)
  for at in 1..nodes.size {
    invariant describe_all(nodes[..at], fleet)
    invariant every path, id in ids { fleet.tree.has(id) and fleet.tree.path_of(id) == path.bytes }

    node = nodes[at]
    (above, some(name)) =
      node.path.cut_last('/') else fail invalid(node, "There's already a top group.")
    parent = ids.get(above) else fail invalid(node, "Its group isn't listed.")
    prove node.path.bytes == fleet.tree.path_of(parent) + ['/'] + name.bytes
    id = add_node(edit fleet, parent, name, node)
    ids[node.path] = id
    prove every known in nodes[..at] {
      any other: Id { describes(known, fleet, other) }
    }

    prove nodes[..at + 1] == nodes[..at] + [node]
  }

  prove describe_all(nodes, fleet)
  fleet
}

fn add_node(edit fleet: Fleet, parent: Id, name: Str, node: SavedNode) -> Id {
  proved require node.path.bytes == fleet.tree.path_of(parent) + ['/'] + name.bytes
  claim if succeeds { describes(node, fleet, result) }
  claim if succeeds {
    every id: Id {
      fleet.tree.has(id) == ((old fleet).tree.has(id) or id == result)
    }
  }

  claim if succeeds {
    every id: Id {
      if (old fleet).tree.has(id) { fleet.tree.path_of(id) == (old fleet).tree.path_of(id) }
    }
  }

  claim if succeeds {
    every known: SavedNode, id: Id {
      if describes(known, old fleet, id) { describes(known, fleet, id) }
    }
  }

  id = fleet.add(parent, name, node.kind) catch problem { fail invalid(node, problem.message) }
  prove every other: Id {
    if (old fleet).tree.has(other) { fleet.tree.path_of(other) == (old fleet).tree.path_of(other) }
  } by {
    tree.adding_keeps_paths((old fleet).tree, fleet.tree, id, other)
  }

  put_entries(edit fleet, id, node)
  id
}

fn put_entries(edit fleet: Fleet, id: Id, node: SavedNode) {
  proved require every setting: Text { fleet.entry(id, setting) is none }
  claim identical(fleet.tree, old fleet.tree)
  claim if succeeds {
    every other: Id, setting: Text {
      fleet.entry(other, setting)
        == if other == id { node.entry(setting) } else { (old fleet).entry(other, setting) }
    }
  }

  for setting, value in node.settings {
    invariant every name: Text {
      fleet.entry(id, name)
        == if not _rest.has(name) and node.settings.get(name) is some(given) {
          Entry { value: given }
        } else {
          none
        }
    }

    fleet.put(id, setting, Entry { value })
  }

  for setting, value in node.locks {
    invariant every other: Id, name: Text {
      other == id or fleet.entry(other, name) == (old fleet).entry(other, name)
    }

    invariant every name: Text { _rest.has(name) or fleet.entry(id, name) == node.entry(name) }

    if node.kind is :computer { fail invalid(node, SettingProblem.computer_lock.message) }
    if node.settings.has(setting) {
      fail invalid(node, "{setting} is in both settings and locks.")
    }

    fleet.put(id, setting, Entry { value, is_locked: true })
  }
}
