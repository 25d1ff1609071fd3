// The JSON that a fleet is saved as. It lists everything by path, so that it compares well between
// versions and a script can write it from an inventory.
import json { Json }
import ./fleet { Entry, Fleet }
import ./tree { Id, Kind, Problem, root }

data Document { nodes: List<SavedNode> }

// A null value means "not set".
data SavedNode {
  path: Text,
  kind: Kind,
  settings: Map<Text, Text?> = Map(),
  locks: Map<Text, Text?> = Map(),
}

Document is Json { is_saved = true }

pub data Invalid { reason: Text }

fn invalid(node: SavedNode, why: Str) -> Invalid { Invalid { reason: "{node.path}: {why}" } }

pub fn encode(fleet: Fleet) -> Text {
  nodes = fleet.tree.outline().map(id => saved_node(fleet, id))
  json.pretty(json.encode(Document { nodes })) + "\n"
}

fn saved_node(fleet: Fleet, id: Id) -> SavedNode {
  var node = SavedNode { path: fleet.tree.path(id), kind: fleet.tree.nodes[id].kind }
  own = fleet.entries.get(id) else return node
  for setting in own.keys().sorted() {
    entry = own[setting]
    if entry.is_locked {
      node.locks[setting] = entry.value
    } else {
      node.settings[setting] = entry.value
    }
  }

  node
}

// The nodes may be in any order.
pub fn decode(bytes: [u8]) -> Fleet {
  document = json.decode_saved<Document>(bytes) catch e { fail Invalid { reason: "{e}" } }
  nodes = document.nodes.sorted_by(node => node.path.count("/"))
  top = nodes.first() else fail Invalid { reason: "There are no groups." }
  if top.kind is :computer or top.path.has('/') { fail invalid(top, "It needs a group above it.") }

  var fleet = Fleet.new(top.path) catch problem { fail invalid(top, problem.message) }
  var ids = Map<Text, Id>()
  ids[top.path] = root
  put_entries(edit fleet, root, top)
  for node in nodes[1..] {
    (above, some(name)) =
      node.path.cut_last('/') else fail invalid(node, "There's already a top group.")
    parent = ids.get(above) else fail invalid(node, "Its group isn't listed.")
    id = fleet.add(parent, name, node.kind) catch problem { fail invalid(node, problem.message) }

    ids[node.path] = id
    put_entries(edit fleet, id, node)
  }

  fleet
}

fn put_entries(edit fleet: Fleet, id: Id, node: SavedNode) {
  for setting, value in node.settings { fleet.put(id, setting, Entry { value }) }
  for setting, value in node.locks {
    if node.kind is :computer { fail invalid(node, "Only a group can lock a setting.") }
    if node.settings.has(setting) {
      fail invalid(node, "{setting} is in both settings and locks.")
    }

    fleet.put(id, setting, Entry { value, is_locked: true })
  }
}
