// The shape of the tree: which groups and computers there are, and which group each is in.
part proofs/tree

import unicode

// An id stays with its group or computer through moves and renames. A tree never uses one again,
// but an earlier version of it, which undo goes back to, may give the same id to something else.
pub type Id = distinct Int

pub const root = Id(0)

pub type Kind = group | computer
pub data Node { name: Text, kind: Kind, parent: Id?, depth: Size }

pub type Tree { pub readonly nodes: Map<Id, Node>, next_id: Int }
  claim @nodes.get(root) is some(top) and top.kind is :group and top.parent is none
  claim every id, _ in @nodes { Int(id) < @next_id }
  // Everything but the root is in a group that's one level higher. So there are no cycles, and
  // nothing is cut off from the root.
  claim every id, node in @nodes {
    match node.parent {
      none => id == root
      some(parent) =>
        @nodes.get(parent) is some(above) and above.kind is :group and node.depth == above.depth + 1
    }
  }

  // The file and the export name everything by its path, so no two may have the same one.
  claim every _, node in @nodes { is_valid_name(node.name) }
  claim every id, node in @nodes {
    every other_id, other in @nodes {
      id == other_id or node.parent != other.parent or not is_same_name(node.name, other.name)
    }
  }

pub table Problem | message: Str {
  bad_name        | "A name can't be blank, have a / or a control character, or have a space at an end."
  name_taken      | "That group already has a member with this name."
  not_a_group     | "Only a group can have members."
  is_root         | "The top group has to stay where it is."
  inside_itself   | "A group can't move into its own branch."
}

// A slash would make a path ambiguous.
pub fn is_valid_name(name: Str) -> Bool {
  is_tidy = not name.is_empty() and unicode.trim(name) == name
  is_tidy and not name.has('/') and not name.char_list().any(char => char.is_unsafe_to_print())
}

fn check_name(name: Str) {
  if not is_valid_name(name) { fail Problem.bad_name }
}

spec fn is_same_name(a: Str, b: Str) -> Bool { unicode.name_key(a) == unicode.name_key(b) }

// Says that a member of `group` other than `own` has the name.
pub spec fn Tree.is_taken(self, group: Id, name: Str, own: Id?) -> Bool {
  any id, node in @nodes {
    id != own and node.parent == group and is_same_name(node.name, name)
  }
}

pub fn Tree.new(root_name: Str) -> Tree {
  check_name(root_name)
  var nodes = Map<Id, Node>()
  nodes[root] = Node { name: root_name, kind: :group, parent: none, depth: 0 }
  Tree { nodes, next_id: 1 }
}

pub fn Tree.has(self, id: Id) -> Bool { @nodes.has(id) }

pub fn Tree.name(self, id: Id) -> Str { @nodes[id].name }

pub fn Tree.parent(self, id: Id) -> Id? { @nodes.get(id)?.parent }

pub fn Tree.is_computer(self, id: Id) -> Bool { @nodes.get(id)?.kind == :computer }

pub fn Tree.depth(self, id: Id) -> Size { @nodes.get(id)?.depth else 0 }

// Says that `id` is `top`, or is somewhere below it.
pub spec fn Tree.covers(self, top: Id, id: Id) -> Bool {
  claim if result and id != top { @depth(top) < @depth(id) }
  decreases @depth(id)

  id == top or (@parent(id) is some(parent) and @covers(top, parent))
}

pub fn Tree.is_within(self, id: Id, top: Id) -> Bool {
  claim result == @covers(top, id)

  id == top or (@parent(id) is some(parent) and @is_within(parent, top))
}

// Returns `top` and everything below it.
pub fn Tree.branch(self, top: Id) -> Set<Id> {
  claim every id: Id { result.has(id) == (@has(id) and @covers(top, id)) }

  Set.of(@nodes.keys().filter(id => @is_within(id, top)))
}

pub spec fn Tree.path_of(self, id: Id) -> [u8] {
  decreases @depth(id)

  node = @nodes.get(id) else return []
  if node.parent is some(parent) {
    @path_of(parent) + ['/'] + node.name.bytes
  } else {
    node.name.bytes
  }
}

// Returns the names from the root down, as in "Acme/Sales/pc-01".
pub fn Tree.path(self, id: Id) -> Text {
  claim result.bytes == @path_of(id)

  node = @nodes[id]
  if node.parent is some(parent) { "{@path(parent)}/{node.name}" } else { node.name }
}

// Names that differ only in case count as the same.
pub fn Tree.member_named(self, group: Id, name: Str) -> Id? {
  claim match result {
    some(id) =>
      @nodes.get(id) is some(node) and node.parent == group and is_same_name(node.name, name)
    none => not @is_taken(group, name, none)
  }

  key = unicode.name_key(name)
  for id, node in @nodes {
    if node.parent == group and unicode.name_key(node.name) == key { return id }
  }

  none
}

// Returns every id in reading order: a group, then its subgroups' branches and then its computers,
// each by name.
pub fn Tree.outline(self) -> List<Id> {
  claim every id: Id { result.has(id) == @has(id) }

  places = Map.of(@nodes.keys(), id => (id, @place(id)))
  @nodes.keys().sorted_by(id => places[id][..])
}

// Returns a key that sorts in reading order, which has a step for each level from the root down.
fn Tree.place(self, id: Id) -> List<(Bool, Text)> {
  var steps: List<(Bool, Text)> = if @parent(id) is some(parent) { @place(parent) } else { [] }
  steps.push((@is_computer(id), unicode.name_key(@name(id))))
  steps
}

// Says that the two trees are the same, apart from `id`.
pub spec fn same_nodes_except(a: Tree, b: Tree, id: Id) -> Bool {
  every other: Id { other == id or a.nodes.get(other) == b.nodes.get(other) }
}

pub spec fn is_added(before: Tree, after: Tree, id: Id, parent: Id, name: Str, kind: Kind) -> Bool {
  not before.has(id)
    and same_nodes_except(before, after, id)
    and after.nodes.get(id) is some(node)
    and node.name == name
    and node.kind == kind
    and node.parent == parent
}

pub spec fn Tree.can_add(self, parent: Id, name: Str) -> Bool {
  is_valid_name(name) and not @is_computer(parent) and not @is_taken(parent, name, none)
}

pub fn Tree.add(edit self, parent: Id, name: Str, kind: Kind) -> Id {
  require @has(parent)
  claim succeeds == (old self).can_add(parent, name)
  claim if succeeds {
    is_added(old self, self, result, parent, name, kind)
  } else {
    identical(self, old self)
  }

  check_name(name)
  if @is_computer(parent) { fail Problem.not_a_group }
  if @member_named(parent, name) is not none { fail Problem.name_taken }

  id = Id(@next_id)
  @nodes[id] = Node { name, kind, parent, depth: @nodes[parent].depth + 1 }
  @next_id += 1
  id
}

pub spec fn is_renamed(before: Tree, after: Tree, id: Id, name: Str) -> Bool {
  same_nodes_except(before, after, id)
    and before.nodes.get(id) is some(was)
    and after.nodes.get(id) is some(node)
    and node.name == name
    and node.kind == was.kind
    and node.parent == was.parent
}

pub spec fn Tree.can_rename(self, id: Id, name: Str) -> Bool {
  is_valid_name(name) and not (@parent(id) is some(parent) and @is_taken(parent, name, id))
}

pub fn Tree.rename(edit self, id: Id, name: Str) {
  require @has(id)
  claim succeeds == (old self).can_rename(id, name)
  claim if succeeds { is_renamed(old self, self, id, name) } else { identical(self, old self) }

  check_name(name)
  if @parent(id) is some(parent) { @check_free(parent, name, id) }
  @nodes[id].name = name
}

// Fails if a member of `group` other than `id` has the name.
fn Tree.check_free(self, group: Id, name: Str, id: Id) {
  claim fails == @is_taken(group, name, id)

  if @member_named(group, name) is some(holder) and holder != id { fail Problem.name_taken }
}

// Says that the branch of `top` is gone, and that all else is as it was.
pub spec fn is_removed(before: Tree, after: Tree, top: Id) -> Bool {
  every id: Id {
    after.nodes.get(id) == if before.covers(top, id) { none } else { before.nodes.get(id) }
  }
}

// Removes `top` and everything below it.
pub fn Tree.remove(edit self, top: Id) {
  claim fails == (top == root)
  claim if succeeds { is_removed(old self, self, top) } else { identical(self, old self) }

  if top == root { fail Problem.is_root }
  removed = @branch(top)
  @nodes.retain((id, _) => not removed.has(id))
}

// Says that `top` has gone to a group outside its branch, that all else is where it was, and that
// everything has kept its name.
pub spec fn is_moved(before: Tree, after: Tree, top: Id, destination: Id) -> Bool {
  not before.covers(top, destination) and every id: Id {
    after.has(id) == before.has(id)
      and after.is_computer(id) == before.is_computer(id)
      and after.nodes.get(id)?.name == before.nodes.get(id)?.name
      and after.parent(id) == if id == top { destination } else { before.parent(id) }
  }
}

// Says that the problem really stands in the way of the move.
pub spec fn Tree.blocks_move(self, problem: Problem, top: Id, destination: Id) -> Bool {
  match problem {
    :is_root => top == root
    :not_a_group => @is_computer(destination)
    :inside_itself => @covers(top, destination)
    :name_taken => @nodes.get(top) is some(node) and @is_taken(destination, node.name, top)
    :bad_name => false
  }
}

pub fn Tree.reparent(edit self, top: Id, destination: Id) {
  require @has(top) and @has(destination)
  claim if succeeds { is_moved(old self, self, top, destination) }
  claim if fails Problem(problem) { @blocks_move(problem, top, destination) }
  claim if fails { identical(self, old self) }

  if top == root { fail Problem.is_root }
  if @is_computer(destination) { fail Problem.not_a_group }
  if @is_within(destination, top) { fail Problem.inside_itself }
  @check_free(destination, @name(top), top)

  branch = @branch(top)
  prove not branch.has(destination) and branch.has(top)

  // Everything but `top` shifts along with its group, so it stays one level below that.
  prove every id, node in @nodes {
    if id != top and node.parent is some(parent) { branch.has(id) == branch.has(parent) }
  }

  var nodes = shifted(@nodes, branch, @depth(destination) + 1 - @depth(top))
  nodes[top].parent = destination
  @nodes = nodes
}

// Adds `levels` to the depth of everything in `branch`.
fn shifted(nodes: Map<Id, Node>, branch: Set<Id>, levels: Int) -> Map<Id, Node> {
  claim every id: Id { result.has(id) == nodes.has(id) }
  claim every id, node in result {
    was = nodes[id]
    node.name == was.name
      and node.kind == was.kind
      and node.parent == was.parent
      and node.depth == was.depth + if branch.has(id) { levels } else { 0 }
  }

  var changed = copy nodes
  for id, edit node in changed {
    if branch.has(id) { node.depth += levels }
  }

  changed
}
