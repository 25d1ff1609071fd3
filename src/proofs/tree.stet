// Why a path in the file or the export can mean only one group or computer.
part of tree

pub proof fn paths_are_unique(tree: Tree, a: Id, b: Id) {
  require tree.has(a) and tree.has(b) and tree.path_of(a) == tree.path_of(b)
  claim a == b
  decreases tree.depth(a)

  prove not tree.nodes[a].name.bytes.has('/') and not tree.nodes[b].name.bytes.has('/')

  match (tree.parent(a), tree.parent(b)) {
    (some(above_a), some(above_b)) => {
      last_slash_splits(
        tree.path_of(above_a),
        tree.nodes[a].name.bytes,
        tree.path_of(above_b),
        tree.nodes[b].name.bytes,
      )
      paths_are_unique(tree, above_a, above_b)
    }
    (some(above), none) => prove tree.path_of(a)[tree.path_of(above).size] == '/'
    (none, some(above)) => prove tree.path_of(b)[tree.path_of(above).size] == '/'
    (none, none) => {}
  }
}

proof fn last_slash_splits(start_a: [u8], end_a: [u8], start_b: [u8], end_b: [u8]) {
  require start_a + ['/'] + end_a == start_b + ['/'] + end_b
  require not end_a.has('/') and not end_b.has('/')
  claim start_a == start_b and end_a == end_b
}

pub proof fn adding_keeps_paths(before: Tree, after: Tree, added: Id, id: Id) {
  require same_nodes_except(before, after, added) and not before.has(added) and before.has(id)
  claim after.path_of(id) == before.path_of(id)
  decreases before.depth(id)

  if before.parent(id) is some(parent) { adding_keeps_paths(before, after, added, parent) }
}
