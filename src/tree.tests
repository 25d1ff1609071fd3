fn paths(tree: Tree) -> List<Text> { tree.outline().map(id => tree.path(id)) }

test "the outline has subgroups before computers, each by name" {
  var tree = Tree.new("Acme")
  _ = tree.add(root, "desk", :computer)
  sales = tree.add(root, "Sales", :group)
  _ = tree.add(root, "lab", :group)
  _ = tree.add(sales, "pc-2", :computer)
  _ = tree.add(sales, "pc-1", :computer)
  expect paths(tree)
    == ["Acme", "Acme/lab", "Acme/Sales", "Acme/Sales/pc-1", "Acme/Sales/pc-2", "Acme/desk"]
}

test "a name has to be fit for a path" {
  name = each("", " ", "a/b", " a", "a\u{a0}", "a\nb", "\x1b[2J")
  var tree = Tree.new("Acme")
  expect tree.add(root, name, :group) fails Problem.bad_name
  expect Tree.new(name) fails Problem.bad_name
}

test "a name is used once in a group, whatever its case" {
  var tree = Tree.new("Acme")
  sales = tree.add(root, "Sales", :group)
  expect tree.add(root, "SALES", :computer) fails Problem.name_taken
  inner = tree.add(sales, "Sales", :computer)
  expect tree.path(inner) == "Acme/Sales/Sales"
}

test "a computer has no members" {
  var tree = Tree.new("Acme")
  computer = tree.add(root, "pc", :computer)
  expect tree.add(computer, "mouse", :computer) fails Problem.not_a_group
}

test "a rename may change just the case, but can't take a neighbor's name" {
  var tree = Tree.new("Acme")
  lab = tree.add(root, "lab", :group)
  _ = tree.add(root, "Sales", :group)
  tree.rename(lab, "Lab")
  expect tree.rename(lab, "sales") fails Problem.name_taken
  expect tree.rename(root, "a/b") fails Problem.bad_name
  expect paths(tree) == ["Acme", "Acme/Lab", "Acme/Sales"]
}

test "a branch is removed whole, but the top group stays" {
  var tree = Tree.new("Acme")
  lab = tree.add(root, "Lab", :group)
  _ = tree.add(tree.add(lab, "Inner", :group), "pc-1", :computer)
  _ = tree.add(root, "pc-2", :computer)
  expect tree.remove(root) fails Problem.is_root
  tree.remove(lab)
  expect paths(tree) == ["Acme", "Acme/pc-2"]
}
