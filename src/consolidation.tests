import random
import ./helpers { computers, describe, fleet_of, id_of }

fn result_of(lines: [Text], top: Str = "Acme") -> List<Text> {
  fleet = fleet_of(lines)
  describe(consolidated(fleet, id_of(fleet, top)))
}

// Returns the lines of the groups and computers that hold something afterward.
fn holders(lines: [Text], top: Str = "Acme") -> List<Text> {
  result_of(lines, top).filter(line => line.has('='))
}

fn is_left_alone(lines: [Text], top: Str = "Acme") -> Bool {
  result_of(lines, top) == describe(fleet_of(lines))
}

test "a computer that lacks a value becomes an exception, if that saves anything" {
  expect holders(computers("pc", 4, "proxy=p") + ["pc5"]) == [". proxy=p", "pc5 proxy=-"]
  expect is_left_alone(computers("pc", 2, "proxy=p") + ["pc5"]) and is_left_alone([])
}

test "a group below a default is given a value, unless it has its own" {
  lines = computers("Team/pc", 3, "usb=allowed") + ["Team/pc4", ". usb=blocked"]
  expect holders(lines) == [". usb=blocked", "Team usb=allowed", "Team/pc4 usb=blocked"]
  expect is_left_alone(lines + ["Team usb=blocked"])
}

test "a whole group can be an exception, and a locked one is untouched" {
  vault = ["Vault proxy!=v"] + computers("Vault/pc", 2, "proxy=p")
  expect holders(computers("pc", 4, "proxy=p") + computers("Lab/pc", 3, "") + vault)
    == [". proxy=p", "Lab proxy=-"] + vault
}

test "nothing changes below a lock that's above the branch" {
  expect is_left_alone(
    computers("Site/Team/pc", 3, "vpn={each("on", "off")}") + [". vpn!=on"],
    "Team",
  )
}

test "a branch relies on what it inherits, and nothing outside it changes" {
  expect holders([". dns=a", "East/pc1 dns=a", "East/pc2 dns=a", "West/pc3 dns=a"], "East")
    == [". dns=a", "West/pc3 dns=a"]
}

test "in a tie, the higher group takes no value" {
  expect holders(
    computers("Team/pc", 2, "language=en") + ["Team/pc3 language=de", "Team/pc4 language=de"]
  ) == ["Team language=de", "Team/pc1 language=en", "Team/pc2 language=en"]
}

test "a tie between values goes to not set, and then by code points" {
  (first, second) =
    each(("-", ""), ("", "a"), ("Z", "a"), ("10", "9"), ("z", "é"), ("\u{ff5e}", "\u{1f600}"))
  lines = computers("Team/pc-a", 2, "os={second}") + computers("Team/pc-b", 2, "os={first}")
  expect holders(lines + [". os=other"]).has("Team os={first}")
}

test "a value rises past groups in which it's no commoner than another" {
  expect holders([
    "East/pc1 language=de",
    "East/pc2 language=en",
    "West/pc3 language=fr",
    "West/pc4 language=en",
  ]) == [". language=en", "East/pc1 language=de", "West/pc3 language=fr"]
}

test "an empty value isn't taken for not set" {
  expect holders(computers("pc", 3, "proxy=") + ["pc4"]) == [". proxy=", "pc4 proxy=-"]
  expect holders(["pc1 proxy=", "pc2 proxy=-"]) == ["pc1 proxy="]
}

// A slow model, which tries every way to give values to the branch's groups that have none. It
// takes the one that stores the fewest values, and then the fewest on groups. It has one setting,
// and its nodes are in a list in which each comes after its group.
data Node { parent: Int?, is_computer: Bool, entry: Entry? }

// These are in the order that settles a tie.
const model_values: List<Text?> = [none, "", "B", "a"]

// Returns the entry that decides the value at a node: the highest lock, or else the nearest.
fn winner(nodes: [Node], at: Int?) -> Entry? {
  node = nodes[try at]
  above = winner(nodes, node.parent)
  if above?.is_locked == true { above } else { node.entry else above }
}

fn is_in(nodes: [Node], at: Int, top: Int) -> Bool {
  at == top or (nodes[at].parent is some(parent) and is_in(nodes, parent, top))
}

fn model_result(nodes: [Node], top: Int) -> List<Node> {
  open = List
    .filled_by(nodes.size, at => at)
    .filter(at => is_in(nodes, at, top) and winner(nodes, at)?.is_locked != true)
  groups = open.filter(at => not nodes[at].is_computer and nodes[at].entry is none)
  needs = open.filter(at => nodes[at].is_computer).map(at => (at, winner(nodes, at)?.value))
  smallest(copy nodes, groups, needs)
}

// Tries each choice for each of `groups`, with the overrides that the computers then need.
fn smallest(take nodes: List<Node>, groups: [Int], needs: [(Int, Text?)]) -> List<Node> {
  if groups.is_empty() {
    for (at, value) in needs {
      is_inherited = winner(nodes, nodes[at].parent)?.value == value
      nodes[at].entry = if is_inherited { none } else { Entry { value } }
    }

    return nodes
  }

  var best = smallest(nodes, groups[1..], needs)
  for value in model_values {
    nodes[groups[0]].entry = Entry { value }
    tried = smallest(nodes, groups[1..], needs)
    if size_of(tried) < size_of(best) { best = tried }
  }

  best
}

// Counts the stored values, and then those of groups.
fn size_of(nodes: [Node]) -> (Int, Int) {
  (
    nodes.count(node => node.entry is not none),
    nodes.count(node => node.entry is not none and not node.is_computer),
  )
}

const group_count = 5

// The groups come first. Most of them hold nothing, and a computer often copies the one before it,
// so that there's a lot to choose from.
fn random_nodes(edit rng: random.Rng) -> List<Node> {
  var nodes = List<Node>()
  for at in 0..group_count + rng.below(20) {
    is_computer = at >= group_count
    entry = Entry {
      value: model_values[rng.below(model_values.size)],
      is_locked: not is_computer and rng.below(3) == 0,
    }

    node = Node {
      parent: if at == 0 { none } else { rng.below(min(at, group_count)) },
      is_computer,
      entry: if is_computer == (rng.below(6) > 0) { entry } else { none },
    }

    nodes.push(if at > group_count and rng.below(3) == 0 { nodes[at - 1] } else { node })
  }

  nodes
}

fn as_fleet(nodes: [Node]) -> Fleet {
  var fleet = Fleet.new("n0")
  for at, node in nodes {
    if node.parent is some(parent) {
      _ = fleet.add(Id(parent), "n{at}", if node.is_computer { :computer } else { :group })
    }

    if node.entry is some(entry) { fleet.put(Id(at), "os", entry) }
  }

  fleet
}

test "the result is the one that trying everything finds, and a second run changes nothing" (
  seed: u64,
) {
  set_time_limit(120s)
  var rng = random.new(seed)
  for _ in 0..10 {
    nodes = random_nodes(edit rng)
    top = if rng.below(3) == 0 { rng.below(group_count) } else { 0 }
    after = consolidated(as_fleet(nodes), Id(top))
    expect describe(after) == describe(as_fleet(model_result(nodes, top)))
    expect describe(consolidated(after, Id(top))) == describe(after)
  }
}
