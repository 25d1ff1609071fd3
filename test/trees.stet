// Large trees for test/run.stet, as the JSON that the program opens.
import random

pub const computer_count = 2000
pub const setting_count = 40

const site_count = 10
const teams_per_site = 10
const computers_per_team = 20

fn entry(setting: Str, value: Str) -> Text { "\"{setting}\":\"{value}\"" }

fn node(path: Str, kind: Str, entries: [Text]) -> Text {
  "\{\"path\":\"{path}\",\"kind\":\"{kind}\",\"settings\":\{{entries.join(",")}}}"
}

fn document(nodes: [Text]) -> Text { "\{\"nodes\":[{nodes.join(",")}]}" }

// Gives the value to `count` settings, whose names are `prefix` and a number of at least `digits`.
fn entries(prefix: Str, count: Size, value: Str, digits: Size = 1) -> List<Text> {
  List.filled_by(count, n => entry("{prefix}{n.zero_pad(digits)}", value))
}

fn all_settings(value: Str) -> List<Text> { entries("s", setting_count, value) }

// Half of the settings come from a computer's site. The others are repeated throughout its team.
pub fn sites() -> Text {
  var nodes: List<Text> = [node("Acme", "group", [])]
  for site in 0..site_count {
    nodes.push(node("Acme/site{site}", "group", entries("a", setting_count / 2, "{site}")))
    for team in 0..teams_per_site {
      path = "Acme/site{site}/team{site}{team}"
      nodes.push(node(path, "group", []))
      for desk in 0..computers_per_team {
        values = entries("b", setting_count / 2, "{team}")
        nodes.push(node("{path}/pc{site}{team}-{desk}", "computer", values))
      }
    }
  }

  document(nodes)
}

// No group has a value. Every computer has a tag of its own, and all but one in each team have the
// same value for every other setting.
pub fn inventory() -> Text {
  var nodes: List<Text> = [node("Acme", "group", [])]
  for team in 0..site_count * teams_per_site {
    nodes.push(node("Acme/team{team}", "group", []))
    for desk in 0..computers_per_team {
      var values: List<Text> = [entry("tag", "{team}-{desk}")]
      if desk > 0 {
        values.append(entries("s", setting_count - 1, "std", digits: 2))
      }

      nodes.push(node("Acme/team{team}/pc{team}-{desk}", "computer", values))
    }
  }

  document(nodes)
}

// Every computer is in Old, and repeats all of Acme's values.
pub fn repetitive() -> Text {
  values = entries("s", setting_count, "std", digits: 2)
  var nodes: List<Text> = [
    node("Acme", "group", values),
    node("Acme/New", "group", []),
    node("Acme/Old", "group", []),
  ]
  for desk in 0..computer_count {
    nodes.push(node("Acme/Old/pc{desk.zero_pad(4)}", "computer", values))
  }

  document(nodes)
}

const room_count = 1000

// Each room repeats A's values from three levels down, and both of its computers override them. So
// there's nothing to clean up, except on the spare computer, which repeats one of A's values.
pub fn campus(has_spare: Bool) -> Text {
  var nodes: List<Text> = [node("A", "group", all_settings("std"))], path = "A"
  for name in ["Europe", "Berlin", "Campus"] {
    path.add("/{name}")
    nodes.push(node(path, "group", []))
  }

  for room in 0..room_count {
    nodes.push(node("{path}/room{room}", "group", all_settings("std")))
    for desk in 0..computer_count / room_count {
      nodes.push(node("{path}/room{room}/pc{desk}", "computer", all_settings("v{room}")))
    }
  }

  if has_spare {
    nodes.push(node("A/spare", "computer", [entry("s0", "std")]))
  }

  document(nodes)
}

// Where the groups are: side by side at the bottom of one chain, in many chains, or anywhere.
pub type Layout = wide | chains | bushy

// What they hold: the top's value, which their computers override in pairs or each in its own way,
// or nothing at all, or one of a few values that's drawn for each setting.
pub type Filling = pairs | singles | bare_groups | drawn

const group_count = 1000

// The top group is at level 0, and a computer is one below its group.
const max_level = 10

fn drawn_settings(edit rng: random.Rng, unset_count: Int) -> List<Text> {
  var values = List<Text>()
  for n in 0..setting_count {
    if rng.below(4) >= unset_count { values.push(entry("s{n}", "{rng.below(3)}")) }
  }

  values
}

// The computers are dealt out among the rooms, which are the groups with no subgroups.
pub fn shaped(layout: Layout, filling: Filling) -> Text {
  var rng = random.new(1), groups: List<Text> = ["A"], parents = Set<Text>()
  var nodes: List<Text> = [node("A", "group", all_settings("std"))]
  for n in 1..group_count {
    open = groups.filter(path => path.count("/") < max_level - 1)
    parent: Text = match layout {
      :wide => open[open.size - 1]
      :chains => if open.has(groups[n - 1]) { groups[n - 1] } else { "A" }
      :bushy => open[rng.below(open.size)]
    }

    parents.add(parent)
    groups.push("{parent}/g{n}")
  }

  for path in groups[1..] {
    values: List<Text> = match filling {
      :pairs | :singles if not parents.has(path) => all_settings("std")
      :drawn => drawn_settings(edit rng, 2)
      else => []
    }

    nodes.push(node(path, "group", values))
  }

  rooms = groups.filter(path => not parents.has(path))
  for n in 0..computer_count {
    room = n % rooms.size
    values = match filling {
      :pairs | :bare_groups => all_settings("v{room}")
      :singles => all_settings("v{n}")
      :drawn => drawn_settings(edit rng, 0)
    }

    nodes.push(node("{rooms[room]}/pc{n}", "computer", values))
  }

  document(nodes)
}
