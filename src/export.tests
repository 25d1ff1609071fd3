import ./fleet { Entry }
import ./helpers { Setting, Sprout, fleet_of, grow, model_path, model_source }
import ./tree { root }

test "each computer is listed, with its settings and their sources" {
  fleet = fleet_of(["Lab dns=a proxy=a vpn!=on", "Lab/pc-1 proxy=- vpn=off zone=", "pc-2"])
  expect to_csv(fleet).lines() == [
    "computer,setting,value,is_set,source,is_locked",
    "Acme/Lab/pc-1,dns,a,yes,Acme/Lab,no",
    "Acme/Lab/pc-1,proxy,,no,Acme/Lab/pc-1,no",
    "Acme/Lab/pc-1,vpn,on,yes,Acme/Lab,yes",
    "Acme/Lab/pc-1,zone,,yes,Acme/Lab/pc-1,no",
    "Acme/pc-2,,,,,",
  ]
}

test "a value can't break out of its cell, or run as a formula" {
  (value, cell) =
    each(("a,\"b\"\nc", "a,\"b\"\nc"), ("=1+1", "'=1+1"), ("ALL,-SSLv2", "ALL,'-SSLv2"))
  var fleet = fleet_of(["pc-1"])
  fleet.put(root, "banner", Entry { value })
  expect csv.rows(to_csv(fleet), ',')[1][2] == cell
}

test "any name, setting and value can be read back from the export" (
  name: Text,
  setting: Text,
  value: Text,
) {
  var fleet = fleet_of([])
  computer = fleet.add(root, name, :computer) catch _ { fleet.add(root, "pc-1", :computer) }
  fleet.put(computer, setting, Entry { value })
  path = model_path(fleet, computer)
  rows = csv.rows(to_csv(fleet), ',').map(row => row.map(cell => csv.unescape_formula(cell)))
  expect rows[1..] == [[path, setting, value, "yes", path, "no"]]
}

fn model_rows(fleet: Fleet, computer: Id) -> List<List<Text>> {
  path = model_path(fleet, computer)
  var rows = List<List<Text>>()
  for setting in Setting.all {
    source = model_source(fleet, computer, setting.name) else continue
    entry = fleet.entries[source][setting.name]
    rows.push([
      path,
      setting.name,
      entry.value else "",
      if entry.value is none { "no" } else { "yes" },
      model_path(fleet, source),
      if entry.is_locked { "yes" } else { "no" },
    ])
  }

  if rows.is_empty() { rows.push([path, "", "", "", "", ""]) }
  rows
}

test "the export agrees with the model, in every row and column" (sprouts: List<Sprout>) {
  fleet = grow(sprouts)
  computers = fleet.tree.outline().filter(id => fleet.tree.nodes[id].kind is :computer)
  expect csv.rows(to_csv(fleet, is_exact: each(false, true)), ',')[1..]
    == computers.flat_map(id => model_rows(fleet, id))
}

test "the export is marked as UTF-8, so that Excel doesn't garble a name" {
  text = to_csv(fleet_of(["München/pc-1"]))
  expect text.starts_with("\u{feff}computer,") and csv.rows(text, ',')[1][0] == "Acme/München/pc-1"
}

test "an exact export gives back any name, setting and value, and others say if they don't" (
  name: Text,
  setting: Text,
  value: Text,
) {
  var fleet = fleet_of([])
  computer = fleet.add(root, name, :computer) catch _ { fleet.add(root, "pc-1", :computer) }
  text: Text = each("", "'", "=", "it's,-") + value
  fleet.put(computer, setting, Entry { value: text })
  path = model_path(fleet, computer)
  rows: List<List<Text>> = [header, [path, setting, text, "yes", path, "no"]]
  exact = to_csv(fleet, is_exact: true)
  expect exact.starts_with("computer,") and csv.rows(exact, ',') == rows
  expect has_marks(to_csv(fleet), fleet) == (csv.rows(to_csv(fleet), ',') != rows)
}
