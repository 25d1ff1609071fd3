import ./fleet { Entry }
import ./helpers { Setting, Sprout, fleet_of, grow, model_source, model_value }
import ./tree { root }

test "each computer is listed, with its settings and their sources" {
  fleet = fleet_of(["Lab dns=a proxy=a vpn!=on", "Lab/pc-1 proxy=- vpn=off zone=", "pc-2"])
  expect to_csv(fleet).lines() == [
    "computer,setting,value,is_set,source,is_locked",
    "Acme/Lab/pc-1,dns,a,yes,Acme/Lab,no",
    "Acme/Lab/pc-1,proxy,,no,Acme/Lab/pc-1,no",
    "Acme/Lab/pc-1,vpn,on,yes,Acme/Lab,yes",
    "Acme/Lab/pc-1,zone,,yes,Acme/Lab/pc-1,no",
    "Acme/pc-2,,,,,",
  ]
}

test "a value can't break out of its cell, or run as a formula" {
  (value, cell) = each(("a,\"b\"\nc", "a,\"b\"\nc"), ("=1+1", "'=1+1"))
  var fleet = fleet_of(["pc-1"])
  fleet.put(root, "banner", Entry { value })
  expect csv.rows(to_csv(fleet), ',')[1][2] == cell
}

test "the export agrees with the model" (sprouts: List<Sprout>, setting: Setting) {
  fleet = grow(sprouts)
  rows = csv.rows(to_csv(fleet), ',')
  for id, node in fleet.tree.nodes {
    own = rows.filter(row => row[0] == fleet.tree.path(id))
    expect own.is_empty() == (node.kind is :group)
    if node.kind is :group { continue }

    listed = own.filter(row => row[1] == setting.name).map(row => (row[2], row[4]))
    if model_source(fleet, id, setting.name) is some(source) {
      expect listed == [(model_value(fleet, id, setting.name) else "", fleet.tree.path(source))]
    } else {
      expect listed.is_empty()
    }
  }
}
