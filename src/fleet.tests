import ./helpers { Setting, Sprout, fleet_of, grow, id_of, model_source, model_value }

test "a computer takes the nearest value above it" {
  fleet = fleet_of([". proxy=a dns=a", "Sales proxy=b", "Sales/pc-1", "Lab proxy=c"])
  computer = id_of(fleet, "pc-1")
  expect fleet.effective(computer, "proxy")
    == Effective { value: "b", source: id_of(fleet, "Sales") }
  expect fleet.effective(computer, "dns") == Effective { value: "a", source: root }
  expect fleet.effective(computer, "vpn") == Effective {}
}

test "the highest lock wins over lower locks and values" {
  fleet = fleet_of([". proxy=a", "EU proxy!=b", "EU/Sales proxy!=c", "EU/Sales/pc-1 proxy=d"])
  expect fleet.effective(id_of(fleet, "pc-1"), "proxy")
    == Effective { value: "b", source: id_of(fleet, "EU"), is_locked: true }
}

test "\"not set\" overrides a value above it, until it's cleared" {
  var fleet = fleet_of([". proxy=a", "pc-1 proxy=-"])
  computer = id_of(fleet, "pc-1")
  expect fleet.effective(computer, "proxy") == Effective { source: computer }
  fleet.clear(computer, "proxy")
  expect fleet.effective(computer, "proxy").value == "a"
}

test "each setting is listed once, in order" {
  expect fleet_of([". vpn=a dns=b", "pc-1 proxy=a dns=c"]).settings() == ["dns", "proxy", "vpn"]
}

test "inheritance agrees with the model" (sprouts: List<Sprout>, setting: Setting) {
  fleet = grow(sprouts)
  for id, _ in fleet.tree.nodes {
    found = fleet.effective(id, setting.name)
    expect found.value == model_value(fleet, id, setting.name)
    expect found.source == model_source(fleet, id, setting.name)
  }
}
