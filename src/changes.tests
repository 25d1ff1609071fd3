import ./helpers { Setting, Sprout, fleet_of, grow, id_of, model_value }
import ./move
import ./tree { root }

test "values that change, appear or vanish are listed, and overridden ones aren't" {
  before = fleet_of(["New dns=b vpn=on", "Old dns=a proxy=a", "Old/Lab", "Old/Lab/pc-1 dns=c"])
  after = move.adopting(before, id_of(before, "Lab"), id_of(before, "New"))
  rows = value_changes(before, after).map(
    change => "{after.tree.name(change.id)} {change.setting} {change.before.value else "-"} {change.after.value else "-"}"
  )
  expect rows == ["Lab dns a b", "Lab proxy a -", "Lab vpn - on", "pc-1 proxy a -", "pc-1 vpn - on"]
  expect entry_changes(before, after).is_empty()
}

test "entries that are removed, locked or added are listed" {
  (plain, locked) = (Entry { value: "a" }, Entry { value: "a", is_locked: true })
  expect entry_changes(fleet_of([". dns=a proxy=a zone=a"]), fleet_of([". proxy!=a vpn=a zone=a"]))
    == [
      EntryChange { id: root, setting: "dns", before: plain, after: none },
      EntryChange { id: root, setting: "proxy", before: plain, after: locked },
      EntryChange { id: root, setting: "vpn", before: none, after: plain },
    ]
}

// The dialogs count the rows, so it matters that none is repeated.
test "each difference is listed once, in reading order" (pairs: List<(Sprout, Sprout)>) {
  before = grow(pairs.map(((shape, _)) => shape))
  after = grow(pairs.map(((shape, other)) => Sprout { ..shape, entries: other.entries }))
  places =
    before.tree.outline().flat_map(id => Setting.all.map(setting => (id, Text(setting.name))))
  expect value_changes(before, after).map(change => (change.id, change.setting)) == places.filter(
    ((id, setting)) => model_value(before, id, setting) != model_value(after, id, setting)
  )
  expect entry_changes(before, after).map(change => (change.id, change.setting))
    == places.filter(((id, setting)) => before.entry(id, setting) != after.entry(id, setting))
}
