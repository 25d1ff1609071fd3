import ./helpers { fleet_of, id_of }
import ./move
import ./tree { root }

test "values that change, appear or vanish are listed, and overridden ones aren't" {
  before = fleet_of(["New dns=b vpn=on", "Old dns=a proxy=a", "Old/Lab", "Old/Lab/pc-1 dns=c"])
  after = move.adopting(before, id_of(before, "Lab"), id_of(before, "New"))
  rows = value_changes(before, after).map(
    change => "{after.tree.name(change.id)} {change.setting} {change.before.value else "-"} {change.after.value else "-"}"
  )
  expect rows == ["Lab dns a b", "Lab proxy a -", "Lab vpn - on", "pc-1 proxy a -", "pc-1 vpn - on"]
  expect entry_changes(before, after).is_empty()
}

test "entries that are removed, locked or added are listed" {
  (plain, locked) = (Entry { value: "a" }, Entry { value: "a", is_locked: true })
  expect entry_changes(fleet_of([". dns=a proxy=a zone=a"]), fleet_of([". proxy!=a vpn=a zone=a"]))
    == [
      EntryChange { id: root, setting: "dns", before: plain, after: none },
      EntryChange { id: root, setting: "proxy", before: plain, after: locked },
      EntryChange { id: root, setting: "vpn", before: none, after: plain },
    ]
}
