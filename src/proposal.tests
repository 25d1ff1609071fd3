import ./helpers { Setting, Sprout, computers, describe, fleet_of, grow, id_of }
import ./tree { root }

fn rows_of(lines: [Text], top: Str = "Acme") -> List<Text> {
  fleet = fleet_of(lines)
  proposal = Proposal.new(Frozen.of(fleet), id_of(fleet, top))
  proposal.rows.map(row => "{row.setting} {row.now} {row.after} {row.new_overrides}")
}

test "a row counts the computers that gain an override, and not those that keep one" {
  expect rows_of(computers("pc", 4, "proxy=p") + ["pc5"]) == ["proxy 4 2 1"]
  expect rows_of(computers("Team/pc", 3, "usb=allowed") + ["Team/pc4", ". usb=blocked"])
    == ["usb 4 3 1"]
  expect rows_of(
    computers("Team/pc-a", 2, "language=en") + computers("Team/pc-b", 2, "language=de")
  ) == ["language 4 3 0"]
  expect rows_of([
    "East/pc1 language=de",
    "East/pc2 language=en",
    "West/pc3 language=fr",
    "West/pc4 language=en",
  ]) == ["language 4 3 0"]
}

test "a row counts locks and overruled values, but nothing outside the branch" {
  vault = ["Vault proxy!=v"] + computers("Vault/pc", 2, "proxy=p")
  expect rows_of(computers("pc", 4, "proxy=p") + computers("Lab/pc", 3, "") + vault)
    == ["proxy 7 5 0"]
  expect rows_of([". dns=a", "East/pc1 dns=a", "West/pc2 dns=a"], "East") == ["dns 1 0 0"]
}

test "the greatest saving comes first, and ties go in the order of the settings" {
  lines = computers("pc", 2, "b=x a=x Z=x vpn=on") + ["pc3 b=y a=y Z=y vpn=on tag=1"]
  expect rows_of(lines) == ["vpn 3 1 0", "Z 3 2 0", "a 3 2 0", "b 3 2 0"]
}

test "every row shrinks, and a second proposal has just the rows that were unticked" (
  sprouts: List<Sprout>,
  toggles: [Setting; 3],
) {
  var proposal = Proposal.new(Frozen.of(grow(sprouts)), root)
  expect proposal.rows.all(row => row.after < row.now)
  for setting in toggles {
    proposal.toggle(setting.name)
    ticked = proposal.rows.filter(row => proposal.is_ticked(row.setting))
    expect proposal.before.entry_count() - proposal.after.entry_count()
      == ticked.sum(row => row.now - row.after)
    expect Proposal.new(proposal.after, root).rows
      == proposal.rows.filter(row => not ticked.has(row))
  }
}

test "an unticked setting is left as it is, until it's ticked again" {
  var proposal = Proposal.new(Frozen.of(fleet_of(computers("pc", 2, "dns=a vpn=on"))), root)
  proposal.toggle("dns")
  expect describe(proposal.after.value) == [". vpn=on", "pc1 dns=a", "pc2 dns=a"]
  proposal.toggle("vpn")
  expect not proposal.has_ticks()
  proposal.toggle("dns")
  expect describe(proposal.after.value) == [". dns=a", "pc1 vpn=on", "pc2 vpn=on"]
}
