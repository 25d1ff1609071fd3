import ./helpers { computers, describe, fleet_of, id_of }

fn result_of(lines: [Text], top: Str = "Acme") -> List<Text> {
  fleet = fleet_of(lines)
  describe(consolidated(fleet, id_of(fleet, top)))
}

// Returns the lines of the groups and computers that hold something afterward.
fn holders(lines: [Text], top: Str = "Acme") -> List<Text> {
  result_of(lines, top).filter(line => line.has('='))
}

fn is_left_alone(lines: [Text], top: Str = "Acme") -> Bool {
  result_of(lines, top) == describe(fleet_of(lines))
}

test "a computer that lacks a value becomes an exception, if that saves anything" {
  expect holders(computers("pc", 4, "proxy=p") + ["pc5"]) == [". proxy=p", "pc5 proxy=-"]
  expect is_left_alone(computers("pc", 2, "proxy=p") + ["pc5"]) and is_left_alone([])
}

test "a group below a default is given a value, unless it has its own" {
  lines = computers("Team/pc", 3, "usb=allowed") + ["Team/pc4", ". usb=blocked"]
  expect holders(lines) == [". usb=blocked", "Team usb=allowed", "Team/pc4 usb=blocked"]
  expect is_left_alone(lines + ["Team usb=blocked"])
}

test "a whole group can be an exception, and a locked one is untouched" {
  vault = ["Vault proxy!=v"] + computers("Vault/pc", 2, "proxy=p")
  expect holders(computers("pc", 4, "proxy=p") + computers("Lab/pc", 3, "") + vault)
    == [". proxy=p", "Lab proxy=-"] + vault
}

test "nothing changes below a lock that's above the branch" {
  expect is_left_alone(
    computers("Site/Team/pc", 3, "vpn={each("on", "off")}") + [". vpn!=on"],
    "Team",
  )
}

test "a branch relies on what it inherits, and nothing outside it changes" {
  expect holders([". dns=a", "East/pc1 dns=a", "East/pc2 dns=a", "West/pc3 dns=a"], "East")
    == [". dns=a", "West/pc3 dns=a"]
}

test "in a tie, the higher group takes no value" {
  expect holders(
    computers("Team/pc", 2, "language=en") + ["Team/pc3 language=de", "Team/pc4 language=de"]
  ) == ["Team language=de", "Team/pc1 language=en", "Team/pc2 language=en"]
}

test "a tie between values goes to not set, and then by code points" {
  (first, second) =
    each(("-", ""), ("", "a"), ("Z", "a"), ("10", "9"), ("z", "é"), ("\u{ff5e}", "\u{1f600}"))
  lines = computers("Team/pc-a", 2, "os={second}") + computers("Team/pc-b", 2, "os={first}")
  expect holders(lines + [". os=other"]).has("Team os={first}")
}

test "a value rises past groups in which it's no commoner than another" {
  expect holders([
    "East/pc1 language=de",
    "East/pc2 language=en",
    "West/pc3 language=fr",
    "West/pc4 language=en",
  ]) == [". language=en", "East/pc1 language=de", "West/pc3 language=fr"]
}

test "an empty value isn't taken for not set" {
  expect holders(computers("pc", 3, "proxy=") + ["pc4"]) == [". proxy=", "pc4 proxy=-"]
  expect holders(["pc1 proxy=", "pc2 proxy=-"]) == ["pc1 proxy="]
}
