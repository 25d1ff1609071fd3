// A move on the screen, from choosing its destination to accepting it.
import ./document
import ./export
import ./helpers { example }
import ./user { after_typing, down, end, escape, in_example, office }

// These keys choose to move Lab into Sales.
const lab_into_sales = "/Lab\rmSales\r"
const campus: List<Text> = [".", "Old proxy=a", "Old/Lab", "Old/Lab/pc-1", "Sales proxy=b"]

test "a move isn't offered into the branch itself, or onto a taken name" {
  expect after_typing("m").shows("There's no other group that Acme could move into.")
  expect after_typing("{down}mLab", campus).shows("Nothing matches.")
  expect after_typing("/pc\rmB\r", ["A/pc-1", "B/pc-1"]).shows("already has a member")
}

test "a move is previewed, and nothing changes until y" {
  user = after_typing("{lab_into_sales}\r{down}", campus)
  expect user.shows("2 values change, on 1 computer and 1 group.") and user.shows("pc-1 proxy a b")
  expect user.shows("Acme/Old/Lab/pc-1: proxy goes from a (from Old) to b (from Sales).")
  expect user.fleet() == campus
  expect after_typing("{lab_into_sales}{escape}{escape}y", campus).fleet() == campus
}

test "a long preview scrolls to its last change" {
  lines = List.filled_by(100, n => "Lab/pc-{n.zero_pad(2)}") + campus[4..]
  expect after_typing("{lab_into_sales}{end}", lines).shows("pc-99 proxy (not set) b")
}

test "a move adopts its surroundings or keeps its behavior, as chosen" {
  expect after_typing("{lab_into_sales}kay", campus).fleet()
    == [".", "Old proxy=a", "Sales proxy=b", "Sales/Lab", "Sales/Lab/pc-1"]
  expect after_typing("{lab_into_sales}k", campus).shows("Lab proxy (inherited) a")
  expect after_typing("{lab_into_sales}ky", campus).fleet()
    == [".", "Old proxy=a", "Sales proxy=b", "Sales/Lab proxy=a", "Sales/Lab/pc-1"]
  expect after_typing("{lab_into_sales}kyu", campus).fleet() == campus
}

test "the marked way to move is the chosen one, and the overrides are counted" {
  adopting = after_typing(lab_into_sales, campus)
  expect adopting.shows("(•) a Adopt") and adopting.shows("( ) k Keep")
  keeping = after_typing("{lab_into_sales}k", campus)
  expect keeping.shows("( ) a Adopt")
  expect keeping.shows("(•) k Keep the current behavior Takes 1 override. No value changes.")
}

test "the chosen way to move carries over to another destination, but the selected row doesn't" {
  expect after_typing("{lab_into_sales}k{escape}\r", campus).shows("(•) k Keep")
  expect after_typing("{lab_into_sales}{down}{escape}\r", campus).shows("Acme/Old/Lab: proxy goes")
}

test "a move there and back drops the overrides that it took, as one step to undo" {
  there = "/design\rmlondon\rk"
  expect in_example(there).shows("Takes 3 overrides. No value changes.")
  in_london = in_example("{there}y").fleet()
  expect in_london.has(
    "London/Design language=de proxy=proxy.berlin usb_storage=- wallpaper=studio.png"
  )

  back = "{there}ymberlin\rk"
  preview = in_example(back)
  expect preview.shows("Takes 0 overrides and drops 3.") and preview.shows("No value changes.")
  expect preview.shows("Design language de (inherited)")
  expect preview.shows("Design proxy proxy.berlin (inherited)")
  expect preview.shows("Design usb_storage (not set) (inherited)")
  expect preview.fleet() == in_london

  expect document.encode(in_example("{back}y").app().fleet.value)
    == document.encode(document.decode(example))
  expect in_example("{back}yu").fleet() == in_london
}

test "a lock that a move copied stays when the branch moves back" {
  var user = after_typing("/Team\rm\rk", ["Fin usb!=blocked", "Fin/Team/pc"], (80, 24))
  expect user.shows("Takes 1 override.")
  user.press("ymFin\rk")
  expect user.shows("Takes 0 overrides. No value changes.")
  user.press("y")
  expect user.fleet() == [".", "Fin usb!=blocked", "Fin/Team usb!=blocked", "Fin/Team/pc"]
}

test "a move counts its drops apart from its overrides, and drops nothing if it adopts" {
  choose = "/sales-02\rmlondon\r"
  expect in_example("{choose}k").shows("Takes 3 overrides and drops 1.")
  user = in_example("{choose}ky")
  expect user.fleet()
    .has("London/sales-02 printer=floor-2 proxy=proxy.berlin usb_storage=- vpn=always")
  exported = export.to_csv(user.app().fleet.value).lines()
  expect exported.has("Acme/London/sales-02,language,en,yes,Acme/London,no")
  expect in_example("{choose}kay").fleet().has("London/sales-02 language=en printer=floor-2")
}

test "a move drops a value that the destination only inherits" {
  preview = in_example("/reception\rmberlin\rk")
  expect preview.shows("Takes 3 overrides and drops 1.")
  expect preview.shows("reception screen_lock 15 min (inherited)")
  user = in_example("/reception\rmberlin\rky")
  expect user.fleet().has("Berlin/reception language=en proxy=proxy.london usb_storage=read-only")
}

test "the line counts a replaced value as an override, and each removed one as a drop" {
  (lines, line) = each(
    (
      "New printer=p;New/pc0 printer=p;Old printer=p;Old/Team/Desk printer=p;Old/Team/Desk/pc1 printer=p;Old/Team/Desk/pc2 printer=P",
      "Takes 0 overrides and drops 2.",
    ),
    (
      "New;Team vpn=always;Team/pc1 note= vpn=always;Team/pc2 note=-",
      "Takes 0 overrides and drops 1.",
    ),
    (
      "New disk!=on usb=blocked;Team disk=on usb!=blocked;Team/pc1 disk=on usb=blocked",
      "Takes 0 overrides. No value changes.",
    ),
    ("New dns=a;Old vpn!=on;Old/Team dns=a vpn=off", "Takes 1 override and drops 1."),
  )
  user = after_typing("/Team\rmNew\rk", lines.split(';').map(node => Text(node)), (80, 24))
  expect user.shows(line)
}

test "a move that drops a setting's last entry takes its row from the settings panel" {
  user = after_typing("\t{down}\t/pc\rmNew\rky\t", [". dns=a", "New", "pc-1 vpn=-"])
  expect user.app().settings == ["dns"] and user.shows("dns is a, set by Acme.")
}

test "a move that can't keep its behavior is refused with the lock, and can still adopt" {
  user = after_typing("/Sales\rmLab\rky")
  expect user.shows("Refused, because of 1 lock.") and user.fleet() == office
  expect user.shows("Acme/Lab locks vpn to on,")
    and user.shows("but Acme/Sales/pc-2 has (not set).")
  expect after_typing("/Sales\rmLab\rkyay").fleet().has("Lab/Sales")
}

test "a move that locks refuse drops nothing" {
  user = in_example("/{each("design", "sales-02")}\rmfinance\rky")
  expect user.shows("Refused, because of 2 locks.") and user.fleet() == in_example("").fleet()
}
