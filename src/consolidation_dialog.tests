import ./export
import ./helpers { computers, fleet_of }
import ./user { User, after_typing, down, end, escape, in_example, up }

const one_lacking: List<Text> = [
  ".", "pc1 proxy=p", "pc2 proxy=p", "pc3 proxy=p", "pc4 proxy=p", "pc5",
]

test "where cleanup stalls, C consolidates from either panel, as one step to undo" {
  stalled = after_typing("c", one_lacking, (80, 24))
  expect stalled.shows("Nothing to clean up.") and stalled.shows("Press C")
  preview = after_typing(each("C", "\tC"), one_lacking)
  expect preview.shows("[x] proxy 4 2 1") and preview.fleet() == one_lacking

  user = after_typing("Cy", one_lacking)
  expect user.shows("Consolidated Acme, taking the tree from 4 stored values to 2.")
  exported = export.to_csv(user.app().fleet.value).lines()
  expect exported.has("Acme/pc1,proxy,p,yes,Acme,no")
    and exported.has("Acme/pc5,proxy,,no,Acme/pc5,no")
  expect after_typing("CyC", one_lacking).shows("Nothing to consolidate")
  expect after_typing(each("C{escape}y", "Cyu"), one_lacking).fleet() == one_lacking
}

test "Space unticks a setting, which keeps its row but leaves the total and is left alone" {
  ticked = in_example("C")
  expect ticked.shows("[x] printer 6 3 0") and ticked.shows("[x] screen_lock 4 3 0")
  expect ticked.shows("from 22 stored values to 18.")
  unticked = in_example("C ")
  expect unticked.shows("[ ] printer 6 3 0") and unticked.shows("from 22 stored values to 21.")
  expect in_example("C  ").text == ticked.text

  user = in_example("C y")
  expect user.shows("from 22 stored values to 21.")
  expect user.fleet()
    == in_example("").fleet().map(line => line.replace("reception screen_lock=15 min", "reception"))
}

test "with nothing ticked, y does nothing" {
  unticked = in_example("C {down} ")
  expect unticked.shows("from 22 stored values to 22.")
  expect in_example("C {down} y").text == unticked.text
  expect in_example("C {down} y{escape}u").shows("nothing to undo")
}

test "C on a computer consolidates just its group's branch" {
  preview = in_example("/sales-03\rC")
  expect preview.shows("Branch: Acme/Berlin/Sales")
    and preview.shows("from 22 stored values to 21.")
  expect preview.shows("[x] printer 3 2 0") and preview.text.count("[x]") == 1

  user = in_example("/sales-03\rCy")
  expect user.app().selected_name() == "sales-03"
  expect user.fleet().filter(line => line.contains("printer")) == [
    "Berlin/Design/design-01 printer=plotter",
    "Berlin/Design/design-02 printer=plotter",
    "Berlin/Design/design-03 disk_encryption=off printer=plotter",
    "Berlin/Sales printer=floor-2 vpn=always",
    "Berlin/Sales/sales-03 printer=lobby",
  ]
  expect in_example("/Finance\rC").shows("Nothing to consolidate in Finance.")
}

test "consolidating away a setting's last entry takes its row from the settings panel" {
  user = after_typing("\t{down}Cy", computers("pc", 2, "dns=a vpn=-"))
  expect user.app().settings == ["dns"] and user.shows("dns is a, set by Acme.")
}

test "Enter lists a setting's changes, and only Esc leads on from there" {
  list = after_typing("C\r", one_lacking, (80, 24))
  expect list.shows("6 changes") and list.shows("Acme proxy (inherited) p")
  expect list.shows("pc{each(1..5)} proxy p (inherited)")
  expect list.shows("pc5 proxy (inherited) (not set)")

  pressed = after_typing("C\ry \r", one_lacking, (80, 24))
  expect pressed.text == list.text and pressed.fleet() == one_lacking
  expect after_typing("C\r{escape}y", one_lacking).fleet()
    == [". proxy=p", "pc1", "pc2", "pc3", "pc4", "pc5 proxy=-"]
}

test "the list has just the selected setting, even if that's unticked" {
  list = in_example("C{down} \r")
  expect list.shows("is unticked") and list.shows("reception screen_lock 15 min (inherited)")
  expect not list.shows("printer")
}

test "Esc comes back to the same summary, with its ticks, selection and scrolling" {
  entries = List.filled_by(40, n => "s{n.zero_pad(2)}=on").join(" ")
  var user = User.new(fleet_of(computers("pc", 2, entries)), (each(50, 80), 24))
  frames = ["C {end}", " ", up.repeat(each(0, 5)), "\r{down}", escape].map(keys => {
    user.press(keys)
    user.text
  })

  expect frames[2].contains("[ ] s39") and not frames[3].contains("[x]")
  expect frames[4] == frames[2]
}
