// The two panels, and what holds of the whole screen. Each dialog's tests are beside its module.
import ./document
import ./helpers { describe, fleet_of }
import ./user { User, after_typing, down, escape, home, in_example, left, office, right }

test "Left folds a group, and Right unfolds it" {
  expect after_typing("").shows("pc-1")
  expect after_typing("{down}{left}").shows("▸ Lab")
  expect not after_typing("{down}{left}").shows("pc-1")
  expect after_typing("{down}{left}{right}").shows("pc-1")
}

test "Left on a computer goes up to its group" {
  expect after_typing("{down}{down}{left}{left}").shows("▸ Lab")
}

test "Tab goes between the panels, and the help says so" {
  expect after_typing("").shows("tab settings") and after_typing("\t").shows("tab tree")
  expect after_typing("\t\t{down}").app().selected_name() == "Lab"
}

test "/ finds by any words of a path, even inside a folded group" {
  expect after_typing("{left}/SAL pc\r").app().selected_name() == "pc-2"
  expect after_typing("/pc{down}\r").app().selected_name() == "pc-2"
  expect after_typing("/zzz\r").shows("Nothing matches.")
  expect after_typing("/pc{escape}").app().selected_name() == "Acme"
}

test "the selected computer's settings are shown with their sources" {
  user = after_typing("{down}{down}\t{down}{down}")
  expect user.shows("dns (not set)") and user.shows("proxy b from Lab")
  expect user.shows("vpn on locked by Lab")
  expect user.shows("vpn is on, locked by Acme/Lab. That overrules the value")
    and user.shows("here: off.")
}

// Returns the words of the right panel, so that a sentence can be found wherever its lines break.
fn User.settings_text(self) -> Text {
  @text.lines()
    .filter_map(line => line.cut_text("││").1)
    .join(" ")
    .replace("│", " ")
    .words()
    .list()
    .join(" ")
}

// In the example, these keys select the row of sales-02's own language.
const own_language = "/sales-02\r\t{down}"

test "a setting is explained with what it overrides, and stays selected up the tree" {
  var user = in_example(own_language)
  expect user.shows("language en set here")
  expect user.settings_text().contains(
    "language is en, set by Acme/Berlin/Sales/sales-02. Otherwise it would be de (from Berlin)."
  )

  user.press("\t{home}")
  expect user.shows("Nothing here or above sets language.")
  expect user.shows("disk_encryption on locked here")
}

test "an inherited value can be overridden, turned off and inherited again" {
  lines: List<Text> = [". dns=a", "pc-1"]
  expect after_typing("{down}\t\rb\r", lines).fleet() == [". dns=a", "pc-1 dns=ab"]
  expect after_typing("{down}\tn", lines).fleet() == [". dns=a", "pc-1 dns=-"]
  expect after_typing("{down}\tni", lines).fleet() == lines
  expect after_typing("{down}\ti", lines).shows("pc-1 has no value of its own for dns.")
}

test "a group locks the value that it has, and the lock stays on through an edit" {
  lines: List<Text> = [". dns=a", "Lab", "Lab/pc-1"]
  expect after_typing("{down}\tl\rb\r", lines).fleet()[1] == "Lab dns!=ab"
  expect after_typing("{down}\tll", lines).fleet()[1] == "Lab dns=a"
  expect after_typing("{down}{down}\tl", lines).shows("Only a group can lock a setting.")
}

test "a value can't be set below a lock, but an overruled one can be dropped" {
  lines: List<Text> = [". vpn!=on", "Lab vpn=off"]
  user = after_typing("{down}\t" + each("\r", "l", "n", "sVPN\rx\r"), lines)
  expect user.shows("vpn is locked by Acme.") and user.fleet() == lines
  expect after_typing("{down}\ti", lines).fleet() == [". vpn!=on", "Lab"]
}

test "changes can be undone and redone, until a new one is made" {
  expect after_typing("{down}dyapc-9\ruu").fleet() == office
  expect after_typing("{down}dyu").shows("Undone: Deleted Lab.")
  expect after_typing("apc-1\rapc-2\ruuU", []).fleet() == [".", "pc-1"]
  expect after_typing("apc-1\ruapc-2\rU", []).shows("nothing to redo")
  expect after_typing("u").shows("nothing to undo")
}

test "undo and redo name the step, and select what was selected on that side of it" {
  var user = in_example(own_language)
  expect user.shows("sales-02 2 │")
  user.press("i")
  expect user.shows("sales-02 now inherits language.") and user.shows("sales-02 1 │")

  user.press("\t{home}u")
  expect user.app().selected_name() == "sales-02"
  expect user.shows("Undone: sales-02 now inherits language.")
  user.press("U")
  expect user.app().selected_name() == "Acme"
  expect user.shows("Redone: sales-02 now inherits language.")
}

test "no command gets past an open preview" {
  lines: List<Text> = [".", "Lab", "Lab/pc-1 dns=a", "Lab/pc-2 dns=a", "Sales"]
  preview = each("/Lab\rmSales\r", "/Lab\r\tc", "/Lab\r\tC")
  user = after_typing("sdns\rb\r{preview}uUlindsx\ty", lines)
  expect user.fleet() == after_typing("sdns\rb\r{preview}y", lines).fleet()
  expect user.app().revision == 2
}

type Side = Int where 1 <= it <= 120

test "whatever is pressed on any screen, the fleet reads back and can be undone" (
  choices: [u8; 60],
  size: (Side, Side),
) {
  var user = User.new(fleet_of(office), size)
  for choice in choices {
    events = user.active_events().filter(event => event is not :key(:char('q'), _))
    user.send(events[Int(choice) % events.size])
  }

  var app = copy user.app()
  expect describe(document.decode(document.encode(app.fleet.value))) == user.fleet()
  for _ in choices { app.undo() }
  expect describe(app.fleet.value) == office
}
