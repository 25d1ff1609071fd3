import ./document
import ./export
import ./fleet { Entry }
import ./helpers { computers, describe, example, fleet_of, id_of }
import ./user {
  User, after_typing, after_typing_into, down, end, escape, home, in_example, left, office,
  page_down, page_up, right, up,
}

test "Left folds a group, and Right unfolds it" {
  expect after_typing("").shows("pc-1")
  expect after_typing("{down}{left}").shows("▸ Lab")
  expect not after_typing("{down}{left}").shows("pc-1")
  expect after_typing("{down}{left}{right}").shows("pc-1")
}

test "Left on a computer goes up to its group" {
  expect after_typing("{down}{down}{left}{left}").shows("▸ Lab")
}

test "the selected computer's settings are shown with their sources" {
  user = after_typing("{down}{down}\t{down}{down}")
  expect user.shows("dns (not set)") and user.shows("proxy b from Lab")
  expect user.shows("vpn on locked by Lab")
  expect user.shows("vpn is on, locked by Acme/Lab. That overrules the value")
    and user.shows("here: off.")
}

test "a group or a computer is added to the selected group, or beside the selected computer" {
  user = after_typing("g Lab \rapc-1\rapc-2\r", [])
  expect user.fleet() == [".", "Lab", "Lab/pc-1", "Lab/pc-2"] and user.shows("Added pc-2.")
}

test "adding to a folded group unfolds it" {
  expect after_typing("{down}{left}apc-3\r").shows("pc-1")
}

test "a name that's refused stays to be corrected, or canceled" {
  expect after_typing("glab\r").shows("already has a member")
  expect after_typing("glab\r2\r").fleet().has("lab2")
  expect after_typing("gHall{escape}").fleet() == office
}

test "a rename starts from the old name" {
  expect after_typing("{down}rs\r", ["Lab/pc-1"]).fleet() == [".", "Labs", "Labs/pc-1"]
}

test "a branch is deleted only after y, and its settings go with it" {
  expect after_typing("{down}d").shows("This deletes 1 computer and 1 group.")
  expect after_typing("{down}d\r{escape}y").fleet() == office
  user = after_typing("{down}dy")
  expect user.fleet() == [". proxy=a", "Sales", "Sales/pc-2 dns=x"] and not user.shows("vpn")
}

test "the top group can't be deleted" {
  expect after_typing("d").shows("has to stay") and after_typing("dy").fleet() == office
}

test "changes can be undone and redone, until a new one is made" {
  expect after_typing("{down}dyapc-9\ruu").fleet() == office
  expect after_typing("{down}dyu").shows("Undone: Deleted Lab.")
  expect after_typing("apc-1\rapc-2\ruuU", []).fleet() == [".", "pc-1"]
  expect after_typing("apc-1\ruapc-2\rU", []).shows("nothing to redo")
  expect after_typing("u").shows("nothing to undo")
}

test "s sets a value, under the setting's usual spelling" {
  expect after_typing("sdns\ra\r{down}s DNS\rb\r", ["pc-1"]).fleet() == [". dns=a", "pc-1 dns=b"]
  expect after_typing("s \ra\r").shows("A setting needs a name.")
}

// Gives the computer pc1 a setting whose name `fleet_of` couldn't take.
fn with_stray(lines: [Text], setting: Str) -> Fleet {
  var fleet = fleet_of(lines)
  fleet.put(id_of(fleet, "pc1"), setting, Entry { value: "x" })
  fleet
}

test "a typed name doesn't stand for one with a space at an end, which is edited from its row" {
  fleet = with_stray([". proxy=old", "pc1", "pc2"], " proxy")
  user = after_typing_into(fleet, "sProxy\rnew\r")
  expect user.fleet() == [". proxy=new", "pc1  proxy=x", "pc2"]
  expect export.to_csv(user.app().fleet.value, true).lines()[1..] == [
    "Acme/pc1, proxy,x,yes,Acme/pc1,no",
    "Acme/pc1,proxy,new,yes,Acme,no",
    "Acme/pc2,proxy,new,yes,Acme,no",
  ]
  expect after_typing_into(fleet, "sProxy\rnew\r{down}\t{home}\ry\r").fleet()
    == [". proxy=new", "pc1  proxy=xy", "pc2"]
}

test "a name with a space at an end doesn't let a typed one past a lock" {
  fleet = with_stray([". proxy!=old", "pc1", "pc2"], "Proxy ")
  user = after_typing_into(fleet, "/pc2\rsProxy\rnew\r")
  expect user.shows("proxy is locked by Acme.") and user.fleet() == describe(fleet)
}

test "a typed name is a new setting if the only one like it has a space at an end" {
  expect after_typing_into(with_stray(["pc1"], "proxy "), "sproxy\rnew\r").fleet()
    == [". proxy=new", "pc1 proxy =x"]
}

// An accent makes another word, but its case and the way that it's stored don't.
table Word | spellings: [Str; 3] {
  plain    | ["buro", "Buro", "BURO"]
  accented | ["büro", "Bu\u{308}ro", "BÜRO"]
}

table Margin | text: Str {
  nothing    | ""
  space      | " "
  no_break   | "\u{a0}"
}

type Spelling = Int where 0 <= it < 3
data Name { before: Margin, word: Word, spelling: Spelling, after: Margin }

fn Name.bare(self) -> Text { @word.spellings[@spelling] }

fn Name.text(self) -> Text { "{@before.text}{@bare()}{@after.text}" }

test "a typed value goes to the setting that was named and no other, or is refused" (
  stored: [(Name, Bool); 6],
  typed: Name,
) {
  // A file spells each setting in one way.
  var fleet = fleet_of(["pc1"]), names = Map<(Margin, Word, Margin), Text>()
  for (name, is_locked) in stored {
    setting = names.get_or_insert((name.before, name.word, name.after), name.text())
    fleet.put(root, setting, Entry { value: "old", is_locked })
  }

  named = names.get((:nothing, typed.word, :nothing)) else typed.bare()
  user = after_typing_into(fleet, "{down}s{typed.text()}\rnew\r")
  if fleet.effective(root, named).is_locked {
    expect user.shows("is locked by Acme.")
  } else {
    fleet.put(id_of(fleet, "pc1"), named, Entry { value: "new" })
  }

  expect user.app().fleet.entries == fleet.entries
}

test "whatever settings are typed, the file that's saved can be opened" (choices: [u8; 4]) {
  names = ["vpn", "VPN", " Vpn ", "Büro", "BU\u{308}RO", "straße", "STRASSE", "οδός", "ΟΔΌΣ", " "]
  keys = choices.map(choice => "s{names[Int(choice) % names.size]}\ra\r{escape}{down}").join("")
  user = after_typing(keys, ["pc-1", "pc-2", "pc-3"])
  expect describe(document.decode(document.encode(user.app().fleet.value))) == user.fleet()
}

test "an inherited value can be overridden, turned off and inherited again" {
  lines: List<Text> = [". dns=a", "pc-1"]
  expect after_typing("{down}\t\rb\r", lines).fleet() == [". dns=a", "pc-1 dns=ab"]
  expect after_typing("{down}\tn", lines).fleet() == [". dns=a", "pc-1 dns=-"]
  expect after_typing("{down}\tni", lines).fleet() == lines
  expect after_typing("{down}\ti", lines).shows("pc-1 has no value of its own for dns.")
}

test "a group locks the value that it has, and the lock stays on through an edit" {
  lines: List<Text> = [". dns=a", "Lab", "Lab/pc-1"]
  expect after_typing("{down}\tl\rb\r", lines).fleet()[1] == "Lab dns!=ab"
  expect after_typing("{down}\tll", lines).fleet()[1] == "Lab dns=a"
  expect after_typing("{down}{down}\tl", lines).shows("Only a group can lock a setting.")
}

test "a value can't be set below a lock, but an overruled one can be dropped" {
  lines: List<Text> = [". vpn!=on", "Lab vpn=off"]
  user = after_typing("{down}\t" + each("\r", "l", "n", "sVPN\rx\r"), lines)
  expect user.shows("vpn is locked by Acme.") and user.fleet() == lines
  expect after_typing("{down}\ti", lines).fleet() == [". vpn!=on", "Lab"]
}

test "/ finds by any words of a path, even inside a folded group" {
  expect after_typing("{left}/SAL pc\r").app().selected_name() == "pc-2"
  expect after_typing("/pc{down}\r").app().selected_name() == "pc-2"
  expect after_typing("/zzz\r").shows("Nothing matches.")
  expect after_typing("/pc{escape}").app().selected_name() == "Acme"
}

// These keys choose to move Lab into Sales.
const lab_into_sales = "/Lab\rmSales\r"
const campus: List<Text> = [".", "Old proxy=a", "Old/Lab", "Old/Lab/pc-1", "Sales proxy=b"]

test "a move is previewed, and nothing changes until y" {
  user = after_typing("{lab_into_sales}\r{down}", campus)
  expect user.shows("2 values change, on 1 computer and 1 group.") and user.shows("pc-1 proxy a b")
  expect user.shows("Acme/Old/Lab/pc-1: proxy goes from a (from Old) to b (from Sales).")
  expect user.fleet() == campus
  expect after_typing("{lab_into_sales}{escape}{escape}y", campus).fleet() == campus
}

test "a move adopts its surroundings or keeps its behavior, as chosen" {
  expect after_typing("{lab_into_sales}kay", campus).fleet()
    == [".", "Old proxy=a", "Sales proxy=b", "Sales/Lab", "Sales/Lab/pc-1"]
  expect after_typing("{lab_into_sales}k", campus).shows("Lab proxy (inherited) a")
  expect after_typing("{lab_into_sales}ky", campus).fleet()
    == [".", "Old proxy=a", "Sales proxy=b", "Sales/Lab proxy=a", "Sales/Lab/pc-1"]
  expect after_typing("{lab_into_sales}kyu", campus).fleet() == campus
}

test "the marked way to move is the chosen one, and the overrides are counted" {
  adopting = after_typing(lab_into_sales, campus)
  expect adopting.shows("(•) a Adopt") and adopting.shows("( ) k Keep")
  keeping = after_typing("{lab_into_sales}k", campus)
  expect keeping.shows("( ) a Adopt")
  expect keeping.shows("(•) k Keep the current behavior Takes 1 override. No value changes.")
}

test "a move that can't keep its behavior is refused with the lock, and can still adopt" {
  user = after_typing("/Sales\rmLab\rky")
  expect user.shows("Refused, because of 1 lock.") and user.fleet() == office
  expect user.shows("Acme/Lab locks vpn to on,")
    and user.shows("but Acme/Sales/pc-2 has (not set).")
  expect after_typing("/Sales\rmLab\rkyay").fleet().has("Lab/Sales")
}

test "a move isn't offered into the branch itself, or onto a taken name" {
  expect after_typing("m").shows("There's no other group that Acme could move into.")
  expect after_typing("{down}mLab", campus).shows("Nothing matches.")
  expect after_typing("/pc\rmB\r", ["A/pc-1", "B/pc-1"]).shows("already has a member")
}

test "a long preview scrolls to its last change" {
  lines = List.filled_by(100, n => "Lab/pc-{n.zero_pad(2)}") + campus[4..]
  expect after_typing("{lab_into_sales}{end}", lines).shows("pc-99 proxy (not set) b")
}

test "a cleanup is previewed, made on y and can be undone" {
  lines: List<Text> = [".", "pc-1 dns=a", "pc-2 dns=a"]
  user = after_typing("c", lines)
  expect user.shows("from 2 stored values to 1.") and user.fleet() == lines
  expect user.shows("Acme dns (inherited) a") and user.shows("pc-2 dns a (inherited)")
  expect after_typing("cy", lines).fleet() == [". dns=a", "pc-1", "pc-2"]
  expect after_typing(each("c{escape}y", "cyu"), lines).fleet() == lines
  expect after_typing("cyc", lines).shows("Nothing to clean up.")
}

test "Tab goes between the panels, and the help says so" {
  expect after_typing("").shows("tab settings") and after_typing("\t").shows("tab tree")
  expect after_typing("\t\t{down}").app().selected_name() == "Lab"
}

type Side = Int where 1 <= it <= 120

test "whatever is pressed on any screen, the fleet reads back and can be undone" (
  choices: [u8; 60],
  size: (Side, Side),
) {
  var user = User.new(fleet_of(office), size)
  for choice in choices {
    events = user.active_events().filter(event => event is not :key(:char('q'), _))
    user.send(events[Int(choice) % events.size])
  }

  var app = copy user.app()
  expect describe(document.decode(document.encode(app.fleet.value))) == user.fleet()
  for _ in choices { app.undo() }
  expect describe(app.fleet.value) == office
}

test "no command gets past an open preview" {
  lines: List<Text> = [".", "Lab", "Lab/pc-1 dns=a", "Lab/pc-2 dns=a", "Sales"]
  preview = each("/Lab\rmSales\r", "/Lab\r\tc", "/Lab\r\tC")
  user = after_typing("sdns\rb\r{preview}uUlindsx\ty", lines)
  expect user.fleet() == after_typing("sdns\rb\r{preview}y", lines).fleet()
  expect user.app().revision == 2
}

const finance = "Europe-and-Africa/United-Kingdom/London-Headquarters/Finance-and-Accounting"
const pac = "https://config.intranet.acme.example/proxy/autoconfig/europe/united_kingdom"

test "long paths and values can be told apart, from choosing a move to accepting it" {
  lines: List<Text> = [
    "{finance} pac={pac}/finance.pac",
    "{finance}/Payroll/pc-london-finance-01",
    "{finance}/Treasury pac={pac}/treasury.pac",
  ]
  (keys, text) = each(
    ("mtreasury\r", "treasury.pac"),
    ("mtreasury\r", "Accounting/Treasury"),
    ("m", "Accounting/Treasury"),
    ("", "pc-london-finance-01"),
  )
  expect after_typing("/pc-\r{keys}", lines, (80, 24)).shows(text)
}

// Returns letters that no other `block` has, so that each can be looked for on a screen.
fn letters(block: Int, count: Int) -> Text {
  List
    .filled_by(count, n => "{Char.of(u32(0x1401 + block * 200 + n)) else panic("it's a letter")}")
    .join("")
}

// Returns every letter that's on the screen after the keys, or comes into view with Right.
fn readable(keys: Str, lines: [Text], size: (Int, Int)) -> Set<Char> {
  var user = after_typing(keys, lines, size), seen = Set<Char>()
  for _ in 0..20 {
    seen.extend(user.text.char_list())
    user.press(right)
  }

  seen
}

type NameSize = Int where 1 <= it <= 60
type ValueSize = Int where 1 <= it <= 200
type Columns = Int where 60 <= it <= 120
type Rows = Int where 20 <= it <= 40

test "whatever its length, all that a choice depends on can be read" (
  names: (NameSize, NameSize),
  values: (ValueSize, ValueSize),
  size: (Columns, Rows),
) {
  set_time_limit(120s)
  (group, setting) = (letters(0, names.0), letters(0, 200).last_bytes(names.1 * 3))
  (was, offered) = (letters(1, values.0), letters(2, values.1))
  lines: List<Text> = [
    "Old {setting}={was}",
    "Old/pc-1",
    "Old/pc-2 {setting}={was}",
    "{finance}/{group} {setting}={offered}",
  ]
  choose = "/pc-1\rm{group}"
  (keys, text) = each(
    ("/pc-1\rmaccounting/", group),
    ("{choose}\r", group + setting + was + offered),
    ("{choose}\rk", group + setting + was),
    ("c", setting + was),
    ("C", setting),
    ("C\r", setting + was),
    ("/pc-1\r\t", setting + was),
    ("/{group}\rd", group),
  )
  expect readable(keys, lines, size).has_all(Set.of(text.char_list()))
}

// Returns characters that no value with another `number` has.
fn long_value(number: Int, size: Int) -> Text {
  List
    .filled_by(size, n => "{Char.of(u32(0x20000 + number * 5000 + n)) else panic("it's a letter")}")
    .join("")
}

// Leaves out the scroll bar, whose length is a guess from the items that have been in view.
fn User.screen_after(edit self, keys: Str) -> Text {
  @press(keys)
  @text.replace("┃", " ")
}

// Presses the key until the screen stops changing, and returns each screen on the way.
fn User.screens(edit self, key: Str) -> List<Text> {
  var screens: List<Text> = [@screen_after("")]
  loop {
    next = @screen_after(key)
    if next == screens.last() { return screens }
    screens.push(next)
  }
}

// Has a move refused by a lock on each of these values.
fn refused(values: [Text], size: (Int, Int)) -> User {
  var fleet = fleet_of(["New", "pc"])
  for at, value in values {
    fleet.put(id_of(fleet, "New"), "cert{at}", Entry { value, is_locked: true })
    fleet.put(id_of(fleet, "pc"), "cert{at}", Entry { value: "mine{at}" })
  }

  user = after_typing_into(fleet, "/pc\rmnew\rk", size)
  expect user.shows("Refused")
  user
}

fn shows_whole_refusal(screens: [Text], values: [Text]) -> Bool {
  all = screens.join("\n")
  Set.of(all.char_list()).has_all(Set.of(values.join("").char_list()))
    and every at in 0..values.size { all.contains("but Acme/pc has mine{at}.") }
}

test "a long refusal can be read to its end and back, with the keys that the help names" {
  set_time_limit(120s)
  (count, size) = each((1, 1500), (3, 5000))
  values = List.filled_by(count, n => long_value(n, size))
  var user = refused(values, (80, 24))
  screens = user.screens(down)
  expect shows_whole_refusal(screens, values)
  expect screens.all(screen => screen.contains("down read on") and screen.contains("up read back"))
  expect user.screen_after("y") == screens.last() and user.app().revision == 0
  expect user.screens(up).last() == screens.first()
}

type LockedSize = Int where 1 <= it <= 900
type LockCount = Int where 1 <= it <= 8

test "every line of any refusal can be read, and the help says how just if they don't all fit" (
  value_sizes: [LockedSize; 8],
  count: LockCount,
  size: (Columns, Rows),
) {
  set_time_limit(120s)
  values = List.filled_by(count, n => long_value(n, value_sizes[n]))
  (forward, back) = each((down, up), (page_down, page_up))
  var user = refused(values, size)
  screens = user.screens(forward)
  expect shows_whole_refusal(screens, values)
  expect screens[0].contains("down read on") == not shows_whole_refusal(screens[..1], values)
  expect user.screens(back).last() == screens[0]
  expect user.screen_after(end) == screens.last() and user.screen_after(home) == screens[0]
}

test "the help names the keys as soon as a refusal is one row too long" {
  set_time_limit(120s)
  values = [long_value(0, each(300..600))]
  var user = refused(values, (each(79, 80), 24))
  screens = user.screens(down)
  expect screens[0].contains("down read on") == (screens.size > 1)
  expect shows_whole_refusal(screens, values)
}

test "a preview shows how two values differ, even by a character that can't be seen" {
  (was, offered, row) = each(
    ("on\u{a0}", "on", "“on‹U+00A0›” on"),
    ("o\u{200b}n", "on", "“o‹U+200B›n” on"),
    ("a\nb", "a?b", "“a‹U+000A›b” a?b"),
  )
  var fleet = fleet_of(["Old/Lab", "Sales"])
  fleet.put(id_of(fleet, "Old"), "vpn", Entry { value: was })
  fleet.put(id_of(fleet, "Sales"), "vpn", Entry { value: offered })
  expect after_typing_into(fleet, lab_into_sales).shows("Lab vpn {row}")
}

test "a setting whose name only looks like another's is marked" {
  lines: List<Text> = [". vpn!=on", "Old/Lab", "Sales vpn\u{200b}=off"]
  keys = each("", lab_into_sales, "{lab_into_sales}k")
  expect after_typing(keys, lines).shows("“vpn‹U+200B›” (")
}

test "a new group isn't folded because an undone one was" {
  expect after_typing("gOne\r{left}ugTwo\r", []).shows("▾ Two")
}

const one_lacking: List<Text> = [
  ".", "pc1 proxy=p", "pc2 proxy=p", "pc3 proxy=p", "pc4 proxy=p", "pc5",
]

test "where cleanup stalls, C consolidates from either panel, as one step to undo" {
  stalled = after_typing("c", one_lacking, (80, 24))
  expect stalled.shows("Nothing to clean up.") and stalled.shows("Press C")
  preview = after_typing(each("C", "\tC"), one_lacking)
  expect preview.shows("[x] proxy 4 2 1") and preview.fleet() == one_lacking

  user = after_typing("Cy", one_lacking)
  expect user.shows("Consolidated Acme, taking the tree from 4 stored values to 2.")
  exported = export.to_csv(user.app().fleet.value).lines()
  expect exported.has("Acme/pc1,proxy,p,yes,Acme,no")
    and exported.has("Acme/pc5,proxy,,no,Acme/pc5,no")
  expect after_typing("CyC", one_lacking).shows("Nothing to consolidate")
  expect after_typing(each("C{escape}y", "Cyu"), one_lacking).fleet() == one_lacking
}

test "a move there and back drops the overrides that it took, as one step to undo" {
  there = "/design\rmlondon\rk"
  expect in_example(there).shows("Takes 3 overrides. No value changes.")
  in_london = in_example("{there}y").fleet()
  expect in_london.has(
    "London/Design language=de proxy=proxy.berlin usb_storage=- wallpaper=studio.png"
  )

  back = "{there}ymberlin\rk"
  preview = in_example(back)
  expect preview.shows("Takes 0 overrides and drops 3.") and preview.shows("No value changes.")
  expect preview.shows("Design language de (inherited)")
  expect preview.shows("Design proxy proxy.berlin (inherited)")
  expect preview.shows("Design usb_storage (not set) (inherited)")
  expect preview.fleet() == in_london

  expect document.encode(in_example("{back}y").app().fleet.value)
    == document.encode(document.decode(example))
  expect in_example("{back}yu").fleet() == in_london
}

test "a move counts its drops apart from its overrides, and drops nothing if it adopts" {
  choose = "/sales-02\rmlondon\r"
  expect in_example("{choose}k").shows("Takes 3 overrides and drops 1.")
  user = in_example("{choose}ky")
  expect user.fleet()
    .has("London/sales-02 printer=floor-2 proxy=proxy.berlin usb_storage=- vpn=always")
  exported = export.to_csv(user.app().fleet.value).lines()
  expect exported.has("Acme/London/sales-02,language,en,yes,Acme/London,no")
  expect in_example("{choose}kay").fleet().has("London/sales-02 language=en printer=floor-2")
}

test "a move drops a value that the destination only inherits" {
  preview = in_example("/reception\rmberlin\rk")
  expect preview.shows("Takes 3 overrides and drops 1.")
  expect preview.shows("reception screen_lock 15 min (inherited)")
  user = in_example("/reception\rmberlin\rky")
  expect user.fleet().has("Berlin/reception language=en proxy=proxy.london usb_storage=read-only")
}

test "a move that locks refuse drops nothing" {
  user = in_example("/{each("design", "sales-02")}\rmfinance\rky")
  expect user.shows("Refused, because of 2 locks.") and user.fleet() == in_example("").fleet()
}

test "the line counts a replaced value as an override, and each removed one as a drop" {
  (lines, line) = each(
    (
      "New printer=p;New/pc0 printer=p;Old printer=p;Old/Team/Desk printer=p;Old/Team/Desk/pc1 printer=p;Old/Team/Desk/pc2 printer=P",
      "Takes 0 overrides and drops 2.",
    ),
    (
      "New;Team vpn=always;Team/pc1 note= vpn=always;Team/pc2 note=-",
      "Takes 0 overrides and drops 1.",
    ),
    (
      "New disk!=on usb=blocked;Team disk=on usb!=blocked;Team/pc1 disk=on usb=blocked",
      "Takes 0 overrides. No value changes.",
    ),
    ("New dns=a;Old vpn!=on;Old/Team dns=a vpn=off", "Takes 1 override and drops 1."),
  )
  user = after_typing("/Team\rmNew\rk", lines.split(';').map(node => Text(node)), (80, 24))
  expect user.shows(line)
}

test "a move that drops a setting's last entry takes its row from the settings panel" {
  user = after_typing("\t{down}\t/pc\rmNew\rky\t", [". dns=a", "New", "pc-1 vpn=-"])
  expect user.app().settings == ["dns"] and user.shows("dns is a, set by Acme.")
}

test "Space unticks a setting, which keeps its row but leaves the total and is left alone" {
  ticked = in_example("C")
  expect ticked.shows("[x] printer 6 3 0") and ticked.shows("[x] screen_lock 4 3 0")
  expect ticked.shows("from 22 stored values to 18.")
  unticked = in_example("C ")
  expect unticked.shows("[ ] printer 6 3 0") and unticked.shows("from 22 stored values to 21.")
  expect in_example("C  ").text == ticked.text

  user = in_example("C y")
  expect user.shows("from 22 stored values to 21.")
  expect user.fleet()
    == in_example("").fleet().map(line => line.replace("reception screen_lock=15 min", "reception"))
}

test "with nothing ticked, y does nothing" {
  unticked = in_example("C {down} ")
  expect unticked.shows("from 22 stored values to 22.")
  expect in_example("C {down} y").text == unticked.text
  expect in_example("C {down} y{escape}u").shows("nothing to undo")
}

test "C on a computer consolidates just its group's branch" {
  preview = in_example("/sales-03\rC")
  expect preview.shows("Branch: Acme/Berlin/Sales")
    and preview.shows("from 22 stored values to 21.")
  expect preview.shows("[x] printer 3 2 0") and preview.text.count("[x]") == 1

  user = in_example("/sales-03\rCy")
  expect user.app().selected_name() == "sales-03"
  expect user.fleet().filter(line => line.contains("printer")) == [
    "Berlin/Design/design-01 printer=plotter",
    "Berlin/Design/design-02 printer=plotter",
    "Berlin/Design/design-03 disk_encryption=off printer=plotter",
    "Berlin/Sales printer=floor-2 vpn=always",
    "Berlin/Sales/sales-03 printer=lobby",
  ]
  expect in_example("/Finance\rC").shows("Nothing to consolidate in Finance.")
}

test "consolidating away a setting's last entry takes its row from the settings panel" {
  user = after_typing("\t{down}Cy", computers("pc", 2, "dns=a vpn=-"))
  expect user.app().settings == ["dns"] and user.shows("dns is a, set by Acme.")
}

test "Enter lists a setting's changes, and only Esc leads on from there" {
  list = after_typing("C\r", one_lacking, (80, 24))
  expect list.shows("6 changes") and list.shows("Acme proxy (inherited) p")
  expect list.shows("pc{each(1..5)} proxy p (inherited)")
  expect list.shows("pc5 proxy (inherited) (not set)")

  pressed = after_typing("C\ry \r", one_lacking, (80, 24))
  expect pressed.text == list.text and pressed.fleet() == one_lacking
  expect after_typing("C\r{escape}y", one_lacking).fleet()
    == [". proxy=p", "pc1", "pc2", "pc3", "pc4", "pc5 proxy=-"]
}

test "the list has just the selected setting, even if that's unticked" {
  list = in_example("C{down} \r")
  expect list.shows("is unticked") and list.shows("reception screen_lock 15 min (inherited)")
  expect not list.shows("printer")
}

test "Esc comes back to the same summary, with its ticks, selection and scrolling" {
  entries = List.filled_by(40, n => "s{n.zero_pad(2)}=on").join(" ")
  var user = User.new(fleet_of(computers("pc", 2, entries)), (each(50, 80), 24))
  frames = ["C {end}", " ", up.repeat(each(0, 5)), "\r{down}", escape].map(keys => {
    user.press(keys)
    user.text
  })

  expect frames[2].contains("[ ] s39") and not frames[3].contains("[x]")
  expect frames[4] == frames[2]
}
