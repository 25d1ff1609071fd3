// Adding, renaming, deleting and setting a value, as they're typed.
import ./document
import ./export
import ./fleet { Entry, Fleet }
import ./tree { root }
import ./helpers { describe, fleet_of, id_of }
import ./user { after_typing, after_typing_into, down, escape, home, left, office }

test "a group or a computer is added to the selected group, or beside the selected computer" {
  user = after_typing("g Lab \rapc-1\rapc-2\r", [])
  expect user.fleet() == [".", "Lab", "Lab/pc-1", "Lab/pc-2"] and user.shows("Added pc-2.")
}

test "adding to a folded group unfolds it" {
  expect after_typing("{down}{left}apc-3\r").shows("pc-1")
}

test "a new group isn't folded because an undone one was" {
  expect after_typing("gOne\r{left}ugTwo\r", []).shows("▾ Two")
}

test "a name that's refused stays to be corrected, or canceled" {
  expect after_typing("glab\r").shows("already has a member")
  expect after_typing("glab\r2\r").fleet().has("lab2")
  expect after_typing("gHall{escape}").fleet() == office
}

test "a rename starts from the old name" {
  expect after_typing("{down}rs\r", ["Lab/pc-1"]).fleet() == [".", "Labs", "Labs/pc-1"]
}

test "a branch is deleted only after y, and its settings go with it" {
  expect after_typing("{down}d").shows("This deletes 1 computer and 1 group.")
  expect after_typing("{down}d\r{escape}y").fleet() == office
  user = after_typing("{down}dy")
  expect user.fleet() == [". proxy=a", "Sales", "Sales/pc-2 dns=x"] and not user.shows("vpn")
}

test "the top group can't be deleted" {
  expect after_typing("d").shows("has to stay") and after_typing("dy").fleet() == office
}

test "s sets a value, under the setting's usual spelling" {
  expect after_typing("sdns\ra\r{down}s DNS\rb\r", ["pc-1"]).fleet() == [". dns=a", "pc-1 dns=b"]
  expect after_typing("s \ra\r").shows("A setting needs a name.")
}

// Gives the computer pc1 a setting whose name `fleet_of` couldn't take.
fn with_stray(lines: [Text], setting: Str) -> Fleet {
  var fleet = fleet_of(lines)
  fleet.put(id_of(fleet, "pc1"), setting, Entry { value: "x" })
  fleet
}

test "a typed name doesn't stand for one with a space at an end, which is edited from its row" {
  fleet = with_stray([". proxy=old", "pc1", "pc2"], " proxy")
  user = after_typing_into(fleet, "sProxy\rnew\r")
  expect user.fleet() == [". proxy=new", "pc1  proxy=x", "pc2"]
  expect export.to_csv(user.app().fleet.value, true).lines()[1..] == [
    "Acme/pc1, proxy,x,yes,Acme/pc1,no",
    "Acme/pc1,proxy,new,yes,Acme,no",
    "Acme/pc2,proxy,new,yes,Acme,no",
  ]
  expect after_typing_into(fleet, "sProxy\rnew\r{down}\t{home}\ry\r").fleet()
    == [". proxy=new", "pc1  proxy=xy", "pc2"]
}

test "a name with a space at an end doesn't let a typed one past a lock" {
  fleet = with_stray([". proxy!=old", "pc1", "pc2"], "Proxy ")
  user = after_typing_into(fleet, "/pc2\rsProxy\rnew\r")
  expect user.shows("proxy is locked by Acme.") and user.fleet() == describe(fleet)
}

test "a typed name is a new setting if the only one like it has a space at an end" {
  expect after_typing_into(with_stray(["pc1"], "proxy "), "sproxy\rnew\r").fleet()
    == [". proxy=new", "pc1 proxy =x"]
}

// An accent makes another word, but its case and the way that it's stored don't.
table Word | spellings: [Str; 3] {
  plain    | ["buro", "Buro", "BURO"]
  accented | ["büro", "Bu\u{308}ro", "BÜRO"]
}

table Margin | text: Str {
  nothing    | ""
  space      | " "
  no_break   | "\u{a0}"
}

type Spelling = Int where 0 <= it < 3
data Name { before: Margin, word: Word, spelling: Spelling, after: Margin }

fn Name.bare(self) -> Text { @word.spellings[@spelling] }

fn Name.text(self) -> Text { "{@before.text}{@bare()}{@after.text}" }

test "a typed value goes to the setting that was named and no other, or is refused" (
  stored: [(Name, Bool); 6],
  typed: Name,
) {
  // A file spells each setting in one way.
  var fleet = fleet_of(["pc1"]), names = Map<(Margin, Word, Margin), Text>()
  for (name, is_locked) in stored {
    setting = names.get_or_insert((name.before, name.word, name.after), name.text())
    fleet.put(root, setting, Entry { value: "old", is_locked })
  }

  named = names.get((:nothing, typed.word, :nothing)) else typed.bare()
  user = after_typing_into(fleet, "{down}s{typed.text()}\rnew\r")
  if fleet.effective(root, named).is_locked {
    expect user.shows("is locked by Acme.")
  } else {
    fleet.put(id_of(fleet, "pc1"), named, Entry { value: "new" })
  }

  expect user.app().fleet.entries == fleet.entries
}

test "whatever settings are typed, the file that's saved can be opened" (choices: [u8; 4]) {
  names = ["vpn", "VPN", " Vpn ", "Büro", "BU\u{308}RO", "straße", "STRASSE", "οδός", "ΟΔΌΣ", " "]
  keys = choices.map(choice => "s{names[Int(choice) % names.size]}\ra\r{escape}{down}").join("")
  user = after_typing(keys, ["pc-1", "pc-2", "pc-3"])
  expect describe(document.decode(document.encode(user.app().fleet.value))) == user.fleet()
}
