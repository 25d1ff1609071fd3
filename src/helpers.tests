// Ways to build a fleet in a test, and a plain model of inheritance to check it against.
import ./fleet { Entry, Fleet }
import ./tree { Id, Kind, root }

pub const example: [u8] = embed "../examples/office.json"

// Builds a fleet whose root is Acme, from lines such as "Sales/pc-1 proxy=a vpn!=on dns=-". A !
// locks a value, a - is "not set", and a name that starts with "pc" is a computer's. The path "."
// is the root.
pub fn fleet_of(lines: [Text]) -> Fleet {
  var fleet = Fleet.new("Acme")
  for line in lines {
    words = line.words().list()
    var id = root
    for name in words[0].split('/') {
      if name == "." { continue }
      kind: Kind = if name.starts_with("pc") { :computer } else { :group }
      id = fleet.tree.member_named(id, name) else fleet.add(id, name, kind)
    }

    for word in words[1..] {
      (setting, some(value)) = word.cut('=') else panic("{word} has no value")
      entry = Entry {
        value: if value == "-" { none } else { value },
        is_locked: setting.ends_with("!"),
      }

      fleet.put(id, setting.trim_suffix("!"), entry)
    }
  }

  fleet
}

// Returns lines for computers that are numbered from 1, and all have the same entries.
pub fn computers(prefix: Str, count: Size, entries: Str) -> List<Text> {
  List.filled_by(count, n => "{prefix}{n + 1} {entries}")
}

// The reverse of `fleet_of`, with a line for every group and computer.
pub fn describe(fleet: Fleet) -> List<Text> {
  fleet.tree.outline().map(id => {
    var line: Text = fleet.tree.path(id).cut('/').1 else "."
    for setting in fleet.settings() {
      entry = fleet.entry(id, setting) else continue
      line.add(" {setting}{if entry.is_locked { "!" } else { "" }}={entry.value else "-"}")
    }

    line
  })
}

pub fn id_of(fleet: Fleet, name: Str) -> Id {
  fleet.tree.outline().first_where(id => fleet.tree.name(id) == name)
    else panic("there's no {name}")
}

// There are few settings and values, so that they often meet.
pub type Setting = proxy | vpn
pub type Value = red | blue | unset
pub type Chance = u8 where it < 6

// One step in growing a fleet. `pick` chooses among the groups so far.
pub data Sprout { pick: u8, is_group: Bool, entries: [(Setting, Value, Chance); 2] }

pub fn grow(sprouts: [Sprout]) -> Fleet {
  var fleet = Fleet.new("Acme"), groups: List<Id> = [root]
  for at, sprout in sprouts {
    parent = groups[Int(sprout.pick) % groups.size]
    id = if at == 0 {
      root
    } else {
      fleet.add(parent, "n{at}", if sprout.is_group { :group } else { :computer })
    }

    if at > 0 and sprout.is_group { groups.push(id) }
    for (setting, value, chance) in sprout.entries {
      is_locked = chance == 3 and not fleet.tree.is_computer(id)
      if chance != 2 {
        fleet.put(id, setting.name, Entry {
          value: if value is :unset { none } else { value.name },
          is_locked,
        })
      }
    }
  }

  fleet
}

// Returns `id` and the groups above it, nearest first.
pub fn lineage(fleet: Fleet, id: Id) -> List<Id> {
  var ids: List<Id> = [id]
  while fleet.tree.nodes[ids[ids.size - 1]].parent is some(parent) { ids.push(parent) }
  ids
}

pub fn model_path(fleet: Fleet, id: Id) -> Text {
  lineage(fleet, id).reversed().map(above => fleet.tree.nodes[above].name).join("/")
}

// The spec's words: the nearest value above, unless a higher group has locked that setting. The
// highest lock wins.
pub fn model_source(fleet: Fleet, id: Id, setting: Str) -> Id? {
  setters =
    lineage(fleet, id).filter(above => fleet.entries.get(above) is some(own) and own.has(setting))
  setters.last_where(above => fleet.entries[above][setting].is_locked) else setters.first()
}

pub fn model_value(fleet: Fleet, id: Id, setting: Str) -> Text? {
  fleet.entries[try model_source(fleet, id, setting)][setting].value
}
