import random
import ./tree { Kind, root }
import ./helpers { Setting, Sprout, Value, describe, fleet_of, grow, lineage, model_value }

fn clean(lines: [Text]) -> List<Text> { describe(cleaned(fleet_of(lines))) }

fn is_left_alone(lines: [Text]) -> Bool { clean(lines) == describe(fleet_of(lines)) }

test "the commonest value goes to the parent, and the odd ones stay" {
  expect clean(["pc-1 dns=b", "pc-2 dns=b", "pc-3 dns=a", "pc-4 dns=a", "pc-5 dns=a"])
    == [". dns=a", "pc-1 dns=b", "pc-2 dns=b", "pc-3", "pc-4", "pc-5"]
}

test "a value rises by several levels, and from a computer that's alone in its group" {
  expect clean(["A/pc-1 dns=a", "A/pc-2 dns=a", "B/pc-3 dns=a", "Empty"])
    == [". dns=a", "A", "A/pc-1", "A/pc-2", "B", "B/pc-3", "Empty"]
}

test "a value stops below a group that another computer inherits from" {
  expect clean(["A/pc-1 dns=a", "A/pc-2 dns=a", "B/pc-3"])
    == [".", "A dns=a", "A/pc-1", "A/pc-2", "B", "B/pc-3"]
  expect is_left_alone([". dns=b", "pc-1 dns=a", "pc-2 dns=a", "pc-3"])
}

test "a value that's only used once stays where it is" {
  expect is_left_alone(["A/pc-1 dns=a", "B/pc-2 dns=b"]) and is_left_alone([])
}

test "a tie goes to the value that the group has" {
  kept = each("a", "b")
  expect clean([". dns={kept}", "pc-1 dns=a", "pc-2 dns=a", "pc-3 dns=b", "pc-4 dns=b"])[0]
    == ". dns={kept}"
}

test "an override that repeats what it inherits is dropped" {
  expect clean([". dns=a", "A/pc-1 dns=a vpn=-", "pc-2"]) == [". dns=a", "A", "A/pc-1", "pc-2"]
  expect is_left_alone([". dns=a", "A dns=b", "A/pc-1 dns=a", "A/pc-2"])
}

test "a value that nothing uses is only dropped while the ones below it can't rise" {
  expect clean([". dns=a", "A dns=a", "A/pc-1 dns=b", "pc-2 dns=c", "B dns=a", "B/pc-3 dns=b"])
    == [". dns=a", "A", "A/pc-1 dns=b", "B", "B/pc-3 dns=b", "pc-2 dns=c"]
}

test "a group's default stays, even if it's not set and every computer is an exception" {
  lines: List<Text> = [
    ". usb={each("blocked", "-")}",
    "Empty",
    "pc1 usb=allowed",
    "pc2 usb=allowed",
  ]
  expect is_left_alone(lines)
}

test "a computer that repeats the default loses just that override" {
  expect clean([". usb=blocked", "Empty", "pc1 usb=allowed", "pc2 usb=allowed", "pc3 usb=blocked"])
    == [". usb=blocked", "Empty", "pc1 usb=allowed", "pc2 usb=allowed", "pc3"]
}

test "a value is lifted into a group below a default, unless that has its own" {
  members: List<Text> = ["Team/pc1 usb=allowed", "Team/pc2 usb=allowed"]
  expect clean(members + [". usb=blocked"])
    == [". usb=blocked", "Team usb=allowed", "Team/pc1", "Team/pc2"]
  expect is_left_alone(members + [". usb=blocked", "Team usb=blocked"])
}

test "groups' own values are lifted, if they'll still inherit them" {
  expect clean(["East language=de", "East/pc1", "West language=de", "West/pc2"])
    == [". language=de", "East", "East/pc1", "West", "West/pc2"]

  // East would have to keep its entry, so lifting would save nothing.
  expect is_left_alone(["East os=a", "East/pc1 os=b", "East/pc2 os=b", "West os=a", "West/pc3"])
}

test "a group's value is lifted if a computer that repeats it will inherit it" {
  expect clean([
    "Site/Lab os=a", "Site/Lab/pc1 os=a", "Site/Lab/pc2 os=b", "Site/pc3 os=b", "pc4 os=a",
  ]) == [". os=a", "Site", "Site/Lab", "Site/Lab/pc1", "Site/Lab/pc2 os=b", "Site/pc3 os=b", "pc4"]
}

test "a group keeps its entry if a value could be lifted into one that it would inherit through" {
  expect is_left_alone([". os=a", "Site/Lab os=a", "Site/Lab/pc1 os=b", "Site/pc2 os=b"])
}

test "a value that only comes into view as the one above it is dropped is lifted too" {
  desks: List<Text> = ["G/A/B/pc1 os=b", "G/C/D/pc2 os=c", "G/pc3 os=b", "G/pc4 os=c"]
  expect clean(desks + [". os=a", "G/A os=a", "G/A/B os=a", "G/C os=a", "G/C/D os=a"])
    == describe(fleet_of(desks + [". os=a", "G os=a"]))
}

test "locks, and the values that they overrule, are left alone" {
  expect is_left_alone([". vpn=on", "A vpn!=on", "A/pc-1", "B vpn!=on", "B/pc-2"])
  expect is_left_alone([". vpn!=on", "A/pc-1 vpn=off", "A/pc-2 vpn=off", "pc-3 vpn=on"])
}

test "by the model, cleanup keeps every computer's values and overruled entries" (
  sprouts: List<Sprout>,
  setting: Setting,
) {
  before = grow(sprouts)
  after = cleaned(before)
  for id in before.tree.outline() {
    if before.tree.is_computer(id) {
      expect model_value(after, id, setting.name) == model_value(before, id, setting.name)
      expect after.entry(id, setting.name) is none or before.entry(id, setting.name) is not none
    }

    if lineage(before, id).any(above => before.entry(above, setting.name)?.is_locked == true) {
      expect after.entry(id, setting.name) == before.entry(id, setting.name)
    }
  }
}

test "cleanup only changes a fleet to shorten it, and leaves nothing for a second run" (
  sprouts: List<Sprout>,
) {
  before = grow(sprouts)
  after = cleaned(before)
  expect after.entry_count() < before.entry_count() or describe(after) == describe(before)
  expect describe(cleaned(after)) == describe(after)
}

// A small tree with one setting, in which defaults and exceptions often meet.
data Member { pick: u8, is_group: Bool, value: Value? }

fn crowded(members: [Member]) -> Fleet {
  var groups: List<Text> = ["."], lines = List<Text>()
  for at, member in members {
    parent = groups[Int(member.pick) % groups.size]
    path: Text = if at == 0 {
      "."
    } else {
      "{parent}/{if member.is_group { "g" } else { "pc" }}{at}"
    }

    if at > 0 and member.is_group { groups.push(path) }
    lines.push(match member.value {
      none => path
      some(:unset) => "{path} usb=-"
      some(value) => "{path} usb={value.name}"
    })
  }

  fleet_of(lines)
}

test "a group that had its own value keeps it, and a second cleanup finds nothing" (
  trees: [[Member; 10]; 20],
) {
  for members in trees {
    before = crowded(members)
    after = cleaned(before)
    for id in before.tree.outline() {
      if before.entry(id, "usb") is not none {
        expect model_value(after, id, "usb") == model_value(before, id, "usb")
      }
    }

    expect after.entry_count() < before.entry_count() or describe(after) == describe(before)
    expect describe(cleaned(after)) == describe(after)
  }
}

// A slow model of cleanup, which searches the tree afresh for each thing that it needs to know.
type Model { start: Fleet, fleet: Fleet, setting: Text }

fn Model.entry(self, id: Id) -> Entry? { @fleet.entry(id, @setting) }

// Returns each id in the group's branch, with the entries from there up to just below the group.
fn Model.ways(self, group: Id) -> List<(Id, List<Entry>)> {
  @fleet.tree.nodes.keys().filter_map(id => {
    line = lineage(@fleet, id)
    (id, line[..try line.find(group)].filter_map(step => @entry(step)))
  })
}

fn Model.overrides(self, group: Id) -> List<(Id, Entry)> {
  @ways(group).filter_map(((id, way)) => {
    own = try @entry(id)
    if way == [own] and not own.is_locked { (id, own) } else { none }
  })
}

fn Model.will_be_inherited(self, group: Id, entry: Entry) -> Bool {
  @ways(group).any(((id, way)) => @fleet.tree.is_computer(id) and way.all(met => met == entry))
}

fn Model.is_shield(self, holder: Id, source: Id?) -> Bool {
  own = @entry(holder) else return false
  var exposed = List<Entry>()
  for id in lineage(@fleet, holder) {
    is_closed = id == source or (id != holder and @entry(id) is not none)
    if is_closed or @will_be_inherited(id, own) { break }
    exposed = @overrides(holder).map(((_, entry)) => entry)
    if id != holder { exposed.append(@overrides(id).map(((_, entry)) => entry)) }
  }

  exposed.any(entry => entry != own and exposed.count(other => other == entry) >= 2)
}

fn Model.drop_if_repeat(edit self, id: Id) {
  above = @fleet.inherited(id, @setting)
  if @entry(id) == Entry { value: above.value } and not (above.is_locked or @is_shield(id, none)) {
    @fleet.clear(id, @setting)
  }
}

fn Model.lift(edit self, group: Id) {
  current = @fleet.effective(group, @setting)
  followers = @ways(group).filter(((_, way)) => way.is_empty()).map(((id, _)) => id)
  if current.is_locked or followers.any(id => @fleet.tree.is_computer(id)) { return }

  is_fixed = followers.any(id => @start.entry(id, @setting) is not none)
  var droppable = Map<Entry, List<Id>>()
  for (id, entry) in @overrides(group) {
    edit ids = droppable.get_or_insert(entry, [])
    if not @is_shield(id, group) { ids.push(id) }
  }

  droppable.retain((entry, ids) => ids.size >= 2 and (entry.value == current.value or not is_fixed))
  choices = droppable.keys()
  best = choices.max_by(entry => (droppable[entry].size, entry.value == current.value)) else return
  @fleet.put(group, @setting, best)
  for id in droppable[best] { @drop_if_repeat(id) }
}

fn model_cleaned(fleet: Fleet) -> Fleet {
  var model = Model { start: fleet, fleet, setting: "" }
  loop {
    count = model.fleet.entry_count()
    for setting in fleet.settings() {
      model.setting = setting
      for id in reverse fleet.tree.outline() {
        if not fleet.tree.is_computer(id) { model.lift(id) }
      }

      for id in fleet.tree.nodes.keys() { model.drop_if_repeat(id) }
    }

    if model.fleet.entry_count() == count { return model.fleet }
  }
}

// Returns a tree that may be deep, in which groups often repeat a value that computers override.
fn tangled(seed: Int) -> Fleet {
  var rng = random.new(seed), fleet = Fleet.new("Acme"), groups: List<Id> = [root]
  for n in 0..4 + rng.below(20) {
    kind: Kind = if rng.below(2) == 0 { :group } else { :computer }
    parent = groups[max(rng.below(groups.size), rng.below(groups.size))]
    id = fleet.add(parent, "n{n}", kind)
    if kind is :group { groups.push(id) }
  }

  for setting in ["dns", "usb", "vpn"] {
    for id in fleet.tree.outline() {
      is_group = groups.has(id)
      if rng.below(if is_group { 2 } else { 10 }) == 0 { continue }
      value = rng.below(if is_group and rng.below(2) == 0 { 1 } else { 4 })
      fleet.put(id, setting, Entry {
        value: if value == 3 { none } else { "{value}" },
        is_locked: is_group and rng.below(15) == 0,
      })
    }
  }

  fleet
}

test "cleanup gives just what the slow model does" {
  set_time_limit(120s)
  fleet = tangled(each(0..1500))
  expect describe(cleaned(fleet)) == describe(model_cleaned(fleet))
}
