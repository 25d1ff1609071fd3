import ./helpers {
  Setting, Sprout, describe, fleet_of, grow, id_of, lineage, model_source, model_value,
}
import ./tree { Problem, root }

// Moves the branch into New.
fn keep(lines: [Text], name: Str) -> Outcome {
  fleet = fleet_of(lines)
  keeping(fleet, id_of(fleet, name), id_of(fleet, "New"))
}

fn kept(lines: [Text], name: Str) -> List<Text> {
  :kept(moved) = keep(lines, name) else panic("it was refused")
  describe(moved)
}

test "a branch that adopts takes its new surroundings, and keeps its own values" {
  fleet = fleet_of(["New dns=b proxy=b", "Old dns=a", "Old/Lab proxy=c", "Old/Lab/pc-1"])
  moved = adopting(fleet, id_of(fleet, "Lab"), id_of(fleet, "New"))
  computer = id_of(moved, "pc-1")
  expect moved.tree.path(computer) == "Acme/New/Lab/pc-1"
  expect moved.effective(computer, "dns").value == "b"
    and moved.effective(computer, "proxy").value == "c"
}

test "keeping adds only the overrides that are needed, even for a value that wasn't set" {
  expect kept([". zone=a", "New dns=b proxy=a vpn=on", "Old dns=a proxy=a", "Old/Lab/pc-1"], "Lab")
    == [
      ". zone=a",
      "New dns=b proxy=a vpn=on",
      "New/Lab dns=a vpn=-",
      "New/Lab/pc-1",
      "Old dns=a proxy=a",
    ]
}

test "a group takes along the lock that it leaves, and a computer takes the value" {
  lines: List<Text> = ["New", "Old vpn!=on", "Old/Lab", "Old/Lab/pc-1 vpn=off"]
  expect kept(lines, "Lab")
    == [".", "New", "New/Lab vpn!=on", "New/Lab/pc-1 vpn=off", "Old vpn!=on"]
  expect kept(lines, "pc-1") == [".", "New", "New/pc-1 vpn=on", "Old vpn!=on", "Old/Lab"]
}

test "a lock that agrees with the whole branch is no obstacle" {
  expect kept(["New vpn!=on", "Lab vpn=on", "Lab/pc-1"], "Lab")
    == [".", "New vpn!=on", "New/Lab vpn=on", "New/Lab/pc-1"]
}

test "keeping drops what the destination supplies, at any depth, and nothing outside the branch" {
  lines: List<Text> = [
    "New printer=p",
    "New/pc0 printer=p",
    "Old printer=p",
    "Old/Team/Desk printer=p",
    "Old/Team/Desk/pc1 printer=p",
    "Old/Team/Desk/pc2 printer=P",
  ]
  expect kept(lines, "Team") == [
    ".",
    "New printer=p",
    "New/Team",
    "New/Team/Desk",
    "New/Team/Desk/pc1",
    "New/Team/Desk/pc2 printer=P",
    "New/pc0 printer=p",
    "Old printer=p",
  ]
}

test "not set is the same as no value, but an empty value and other repeats stay" {
  expect kept(["New", "Team vpn=always", "Team/pc1 note= vpn=always", "Team/pc2 note=-"], "Team")
    == [".", "New", "New/Team vpn=always", "New/Team/pc1 note= vpn=always", "New/Team/pc2"]
}

test "locks stay, and so do the values that they overrule after the move" {
  lines: List<Text> = [
    "New disk!=on usb=blocked",
    "Team disk=on usb!=blocked",
    "Team/pc1 disk=on usb=blocked",
  ]
  expect kept(lines, "Team") == [".", lines[0], "New/{lines[1]}", "New/{lines[2]}"]
}

test "the destination's value stays where it overrides another inside the branch" {
  expect kept(["New dns=p", "Team dns=q", "Team/Desk dns=p", "Team/Desk/pc1 dns=p"], "Team")
    == [".", "New dns=p", "New/Team dns=q", "New/Team/Desk dns=p", "New/Team/Desk/pc1"]
  expect kept(["New", "Team dns=q", "Team/pc1 dns=-"], "Team")
    == [".", "New", "New/Team dns=q", "New/Team/pc1 dns=-"]
}

test "the destination's value stays below an override that the move adds" {
  expect kept(["New dns=p vpn=on", "Old dns=q", "Old/Team/pc1 dns=p vpn=on"], "Team")
    == [".", "New dns=p vpn=on", "New/Team dns=q vpn=-", "New/Team/pc1 dns=p vpn=on", "Old dns=q"]
}

test "a computer that leaves a lock holds the locked value only if it wouldn't inherit it" {
  computer = "Old/pc1 vpn={each("on", "off")}"
  expect kept(["New vpn=on", "Old vpn!=on", computer], "pc1").has("New/pc1")
  expect kept(["New vpn=off", "Old vpn!=on", computer], "pc1").has("New/pc1 vpn=on")
}

test "a refusal names the highest lock on each setting, and a computer that it would change" {
  fleet =
    fleet_of(["EU vpn!=on", "EU/New dns!=a vpn!=off", "Lab vpn=on", "Lab/pc-1", "Lab/pc-2 vpn=off"])
  expect keeping(fleet, id_of(fleet, "Lab"), id_of(fleet, "New")) is :refused(found)
    and found == [
      Conflict {
        setting: "dns",
        holder: id_of(fleet, "New"),
        locked_value: "a",
        member: id_of(fleet, "pc-1"),
      },
      Conflict {
        setting: "vpn",
        holder: id_of(fleet, "EU"),
        locked_value: "on",
        member: id_of(fleet, "pc-2"),
      },
    ]
}

test "a move into the branch itself, a computer or a taken name is refused" {
  fleet = fleet_of(["Lab/Inner/pc-1", "pc-1"])
  (lab, inner) = (id_of(fleet, "Lab"), id_of(fleet, "Inner"))
  expect keeping(fleet, lab, each(lab, inner)) fails Problem.inside_itself
  expect keeping(fleet, root, lab) fails Problem.is_root
  expect adopting(fleet, id_of(fleet, "pc-1"), root) fails Problem.name_taken
  expect adopting(fleet, inner, fleet.tree.outline()[4]) fails Problem.not_a_group
}

// A move may drop a value that's the same as the destination's, with no lock on it or above it, if
// its holder would inherit the same without it. This finds that out by trying the drop.
fn model_can_drop(fleet: Fleet, destination: Id, id: Id, setting: Str) -> Bool {
  own = fleet.entry(id, setting) else return false
  if own.value != model_value(fleet, destination, setting) { return false }
  if lineage(fleet, id).any(above => fleet.entry(above, setting)?.is_locked == true) {
    return false
  }

  var without = copy fleet
  without.clear(id, setting)
  model_value(without, id, setting) == own.value
}

test "by the model, a move keeps every value and drops what it can, unless a lock forbids it" (
  sprouts: List<Sprout>,
  picks: (u8, u8),
) {
  fleet = grow(sprouts)
  ids = fleet.tree.outline()
  top = ids[Int(picks.0) % ids.size]
  groups = ids.filter(id => not fleet.tree.is_computer(id) and not lineage(fleet, id).has(top))
  if groups.is_empty() { return }
  destination = groups[Int(picks.1) % groups.size]

  is_forbidden = Setting.all.any(setting => {
    source = model_source(fleet, destination, setting.name) else return false
    lock = fleet.entries[source][setting.name]
    lock.is_locked
      and ids.any(
        id => lineage(fleet, id).has(top) and model_value(fleet, id, setting.name) != lock.value
      )
  })

  :kept(moved) = keeping(fleet, top, destination) else {
    expect is_forbidden
    return
  }

  expect not is_forbidden and moved.tree.parent(top) == destination
  for id in ids {
    expect moved.tree.depth(id) == lineage(moved, id).size - 1
    for setting in Setting.all {
      expect model_value(moved, id, setting.name) == model_value(fleet, id, setting.name)
      is_in_branch = lineage(fleet, id).has(top)
      expect not (is_in_branch and model_can_drop(moved, destination, id, setting.name))
      if id == top or moved.entry(id, setting.name) == fleet.entry(id, setting.name) { continue }

      var restored = copy moved
      restored.put(id, setting.name, fleet.entry(id, setting.name) else panic("an entry was added"))
      expect is_in_branch and moved.entry(id, setting.name) is none
      expect model_can_drop(restored, destination, id, setting.name)
    }
  }
}

test "a name is taken whatever its case, but not by the branch itself" {
  fleet = fleet_of(["Lab/pc-A", "New/pc-a", "New/pc-2"])
  (computer, new) = (id_of(fleet, "pc-A"), id_of(fleet, "New"))
  expect adopting(fleet, computer, new) fails Problem.name_taken
  expect keeping(fleet, computer, new) fails Problem.name_taken
  expect describe(adopting(fleet, id_of(fleet, "pc-2"), new)) == describe(fleet)
}
