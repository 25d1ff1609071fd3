import ./helpers { Setting, Sprout, describe, fleet_of, grow, lineage, model_value }

fn clean(lines: [Text]) -> List<Text> { describe(cleaned(fleet_of(lines))) }

fn is_left_alone(lines: [Text]) -> Bool { clean(lines) == describe(fleet_of(lines)) }

test "the commonest value goes to the parent, and the odd ones stay" {
  expect clean(["pc-1 dns=b", "pc-2 dns=b", "pc-3 dns=a", "pc-4 dns=a", "pc-5 dns=a"])
    == [". dns=a", "pc-1 dns=b", "pc-2 dns=b", "pc-3", "pc-4", "pc-5"]
}

test "a value rises by several levels, and from a computer that's alone in its group" {
  expect clean(["A/pc-1 dns=a", "A/pc-2 dns=a", "B/pc-3 dns=a", "Empty"])
    == [". dns=a", "A", "A/pc-1", "A/pc-2", "B", "B/pc-3", "Empty"]
}

test "a value stops below a group that another computer inherits from" {
  expect clean(["A/pc-1 dns=a", "A/pc-2 dns=a", "B/pc-3"])
    == [".", "A dns=a", "A/pc-1", "A/pc-2", "B", "B/pc-3"]
  expect is_left_alone([". dns=b", "pc-1 dns=a", "pc-2 dns=a", "pc-3"])
}

test "a value that's only used once stays where it is" {
  expect is_left_alone(["A/pc-1 dns=a", "B/pc-2 dns=b"]) and is_left_alone([])
}

test "a tie goes to the value that the group has" {
  kept = each("a", "b")
  expect clean([". dns={kept}", "pc-1 dns=a", "pc-2 dns=a", "pc-3 dns=b", "pc-4 dns=b"])[0]
    == ". dns={kept}"
}

test "an override that repeats what it inherits is dropped" {
  expect clean([". dns=a", "A/pc-1 dns=a vpn=-", "pc-2"]) == [". dns=a", "A", "A/pc-1", "pc-2"]
  expect is_left_alone([". dns=a", "A dns=b", "A/pc-1 dns=a", "A/pc-2"])
}

test "dropping a value that nothing uses lets the ones below it rise" {
  expect clean([". dns=a", "A dns=a", "A/pc-1 dns=b", "pc-2 dns=c", "B dns=a", "B/pc-3 dns=b"])[0]
    == ". dns=b"
}

test "locks, and the values that they overrule, are left alone" {
  expect is_left_alone([". vpn=on", "A vpn!=on", "A/pc-1", "B vpn!=on", "B/pc-2"])
  expect is_left_alone([". vpn!=on", "A/pc-1 vpn=off", "A/pc-2 vpn=off", "pc-3 vpn=on"])
}

test "by the model, cleanup keeps every computer's values and overruled entries" (
  sprouts: List<Sprout>,
  setting: Setting,
) {
  before = grow(sprouts)
  after = cleaned(before)
  for id in before.tree.outline() {
    if before.tree.is_computer(id) {
      expect model_value(after, id, setting.name) == model_value(before, id, setting.name)
      expect after.entry(id, setting.name) is none or before.entry(id, setting.name) is not none
    }

    if lineage(before, id).any(above => before.entry(above, setting.name)?.is_locked == true) {
      expect after.entry(id, setting.name) == before.entry(id, setting.name)
    }
  }
}

test "cleanup only changes a fleet to shorten it, and leaves nothing for a second run" (
  sprouts: List<Sprout>,
) {
  before = grow(sprouts)
  after = cleaned(before)
  expect after.entry_count() < before.entry_count() or describe(after) == describe(before)
  expect describe(cleaned(after)) == describe(after)
}
