// Why a lift is safe. The lemma goes by induction up the tree.
part of cleanup

proof fn lift_reaches_only_followers(
  before: Fleet,
  after: Fleet,
  group: Id,
  setting: Str,
  id: Id,
  name: Text,
) {
  require identical(after.tree, before.tree) and same_entries_except(after, before, group, setting)
  require not resolved(before, group, setting).is_locked and not locks(after, group, setting)
  claim if name == setting and follows(before, id, group, setting) {
    not resolved(before, id, name).is_locked
      and not resolved(after, id, name).is_locked
      and resolved(before, id, name).value == resolved(before, group, name).value
      and resolved(after, id, name).value == resolved(after, group, name).value
  } else {
    resolved(after, id, name) == resolved(before, id, name)
  }

  decreases before.tree.depth(id)

  if before.tree.parent(id) is some(parent) {
    lift_reaches_only_followers(before, after, group, setting, parent, name)
  }
}
