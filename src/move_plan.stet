// A move that's waiting to be accepted, worked out in both ways. This module doesn't draw anything.
import ./changes { EntryPreview, ValuePreview }
import ./fleet { Fleet, same_values }
import ./move { Conflict, drops_just_supplied, drops_safely, only_overrides, prevents }
import ./tree { Id, is_moved }
import ./wording { headcount }

pub type Keeping = kept(EntryPreview) | refused(List<Conflict>)

pub type Plan {
  pub readonly top: Id,
  pub readonly destination: Id,
  pub readonly adopting: ValuePreview,
  // Counting who's affected is too slow to do for each frame.
  pub readonly adopting_effect: Text,
  pub readonly keeping: Keeping,
}
  claim is_moved(@adopting.before.tree, @adopting.after.tree, @top, @destination)
  claim identical(@adopting.after.entries, @adopting.before.entries)
  claim match @keeping {
    :kept(preview) => identical(preview.before, @adopting.before)
      and is_moved(preview.before.tree, preview.after.tree, @top, @destination)
      and same_values(preview.before.value, preview.after.value)
      and only_overrides(preview.before.value, preview.after.value, @top)
      and drops_just_supplied(preview.before.value, preview.after.value, @top, @destination)
      and drops_safely(preview.before.value, preview.after.value, @top)
    :refused(conflicts) => not conflicts.is_empty() and every conflict in conflicts {
      prevents(@adopting.before.value, @top, @destination, conflict)
    }
  }

pub fn Plan.new(fleet: Frozen<Fleet>, top: Id, destination: Id) -> Plan {
  claim if succeeds {
    identical(result.adopting.before, fleet)
      and result.top == top
      and result.destination == destination
  }

  adopting = ValuePreview.new(fleet, move.adopting(fleet.value, top, destination))
  keeping: Keeping = match move.keeping(fleet.value, top, destination) {
    :kept(moved) => :kept(EntryPreview.new(fleet, moved))
    :refused(conflicts) => :refused(conflicts)
  }

  Plan { top, destination, adopting_effect: effect_of(adopting), adopting, keeping }
}

// Returns the fleet after the move, or none if it's refused.
pub fn Plan.outcome(self, keeps_behavior: Bool) -> Frozen<Fleet>? {
  if not keeps_behavior { return @adopting.after }
  if @keeping is :kept(preview) { preview.after } else { none }
}

fn effect_of(adopting: ValuePreview) -> Text {
  changes = adopting.rows
  if changes.is_empty() { return "No value changes." }
  affected = headcount(adopting.before.tree, Set.of(changes.map(change => change.id)).keys())
  "{changes.size.with_noun("value changes", "values change")}, on {affected}."
}

pub fn Keeping.effect(self) -> Text {
  match self {
    :kept(preview) => {
      dropped = preview.rows.count(change => change.after is none)
      taken = (preview.rows.size - dropped).with_noun("override", "overrides")
      if dropped == 0 { return "Takes {taken}. No value changes." }

      // At 80 columns, the two sentences don't fit on one line.
      "Takes {taken} and drops {dropped.with_commas()}.\nNo value changes."
    }
    :refused(conflicts) => "Refused, because of {conflicts.size.with_noun("lock", "locks")}."
  }
}
