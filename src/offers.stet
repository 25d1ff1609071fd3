// Which value each group should take, so that a branch stores as few as it can.
//
// What's best for a group depends only on the value that it inherits. So this works from the bottom
// up, and tells each group how much its branch would save by inheriting each value, compared with
// one that no computer has.
import ./tree { Id, Tree }

// The best value to give a group, and those that it would do at least as well to inherit.
pub type Offer { value: Text?, as_good: Set<Text?> }

// Returns the value that the group should come to.
pub fn Offer.choose(self, inherited: Text?) -> Text? {
  if @as_good.has(inherited) { inherited } else { @value }
}

// A value that isn't listed saves nothing.
type Savings = Map<Text?, Int>

// `free` has the ids whose entries may change, each after its group, and `values` has the value
// that each computer has to keep. A group gets no offer if it should inherit whatever comes.
pub fn best_offers(tree: Tree, free: [Id], values: Map<Id, Text?>) -> Map<Id, Offer> {
  // A group's entry costs a little more than a computer's. That breaks a tie, but can never add up
  // to another entry.
  override_cost = free.size + 1
  group_cost = override_cost + 1

  var offers = Map<Id, Offer>(), of_members = Map<Id, Savings>()
  for id in reverse free {
    var savings = of_members.swap_remove(id) else Map()
    if tree.is_computer(id) {
      savings[values[id]] = override_cost
    } else if weigh(edit savings, group_cost) is some(offer) {
      offers[id] = offer
    }

    if tree.parent(id) is some(parent) {
      add(edit of_members.get_or_insert(parent, Map()), savings)
    }
  }

  offers
}

// Turns the savings of a group's members into its own, given that it could take a value at `cost`.
fn weigh(edit savings: Savings, cost: Int) -> Offer? {
  var greatest = 0
  for _, saving in savings { greatest = max(greatest, saving) }
  gain = greatest - cost
  if gain <= 0 { return none }

  // "Not set" comes first, and the order of UTF-8 bytes is that of code points.
  tied = savings.keys().filter(value => savings[value] == greatest)
  best = tied.min_by(value => (value is not none, value else "")) else panic("one is the greatest")

  // The group can have that gain whatever it inherits, so only what's beyond it counts above.
  savings.retain((_, saving) => saving >= gain)
  for _, edit saving in savings { saving -= gain }
  Offer { value: best, as_good: Set.of(savings.keys()) }
}

fn add(edit total: Savings, take more: Savings) {
  // Going through the smaller one keeps a deep tree quick when every computer has its own value.
  if more.size > total.size { swap(edit total, edit more) }
  for value, saving in more { total.get_or_insert(value, 0) += saving }
}
