// Shortens cuts that would lead to a forbidden combination. There are two ways, which find
// different repairs, so neither can stand in for the other.

part of reduce

// Halves each cut until it leads to no forbidden combination, and returns none if none needs that.
//
// This is for cuts that will share the work. A joint that went right up to its zone could leave the
// next one no room to move, and halving usually stops well short of that.
fn halved_out_of_zones(edit draft: Draft, goal: Goal, deepest: [Cut]) -> List<Cut>? {
  claim if result is some(halved) { are_within(halved, deepest) }

  draft.discard_trial()
  var cuts = copy deepest
  for index in 0..cuts.size {
    while cuts[index].amount > 0 and not cuts[index].is_fixed {
      if not is_forbidden(edit draft, goal, cuts[..index + 1]) { break }
      cuts[index].amount /= 2
    }
  }

  if cuts == deepest { none } else { cuts }
}

// Leaves each cut that needs shortening so deep that one unit more would be forbidden. The `given`
// cuts are made too.
//
// This is for background joints, which have to give all that helps. Whatever halving left unused
// would be taken from the other joints.
fn up_to_zones(edit draft: Draft, goal: Goal, given: [Cut], take cuts: List<Cut>) -> List<Cut> {
  claim are_within(result, old cuts)

  draft.discard_trial()
  for index in 0..cuts.size {
    if not is_forbidden(edit draft, goal, given + cuts[..index + 1]) { continue }
    too_deep = bisect(0, cuts[index].amount, amount => {
      cuts[index].amount = amount
      is_forbidden(edit draft, goal, given + cuts[..index + 1])
    })

    cuts[index].amount = too_deep - 1
  }

  cuts
}

fn is_forbidden(edit draft: Draft, goal: Goal, cuts: [Cut]) -> Bool {
  make_cuts(edit draft, cuts)
  forbidden_obstacle(draft, goal) is not none
}
