// Shortens cuts that would lead to a forbidden combination.

part of reduce

// Shortens each cut until it leads to no forbidden combination. Returns none if that changes
// nothing.
fn avoiding_zones(edit draft: Draft, goal: Goal, deepest: [Cut]) -> List<Cut>? {
  claim if result is some(halved) { are_within(halved, deepest) }

  draft.discard_trial()
  var cuts = copy deepest
  for index in 0..cuts.size {
    while cuts[index].amount > 0 and not cuts[index].is_fixed {
      if not is_forbidden(edit draft, goal, cuts[..index + 1]) { break }
      cuts[index].amount /= 2
    }
  }

  if cuts == deepest { none } else { cuts }
}

// This is like `avoiding_zones`, but leaves each cut so deep that one unit more would be forbidden.
// The `given` cuts are made too.
fn up_to_zones(edit draft: Draft, goal: Goal, given: [Cut], take cuts: List<Cut>) -> List<Cut> {
  claim are_within(result, old cuts)

  draft.discard_trial()
  for index in 0..cuts.size {
    if not is_forbidden(edit draft, goal, given + cuts[..index + 1]) { continue }
    too_deep = bisect(0, cuts[index].amount, amount => {
      cuts[index].amount = amount
      is_forbidden(edit draft, goal, given + cuts[..index + 1])
    })

    cuts[index].amount = too_deep - 1
  }

  cuts
}

fn is_forbidden(edit draft: Draft, goal: Goal, cuts: [Cut]) -> Bool {
  make_cuts(edit draft, cuts)
  forbidden_obstacle(draft, goal) is not none
}
