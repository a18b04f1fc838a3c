// Finds how deep some cuts have to be, if they keep their proportions.

part of reduce

// A deeper cut isn't always safer, since it may leave a joint in a forbidden zone. So this many
// depths are tried in turn, before the first that works is refined.
const depth_count = 8

// Scales all of some cuts alike, to the least depth that's found to meet the goal.
fn Reducer.find_depth(edit self, edit draft: Draft, deepest: [Cut]) -> List<Cut>? {
  claim if result is some(chosen) { are_within(chosen, deepest) }

  whole = try adjustable(deepest).map(cut => cut.amount).max()
  var too_little = 0
  for part in depths_to_try(edit draft, @goal, deepest, whole) {
    if @try_cuts(edit draft, scaled(deepest, part, whole)) {
      least = bisect(too_little, part, each => @try_cuts(edit draft, scaled(deepest, each, whole)))
      return scaled(deepest, least, whole)
    }

    too_little = part
  }

  none
}

// Returns even steps up to `whole`, and the depth that just meets the goal without any retiming.
fn depths_to_try(edit draft: Draft, goal: Goal, deepest: [Cut], whole: Int) -> List<Int> {
  draft.discard_trial()
  var depths = List<Int>(), previous = 0, was_met = false
  while previous < whole {
    part = min(previous + whole.ceil_div(depth_count), whole)
    if not was_met and meets_goal(edit draft, goal, scaled(deepest, part, whole)) {
      was_met = true
      depths.push(
        bisect(previous, part, each => meets_goal(edit draft, goal, scaled(deepest, each, whole)))
      )
    }

    depths.push_unique(part)
    previous = part
  }

  depths
}

// This doesn't ask whether the cuts make anything else worse.
fn meets_goal(edit draft: Draft, goal: Goal, cuts: [Cut]) -> Bool {
  make_cuts(edit draft, cuts)
  goal.is_met_by_trial(draft)
}

// Given a number that's too little and one that works, returns one that works where one less
// doesn't.
fn bisect(too_little: Int, enough: Int, works: fn(Int) -> Bool) -> Int {
  var low = too_little, high = enough
  while high - low > 1 {
    middle = low + (high - low) / 2
    if works(middle) { high = middle } else { low = middle }
  }

  high
}
