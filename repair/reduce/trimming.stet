// Takes cuts that work, and gives back whatever isn't needed of them.

part of reduce

// Takes cuts that work, and leaves in the trial only those whose joints no timing could spare.
// Returns the cuts that it made.
fn Reducer.make_needed_cuts(edit self, edit draft: Draft, take cuts: List<Cut>) -> List<Cut> {
  claim are_within(result, old cuts) and reduces_only(draft, old cuts)

  loop {
    made = @make_trimmed_cuts(edit draft, cuts)
    if joints_of(made).size == 1 { return made }
    fewer = @spare_joints(edit draft, made)
    if fewer == made { break }
    cuts = fewer
  }

  // Trying to spare a joint has replaced the trial.
  @make_trimmed_cuts(edit draft, cuts)
}

fn Reducer.make_trimmed_cuts(edit self, edit draft: Draft, cuts: [Cut]) -> List<Cut> {
  if not @try_cuts(edit draft, cuts) { panic("these cuts worked before") }
  trim(edit draft, @goal, cuts)
}

// Drops the cuts on each joint in turn, if the rest work with some timing.
fn Reducer.spare_joints(edit self, edit draft: Draft, take cuts: List<Cut>) -> List<Cut> {
  claim are_within(result, old cuts)

  for joint in joints_of(adjustable(cuts)) {
    rest = cuts.filter(cut => cut.pull.pose.joint != joint)
    if @try_cuts(edit draft, rest) { cuts = rest }
  }

  cuts
}

fn joints_of(cuts: [Cut]) -> Set<Int> { Set.of(cuts.map(cut => cut.pull.pose.joint)) }

// Gives back as much of each cut as the trial's timing can do without, and returns what's left.
fn trim(edit draft: Draft, goal: Goal, take cuts: List<Cut>) -> List<Cut> {
  claim are_within(result, old cuts) and reduces_only(draft, old cuts)

  for index in reverse 0..cuts.size {
    if cuts[index].is_fixed { continue }
    needed = bisect(-1, cuts[index].amount, amount => {
      cuts[index].amount = amount
      make_cuts(edit draft, cuts)

      // Most of these amounts don't meet the goal, which is much the quicker thing to find out.
      goal.is_met_by_trial(draft) and is_solved(draft, goal)
    })

    cuts[index].amount = needed
  }

  make_cuts(edit draft, cuts)
  cuts.filter(cut => cut.amount > 0)
}
