// A cut is a pull of some length. A reduction is a list of cuts, which are made in order.

part of reduce

// A cut that's fixed keeps its amount while the others are scaled, trimmed or dropped.
data Cut { pull: Pull, amount: Int, is_fixed: Bool = false }

fn fixed(cuts: [Cut]) -> List<Cut> { cuts.map(cut => Cut { ..cut, is_fixed: true }) }
fn released(cuts: [Cut]) -> List<Cut> { cuts.map(cut => Cut { ..cut, is_fixed: false }) }
fn adjustable(cuts: [Cut]) -> List<Cut> { cuts.filter(cut => not cut.is_fixed) }

// This is how far the cuts pull their own poses. It takes no trial to work out, but it isn't what
// the movements lose, since a pull on a peak also shrinks the movement beyond it. It serves to
// choose among the edges of zones, for which no rule gives a measure. The rule for background
// joints does, so an `Offer` measures the movements themselves.
fn total_length(cuts: [Cut]) -> Int { cuts.sum(cut => cut.amount) }

fn size_of(show: Show, movement: PoseId) -> Int { show.movement_to(movement).distance() }

fn scaled(cuts: [Cut], part: Int, whole: Int) -> List<Cut> {
  cuts.map(cut => {
    if cut.is_fixed { return cut }
    amount =
      cut.amount.mul_div(part, whole, :ceiling) else panic("a part is no larger than the whole")
    Cut { ..cut, amount }
  })
}

// Replaces the trial's cuts, and keeps its timing.
fn make_cuts(edit draft: Draft, cuts: [Cut]) {
  claim reduces_only(draft, cuts)

  draft.restore_positions()
  for cut in cuts { cut.pull.apply(edit draft, cut.amount) }
}
