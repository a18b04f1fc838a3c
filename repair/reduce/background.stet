// Has the background joints give way first when air is short.

part of reduce

// The background joints bear a shortage alone if they can, or else with the others' help. All the
// joints share it alike if that fails too, or if sharing costs the others less. With only one kind
// of joint, there's only one search.
fn Reducer.put_background_first(edit self, edit draft: Draft, deepest: [Cut]) -> List<Cut>? {
  claim if result is some(chosen) { are_within(chosen, deepest) }
  claim (result is some(chosen) and are_within(chosen, on_background(deepest, draft.figure)))
    or any Reducer.share_shortage(_, _, tried) returned none {
      tried == on_background(deepest, draft.figure)
    }

  (background, others) = (on_background(deepest, draft.figure), on_others(deepest, draft.figure))
  if @share_shortage(edit draft, background) is some(cuts) { return cuts }
  if others.is_empty() { return none }
  if background.is_empty() { return @share_shortage(edit draft, others) }

  alike = @share_shortage(edit draft, deepest)
  shared = @offer(edit draft, alike)

  // Which end of a movement goes first decides where the joint is left, and so which zones it's in.
  (start_first, finish_first) =
    (latest_first(background, :start), latest_first(background, :finish))
  var best = @ask_others(edit draft, start_first, others, shared)
  if finish_first != start_first and not draft.figure.forbidden.is_empty() {
    best = cheaper(best, @ask_others(edit draft, finish_first, others, shared))
  }

  cheaper(best, shared)?.cuts
}

fn Cut.is_on_background(self, figure: Figure) -> Bool {
  figure.joints[@pull.pose.joint].is_background
}

fn on_background(cuts: [Cut], figure: Figure) -> List<Cut> {
  claim every cut: Cut {
    result.has(cut) == (cuts.has(cut) and figure.joints[cut.pull.pose.joint].is_background)
  }

  cuts.filter(cut => cut.is_on_background(figure))
}

fn on_others(cuts: [Cut], figure: Figure) -> List<Cut> {
  cuts.filter(cut => not cut.is_on_background(figure))
}

// A joint's movements can share one allowance, and its latest is the likeliest to help. So this
// goes backward through the joints and their movements, with one end of each movement before the
// other.
fn latest_first(cuts: [Cut], first_end: End) -> List<Cut> {
  claim are_within(result, cuts)

  cuts.sorted_by(
    cut => (-cut.pull.pose.joint, -cut.pull.movement().index, cut.pull.end != first_end)
  )
}

// Cuts that clear the shortage, and what they mean for the unmarked joints.
data Offer {
  cuts: List<Cut>,
  // What's needed of the cuts on those joints.
  asked: List<Cut>,
  // How much smaller that makes all their movements. Marks mustn't cost them more than sharing
  // would, and that rule counts every movement that shrinks, which `total_length` doesn't.
  cost: Int,
}

fn Reducer.offer(edit self, edit draft: Draft, take chosen: List<Cut>?) -> Offer? {
  claim if result is some(offer) { old chosen == offer.cuts }

  cuts = try chosen
  made = @make_needed_cuts(edit draft, cuts)
  cost = draft.changed_movements()
    .filter(movement => not draft.figure.joints[movement.joint].is_background)
    .sum(movement => size_of(draft.accepted, movement) - size_of(draft.trial, movement))
  Offer { cuts, asked: on_others(made, draft.figure), cost }
}

// The first wins a tie.
fn cheaper(take first: Offer?, take second: Offer?) -> Offer? {
  if first is some(one) and second is some(other) and other.cost < one.cost { return second }
  first else second
}

// Returns the cheapest offer in which the others make up what the background joints can't give.
//
// The deepest cuts on the background joints may lead to a forbidden combination, which the others
// can't avoid or have to give more to avoid. Cuts that stop just short of it are then tried too.
fn Reducer.ask_others(
  edit self,
  edit draft: Draft,
  background: [Cut],
  others: [Cut],
  shared: Offer?,
) -> Offer? {
  claim if result is some(offer) { are_within(offer.cuts, background + others) }

  cuts = @top_up(edit draft, background, others)
  var best = @offer(edit draft, cuts), tried: List<List<Cut>> = [background]

  // Where the background joints have to stop depends on how much the others give. That isn't known
  // until they have stopped, so there are three guesses at it.
  rest_after_deepest = asked_in(best)
  nothing = List<Cut>()
  share_without_marks = asked_in(shared)
  for guess in [rest_after_deepest, nothing, share_without_marks] {
    invariant if best is some(offer) { are_within(offer.cuts, background + others) }

    harmless = up_to_zones(edit draft, @goal, guess, background)
    if tried.has(harmless) { continue }
    topped_up = @top_up(edit draft, harmless, others)
    best = cheaper(best, @offer(edit draft, topped_up))
    tried.push(harmless)
  }

  best
}

fn asked_in(offer: Offer?) -> List<Cut> { offer?.asked else [] }

// The background joints give all of their cuts, and the others share what's still short. The others
// come last in the result, so that they're trimmed first.
fn Reducer.top_up(edit self, edit draft: Draft, background: [Cut], others: [Cut]) -> List<Cut>? {
  claim if result is some(chosen) { are_within(chosen, background + others) }

  cuts = try @share_shortage(edit draft, fixed(background) + others)
  rest = adjustable(@make_needed_cuts(edit draft, cuts))

  // Not all of that may help, so the background joints share just what does.
  released(@scale_shares(edit draft, background + fixed(rest)) else cuts)
}
