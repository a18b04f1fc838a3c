// Shares a shortage of air among movements, by what each can really lose.
//
// All of this needs a joint's cuts to be next to one another, and a movement's two cuts as well.
// `pulls_for` claims that order. The background joints' cuts may be put in another by
// `latest_first`, which keeps them together too.

part of reduce

// Returns cuts that clear the shortage, in which all the movements have a share.
fn Reducer.share_shortage(edit self, edit draft: Draft, deepest: [Cut]) -> List<Cut>? {
  claim if result is some(chosen) { are_within(chosen, deepest) }

  if @scale_shares(edit draft, deepest) is some(cuts) { return cuts }
  harmless = try halved_out_of_zones(edit draft, @goal, deepest)
  @scale_shares(edit draft, harmless)
}

// This is like `find_depth`, but first leaves each movement only what it can really lose.
fn Reducer.scale_shares(edit self, edit draft: Draft, deepest: [Cut]) -> List<Cut>? {
  claim if result is some(chosen) { are_within(chosen, deepest) }

  balanced = counted_once(edit draft, from_both_ends(draft.accepted, deepest))
  if @find_depth(edit draft, balanced) is some(cuts) { return cuts }

  // Where a movement's two ends meet may be forbidden, while one end could have gone all the way.
  one_sided = counted_once(edit draft, deepest)
  if one_sided == balanced or not is_forbidden(edit draft, @goal, balanced) { return none }
  @find_depth(edit draft, one_sided)
}

// Shortens cuts so that none takes from its movement what an earlier one has taken already. That
// may be the cut at its other end, or one on a neighbor that shares its peak.
fn counted_once(edit draft: Draft, cuts: [Cut]) -> List<Cut> {
  claim are_within(result, cuts)

  draft.discard_trial()
  var counted = List<Cut>()
  for ends in cuts.chunks_by(cut => cut.pull.movement()) {
    size = size_of(draft.accepted, ends[0].pull.movement())
    taken = size - size_of(draft.trial, ends[0].pull.movement())
    var left = max(0, min(size, total_length(ends)) - taken)
    for cut in ends {
      amount = min(cut.amount, left)
      left -= amount
      cut.pull.apply(edit draft, amount)
      counted.push(Cut { ..cut, amount })
    }
  }

  counted
}

// Where a joint has just one movement to give, its two ends divide that by their allowances.
fn from_both_ends(show: Show, cuts: [Cut]) -> List<Cut> {
  claim are_within(result, cuts)

  var divided = List<Cut>()
  for own in cuts.chunks_by(cut => cut.pull.pose.joint) {
    movement = own[0].pull.movement()
    size = size_of(show, movement)
    if own.all(cut => cut.pull.movement() == movement) and total_length(own) > size {
      divided += scaled(own, size, total_length(own))
    } else {
      divided.extend(own)
    }
  }

  divided
}
