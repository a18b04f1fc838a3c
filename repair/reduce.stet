// Looks for a small reduction that meets a goal, together with whatever timing helps. Unlike the
// search for a timing, this doesn't try every possibility.

import /core/frames { Frames }
import /core/meaning { is_pose_of, pose_of }
import /core/show { Figure, PoseId, Show }
import /core/track { movement_to }
import ./draft { Draft }
import ./edge { Edge, edges_of }
import ./forbidden { forbidden_obstacle }
import ./goal { Goal }
import ./pull { Pull, pulls_for, pulls_on_position }
import ./timing { Outcome, find_timing, is_solved }

// A cut that's fixed keeps its amount while the others are scaled, trimmed or dropped.
data Cut { pull: Pull, amount: Int, is_fixed: Bool = false }

fn fixed(cuts: [Cut]) -> List<Cut> { cuts.map(cut => Cut { ..cut, is_fixed: true }) }
fn released(cuts: [Cut]) -> List<Cut> { cuts.map(cut => Cut { ..cut, is_fixed: false }) }
fn adjustable(cuts: [Cut]) -> List<Cut> { cuts.filter(cut => not cut.is_fixed) }

fn Cut.is_on_background(self, figure: Figure) -> Bool {
  figure.joints[@pull.pose.joint].is_background
}

fn on_background(cuts: [Cut], figure: Figure) -> List<Cut> {
  claim every cut: Cut {
    result.has(cut) == (cuts.has(cut) and figure.joints[cut.pull.pose.joint].is_background)
  }

  cuts.filter(cut => cut.is_on_background(figure))
}

fn on_others(cuts: [Cut], figure: Figure) -> List<Cut> {
  cuts.filter(cut => not cut.is_on_background(figure))
}

spec fn spares(cuts: [Cut], joint: Int) -> Bool {
  every cut in cuts { cut.pull.pose.joint != joint }
}

// The cuts are on no joint that the wider ones spare.
spec fn are_within(cuts: [Cut], wider: [Cut]) -> Bool {
  every joint: Int {
    if spares(wider, joint) { spares(cuts, joint) }
  }
}

// The trial reduces no joint that the cuts spare.
spec fn reduces_only(draft: Draft, cuts: [Cut]) -> Bool {
  every id: PoseId {
    if is_pose_of(draft.trial, id) and spares(cuts, id.joint) {
      pose_of(draft.trial, id).position == pose_of(draft.accepted, id).position
    }
  }
}

// A deeper cut isn't always safer, since it may leave a joint in a forbidden zone. So this many
// depths are tried in turn, before the first that works is refined.
const depth_count = 8

// Tries cuts for one goal, and remembers whether a search for their timing was cut short.
type Reducer { goal: Goal, search_limit: Int, reached_limit: Bool = false }
  claim every method {
    @reached_limit == (old @reached_limit or find_timing returned :reached_limit)
  }

// If a reduction is found, it's left in the draft's trial.
pub fn find_reduction(edit draft: Draft, goal: Goal, search_limit: Int) -> Outcome {
  claim if result is :found { draft.spares_bystanders(goal) }
  claim if result is not :found {
    (result is :reached_limit) == find_timing returned :reached_limit
  }

  // An unmarked joint is reduced for air only if all the background joints' cuts weren't enough.
  claim if result is :found and goal is :enough_air(_) and not draft.spares_unmarked() {
    any deepest_cuts returned deepest {
      any Reducer.choose_cuts(_, _, tried) returned none {
        tried == on_background(deepest, draft.figure)
      }
    }
  }

  draft.discard_trial()
  deepest = deepest_cuts(draft, goal)
  var reducer = Reducer { goal, search_limit }
  chosen = match goal {
    :enough_air(_) => reducer.put_background_first(edit draft, deepest)
    :apart(index, frames) =>
      reducer.stop_at_edges(edit draft, deepest, edges_of(draft.figure, index), frames)
    :in_range(_) | :slow_enough(_) => reducer.choose_cuts(edit draft, deepest)
  }

  cuts = chosen else return if reducer.reached_limit { :reached_limit } else { :exhausted }
  _ = reducer.make_needed_cuts(edit draft, cuts)
  :found
}

fn deepest_cuts(draft: Draft, goal: Goal) -> List<Cut> {
  pulls_for(draft, goal)
    .map(pull => Cut { pull, amount: pull.room(draft) })
    .filter(cut => cut.amount > 0)
}

// A cut drags other poses along, so the cuts that clear a collision may take some of them past the
// zone's edge. Those cuts are only used if stopping at the edge doesn't work.
fn Reducer.stop_at_edges(
  edit self,
  edit draft: Draft,
  deepest: [Cut],
  edges: [Edge],
  frames: Frames,
) -> List<Cut>? {
  cuts = @choose_cuts(edit draft, deepest) else return @choose_edge(edit draft, edges, frames)
  made = @make_needed_cuts(edit draft, cuts)
  approached = edges.filter(edge => edge.is_approached(draft))
  passed = approached.filter(edge => edge.is_passed(draft))
  if passed.is_empty() { return cuts }

  // Poses on the far side of the zone may be dragged into it, and then have to come out too.
  dragged = draft.affected_frames(frames, _ => true) else panic("there's a target")
  stopped = @choose_edge(edit draft, passed, frames) else @choose_edge(edit draft, passed, dragged)
  if stopped is some(found) {
    // If that loses more, another joint may be the better one to give way.
    if total(found) <= total(made) { return found }
    rival = @choose_edge(edit draft, edges, frames) else return found
    return if total(rival) < total(found) { rival } else { found }
  }

  // No joint can do it alone, but together they may still stop at their edges.
  shared = approached.flat_map(edge => cuts_to_edge(edit draft, edge, frames))
  @scale_down(edit draft, shared) else cuts
}

// Returns the smallest cuts that meet the goal by taking one joint no farther than one of the
// edges.
fn Reducer.choose_edge(edit self, edit draft: Draft, edges: [Edge], frames: Frames) -> List<Cut>? {
  choices = edges.filter_map(edge => {
    deepest = cuts_to_edge(edit draft, edge, frames)
    @scale_down(edit draft, deepest)
  })

  choices.min_by(cuts => total(cuts))
}

// Returns the cuts that bring a joint as near to an edge as is permitted during the frames. A pose
// can only be pulled as far as its neighbor, so they go forward through the track and then back.
fn cuts_to_edge(edit draft: Draft, edge: Edge, frames: Frames) -> List<Cut> {
  draft.discard_trial()
  pulls = pulls_on_position(draft.accepted.tracks[edge.joint], edge.joint, frames)
  var cuts = List<Cut>()
  for pull in pulls.sorted_by(each => (each.end is :start, each.pose.index * each.end.outward)) {
    amount = pull.room_before(draft, edge)
    if amount == 0 { continue }
    pull.apply(edit draft, amount)
    cuts.push(Cut { pull, amount })
  }

  cuts
}

// The background joints bear a shortage alone if they can, or else with the others' help. All the
// joints share it alike if that fails too, or if sharing costs the others less. With only one kind
// of joint, there's only one search.
fn Reducer.put_background_first(edit self, edit draft: Draft, deepest: [Cut]) -> List<Cut>? {
  claim if result is some(chosen) { are_within(chosen, deepest) }
  claim (result is some(chosen) and are_within(chosen, on_background(deepest, draft.figure)))
    or any Reducer.choose_cuts(_, _, tried) returned none {
      tried == on_background(deepest, draft.figure)
    }

  (background, others) = (on_background(deepest, draft.figure), on_others(deepest, draft.figure))
  if @choose_cuts(edit draft, background) is some(cuts) { return cuts }
  if others.is_empty() { return none }
  if background.is_empty() { return @choose_cuts(edit draft, others) }

  alike = @choose_cuts(edit draft, deepest)
  shared = @offer(edit draft, alike)

  // A joint's movements can share one allowance, and its latest is the likeliest to help. Which end
  // of a movement goes first decides where the joint is left, and so which zones it's in.
  start_first = background.reversed()
  finish_first = with_finishes_first(start_first)
  var best = @ask_others(edit draft, start_first, others, shared)
  if finish_first != start_first and not draft.figure.forbidden.is_empty() {
    best = cheaper(best, @ask_others(edit draft, finish_first, others, shared))
  }

  cheaper(best, shared)?.cuts
}

fn with_finishes_first(take cuts: List<Cut>) -> List<Cut> {
  claim are_within(result, old cuts)

  for index in 1..cuts.size {
    if cuts[index].pull.end is :finish
        and cuts[index].pull.movement() == cuts[index - 1].pull.movement() {
      cuts.swap(index - 1, index)
    }
  }

  cuts
}

// Cuts that work. `asked` is what's needed of those on unmarked joints, and `cost` is how much
// smaller that makes their movements in all.
data Offer { cuts: List<Cut>, asked: List<Cut>, cost: Int }

fn Reducer.offer(edit self, edit draft: Draft, take chosen: List<Cut>?) -> Offer? {
  claim if result is some(offer) { old chosen == offer.cuts }

  cuts = try chosen
  made = @make_needed_cuts(edit draft, cuts)
  cost = draft.changed_movements()
    .filter(movement => not draft.figure.joints[movement.joint].is_background)
    .sum(movement => size_of(draft.accepted, movement) - size_of(draft.trial, movement))
  Offer { cuts, asked: on_others(made, draft.figure), cost }
}

// The first wins a tie.
fn cheaper(take first: Offer?, take second: Offer?) -> Offer? {
  if first is some(one) and second is some(other) and other.cost < one.cost { return second }
  first else second
}

// The deepest cuts on the background joints may lead to a forbidden combination, which the others
// can't avoid or have to give more to avoid. Cuts that stop just short of it are then tried too.
fn Reducer.ask_others(
  edit self,
  edit draft: Draft,
  background: [Cut],
  others: [Cut],
  shared: Offer?,
) -> Offer? {
  claim if result is some(offer) { are_within(offer.cuts, background + others) }

  cuts = @top_up(edit draft, background, others)
  first = @offer(edit draft, cuts)

  // Where the background joints have to stop depends on how much the others give.
  var best = copy first, tried: List<List<Cut>> = [background]
  for asked in [first?.asked else [], [], shared?.asked else []] {
    invariant if best is some(offer) { are_within(offer.cuts, background + others) }

    harmless = up_to_zones(edit draft, @goal, asked, background)
    if tried.has(harmless) { continue }
    topped_up = @top_up(edit draft, harmless, others)
    best = cheaper(best, @offer(edit draft, topped_up))
    tried.push(harmless)
  }

  best
}

fn total(cuts: [Cut]) -> Int { cuts.sum(cut => cut.amount) }

// The background joints give all of their cuts, and the others share what's still short. The others
// come last in the result, so that they're trimmed first.
fn Reducer.top_up(edit self, edit draft: Draft, background: [Cut], others: [Cut]) -> List<Cut>? {
  claim if result is some(chosen) { are_within(chosen, background + others) }

  cuts = try @choose_cuts(edit draft, fixed(background) + others)
  rest = adjustable(@make_needed_cuts(edit draft, cuts))

  // Not all of that may help, so the background joints share just what does.
  released(@scale_down(edit draft, background + fixed(rest)) else cuts)
}

// A shortage of air is shared among the movements that cause it. For anything else, one movement
// gives way if that's enough.
fn Reducer.choose_cuts(edit self, edit draft: Draft, deepest: [Cut]) -> List<Cut>? {
  claim if result is some(chosen) { are_within(chosen, deepest) }

  if @goal is not :enough_air(_) {
    singles = deepest.filter_map(cut => @scale_down(edit draft, [cut]))
    if singles.min_by(cuts => cuts[0].amount) is some(cuts) { return cuts }
  }

  if @scale_down(edit draft, deepest) is some(cuts) { return cuts }
  harmless = avoiding_zones(edit draft, @goal, deepest)
  if harmless == deepest { none } else { @scale_down(edit draft, harmless) }
}

// Takes cuts that work, and leaves in the trial only those whose joints no timing could spare.
// Returns the cuts that it made.
fn Reducer.make_needed_cuts(edit self, edit draft: Draft, take cuts: List<Cut>) -> List<Cut> {
  claim are_within(result, old cuts) and reduces_only(draft, old cuts)

  loop {
    made = @make_trimmed_cuts(edit draft, cuts)
    if joints_of(made).size == 1 { return made }
    fewer = @spare_joints(edit draft, made)
    if fewer == made { break }
    cuts = fewer
  }

  // Trying to spare a joint has replaced the trial.
  @make_trimmed_cuts(edit draft, cuts)
}

fn Reducer.make_trimmed_cuts(edit self, edit draft: Draft, cuts: [Cut]) -> List<Cut> {
  if not @try_cuts(edit draft, cuts) { panic("these cuts worked before") }
  trim(edit draft, @goal, cuts)
}

// Drops the cuts on each joint in turn, if the rest work with some timing.
fn Reducer.spare_joints(edit self, edit draft: Draft, take cuts: List<Cut>) -> List<Cut> {
  claim are_within(result, old cuts)

  for joint in joints_of(adjustable(cuts)) {
    rest = cuts.filter(cut => cut.pull.pose.joint != joint)
    if @try_cuts(edit draft, rest) { cuts = rest }
  }

  cuts
}

fn joints_of(cuts: [Cut]) -> Set<Int> { Set.of(cuts.map(cut => cut.pull.pose.joint)) }

// Returns the smallest share of some cuts that was found to meet the goal. For a shortage, that's a
// share of what each movement can really lose.
fn Reducer.scale_down(edit self, edit draft: Draft, deepest: [Cut]) -> List<Cut>? {
  claim if result is some(chosen) { are_within(chosen, deepest) }

  if @goal is not :enough_air(_) { return @find_depth(edit draft, deepest) }
  balanced = counted_once(edit draft, from_both_ends(draft.accepted, deepest))
  if @find_depth(edit draft, balanced) is some(cuts) { return cuts }

  // Where a movement's two ends meet may be forbidden, while one end could have gone all the way.
  one_sided = counted_once(edit draft, deepest)
  if one_sided == balanced or not is_forbidden(edit draft, @goal, balanced) { return none }
  @find_depth(edit draft, one_sided)
}

// Shortens cuts so that none takes from its movement what an earlier one has taken already. That
// may be the cut at its other end, or one on a neighbor that shares its peak.
fn counted_once(edit draft: Draft, cuts: [Cut]) -> List<Cut> {
  claim are_within(result, cuts)

  draft.discard_trial()
  var counted = List<Cut>()
  for ends in cuts.chunks_by(cut => cut.pull.movement()) {
    size = size_of(draft.accepted, ends[0].pull.movement())
    taken = size - size_of(draft.trial, ends[0].pull.movement())
    var left = max(0, min(size, total(ends)) - taken)
    for cut in ends {
      amount = min(cut.amount, left)
      left -= amount
      cut.pull.apply(edit draft, amount)
      counted.push(Cut { ..cut, amount })
    }
  }

  counted
}

// Where a joint has just one movement to give, its two ends divide that by their allowances.
fn from_both_ends(show: Show, cuts: [Cut]) -> List<Cut> {
  claim are_within(result, cuts)

  var divided = List<Cut>()
  for own in cuts.chunks_by(cut => cut.pull.pose.joint) {
    movement = own[0].pull.movement()
    size = size_of(show, movement)
    if own.all(cut => cut.pull.movement() == movement) and total(own) > size {
      divided += scaled(own, size, total(own))
    } else {
      divided.extend(own)
    }
  }

  divided
}

fn size_of(show: Show, movement: PoseId) -> Int {
  movement_to(show.tracks[movement.joint], movement.index).distance()
}

// Scales all of some cuts alike, to the least depth that's found to meet the goal.
fn Reducer.find_depth(edit self, edit draft: Draft, deepest: [Cut]) -> List<Cut>? {
  claim if result is some(chosen) { are_within(chosen, deepest) }

  whole = try adjustable(deepest).map(cut => cut.amount).max()
  var too_little = 0
  for part in depths_to_try(edit draft, @goal, deepest, whole) {
    if @try_cuts(edit draft, scaled(deepest, part, whole)) {
      least = bisect(too_little, part, each => @try_cuts(edit draft, scaled(deepest, each, whole)))
      return scaled(deepest, least, whole)
    }

    too_little = part
  }

  none
}

// Returns even steps up to `whole`, and the depth that just meets the goal without any retiming.
fn depths_to_try(edit draft: Draft, goal: Goal, deepest: [Cut], whole: Int) -> List<Int> {
  draft.discard_trial()
  var depths = List<Int>(), previous = 0, was_met = false
  while previous < whole {
    part = min(previous + whole.ceil_div(depth_count), whole)
    if not was_met and meets_goal(edit draft, goal, scaled(deepest, part, whole)) {
      was_met = true
      depths.push(
        bisect(previous, part, each => meets_goal(edit draft, goal, scaled(deepest, each, whole)))
      )
    }

    depths.push_unique(part)
    previous = part
  }

  depths
}

// This doesn't ask whether the cuts make anything else worse.
fn meets_goal(edit draft: Draft, goal: Goal, cuts: [Cut]) -> Bool {
  make_cuts(edit draft, cuts)
  goal.is_met_by_trial(draft)
}

fn scaled(cuts: [Cut], part: Int, whole: Int) -> List<Cut> {
  cuts.map(cut => {
    if cut.is_fixed { return cut }
    amount =
      cut.amount.mul_div(part, whole, :ceiling) else panic("a part is no larger than the whole")
    Cut { ..cut, amount }
  })
}

// Shortens each cut until it leads to no forbidden combination.
fn avoiding_zones(edit draft: Draft, goal: Goal, take cuts: List<Cut>) -> List<Cut> {
  claim are_within(result, old cuts)

  draft.discard_trial()
  for index in 0..cuts.size {
    while cuts[index].amount > 0 and not cuts[index].is_fixed {
      if not is_forbidden(edit draft, goal, cuts[..index + 1]) { break }
      cuts[index].amount /= 2
    }
  }

  cuts
}

// This is like `avoiding_zones`, but leaves each cut so deep that one unit more would be forbidden.
// The `given` cuts are made too.
fn up_to_zones(edit draft: Draft, goal: Goal, given: [Cut], take cuts: List<Cut>) -> List<Cut> {
  claim are_within(result, old cuts)

  draft.discard_trial()
  for index in 0..cuts.size {
    if not is_forbidden(edit draft, goal, given + cuts[..index + 1]) { continue }
    too_deep = bisect(0, cuts[index].amount, amount => {
      cuts[index].amount = amount
      is_forbidden(edit draft, goal, given + cuts[..index + 1])
    })

    cuts[index].amount = too_deep - 1
  }

  cuts
}

fn is_forbidden(edit draft: Draft, goal: Goal, cuts: [Cut]) -> Bool {
  make_cuts(edit draft, cuts)
  forbidden_obstacle(draft, goal) is not none
}

// A goal may need dozens of these searches, so each gives up after fairly few dead ends. That still
// lets a long row of poses make way for one another.
fn Reducer.try_cuts(edit self, edit draft: Draft, cuts: [Cut]) -> Bool {
  draft.discard_trial()
  make_cuts(edit draft, cuts)
  dead_end_limit = max(200, @search_limit / 100)
  outcome = find_timing(edit draft, @goal, @search_limit, dead_end_limit)
  if outcome is :reached_limit { @reached_limit = true }
  outcome is :found
}

// Replaces the trial's cuts, and keeps its timing.
fn make_cuts(edit draft: Draft, cuts: [Cut]) {
  claim reduces_only(draft, cuts)

  draft.restore_positions()
  for cut in cuts { cut.pull.apply(edit draft, cut.amount) }
}

// Gives back as much of each cut as the trial's timing can do without, and returns what's left.
fn trim(edit draft: Draft, goal: Goal, take cuts: List<Cut>) -> List<Cut> {
  claim are_within(result, old cuts) and reduces_only(draft, old cuts)

  for index in reverse 0..cuts.size {
    if cuts[index].is_fixed { continue }
    needed = bisect(-1, cuts[index].amount, amount => {
      cuts[index].amount = amount
      make_cuts(edit draft, cuts)

      // Most of these amounts don't meet the goal, which is much the quicker thing to find out.
      goal.is_met_by_trial(draft) and is_solved(draft, goal)
    })

    cuts[index].amount = needed
  }

  make_cuts(edit draft, cuts)
  cuts.filter(cut => cut.amount > 0)
}

// Given a number that's too little and one that works, returns one that works where one less
// doesn't.
fn bisect(too_little: Int, enough: Int, works: fn(Int) -> Bool) -> Int {
  var low = too_little, high = enough
  while high - low > 1 {
    middle = low + (high - low) / 2
    if works(middle) { high = middle } else { low = middle }
  }

  high
}
