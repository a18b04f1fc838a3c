// Clears a collision, and has the poses that it pulls out of a zone stop at the zone's edge.

part of reduce

// A cut drags other poses along, so the usual choice of cuts may take some of them past the zone's
// edge. That choice is then the last resort, even if stopping at the edge costs far more.
fn Reducer.clear_collision(
  edit self,
  edit draft: Draft,
  deepest: [Cut],
  edges: [Edge],
  frames: Frames,
) -> List<Cut>? {
  usual = @choose_cuts(edit draft, deepest) else return @choose_edge(edit draft, edges, frames)
  overrun = @find_overrun(edit draft, usual, edges, frames) else return usual
  @stop_one_joint(edit draft, overrun, edges, frames)
    else @stop_together(edit draft, overrun.approached, frames)
    else usual
}

// What some cuts do, if they clear a collision but take a pose past an edge.
data Overrun {
  // The edges toward which they shift a pose, and those of them that a pose passes.
  approached: List<Edge>,
  passed: List<Edge>,
  // The collision's frames, and those of the poses that are dragged along.
  dragged: Frames,
  // The total length of the cuts that are needed.
  length: Int,
}

fn Reducer.find_overrun(
  edit self,
  edit draft: Draft,
  cuts: [Cut],
  edges: [Edge],
  frames: Frames,
) -> Overrun? {
  needed = @make_needed_cuts(edit draft, cuts)
  approached = edges.filter(edge => edge.is_approached(draft))
  passed = approached.filter(edge => edge.is_passed(draft))
  if passed.is_empty() { return none }
  dragged = frames.including(draft.affected_frames())
  Overrun { approached, passed, dragged, length: total_length(needed) }
}

// Has one joint stop at an edge that it overran. If that takes longer cuts than the overrun did,
// another joint or edge may do it with shorter ones.
fn Reducer.stop_one_joint(
  edit self,
  edit draft: Draft,
  overrun: Overrun,
  edges: [Edge],
  frames: Frames,
) -> List<Cut>? {
  // Poses on the far side of the zone may be dragged into it, and then have to come out too.
  stopped = @choose_edge(edit draft, overrun.passed, frames)
    else @choose_edge(edit draft, overrun.passed, overrun.dragged)
    else return none
  if total_length(stopped) > overrun.length
      and @choose_edge(edit draft, edges, frames) is some(rival)
      and total_length(rival) < total_length(stopped) {
    return rival
  }

  stopped
}

// Joints that can't clear the collision alone may still do so together, and stop at their edges.
fn Reducer.stop_together(
  edit self,
  edit draft: Draft,
  edges: [Edge],
  frames: Frames,
) -> List<Cut>? {
  deepest = edges.flat_map(edge => cuts_to_edge(edit draft, edge, frames))
  @find_depth(edit draft, deepest)
}

// Returns the smallest cuts that meet the goal by taking one joint no farther than one of the
// edges.
fn Reducer.choose_edge(edit self, edit draft: Draft, edges: [Edge], frames: Frames) -> List<Cut>? {
  choices = edges.filter_map(edge => {
    deepest = cuts_to_edge(edit draft, edge, frames)
    @find_depth(edit draft, deepest)
  })

  choices.min_by(cuts => total_length(cuts))
}

// Returns the cuts that bring a joint as near to an edge as is permitted during the frames. A pose
// can only be pulled as far as its neighbor, so they go forward through the track and then back.
fn cuts_to_edge(edit draft: Draft, edge: Edge, frames: Frames) -> List<Cut> {
  draft.discard_trial()
  pulls = pulls_on_position(draft.accepted.tracks[edge.joint], edge.joint, frames)
  var cuts = List<Cut>()
  for pull in pulls.sorted_by(each => (each.end is :start, each.pose.index * each.end.outward)) {
    amount = pull.room_before(draft, edge)
    if amount == 0 { continue }
    pull.apply(edit draft, amount)
    cuts.push(Cut { pull, amount })
  }

  cuts
}
