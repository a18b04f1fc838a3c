// Clears a collision, and has the poses that it pulls out of a zone stop at the zone's edge.

part of reduce

// A cut drags other poses along, so the cuts that clear a collision may take some of them past the
// zone's edge. Those cuts are only used if stopping at the edge doesn't work.
fn Reducer.stop_at_edges(
  edit self,
  edit draft: Draft,
  deepest: [Cut],
  edges: [Edge],
  frames: Frames,
) -> List<Cut>? {
  cuts = @choose_cuts(edit draft, deepest) else return @choose_edge(edit draft, edges, frames)
  made = @make_needed_cuts(edit draft, cuts)
  approached = edges.filter(edge => edge.is_approached(draft))
  passed = approached.filter(edge => edge.is_passed(draft))
  if passed.is_empty() { return cuts }

  // Poses on the far side of the zone may be dragged into it, and then have to come out too.
  dragged = draft.affected_frames(frames, _ => true) else panic("there's a target")
  stopped = @choose_edge(edit draft, passed, frames) else @choose_edge(edit draft, passed, dragged)
  if stopped is some(found) {
    // If that loses more, another joint may be the better one to give way.
    if total(found) <= total(made) { return found }
    rival = @choose_edge(edit draft, edges, frames) else return found
    return if total(rival) < total(found) { rival } else { found }
  }

  // No joint can do it alone, but together they may still stop at their edges.
  shared = approached.flat_map(edge => cuts_to_edge(edit draft, edge, frames))
  @find_depth(edit draft, shared) else cuts
}

// Returns the smallest cuts that meet the goal by taking one joint no farther than one of the
// edges.
fn Reducer.choose_edge(edit self, edit draft: Draft, edges: [Edge], frames: Frames) -> List<Cut>? {
  choices = edges.filter_map(edge => {
    deepest = cuts_to_edge(edit draft, edge, frames)
    @find_depth(edit draft, deepest)
  })

  choices.min_by(cuts => total(cuts))
}

// Returns the cuts that bring a joint as near to an edge as is permitted during the frames. A pose
// can only be pulled as far as its neighbor, so they go forward through the track and then back.
fn cuts_to_edge(edit draft: Draft, edge: Edge, frames: Frames) -> List<Cut> {
  draft.discard_trial()
  pulls = pulls_on_position(draft.accepted.tracks[edge.joint], edge.joint, frames)
  var cuts = List<Cut>()
  for pull in pulls.sorted_by(each => (each.end is :start, each.pose.index * each.end.outward)) {
    amount = pull.room_before(draft, edge)
    if amount == 0 { continue }
    pull.apply(edit draft, amount)
    cuts.push(Cut { pull, amount })
  }

  cuts
}
