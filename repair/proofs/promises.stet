part of promises

pub proof fn edits_add_up(before: Show, after: Show, edits: [Edit]) {
  require have_same_allowances(before, after)
  require every change in edits { is_edit_between(change, before, after) }
  require every id: PoseId {
    if is_pose_of(before, id) and pose_of(after, id) != pose_of(before, id) {
      any change in edits { change.pose == id }
    }
  }

  claim with_edits(before, edits) == after

  prove every id: PoseId {
    if is_pose_of(after, id) { pose_of(with_edits(before, edits), id) == pose_of(after, id) }
  } by {
    edited_pose(before, after, edits, id)
  }

  same_poses_make_same_show(after, with_edits(before, edits))
}

proof fn edited_pose(before: Show, after: Show, edits: [Edit], id: PoseId) {
  require have_same_allowances(before, after), is_pose_of(before, id)
  require every change in edits { is_edit_between(change, before, after) }
  claim pose_of(with_edits(before, edits), id)
    == if any change in edits { change.pose == id } {
      pose_of(after, id)
    } else {
      pose_of(before, id)
    }

  if edits.size > 0 { edited_pose(before, after, edits[..edits.size - 1], id) }
}

pub proof fn one_more_proposal(figure: Figure, drawn: Show, proposals: [Proposal], next: Proposal) {
  require are_sound(figure, drawn, proposals)
  require is_sound(figure, drawn, show_after(drawn, proposals), next)
  claim are_sound(figure, drawn, proposals + [next])
  claim show_after(drawn, proposals + [next])
    == with_edits(show_after(drawn, proposals), next.edits)
}

// While the positions are as drawn, a timing that passes is a remedy for every violation.
pub proof fn timing_spares_every_movement(
  figure: Figure,
  drawn: Show,
  proposals: [Proposal],
  timing: Show,
) {
  require is_valid_input(figure, drawn), are_sound(figure, drawn, proposals)
  require is_passing_timing(figure, drawn, drawn, timing)
  claim have_same_positions(drawn, show_after(drawn, proposals))

  if proposals.last() is some(last) {
    earlier = proposals[..proposals.size - 1]
    timing_spares_every_movement(figure, drawn, earlier, timing)
    show = show_after(drawn, earlier)
    passing_is_a_remedy(
      Problem { figure, drawn, show, goal: goal_to_clear(show, last.clears) },
      timing,
    )
  }
}
