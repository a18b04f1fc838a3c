// What a list of proposals promises, in the terms that the claims use. It calls none of the code
// that it judges.

part proofs/promises

import /core/meaning {
  have_same_allowances, have_same_shape, is_pose_of, pose_of, same_poses_make_same_show,
}
import /core/show { PoseId, Show }
import ./audit { is_permitted_show }
import ./proposal { Edit, Proposal }

pub spec fn with_edits(show: Show, edits: [Edit]) -> Show {
  claim have_same_shape(show, result)

  change = edits.last() else return show
  var edited = with_edits(show, edits[..edits.size - 1])
  if is_pose_of(edited, change.pose) {
    edited.tracks[change.pose.joint][change.pose.index].frame = change.new_frame
    edited.tracks[change.pose.joint][change.pose.index].position = change.new_position
  }

  edited
}

// The show that a caller gets by applying some proposals in order.
pub spec fn show_after(drawn: Show, proposals: [Proposal]) -> Show {
  last = proposals.last() else return drawn
  with_edits(show_after(drawn, proposals[..proposals.size - 1]), last.edits)
}

// The edit is a real change, and has a pose's frame and position in each of the two shows.
pub spec fn is_edit_between(change: Edit, before: Show, after: Show) -> Bool {
  if not is_pose_of(before, change.pose) or not is_pose_of(after, change.pose) { return false }
  (was, now) = (pose_of(before, change.pose), pose_of(after, change.pose))
  was != now
    and change.old_frame == was.frame
    and change.old_position == was.position
    and change.new_frame == now.frame
    and change.new_position == now.position
}

// A proposal for the show `before`, which the earlier proposals have made of `drawn`.
pub spec fn is_sound(drawn: Show, before: Show, proposal: Proposal) -> Bool {
  after = with_edits(before, proposal.edits)
  is_permitted_show(drawn, after)
    and every change in proposal.edits { is_edit_between(change, before, after) }
}

pub spec fn are_sound(drawn: Show, proposals: [Proposal]) -> Bool {
  every index, proposal in proposals {
    is_sound(drawn, show_after(drawn, proposals[..index]), proposal)
  }
}
