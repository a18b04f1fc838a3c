// The last word on whether a repaired show keeps to what the animator allowed. It shares no code
// with the searches, so a slip in one of them can't reach the caller.

part proofs/audit

import /core/meaning { have_same_shape, is_ordered, lists_differences }
import /core/show { Pose, PoseId, Show }

pub spec fn is_permitted_show(drawn: Show, edited: Show) -> Bool {
  edited.frame_count == drawn.frame_count
    and edited.tracks.size == drawn.tracks.size
    and every joint, poses in drawn.tracks { is_permitted_track(poses, edited.tracks[joint]) }
}

spec fn is_permitted_track(drawn: [Pose], edited: [Pose]) -> Bool {
  edited.size == drawn.size
    and is_ordered(edited)
    and every index, pose in drawn { is_permitted_pose(pose, edited[index]) }
    and every index in 1..drawn.size { is_no_larger(drawn, edited, index) }
}

spec fn is_permitted_pose(drawn: Pose, edited: Pose) -> Bool {
  advance = if drawn.is_locked { 0 } else { drawn.max_advance }
  max(0, drawn.frame - advance) <= edited.frame <= drawn.frame
    and (edited.position - drawn.position).abs() <= drawn.max_reduction
}

// The movement to a pose hasn't grown or turned around.
spec fn is_no_larger(drawn: [Pose], edited: [Pose], index: Int) -> Bool {
  require 0 < index < min(drawn.size, edited.size)

  travel = drawn[index].position - drawn[index - 1].position
  min(0, travel) <= edited[index].position - edited[index - 1].position <= max(0, travel)
}

pub fn passes_audit(drawn: Show, edited: Show) -> Bool {
  claim result == is_permitted_show(drawn, edited)

  if edited.frame_count != drawn.frame_count or edited.tracks.size != drawn.tracks.size {
    return false
  }

  for joint, poses in drawn.tracks {
    if not track_passes(poses, edited.tracks[joint]) { return false }
  }

  true
}

// Audits a change to a show that was permitted. It looks only at the changed poses, so each
// proposal can be audited however long the show is.
pub fn change_passes_audit(drawn: Show, edited: Show, changed: Set<PoseId>) -> Bool {
  claim every earlier: Show {
    if is_permitted_show(drawn, earlier)
        and have_same_shape(earlier, edited)
        and lists_differences(changed, earlier, edited) {
      result == is_permitted_show(drawn, edited)
    }
  }

  passes = changed.all(id => pose_passes(drawn.tracks[id.joint], edited.tracks[id.joint], id.index))
  prove every earlier: Show {
    if passes
        and is_permitted_show(drawn, earlier)
        and have_same_shape(earlier, edited)
        and lists_differences(changed, earlier, edited) {
      is_permitted_show(drawn, edited)
    }
  } by {
    show_stays_permitted(drawn, earlier, edited, changed)
  }

  passes
}

fn track_passes(drawn: [Pose], edited: [Pose]) -> Bool {
  claim result == is_permitted_track(drawn, edited)

  if edited.size != drawn.size { return false }
  for index in 0..edited.size {
    if not pose_passes(drawn, edited, index) { return false }
  }

  true
}

// Audits a pose, and the movements to it and from it.
fn pose_passes(drawn: [Pose], edited: [Pose], index: Int) -> Bool {
  claim result == is_permitted_around(drawn, edited, index)

  pose = edited[index]
  advance = drawn[index].frame - pose.frame
  most_advance = if drawn[index].is_locked { 0 } else { drawn[index].max_advance }
  if pose.frame < 0 or not 0 <= advance <= most_advance { return false }
  if (pose.position - drawn[index].position).abs() > drawn[index].max_reduction { return false }
  (index == 0 or movement_passes(drawn, edited, index))
    and (index + 1 == edited.size or movement_passes(drawn, edited, index + 1))
}

fn movement_passes(drawn: [Pose], edited: [Pose], end: Int) -> Bool {
  travel = drawn[end].position - drawn[end - 1].position
  edited[end - 1].frame < edited[end].frame
    and min(0, travel) <= edited[end].position - edited[end - 1].position <= max(0, travel)
}
