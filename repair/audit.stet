// The last word on whether a repaired show keeps to what the animator allowed. It shares no code
// with the searches, so a slip in one of them can't reach the caller.

import /core/meaning { is_ordered }
import /core/show { Pose, Show }

pub spec fn is_permitted_show(drawn: Show, edited: Show) -> Bool {
  edited.frame_count == drawn.frame_count
    and edited.tracks.size == drawn.tracks.size
    and every joint, poses in drawn.tracks { is_permitted_track(poses, edited.tracks[joint]) }
}

spec fn is_permitted_track(drawn: [Pose], edited: [Pose]) -> Bool {
  edited.size == drawn.size
    and is_ordered(edited)
    and every index, pose in drawn { is_permitted_pose(pose, edited[index]) }
    and every index in 1..drawn.size { is_no_larger(drawn, edited, index) }
}

spec fn is_permitted_pose(drawn: Pose, edited: Pose) -> Bool {
  advance = if drawn.is_locked { 0 } else { drawn.max_advance }
  max(0, drawn.frame - advance) <= edited.frame <= drawn.frame
    and (edited.position - drawn.position).abs() <= drawn.max_reduction
}

// The movement to a pose hasn't grown or turned around.
spec fn is_no_larger(drawn: [Pose], edited: [Pose], index: Int) -> Bool {
  require 0 < index < min(drawn.size, edited.size)

  travel = drawn[index].position - drawn[index - 1].position
  min(0, travel) <= edited[index].position - edited[index - 1].position <= max(0, travel)
}

pub fn passes_audit(drawn: Show, edited: Show) -> Bool {
  claim if result { is_permitted_show(drawn, edited) }

  if edited.frame_count != drawn.frame_count or edited.tracks.size != drawn.tracks.size {
    return false
  }

  for joint, poses in drawn.tracks {
    if not track_passes(poses, edited.tracks[joint]) { return false }
  }

  true
}

fn track_passes(drawn: [Pose], edited: [Pose]) -> Bool {
  claim if result { is_permitted_track(drawn, edited) }

  if edited.size != drawn.size { return false }
  for index, pose in edited {
    advance = drawn[index].frame - pose.frame
    if pose.frame < 0 or not 0 <= advance <= drawn[index].max_advance { return false }
    if drawn[index].is_locked and advance != 0 { return false }
    if (pose.position - drawn[index].position).abs() > drawn[index].max_reduction { return false }
    if index == 0 { continue }

    if pose.frame <= edited[index - 1].frame { return false }
    travel = drawn[index].position - drawn[index - 1].position
    if not min(0, travel) <= pose.position - edited[index - 1].position <= max(0, travel) {
      return false
    }
  }

  true
}
