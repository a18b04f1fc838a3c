part of draft

// The movement that ends at `end` starts or ends at one of the poses.
spec fn touches(ids: [PoseId], show: Show, end: PoseId) -> Bool {
  is_pose_of(show, end) and end.index > 0 and any id in ids {
    id.joint == end.joint and end.index - 1 <= id.index <= end.index
  }
}

spec fn has_frame(frames: Frames?, frame: Int) -> Bool {
  frames is some(run) and run.first <= frame <= run.last
}

// The change to one pose of a track could show in this frame.
spec fn is_near(before: [Pose], after: [Pose], index: Int, frame: Int) -> Bool {
  if not 0 <= index < min(before.size, after.size) { return false }
  if before[index].position != after[index].position {
    return (index == 0 or before[index - 1].frame < frame)
      and (index + 1 == before.size or frame <= before[index + 1].frame)
  }

  min(before[index].frame, after[index].frame)
      <= frame
      <= max(before[index].frame, after[index].frame)
    or is_travelling(before, index, frame)
    or is_travelling(before, index + 1, frame)
}

spec fn is_travelling(poses: [Pose], end: Int, frame: Int) -> Bool {
  0 < end < poses.size
    and poses[end - 1].position != poses[end].position
    and poses[end - 1].frame < frame <= poses[end].frame
}

spec fn covers_change(frames: Frames?, draft: Draft, id: PoseId) -> Bool {
  is_pose_of(draft.accepted, id) and every frame in 0..draft.accepted.frame_count {
    has_frame(frames, frame)
      or not is_near(draft.accepted.tracks[id.joint], draft.trial.tracks[id.joint], id.index, frame)
  }
}

proof fn covered_changes(draft: Draft, frames: Frames?, joint: Int) {
  require 0 <= joint < draft.accepted.tracks.size
  require every id in draft.changed { id.joint != joint or covers_change(frames, draft, id) }
  claim draft.changes_only_in(frames, joint)

  if is_permitted_show(draft.drawn, draft.trial) {
    prove every frame in 0..draft.accepted.frame_count {
      if not has_frame(frames, frame) {
        behaves_alike(draft.accepted.tracks[joint], draft.trial.tracks[joint], frame)
      }
    } by {
      far_from_changes(draft, joint, frame)
    }
  }
}

proof fn far_from_changes(draft: Draft, joint: Int, frame: Int) {
  require is_permitted_show(draft.drawn, draft.trial), 0 <= joint < draft.accepted.tracks.size
  require every id in draft.changed {
    id.joint != joint
      or not is_near(draft.accepted.tracks[joint], draft.trial.tracks[joint], id.index, frame)
  }

  claim behaves_alike(draft.accepted.tracks[joint], draft.trial.tracks[joint], frame)

  (before, after) = (draft.accepted.tracks[joint], draft.trial.tracks[joint])
  prove every index in 0..before.size {
    before[index] == after[index] or not is_near(before, after, index, frame)
  } by {
    cases draft.changed.has(PoseId { joint, index })
  }
}

spec fn differ_only_at(ids: SpecSet<PoseId>, show: Show, other: Show) -> Bool {
  every id: PoseId {
    if is_pose_of(show, id) and is_pose_of(other, id) {
      ids.has(id) or pose_of(other, id) == pose_of(show, id)
    }
  }
}

spec fn window_in(windows: Map<PoseId, Frames>, drawn: Show, id: PoseId) -> Frames {
  windows.get(id) else widest_window(drawn, id)
}

pub spec fn widest_window(drawn: Show, id: PoseId) -> Frames {
  if not is_pose_of(drawn, id) { return Frames { first: 0, last: 0 } }
  pose = pose_of(drawn, id)
  Frames {
    first: if pose.is_locked { pose.frame } else { max(0, pose.frame - max(0, pose.max_advance)) },
    last: pose.frame,
  }
}

proof fn unaffected_frames_draw_alike(draft: Draft, affected: Frames) {
  require is_permitted_show(draft.drawn, draft.trial)
  require every joint in 0..draft.accepted.tracks.size { draft.changes_only_in(affected, joint) }
  claim draws_alike_outside(draft.figure, draft.accepted, draft.trial, affected)
}
