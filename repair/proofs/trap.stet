part of trap

// In some permitted timing, the joint may be on its way to or from this pose in one of the frames.
spec fn is_nearby(drawn: [Pose], index: Int, frames: Frames) -> Bool {
  require 0 <= index < drawn.size

  (index + 1 == drawn.size or frames.first <= drawn[index + 1].frame)
    and every earlier in 0..index { earliest_frame(drawn[earlier]) < frames.last }
}

spec fn earliest_frame(pose: Pose) -> Int {
  if pose.is_locked { pose.frame } else { max(0, pose.frame - pose.max_advance) }
}

pub spec fn are_nearby_poses_inside(draft: Draft, zone: Zone, frames: Frames) -> Bool {
  0 <= zone.joint < draft.trial.tracks.size
    and every index, pose in draft.trial.tracks[zone.joint] {
      if is_nearby(draft.drawn.tracks[zone.joint], index, frames) {
        zone.lowest <= pose.position <= zone.highest
      }
    }
}

// The zone is occupied at the frame of the pose `id`, whichever of the frames that is.
spec fn is_bound_to_occupy(draft: Draft, zone: Zone, id: PoseId, frames: Frames) -> Bool {
  if zone.joint != id.joint { return are_nearby_poses_inside(draft, zone, frames) }
  is_pose_of(draft.trial, id) and zone.lowest <= pose_of(draft.trial, id).position <= zone.highest
}

proof fn trap_is_hopeless(
  draft: Draft,
  goal: Goal,
  index: Int,
  id: PoseId,
  window: Frames,
  dead_end: DeadEnd,
) {
  require draft.is_retimed_in_order(),
    is_pose_of(draft.trial, id),
    0 <= index < draft.figure.forbidden.size

  spec zones = draft.figure.forbidden[index].zones

  require every zone in zones { is_bound_to_occupy(draft, zone, id, window) }
  require every frame in window.first..=window.last {
    must_be_clear(draft.problem(goal), index, frame)
  }

  require every frame: Int {
    if dead_end.allows(id, frame) { window.first <= frame <= window.last }
  }

  claim dead_end.is_hopeless(draft.problem(goal))

  prove every timing: Show {
    if dead_end.applies_to(timing) and is_remedy(draft.problem(goal), timing) { false }
  } by {
    frame = pose_of(timing, id).frame
    prove window.first <= frame <= window.last
    prove every zone in zones { is_occupied(timing.tracks[zone.joint], zone, frame) } by {
      if zone.joint == id.joint {
        at_pose(timing.tracks[id.joint], id.index)
      } else {
        never_leaves(draft, zone, window, timing, frame)
      }
    }

    prove breaks(draft.figure, timing, :forbidden(index), frame)
  }
}

pub proof fn never_leaves(draft: Draft, zone: Zone, frames: Frames, timing: Show, frame: Int) {
  require draft.is_only_retimed(), are_nearby_poses_inside(draft, zone, frames)
  require is_permitted_show(draft.drawn, timing), have_same_positions(draft.accepted, timing)
  require frames.first <= frame <= frames.last
  claim is_occupied(timing.tracks[zone.joint], zone, frame)

  (drawn, poses) = (draft.drawn.tracks[zone.joint], timing.tracks[zone.joint])
  end = heading(poses, frame)
  prove is_nearby(drawn, max(0, end - 1), frames)
  prove is_nearby(drawn, min(end, poses.size - 1), frames)
}

// All of a joint's way in a frame lies between the two poses around it.
proof fn between_poses(poses: [Pose], frame: Int) {
  require is_ordered(poses), poses.size > 0

  spec end = heading(poses, frame)
  spec from = poses[max(0, end - 1)].position
  spec to = poses[min(end, poses.size - 1)].position
  claim min(from, to) <= position(poses, frame) <= max(from, to)
  claim min(from, to) <= position(poses, frame - 1) <= max(from, to)
}
