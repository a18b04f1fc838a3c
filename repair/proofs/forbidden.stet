part of forbidden

// A remedy can't have the combination in this frame.
pub spec fn must_be_clear(problem: Problem, index: Int, frame: Int) -> Bool {
  (problem.goal is :apart(wanted, frames)
      and wanted == index
      and frames.first <= frame <= frames.last)
    or not breaks(problem.figure, problem.show, :forbidden(index), frame)
}

spec fn travels_to(poses: [Pose], end: Int) -> Bool {
  0 < end < poses.size and poses[end - 1].position != poses[end].position
}

// The dead end for a joint at `frame` lets the pose `id` be at `at`.
spec fn is_assumed(draft: Draft, joint: Int, frame: Int, id: PoseId, at: Int) -> Bool {
  if id.joint != joint or not is_pose_of(draft.trial, id) { return true }
  end = heading(draft.trial.tracks[joint], frame)
  if id.index != end - 1 and id.index != end { return true }
  if travels_to(draft.trial.tracks[joint], end) {
    return draft.open_frames(id).first <= at <= draft.open_frames(id).last
  }

  if id.index == end { frame <= at } else { at < frame }
}

// Where a movement has got to at a frame, if it's given other frames to start and end at.
spec fn partway(poses: [Pose], end: Int, start_frame: Int, end_frame: Int, frame: Int) -> Int {
  require 0 < end < poses.size, start_frame < end_frame

  poses[end - 1].position
    + (poses[end].position - poses[end - 1].position) * (frame - start_frame)
      / (end_frame - start_frame)
}

// Given those frames, the movement would occupy the zone at `frame`.
spec fn would_occupy(
  poses: [Pose],
  zone: Zone,
  start_frame: Int,
  end_frame: Int,
  frame: Int,
) -> Bool {
  require 0 < heading(poses, frame) < poses.size, start_frame < end_frame

  before = partway(poses, heading(poses, frame), start_frame, end_frame, frame - 1)
  now = partway(poses, heading(poses, frame), start_frame, end_frame, frame)
  zone.lowest <= max(before, now) and min(before, now) <= zone.highest
}

// Neither pose around the frame can cross it, and either neither can move or the joint occupies the
// zone at both extremes.
spec fn is_stuck(draft: Draft, zone: Zone, frame: Int) -> Bool {
  if not 0 <= zone.joint < draft.trial.tracks.size { return false }
  poses = draft.trial.tracks[zone.joint]
  end = heading(poses, frame)
  starts = draft.open_frames(PoseId { joint: zone.joint, index: end - 1 })
  ends = draft.open_frames(PoseId { joint: zone.joint, index: end })
  if end > 0 and not starts.first <= starts.last < frame { return false }
  if end < poses.size and not frame <= ends.first <= ends.last { return false }
  not travels_to(poses, end)
    or (starts.first == starts.last and ends.first == ends.last)
    or (would_occupy(poses, zone, starts.first, ends.first, frame)
      and would_occupy(poses, zone, starts.last, ends.last, frame))
}

proof fn stuck_in_combination(
  draft: Draft,
  goal: Goal,
  index: Int,
  zones: [Zone],
  frame: Int,
  dead_end: DeadEnd,
) {
  require draft.is_retimed_in_order(), breaks(draft.figure, draft.trial, :forbidden(index), frame)
  require must_be_clear(draft.problem(goal), index, frame)

  require Int.min_value() <= frame <= Int.max_value()

  spec all_zones = draft.figure.forbidden[index].zones
  spec only = Frames { first: frame, last: frame }

  require every zone in all_zones {
    zones.has(zone) or are_nearby_poses_inside(draft, zone, only)
  }

  require every zone in zones { all_zones.has(zone) and is_stuck(draft, zone, frame) }
  require is_dead_end_for(dead_end, draft, zones, frame)

  claim dead_end.covers_windows(draft) and dead_end.is_hopeless(draft.problem(goal))

  prove every timing: Show {
    if dead_end.applies_to(timing) and is_remedy(draft.problem(goal), timing) { false }
  } by {
    prove every zone in all_zones { is_occupied(timing.tracks[zone.joint], zone, frame) } by {
      if zones.has(zone) {
        stuck_in_zone(draft, zone, frame, timing)
      } else {
        never_leaves(draft, zone, only, timing, frame)
      }
    }
  }
}

spec fn is_dead_end_for(dead_end: DeadEnd, draft: Draft, zones: [Zone], frame: Int) -> Bool {
  every id: PoseId {
    every at: Int {
      dead_end.allows(id, at)
        == every zone in zones { is_assumed(draft, zone.joint, frame, id, at) }
    }
  }
}

proof fn stuck_in_zone(draft: Draft, zone: Zone, frame: Int, timing: Show) {
  require draft.is_retimed_in_order(), is_stuck(draft, zone, frame)
  require is_occupied(draft.trial.tracks[zone.joint], zone, frame)
  require have_same_positions(draft.accepted, timing), is_ordered(timing.tracks[zone.joint])
  require every id: PoseId {
    if is_pose_of(timing, id) {
      is_assumed(draft, zone.joint, frame, id, pose_of(timing, id).frame)
    }
  }

  claim is_occupied(timing.tracks[zone.joint], zone, frame)

  (poses, retimed) = (draft.trial.tracks[zone.joint], timing.tracks[zone.joint])
  end = heading(poses, frame)
  (start_id, end_id) =
    (PoseId { joint: zone.joint, index: end - 1 }, PoseId { joint: zone.joint, index: end })
  (starts, ends) = (draft.open_frames(start_id), draft.open_frames(end_id))
  prove if end > 0 {
    is_pose_of(timing, start_id)
      and retimed[end - 1].frame < frame
      and retimed[end - 1].position == poses[end - 1].position
  }

  prove if end < poses.size {
    is_pose_of(timing, end_id)
      and frame <= retimed[end].frame
      and retimed[end].position == poses[end].position
  }

  prove heading(retimed, frame) == end

  // A joint that stands still is where it was. One that travels is between its two extremes.
  if travels_to(poses, end) {
    prove starts.first <= retimed[end - 1].frame <= starts.last
      and ends.first <= retimed[end].frame <= ends.last
    under_way(poses, frame)
    under_way(retimed, frame)
    (start_frame, end_frame) = (retimed[end - 1].frame, retimed[end].frame)
    travel = poses[end].position - poses[end - 1].position
    later_is_behind(travel, starts.first, ends.first, start_frame, end_frame, frame - 1)
    later_is_behind(travel, starts.first, ends.first, start_frame, end_frame, frame)
    later_is_behind(travel, start_frame, end_frame, starts.last, ends.last, frame - 1)
    later_is_behind(travel, start_frame, end_frame, starts.last, ends.last, frame)
  }
}

proof fn under_way(poses: [Pose], frame: Int) {
  spec end = heading(poses, frame)

  require is_ordered(poses), 0 < end < poses.size

  claim position(poses, frame) == partway(poses, end, poses[end - 1].frame, poses[end].frame, frame)
  claim position(poses, frame - 1)
    == partway(poses, end, poses[end - 1].frame, poses[end].frame, frame - 1)
}

// A movement that starts and ends no earlier has got no further.
proof fn later_is_behind(
  travel: Int,
  start: Int,
  end: Int,
  later_start: Int,
  later_end: Int,
  frame: Int,
) {
  require start <= later_start <= frame <= end <= later_end, later_start < end

  spec ahead = travel * (frame - start) / (end - start)
  spec behind = travel * (frame - later_start) / (later_end - later_start)
  claim if travel >= 0 { behind <= ahead } else { behind >= ahead }
}
