part of obstacle

pub spec fn DeadEnd.allows(self, id: PoseId, frame: Int) -> Bool {
  if @poses.get(id) is some(assumed) { assumed.first <= frame <= assumed.last } else { true }
}

// A timing has each pose where the dead end assumes it to be.
pub spec fn DeadEnd.applies_to(self, timing: Show) -> Bool {
  every id: PoseId {
    if is_pose_of(timing, id) { @allows(id, pose_of(timing, id).frame) }
  }
}

pub spec fn DeadEnd.allows_all(self, id: PoseId, window: Frames) -> Bool {
  @allows(id, window.first) and @allows(id, window.last)
}

pub spec fn DeadEnd.covers_windows(self, draft: Draft) -> Bool {
  every id: PoseId {
    if is_pose_of(draft.drawn, id) { @allows_all(id, draft.open_frames(id)) }
  }
}

pub spec fn DeadEnd.is_hopeless(self, problem: Problem) -> Bool {
  opaque
  every timing: Show {
    if @applies_to(timing) { not is_remedy(problem, timing) }
  }
}

// The two halves make up the window, with no frame left out.
pub spec fn Split.divides(self, window: Frames) -> Bool {
  (early, late) = if @promising.first < @rest.first {
    (@promising, @rest)
  } else {
    (@rest, @promising)
  }

  window.first == early.first <= early.last
    and early.last + 1 == late.first <= late.last == window.last
}

// Following the obstacle's advice loses no remedy.
pub spec fn Obstacle.is_right(self, draft: Draft, goal: Goal) -> Bool {
  match self {
    :dead_end(dead_end) =>
      dead_end.covers_windows(draft) and dead_end.is_hopeless(draft.problem(goal))
    :split(split) => split.divides(draft.open_frames(split.pose))
  }
}

// Both dead ends assume some frames for the pose, and no frame lies between the two runs.
pub spec fn DeadEnd.borders_on(self, other: DeadEnd, id: PoseId) -> Bool {
  @poses.get(id) is some(own)
    and other.poses.get(id) is some(theirs)
    and own.first <= own.last
    and theirs.first <= theirs.last
    and own.first <= theirs.last + 1
    and theirs.first <= own.last + 1
}

pub spec fn DeadEnd.joined_allows(
  self,
  other: DeadEnd,
  split_pose: PoseId,
  id: PoseId,
  frame: Int,
) -> Bool {
  if id == split_pose {
    @allows(id, frame) or other.allows(id, frame)
  } else {
    @allows(id, frame) and other.allows(id, frame)
  }
}
