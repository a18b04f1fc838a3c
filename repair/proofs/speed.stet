part of speed

spec fn has_time(show: Show, end: PoseId) -> Bool {
  if is_pose_of(show, end) and end.index > 0 {
    show.tracks[end.joint][end.index - 1].frame < pose_of(show, end).frame
  } else {
    true
  }
}

spec fn has_time_around(show: Show, id: PoseId) -> Bool {
  is_pose_of(show, id)
    and has_time(show, id)
    and has_time(show, PoseId { ..id, index: id.index + 1 })
}

proof fn trial_is_in_order(draft: Draft) {
  require every id in draft.changed { has_time_around(draft.trial, id) }
  claim is_well_formed(draft.figure, draft.trial)

  prove every joint, poses in draft.trial.tracks { is_ordered(poses) } by {
    prove every index in 1..poses.size { poses[index - 1].frame < poses[index].frame } by {
      cases draft.changed.has(PoseId { joint, index })
      cases draft.changed.has(PoseId { joint, index: index - 1 })
    }
  }
}

// The most that a remedy may ask of the joint in the movement to `end`.
pub spec fn speed_limit(problem: Problem, end: PoseId) -> Int {
  if not is_pose_of(problem.show, end) or end.joint >= problem.figure.joints.size { return 0 }
  max_speed = problem.figure.joints[end.joint].max_speed
  if problem.goal == :slow_enough(end) {
    max_speed
  } else {
    max(max_speed, speed_to(problem.show, end))
  }
}

pub spec fn distance_to(show: Show, end: PoseId) -> Int {
  require is_pose_of(show, end), end.index > 0

  (pose_of(show, end).position - show.tracks[end.joint][end.index - 1].position).abs()
}

// If a dead end leaves a movement at most `longest` frames, and that's too few, it's hopeless.
proof fn too_little_time(draft: Draft, goal: Goal, end: PoseId, dead_end: DeadEnd, longest: Int) {
  require is_pose_of(draft.accepted, end), end.index > 0
  require longest < 1
    or distance_to(draft.accepted, end) > longest * speed_limit(draft.problem(goal), end)
  require speed_limit(draft.problem(goal), end) == 0 and longest > 0 or every start_frame: Int {
    every end_frame: Int {
      if dead_end.allows(PoseId { ..end, index: end.index - 1 }, start_frame)
          and dead_end.allows(end, end_frame) {
        end_frame - start_frame <= longest
      }
    }
  }

  claim dead_end.is_hopeless(draft.problem(goal))

  problem = draft.problem(goal)
  prove every timing: Show {
    if dead_end.applies_to(timing) and is_remedy(problem, timing) { false }
  } by {
    remedy_keeps_speed(draft, goal, timing, end)
  }
}

pub proof fn remedy_keeps_speed(draft: Draft, goal: Goal, timing: Show, end: PoseId) {
  require is_remedy(draft.problem(goal), timing), is_pose_of(draft.accepted, end), end.index > 0

  spec duration = pose_of(timing, end).frame - timing.tracks[end.joint][end.index - 1].frame
  claim duration > 0
    and distance_to(draft.accepted, end) <= duration * speed_limit(draft.problem(goal), end)

  mul_monotonic(speed_to(timing, end), speed_limit(draft.problem(goal), end), duration)
}
