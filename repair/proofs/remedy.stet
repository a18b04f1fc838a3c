part of remedy

// A timing that passes is a remedy for any goal.
pub proof fn passing_is_a_remedy(problem: Problem, timing: Show) {
  require is_valid_input(problem.figure, problem.drawn)
  require is_passing_timing(problem.figure, problem.drawn, problem.show, timing)
  require is_goal_for(problem.show, problem.goal)
  claim is_remedy(problem, timing)

  figure = problem.figure
  prove every limit: Limit {
    every frame: Int { not breaks(figure, timing, limit, frame) }
  } by {
    nothing_breaks_outside(figure, problem.drawn, timing, limit, frame)
  }

  prove every end: PoseId {
    if is_pose_of(timing, end) {
      not breaks(figure, timing, :speed(end.joint), pose_of(timing, end).frame)
    }
  }

  prove every frame: Int { not breaks(figure, timing, :air, frame) }
}

pub spec fn is_goal_for(show: Show, goal: Goal) -> Bool {
  if goal is :in_range(id) | :slow_enough(id) { is_pose_of(show, id) } else { true }
}

// Every joint stands still before the show and after it, so those frames break no new limit.
proof fn nothing_breaks_outside(figure: Figure, drawn: Show, show: Show, limit: Limit, frame: Int) {
  require is_valid_input(figure, drawn), is_permitted_show(drawn, show), passes(figure, show)
  claim not breaks(figure, show, limit, frame)

  if not 0 <= frame < show.frame_count {
    edge = if frame < 0 { 0 } else { show.frame_count - 1 }
    prove every joint, poses in show.tracks { is_parked(poses, frame, edge) }
  }
}

spec fn is_parked(poses: [Pose], frame: Int, edge: Int) -> Bool {
  (heading(poses, frame) == 0 or heading(poses, frame) == poses.size)
    and position(poses, frame) == position(poses, edge)
    and position(poses, frame - 1) == position(poses, edge)
}
