part of remedy

// A timing that passes is a remedy for any goal.
pub proof fn passing_is_a_remedy(problem: Problem, timing: Show) {
  require is_valid_input(problem.figure, problem.drawn)
  require is_passing_timing(problem.figure, problem.drawn, problem.show, timing)
  require is_goal_for(problem.show, problem.goal)
  claim is_remedy(problem, timing)

  figure = problem.figure
  prove every limit: Limit {
    every frame: Int { not breaks(figure, timing, limit, frame) }
  } by {
    nothing_breaks_outside(figure, problem.drawn, timing, limit, frame)
  }

  prove every end: PoseId {
    if is_pose_of(timing, end) {
      not breaks(figure, timing, :speed(end.joint), pose_of(timing, end).frame)
    }
  }

  prove every frame: Int { not breaks(figure, timing, :air, frame) }
  prove makes_nothing_worse(figure, problem.show, timing)
}

pub spec fn is_goal_for(show: Show, goal: Goal) -> Bool {
  if goal is :in_range(id) | :slow_enough(id) { is_pose_of(show, id) } else { true }
}

// Every joint stands still before the show and after it, so those frames break no new limit.
proof fn nothing_breaks_outside(figure: Figure, drawn: Show, show: Show, limit: Limit, frame: Int) {
  require is_valid_input(figure, drawn), is_permitted_show(drawn, show), passes(figure, show)
  claim not breaks(figure, show, limit, frame)

  if not 0 <= frame < show.frame_count {
    edge = if frame < 0 { 0 } else { show.frame_count - 1 }
    prove not breaks(figure, show, limit, edge)
    prove every joint, poses in show.tracks { is_parked(poses, frame, edge) } by {
      prove 0 <= poses[0].frame and poses[poses.size - 1].frame < show.frame_count
      parked_outside(poses, show.frame_count, frame, edge)
    }

    no_air_when_parked(figure, show, frame, edge, figure.joints.size)
    prove not breaks(figure, show, limit, frame) by { cases limit }
  }
}

spec fn is_parked(poses: [Pose], frame: Int, edge: Int) -> Bool {
  (heading(poses, frame) == 0 or heading(poses, frame) == poses.size)
    and position(poses, frame) == position(poses, edge)
    and position(poses, frame - 1) == position(poses, edge)
}

proof fn parked_outside(poses: [Pose], frame_count: Int, frame: Int, edge: Int) {
  require is_ordered(poses), poses.size > 0
  require 0 <= poses[0].frame, poses[poses.size - 1].frame < frame_count
  require (frame < 0 and edge == 0) or (frame >= frame_count and edge == frame_count - 1)
  claim is_parked(poses, frame, edge)

  at_pose(poses, poses.size - 1)
}

proof fn no_air_when_parked(figure: Figure, show: Show, frame: Int, edge: Int, count: Int) {
  require every poses in show.tracks { is_parked(poses, frame, edge) }
  claim air(figure, show, frame, count) == 0

  if count > 0 { no_air_when_parked(figure, show, frame, edge, count - 1) }
}
