// What a passing show means for the machinery, stated without the rules' own terms.

import /core/meaning { breaks, heading, is_ordered, is_well_formed, position, rate }
import /core/show { Figure, Pose, Show }

// However positions are rounded, no joint is sent farther in one frame than it can go.
pub proof fn no_joint_is_jerked(figure: Figure, show: Show, joint: Int, frame: Int) {
  require is_well_formed(figure, show), 0 <= joint < figure.joints.size
  require not breaks(figure, show, :speed(joint), frame)
  claim (position(show.tracks[joint], frame) - position(show.tracks[joint], frame - 1)).abs()
    <= figure.joints[joint].max_speed

  step_is_within_rate(show.tracks[joint], frame)
}

// A joint is exactly at each pose on that pose's frame, so the check overlooks no extreme.
pub proof fn every_pose_is_struck(poses: [Pose], index: Int) {
  require is_ordered(poses), 0 <= index < poses.size
  claim position(poses, poses[index].frame) == poses[index].position
}

proof fn step_is_within_rate(poses: [Pose], frame: Int) {
  require is_ordered(poses), poses.size > 0
  claim (position(poses, frame) - position(poses, frame - 1)).abs() <= rate(poses, frame, 1)

  index = heading(poses, frame)
  if 0 < index < poses.size {
    (start, end) = (poses[index - 1], poses[index])
    rounded_step(end.position - start.position, frame - start.frame, end.frame - start.frame)
  }
}

proof fn rounded_step(travel: Int, elapsed: Int, duration: Int) {
  require 0 < elapsed <= duration
  claim (travel * elapsed / duration - travel * (elapsed - 1) / duration).abs()
    <= travel.abs().ceil_div(duration)
}
