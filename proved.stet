// What a passing show means for the machinery, stated without the rules' own terms, and what
// marking a joint as background leaves alone.

import ./core/limits { Limit }
import ./core/meaning {
  breaks, heading, is_large_enough, is_ordered, is_well_formed, level, position, rate, shortfall,
}
import ./core/show { Figure, Joint, Pose, Show }

// However positions are rounded, no joint is sent farther in one frame than it can go.
pub proof fn no_joint_is_jerked(figure: Figure, show: Show, joint: Int, frame: Int) {
  require is_well_formed(figure, show), 0 <= joint < figure.joints.size
  require not breaks(figure, show, :speed(joint), frame)
  claim (position(show.tracks[joint], frame) - position(show.tracks[joint], frame - 1)).abs()
    <= figure.joints[joint].max_speed

  step_is_within_rate(show.tracks[joint], frame)
}

// A joint is exactly at each pose on that pose's frame, so the check overlooks no extreme.
pub proof fn every_pose_is_struck(poses: [Pose], index: Int) {
  require is_ordered(poses), 0 <= index < poses.size
  claim position(poses, poses[index].frame) == poses[index].position
}

// The check, the tank's levels and the smallest tank are proved exact in these terms, so none of
// them depends on which joints are background.
pub proof fn marks_change_no_limit(figure: Figure, marked: Figure, show: Show) {
  require differ_only_in_marks(figure, marked)
  claim every limit: Limit {
    every frame: Int {
      breaks(marked, show, limit, frame) == breaks(figure, show, limit, frame)
    }
  }

  claim every frame: Int { level(marked, show, frame) == level(figure, show, frame) }
  claim every size in 0..=Int.max_value() {
    is_large_enough(marked, show, size) == is_large_enough(figure, show, size)
  }

  prove every tank_size in 0..=Int.max_value() {
    every frame: Int {
      shortfall(Figure { ..marked, tank_size }, show, frame)
        == shortfall(Figure { ..figure, tank_size }, show, frame)
    }
  } by {
    marks_change_no_level(
      Figure { ..figure, tank_size },
      Figure { ..marked, tank_size },
      show,
      frame,
    )
  }
}

pub spec fn differ_only_in_marks(figure: Figure, marked: Figure) -> Bool {
  marked == Figure { ..figure, joints: marked.joints }
    and marked.joints.size == figure.joints.size
    and every index, joint in figure.joints {
      marked.joints[index] == Joint { ..joint, is_background: marked.joints[index].is_background }
    }
}

proof fn marks_change_no_level(figure: Figure, marked: Figure, show: Show, frame: Int) {
  require differ_only_in_marks(figure, marked)
  decreases max(0, frame + 1)
  claim level(marked, show, frame) == level(figure, show, frame)
  claim shortfall(marked, show, frame) == shortfall(figure, show, frame)

  if frame >= 0 { marks_change_no_level(figure, marked, show, frame - 1) }
}

proof fn step_is_within_rate(poses: [Pose], frame: Int) {
  require is_ordered(poses), poses.size > 0
  claim (position(poses, frame) - position(poses, frame - 1)).abs() <= rate(poses, frame, 1)

  index = heading(poses, frame)
  if 0 < index < poses.size {
    (start, end) = (poses[index - 1], poses[index])
    rounded_step(end.position - start.position, frame - start.frame, end.frame - start.frame)
  }
}

proof fn rounded_step(travel: Int, elapsed: Int, duration: Int) {
  require 0 < elapsed <= duration
  claim (travel * elapsed / duration - travel * (elapsed - 1) / duration).abs()
    <= travel.abs().ceil_div(duration)
}
