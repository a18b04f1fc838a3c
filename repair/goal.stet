// Divides violations into pieces that can be mended one at a time.

import /core/limits { Violation, violations_of }
import /core/show { Figure, PoseId, Show }
import /core/track { movement_to, next_pose }

// A goal names a movement by the pose that it ends at, which stays the same as frames are changed.
pub type Goal = | slow_enough(PoseId)

pub fn goals_for(show: Show, violations: [Violation]) -> List<Goal> {
  violations.flat_map(violation => match violation.limit {
    :speed(joint) => poses_in(show, joint, violation).map(id => Goal.slow_enough(id))
    :range(_) | :forbidden(_) | :air => List<Goal>()
  })
}

// Returns a joint's poses whose frames are part of a violation.
fn poses_in(show: Show, joint: Int, violation: Violation) -> List<PoseId> {
  start = next_pose(show.tracks[joint], violation.first_frame)
  end = next_pose(show.tracks[joint], violation.last_frame + 1)
  List.filled_by(end - start, offset => PoseId { joint, index: start + offset })
}

// Returns what keeps a show from meeting the goal, or none if it meets it.
pub fn Goal.violation(self, figure: Figure, show: Show) -> Violation? {
  :slow_enough(id) = self
  frames = movement_to(show.tracks[id.joint], id.index).frames()
  violations_of(figure, show, :speed(id.joint), frames.first, frames.last).first()
}
