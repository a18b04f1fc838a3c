// What it means for timing to have failed, and which joints may then give way, in the terms that
// the claims use. It calls none of the code that it judges.

part proofs/remedy

import /core/frames { Frames }
import /core/limits { Limit, Violation }
import /core/meaning {
  breaks, have_same_positions, heading, is_pose_of, is_valid_input, passes, pose_of, position, rate,
  shortfall,
}
import /core/show { Figure, Pose, PoseId, Show }
import ./audit { is_permitted_show }
import ./goal { Goal }

// A goal for `show`, which is what the proposals so far have made of `drawn`.
pub spec data Problem { figure: Figure, drawn: Show, show: Show, goal: Goal }

// A permitted change of timing, anywhere in the show, that meets the goal and makes nothing worse.
pub spec fn is_remedy(problem: Problem, timing: Show) -> Bool {
  is_permitted_show(problem.drawn, timing)
    and have_same_positions(problem.show, timing)
    and meets(problem.figure, timing, problem.goal)
    and makes_nothing_worse(problem.figure, problem.show, timing)
}

pub spec fn has_no_remedy(problem: Problem) -> Bool {
  every timing: Show { not is_remedy(problem, timing) }
}

// No permitted change of timing clears a violation of `show` without making something worse.
pub spec fn has_timing_failed(
  figure: Figure,
  drawn: Show,
  show: Show,
  violation: Violation,
) -> Bool {
  has_no_remedy(Problem { figure, drawn, show, goal: goal_to_clear(show, violation) })
}

// A joint's own violation shifts in time, so it's cleared at the pose that it ends at.
pub spec fn goal_to_clear(show: Show, violation: Violation) -> Goal {
  frames = Frames { first: violation.first_frame, last: violation.last_frame }
  match violation.limit {
    :range(joint) => :in_range(pose_ahead(show, joint, frames.last))
    :speed(joint) => :slow_enough(pose_ahead(show, joint, frames.last))
    :forbidden(index) => :apart(index, frames)
    :air => :enough_air(frames)
  }
}

spec fn pose_ahead(show: Show, joint: Int, frame: Int) -> PoseId {
  PoseId {
    joint,
    index: if 0 <= joint < show.tracks.size { heading(show.tracks[joint], frame) } else { 0 },
  }
}

// A permitted change to the timing of `show`, after which no frame breaks a limit.
pub spec fn is_passing_timing(figure: Figure, drawn: Show, show: Show, timing: Show) -> Bool {
  is_permitted_show(drawn, timing) and have_same_positions(show, timing) and passes(figure, timing)
}

pub spec fn could_pass(figure: Figure, drawn: Show, show: Show) -> Bool {
  opaque

  any timing: Show { is_passing_timing(figure, drawn, show, timing) }
}

pub spec fn meets(figure: Figure, show: Show, goal: Goal) -> Bool {
  match goal {
    :in_range(id) =>
      is_pose_of(show, id) and not breaks(figure, show, :range(id.joint), pose_of(show, id).frame)
    :slow_enough(id) =>
      is_pose_of(show, id) and not breaks(figure, show, :speed(id.joint), pose_of(show, id).frame)
    :apart(index, frames) => every frame in frames.first..=frames.last {
      not breaks(figure, show, :forbidden(index), frame)
    }
    :enough_air(frames) => every frame in frames.first..=frames.last {
      not breaks(figure, show, :air, frame)
    }
  }
}

// A limit may stay broken where it was, if by no more than it was. Speeds are compared movement by
// movement, since those shift in time.
pub spec fn makes_nothing_worse(figure: Figure, before: Show, after: Show) -> Bool {
  every end: PoseId {
    if is_pose_of(before, end) and is_pose_of(after, end) and end.joint < figure.joints.size {
      speed_to(after, end) <= max(figure.joints[end.joint].max_speed, speed_to(before, end))
    }
  }
    and every index in 0..figure.forbidden.size {
      every frame: Int {
        if breaks(figure, after, :forbidden(index), frame) {
          breaks(figure, before, :forbidden(index), frame)
        }
      }
    }
    and every frame: Int {
      shortfall(figure, after, frame) <= shortfall(figure, before, frame)
    }
}

// A joint that draws no air has no part in a shortage of it.
pub spec fn may_give_way(figure: Figure, goal: Goal, joint: Int) -> Bool {
  goal is not :enough_air(_)
    or (0 <= joint < figure.joints.size and figure.joints[joint].air_per_unit > 0)
}

// A joint keeps all its positions, unless it may give way for the goal.
pub spec fn spares_bystanders(figure: Figure, goal: Goal, before: Show, after: Show) -> Bool {
  every id: PoseId {
    if is_pose_of(before, id)
        and is_pose_of(after, id)
        and not may_give_way(figure, goal, id.joint) {
      pose_of(after, id).position == pose_of(before, id).position
    }
  }
}

pub spec fn speed_to(show: Show, end: PoseId) -> Int {
  require is_pose_of(show, end)

  rate(show.tracks[end.joint], pose_of(show, end).frame, 1)
}
