part of goal

// A frame that some goal is about. A joint's own limits are judged at its poses.
pub spec fn is_telling_frame(figure: Figure, show: Show, limit: Limit, frame: Int) -> Bool {
  breaks(figure, show, limit, frame)
    and if limit is :range(joint) | :speed(joint) {
      is_at_pose(show.tracks[joint], frame)
    } else {
      true
    }
}

spec fn is_at_pose(poses: [Pose], frame: Int) -> Bool {
  heading(poses, frame) < poses.size and poses[heading(poses, frame)].frame == frame
}

pub spec fn has_telling_frame(figure: Figure, show: Show, violation: Violation) -> Bool {
  any frame in violation.first_frame..=violation.last_frame {
    is_telling_frame(figure, show, violation.limit, frame)
  }
}

// A show that doesn't pass has a violation that gives the search something to do.
pub proof fn failing_show_has_a_goal(
  figure: Figure,
  drawn: Show,
  show: Show,
  violations: [Violation],
) {
  require is_valid_input(figure, drawn), is_permitted_show(drawn, show)
  require is_exact_report(violations, figure, show)
  claim passes(figure, show)
    or any violation in violations { has_telling_frame(figure, show, violation) }

  prove every limit: Limit {
    every frame in 0..show.frame_count {
      if breaks(figure, show, limit, frame) {
        any violation in violations { has_telling_frame(figure, show, violation) }
      }
    }
  } by {
    is_told(figure, drawn, show, limit, frame)
  }
}

// A movement is too fast at its end, and is out of range at one of its poses if anywhere.
spec fn telling_frame(figure: Figure, show: Show, limit: Limit, frame: Int) -> Int {
  if limit is :range(joint) | :speed(joint)
      and 0 <= joint < show.tracks.size
      and show.tracks[joint].size > 0 {
    poses = show.tracks[joint]
    ahead = poses[min(heading(poses, frame), poses.size - 1)].frame
    behind = poses[max(heading(poses, frame) - 1, 0)].frame
    return if breaks(figure, show, limit, ahead) { ahead } else { behind }
  }

  frame
}

proof fn is_told(figure: Figure, drawn: Show, show: Show, limit: Limit, frame: Int) {
  require is_valid_input(figure, drawn), is_permitted_show(drawn, show)
  require 0 <= frame < show.frame_count, breaks(figure, show, limit, frame)

  spec telling = telling_frame(figure, show, limit, frame)
  claim 0 <= telling < show.frame_count and is_telling_frame(figure, show, limit, telling)

  if limit is :range(joint) | :speed(joint) {
    poses = show.tracks[joint]
    (behind, ahead) =
      (max(heading(poses, frame) - 1, 0), min(heading(poses, frame), poses.size - 1))
    at_pose(poses, behind)
    at_pose(poses, ahead)
    prove heading(poses, poses[behind].frame) == behind
      and heading(poses, poses[ahead].frame) == ahead
    prove 0 <= poses[behind].frame < show.frame_count and 0 <= poses[ahead].frame < show.frame_count
  }
}
