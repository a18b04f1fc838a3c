// Divides violations into pieces that can be mended one at a time.

part proofs/goal

import /core/air { air_drawn }
import /core/frames { Frames }
import /core/limits { Limit, Violation, violations_of }
import /core/meaning {
  at_pose, breaks, heading, is_exact_report, is_ordered, is_pose_of, pose_of, is_steady, rate,
  is_valid_input, is_well_formed, passes,
}
import /core/show { Figure, Joint, Pose, PoseId, Show }
import /core/track { movement_at, next_pose }
import ./audit { is_permitted_show }
import ./draft { Draft }
import ./promises { has_one_cause }
import ./remedy { goal_to_clear, is_goal_for, meets }

// A goal names a movement by the pose that it ends at, which stays the same as frames are changed.
pub type Goal = in_range(PoseId) | slow_enough(PoseId) | apart(Int, Frames) | enough_air(Frames)

pub fn goals_for(figure: Figure, show: Show, violation: Violation) -> List<Goal> {
  claim if is_well_formed(figure, show) and has_telling_frame(figure, show, violation) {
    any goal in result { not meets(figure, show, goal) }
  }

  frames = Frames { first: violation.first_frame, last: violation.last_frame }
  match violation.limit {
    :range(joint) => {
      // A pose can only be pulled into range once a neighbor is in, and that may be the next one.
      // Without the way back, each such pose would wait for another check of the whole show.
      forward = holds_in(show, joint, frames).map(id => Goal.in_range(id))
      forward + forward.reversed()
    }
    :speed(joint) => poses_in(show, joint, frames).map(id => Goal.slow_enough(id))
    :forbidden(index) => [Goal.apart(index, frames)]
    :air => steady_runs(figure, show, frames).map(run => Goal.enough_air(run))
  }
}

// A hold's poses can only be reduced together, so this lists just the first of each.
fn holds_in(show: Show, joint: Int, frames: Frames) -> List<PoseId> {
  claim if is_ordered(show.tracks[joint]) {
    every pose in show.tracks[joint] {
      if frames.first <= pose.frame <= frames.last {
        any id in result {
          id.joint == joint and is_pose_of(show, id) and pose_of(show, id).position == pose.position
        }
      }
    }
  }

  var ids = poses_in(show, joint, frames)
  ids.dedup_by(id => show.pose(id).position)
  ids
}

pub fn poses_in(show: Show, joint: Int, frames: Frames) -> List<PoseId> {
  claim if is_ordered(show.tracks[joint]) {
    every index, pose in show.tracks[joint] {
      if frames.first <= pose.frame <= frames.last { result.has(PoseId { joint, index }) }
    }
  }

  start = next_pose(show.tracks[joint], frames.first)
  end = next_pose(show.tracks[joint], frames.last + 1)
  ids = List.filled_by(end - start, offset => PoseId { joint, index: start + offset })
  prove every index in start..end {
    ids[index - start] == PoseId { joint, index } and ids.has(PoseId { joint, index })
  }

  ids
}

// Divides frames into runs in which the same movements draw the air. The worst comes first, since
// mending it often mends the others.
fn steady_runs(figure: Figure, show: Show, frames: Frames) -> List<Frames> {
  claim every frame in frames.first..=frames.last {
    any run in result { run.first <= frame <= run.last }
  }

  var runs = List<Frames>(), first = frames.first
  while first <= frames.last {
    last = steady_until(figure, show, first, frames.last)
    runs.push(Frames { first, last })
    first = last + 1
  }

  air = air_drawn(figure, show, frames)
  runs.sorted_by(run => -air[run.first - frames.first])
}

// Returns the last frame, up to `latest`, whose air is drawn by the same movements as `first`'s.
fn steady_until(figure: Figure, show: Show, first: Int, latest: Int) -> Int {
  claim first <= result <= max(first, latest)
  claim if is_well_formed(figure, show) { is_steady(figure, show, first, result) }

  var last = first
  while last < latest and have_same_air_users(figure, show, first, last + 1) { last += 1 }
  last
}

fn have_same_air_users(figure: Figure, show: Show, frame: Int, other: Int) -> Bool {
  for index, joint in figure.joints {
    poses = show.tracks[index]
    if next_pose(poses, frame) != next_pose(poses, other)
        and (draws_air(joint, poses, frame) or draws_air(joint, poses, other)) {
      return false
    }
  }

  true
}

fn draws_air(joint: Joint, poses: [Pose], frame: Int) -> Bool {
  claim if is_ordered(poses) { result == (rate(poses, frame, joint.air_per_unit) != 0) }

  movement_at(poses, frame) is some(movement) and movement.air(joint) != 0
}

// Returns what keeps a draft's accepted show from meeting the goal, or none if it meets it.
pub fn Goal.violation(self, draft: Draft) -> Violation? {
  claim is_goal_for(draft.accepted, self)
  claim (result is none) == meets(draft.figure, draft.accepted, self)
  claim if result is some(found) {
    @narrowed_to(found) == goal_to_clear(draft.accepted, found)
      and not meets(draft.figure, draft.accepted, @narrowed_to(found))
      and has_one_cause(draft.figure, draft.accepted, found)
  }

  (figure, show) = (draft.figure, draft.accepted)
  (limit, frames) = @scope(show)
  level = draft.ledger.level(figure, frames.first - 1)
  run = try violations_of(figure, show, limit, frames.first, frames.last, level).first()
  prove breaks(figure, show, limit, run.first_frame)
  if limit is not :air { return run }

  // Since the goal was listed, a proposal may have moved the end of a movement into its frames.
  last = steady_until(figure, show, run.first_frame, run.last_frame)
  run_level = draft.ledger.level(figure, run.first_frame - 1)
  violations_of(figure, show, limit, run.first_frame, last, run_level).first()
}

pub fn Goal.is_met_by_trial(self, draft: Draft) -> Bool {
  (limit, frames) = @scope(draft.trial)
  level = if limit is :air { draft.trial_level(frames.first - 1) } else { 0 }
  violations_of(draft.figure, draft.trial, limit, frames.first, frames.last, level).is_empty()
}

// Returns the limit that the goal is about, and the frames in which a show has to keep to it.
fn Goal.scope(self, show: Show) -> (Limit, Frames) {
  match self {
    :in_range(id) => (Limit.range(id.joint), Frames.only(show.pose(id).frame))
    :slow_enough(id) => (Limit.speed(id.joint), show.movement_to(id).frames())
    :apart(index, target) => (Limit.forbidden(index), target)
    :enough_air(target) => (Limit.air, target)
  }
}

// Returns the frames in which the goal needs the air to be enough, or a combination not to occur.
// In any other frame, that limit may stay as broken as it is.
pub fn Goal.frames_to_clear(self, limit: Limit) -> Frames? {
  match limit {
    :range(_) | :speed(_) => none
    :forbidden(index) => if self is :apart(wanted, frames) and wanted == index {
      frames
    } else {
      none
    }
    :air => if self is :enough_air(frames) { frames } else { none }
  }
}

// A loop over many frames is quicker if it asks for `frames_to_clear` just once.
pub fn Goal.needs_clear(self, limit: Limit, frame: Int) -> Bool {
  @frames_to_clear(limit) is some(frames) and frames.has(frame)
}

// Returns the frames in which a trial has to be tested against a limit, given those in which its
// changes could break it.
pub fn Goal.frames_to_examine(self, limit: Limit, affected: Frames?) -> Frames? {
  if @frames_to_clear(limit) is some(frames) { frames.including(affected) } else { affected }
}

// A proposal can clear the middle of another goal's frames. What's left on each side is then a goal
// of its own, or a movement could be reduced on one side because timing fails on the other.
pub fn Goal.narrowed_to(self, violation: Violation) -> Goal {
  frames = Frames { first: violation.first_frame, last: violation.last_frame }
  match self {
    :in_range(_) | :slow_enough(_) => self
    :apart(index, _) => :apart(index, frames)
    :enough_air(_) => :enough_air(frames)
  }
}
