// The ways in which a movement can be made smaller.

part proofs/pull

import /core/frames { Frames }
import /core/show { Pose, PoseId }
import /core/track { movement_to, next_pose }
import ./draft { Draft }
import ./edge { Edge }
import ./goal { Goal }
import ./remedy { may_give_way }

// `outward` is the step through a track that leads from this end away from the movement.
pub table End | outward: Int {
  start       | -1
  finish      | 1
}

// Pulls the pose at one end of a movement toward the other end. The poses beyond it follow as far
// as they must, so that a hold stays a hold and no other movement grows.
pub data Pull { pose: PoseId, end: End }

// Returns the pose at which the pull's movement ends.
pub fn Pull.movement(self) -> PoseId {
  if @end is :start { @pose.next() } else { @pose }
}

// Returns 1 if the pull raises positions, -1 if it lowers them, and 0 if no movement is left.
fn Pull.direction(self, poses: [Pose]) -> Int {
  (poses[@pose.index - @end.outward].position - poses[@pose.index].position).sign()
}

// A pose that starts to follow once a pull is longer than `slack`.
data Follower { pose: PoseId, slack: Int }

// Returns as much of `amount` as the animator's allowances and the joint's range permit, and the
// poses that follow a pull of that length.
fn Pull.reach(self, draft: Draft, amount: Int) -> (Int, List<Follower>) {
  claim every follower in result.1 { follower.pose.joint == @pose.joint }

  poses = draft.trial.tracks[@pose.joint]
  distance = (poses[@pose.index - @end.outward].position - poses[@pose.index].position).abs()
  var length = min(amount, distance), followers = List<Follower>(), pose = @pose, slack = 0
  while slack < length {
    length = min(length, slack + room_to_shift(draft, pose, @direction(poses)))
    followers.push(Follower { pose, slack })
    next = PoseId { ..pose, index: pose.index + @end.outward }
    if not draft.trial.has_pose(next) { break }
    slack += max(0, (poses[next.index].position - poses[pose.index].position) * @direction(poses))
    pose = next
  }

  (length, followers)
}

// Returns the longest pull that's permitted.
pub fn Pull.room(self, draft: Draft) -> Int { @reach(draft, Int.max_value()).0 }

// Returns the longest permitted pull that stops at an edge, or 0 if the movement doesn't get there.
// No follower passes the edge either, since none is taken beyond the pose that it follows.
pub fn Pull.room_before(self, draft: Draft, edge: Edge) -> Int {
  other_end = PoseId { ..@pose, index: @pose.index - @end.outward }
  if edge.distance_from(draft.trial.pose(other_end).position) > 0 { return 0 }
  @reach(draft, max(0, edge.distance_from(draft.trial.pose(@pose).position))).0
}

// Returns how far a pose's allowance and its joint's range let it shift in one direction.
fn room_to_shift(draft: Draft, id: PoseId, direction: Int) -> Int {
  joint = draft.figure.joints[id.joint]
  drawn = draft.drawn.pose(id)
  position = draft.trial.pose(id).position
  to_end_of_range = if direction > 0 { joint.highest - position } else { position - joint.lowest }
  min(drawn.max_reduction - (position - drawn.position) * direction, max(0, to_end_of_range))
}

// Pulls by `amount` in the draft's trial, or as far as there's room.
pub fn Pull.apply(self, edit draft: Draft, amount: Int) {
  claim draft.continues(old draft)
  claim every joint, poses in draft.trial.tracks {
    joint == @pose.joint or poses == (old draft).trial.tracks[joint]
  }

  (length, followers) = @reach(draft, amount)
  direction = @direction(draft.trial.tracks[@pose.joint])
  for follower in followers {
    draft.shift_position(follower.pose, (length - follower.slack) * direction)
  }
}

// Returns the pulls on the movements that have a part in a goal's violation.
pub fn pulls_for(draft: Draft, goal: Goal) -> List<Pull> {
  claim every pull in result { may_give_way(draft.figure, goal, pull.pose.joint) }

  // Sharing a shortage relies on a joint's pulls being together, and a movement's too.
  claim if goal is :enough_air(_) { are_in_track_order(result) }

  show = draft.accepted
  match goal {
    :in_range(id) => pulls_on_hold(show.tracks[id.joint], id)
    :slow_enough(end) => pulls_on_both_ends(end)
    :apart(index, frames) => {
      pulls = draft.figure.forbidden[index].zones.flat_map(
        zone => pulls_on_position(show.tracks[zone.joint], zone.joint, frames)
      )
      Set.of(pulls).into_list()
    }
    :enough_air(frames) => pulls_for_air(draft, frames)
  }
}

// The movements that drained the tank are among a shortage's causes.
fn pulls_for_air(draft: Draft, frames: Frames) -> List<Pull> {
  drain = Frames { ..frames, first: draft.ledger.start_of_drain(draft.figure, frames.first) }
  var pulls = List<Pull>()
  for index, joint in draft.figure.joints {
    invariant every pull in pulls {
      0 <= pull.pose.joint < index and draft.figure.joints[pull.pose.joint].air_per_unit > 0
    }

    if joint.air_per_unit > 0 {
      pulls += pulls_during(draft.accepted.tracks[index], index, drain)
    }
  }

  pulls
}

// Returns the two pulls on the movement that ends at a pose.
fn pulls_on_both_ends(end: PoseId) -> List<Pull> {
  [Pull { pose: end, end: :finish }, Pull { pose: end.previous(), end: :start }]
}

// Returns the pulls on a joint's movements that are under way in any of the frames.
fn pulls_during(poses: [Pose], joint: Int, frames: Frames) -> List<Pull> {
  claim every pull in result { pull.pose.joint == joint }
  claim are_in_track_order(result)

  var pulls = List<Pull>()
  (first, last) = (next_pose(poses, frames.first), next_pose(poses, frames.last))
  for index in max(1, first)..min(last + 1, poses.size) {
    invariant every pull in pulls { pull.pose.joint == joint and movement_index(pull) < index }

    if movement_to(poses, index).distance() > 0 {
      pulls += pulls_on_both_ends(PoseId { joint, index })
    }
  }

  pulls
}

// Returns the pulls on the movements that lead into and out of a pose's position.
fn pulls_on_hold(poses: [Pose], id: PoseId) -> List<Pull> {
  position = poses[id.index].position
  var pulls = List<Pull>()
  if poses[..id.index].find_last_where(pose => pose.position != position) is some(before) {
    pulls.push(Pull { pose: PoseId { ..id, index: before + 1 }, end: :finish })
  }

  if poses[id.index..].find_where(pose => pose.position != position) is some(held) {
    pulls.push(Pull { pose: PoseId { ..id, index: id.index + held - 1 }, end: :start })
  }

  pulls
}

// Returns the pulls that change where a joint is during the frames, even if it's standing still.
pub fn pulls_on_position(poses: [Pose], joint: Int, frames: Frames) -> List<Pull> {
  nearest = PoseId { joint, index: min(next_pose(poses, frames.first), poses.size - 1) }
  pulls_during(poses, joint, frames) + pulls_on_hold(poses, nearest)
}
