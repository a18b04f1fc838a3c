// Finds a frame in which a trial has a forbidden combination, and what could be done about it.

part proofs/forbidden

import /core/frames { Frames }
import /core/limits { occurs }
import /core/meaning {
  breaks, have_same_positions, heading, is_occupied, is_ordered, is_pose_of, pose_of, position,
}
import /core/show { Pose, PoseId, Show, Zone }
import /core/track { Movement, movement_at, next_pose }
import ./draft { Draft }
import ./goal { Goal }
import ./obstacle {
  DeadEnd, Obstacle, Split, move_earlier, move_later, move_to_or_after, move_to_or_before, sample,
}
import ./remedy { Problem, is_remedy }
import ./trap { are_nearby_poses_inside, find_trap, never_leaves, zones_to_leave }

pub fn forbidden_obstacle(draft: Draft, goal: Goal) -> Obstacle? {
  claim if draft.is_retimed_in_order() and result is some(obstacle) {
    obstacle.is_right(draft, goal)
  }

  for index, combination in draft.figure.forbidden {
    var split: Split? = none
    offending = offending_frames(draft, goal, index)
    for frame in sample(offending) {
      zones = zones_to_leave(draft, combination.zones, frame)
      split = zones.filter_map(zone => way_out(draft, zone, frame)).first()
      if split is none {
        dead_end = dead_end_at(draft, zones, frame)
        proof {
          if draft.is_retimed_in_order() {
            stuck_in_combination(draft, goal, index, zones, frame, dead_end)
          }
        }

        return :dead_end(dead_end)
      }
    }

    found = split else continue
    frames = Frames { first: offending[0], last: offending[offending.size - 1] }
    if find_trap(draft, goal, index, frames) is some(dead_end) { return :dead_end(dead_end) }
    return :split(found)
  }

  none
}

// A combination may stay in a frame that has it already, unless that's part of the goal.
fn offending_frames(draft: Draft, goal: Goal, index: Int) -> List<Int> {
  claim if draft.is_retimed_in_order() {
    every frame in result {
      breaks(draft.figure, draft.trial, :forbidden(index), frame)
        and must_be_clear(draft.problem(goal), index, frame)
    }
  }

  combination = draft.figure.forbidden[index]
  affected = draft.frames_affected_on(joint => combination.zones.any(zone => zone.joint == joint))
  examined = goal.frames_to_examine(:forbidden(index), affected) else return []

  target = goal.frames_to_clear(:forbidden(index))
  var offending = List<Int>()
  for frame in examined.first..=examined.last {
    if not occurs(combination, draft.trial, frame) { continue }
    if target?.has(frame) == true or not occurs(combination, draft.accepted, frame) {
      offending.push(frame)
    }
  }

  offending
}

// Returns none if the joint occupies the zone at this frame in every timing that the windows allow.
fn way_out(draft: Draft, zone: Zone, frame: Int) -> Split? {
  claim if draft.is_retimed_in_order() {
    if result is some(split) {
      split.divides(draft.open_frames(split.pose))
    } else {
      is_stuck(draft, zone, frame)
    }
  }

  (start, end) = poses_around(draft, zone.joint, frame)
  if is_moving(draft, zone.joint, frame) {
    if always_occupies(draft, zone, end, frame) { return none }
    return move_earlier(draft, start)
      else move_earlier(draft, end)
      else move_later(draft, start)
      else move_later(draft, end)
  }

  if draft.trial.has_pose(end) and move_to_or_before(draft, end, frame - 1) is some(split) {
    return split
  }

  if draft.trial.has_pose(start) { move_to_or_after(draft, start, frame) } else { none }
}

// Lists what `way_out` relied on to find none.
fn dead_end_at(draft: Draft, zones: [Zone], frame: Int) -> DeadEnd {
  claim if draft.is_retimed_in_order() { is_dead_end_for(result, draft, zones, frame) }

  var dead_end = DeadEnd {}
  for done, zone in zones {
    invariant if draft.is_retimed_in_order() {
      is_dead_end_for(dead_end, draft, zones[..done], frame)
    }

    (start, end) = poses_around(draft, zone.joint, frame)
    if is_moving(draft, zone.joint, frame) {
      dead_end.assume(start, draft.window(start))
      dead_end.assume(end, draft.window(end))
    } else {
      if draft.trial.has_pose(start) { dead_end.assume(start, Frames.ending_at(frame - 1)) }
      if draft.trial.has_pose(end) { dead_end.assume(end, Frames.starting_at(frame)) }
    }
  }

  dead_end
}

// One of the two doesn't exist if the frame is before the joint's first movement or after its last.
fn poses_around(draft: Draft, joint: Int, frame: Int) -> (PoseId, PoseId) {
  end = PoseId { joint, index: next_pose(draft.trial.tracks[joint], frame) }
  (end.previous(), end)
}

fn is_moving(draft: Draft, joint: Int, frame: Int) -> Bool {
  claim if draft.is_retimed_in_order() {
    result == travels_to(draft.trial.tracks[joint], heading(draft.trial.tracks[joint], frame))
  }

  movement_at(draft.trial.tracks[joint], frame) is some(movement) and movement.distance() > 0
}

// A movement is furthest along if both its poses are at their earliest, and least far if both are
// at their latest. If it occupies the zone in both those timings, it does in any other.
fn always_occupies(draft: Draft, zone: Zone, end: PoseId, frame: Int) -> Bool {
  (starts, ends) = (draft.window(end.previous()), draft.window(end))
  if not starts.last < frame <= ends.first { return false }

  movement = draft.trial.movement_to(end)
  earliest = Movement { ..movement, start_frame: starts.first, end_frame: ends.first }
  latest = Movement { ..movement, start_frame: starts.last, end_frame: ends.last }
  [earliest, latest].all(timing => timing.occupies(zone, frame))
}
