// Finds a frame in which a trial draws too much air even for a full tank, and what could be done
// about it.

part proofs/overload

import /core/air { air_drawn }
import /core/frames { Frames }
import /core/meaning { have_same_positions, heading, is_ordered, is_pose_of, pose_of, rate }
import /core/show { Pose, PoseId, Show }
import /core/track { Movement, movement_at, next_pose }
import ./draft { Draft }
import ./goal { Goal }
import ./obstacle {
  DeadEnd, Obstacle, Split, move_earlier, move_later, move_to_or_after, move_to_or_before, sample,
}
import ./remedy { Problem, is_remedy }

pub fn overload_obstacle(draft: Draft, goal: Goal) -> Obstacle? {
  claim if draft.is_retimed_in_order() and result is some(obstacle) {
    obstacle.is_right(draft, goal)
  }

  hardest =
    try sample(find_overloads(draft, goal)).max_by(overload => least_excess(draft, overload))
  if least_excess(draft, hardest) > 0 {
    dead_end = dead_end_at(draft, hardest.frame)
    proof {
      if draft.is_retimed_in_order() { short_of_air(draft, goal, hardest.frame, dead_end) }
    }

    return :dead_end(dead_end)
  }

  :split(relieve(draft, hardest.frame))
}

data Overload { frame: Int, allowed: Int }

// A frame that's overloaded already may stay so, unless it's part of the goal.
fn find_overloads(draft: Draft, goal: Goal) -> List<Overload> {
  claim every overload in result {
    overload.allowed == air_limit(draft.problem(goal), overload.frame)
  }

  examined = goal.frames_to_examine(:air, draft.affected_frames()) else return []
  (capacity, tank_size) = (draft.figure.air_capacity, draft.figure.tank_size)
  before = air_drawn(draft.figure, draft.accepted, examined)

  target = goal.frames_to_clear(:air)
  var overloads = List<Overload>()
  for offset, air in air_drawn(draft.figure, draft.trial, examined) {
    frame = examined.first + offset
    allowed = if target?.has(frame) == true { capacity } else { max(capacity, before[offset]) }
    if air - allowed > tank_size {
      overloads.push(Overload { frame, allowed: allowed + tank_size })
    }
  }

  overloads
}

// Returns the lowest and highest index that a joint's next pose could have at a frame.
fn possible_next_poses(draft: Draft, joint: Int, frame: Int) -> (Int, Int) {
  claim if draft.is_retimed_in_order() {
    Span { low: result.0, high: result.1 } == possible_span(draft, joint, frame)
  }

  poses = draft.trial.tracks[joint]
  var low = next_pose(poses, frame), high = low
  while low > 0 and draft.window(PoseId { joint, index: low - 1 }).last >= frame {
    invariant 0 <= low <= poses.size
    invariant if draft.is_retimed_in_order() {
      lowest_next(draft, joint, frame, low) == possible_span(draft, joint, frame).low
    }

    low -= 1
  }

  while high < poses.size and draft.window(PoseId { joint, index: high }).first < frame {
    invariant if draft.is_retimed_in_order() {
      highest_next(draft, joint, frame, high, poses.size) == possible_span(draft, joint, frame).high
    }

    high += 1
  }

  (low, high)
}

// In every timing that the windows allow, the joint draws at least this much air at the frame.
fn least_air(draft: Draft, joint: Int, frame: Int) -> Int {
  claim if draft.is_retimed_in_order() { result == air_floor(draft, joint, frame) }

  if air_in_trial(draft, joint, frame) == 0 { return 0 }
  poses = draft.trial.tracks[joint]
  (low, high) = possible_next_poses(draft, joint, frame)
  if low == 0 or high == poses.size { return 0 }

  var least = Int.max_value()
  for index in low..high + 1 {
    invariant if draft.is_retimed_in_order() {
      least
        == if index == low {
          Int.max_value()
        } else {
          least_slowest_air(draft, joint, low, index - 1)
        }
    }

    least = min(least, air_at_slowest(draft, PoseId { joint, index }))
  }

  least
}

fn air_at_slowest(draft: Draft, end: PoseId) -> Int {
  claim result == slowest_air(draft, end.joint, end.index)

  slowest = Movement {
    ..draft.trial.movement_to(end),
    start_frame: draft.window(end.previous()).first,
    end_frame: draft.window(end).last,
  }

  slowest.air(draft.figure.joints[end.joint])
}

fn air_in_trial(draft: Draft, joint: Int, frame: Int) -> Int {
  claim if draft.is_retimed_in_order() {
    result == rate(draft.trial.tracks[joint], frame, draft.figure.joints[joint].air_per_unit)
  }

  movement = movement_at(draft.trial.tracks[joint], frame) else return 0
  movement.air(draft.figure.joints[joint])
}

fn least_excess(draft: Draft, overload: Overload) -> Int {
  claim if draft.is_retimed_in_order() {
    result == total_floor(draft, overload.frame, draft.figure.joints.size) - overload.allowed
  }

  var total = 0
  for joint in 0..draft.figure.joints.size { total += least_air(draft, joint, overload.frame) }

  total - overload.allowed
}

// Lists what `least_air` relied on.
fn dead_end_at(draft: Draft, frame: Int) -> DeadEnd {
  claim if draft.is_retimed_in_order() {
    every id: PoseId {
      every at: Int { result.allows(id, at) == is_assumed(draft, frame, id, at) }
    }
  }

  var dead_end = DeadEnd {}
  for joint in 0..draft.figure.joints.size {
    invariant if draft.is_retimed_in_order() {
      every id: PoseId {
        every at: Int {
          dead_end.allows(id, at) == (id.joint >= joint or is_assumed(draft, frame, id, at))
        }
      }
    }

    if least_air(draft, joint, frame) == 0 { continue }
    (low, high) = possible_next_poses(draft, joint, frame)
    dead_end.assume(PoseId { joint, index: low - 1 }, Frames.ending_at(frame - 1))
    dead_end.assume(PoseId { joint, index: high }, Frames.starting_at(frame))
    spec before = dead_end
    for index in low..high + 1 {
      invariant every id: PoseId {
        every at: Int {
          dead_end.allows(id, at)
            == (before.allows(id, at)
              and (id.joint != joint or is_no_longer(draft, low, index, id, at)))
        }
      }

      dead_end.assume_no_longer(draft, PoseId { joint, index })
    }
  }

  dead_end
}

// Takes the joint that could save the most air at a frame, and slows its movement down, or else
// moves that out of the frame.
fn relieve(draft: Draft, frame: Int) -> Split {
  claim if draft.is_retimed_in_order() { result.divides(draft.open_frames(result.pose)) }

  savings = List.filled_by(
    draft.figure.joints.size,
    each => air_in_trial(draft, each, frame) - least_air(draft, each, frame),
  )
  joint = savings.find_max_by(saving => saving) else panic("some joint draws the air")
  end = PoseId { joint, index: next_pose(draft.trial.tracks[joint], frame) }
  move_earlier(draft, end.previous())
    else move_later(draft, end)
    else move_to_or_before(draft, end, frame - 1)
    else move_to_or_after(draft, end.previous(), frame)
    else panic("a joint that can save air has a pose that can move")
}
