// Finds a movement that a trial leaves too little time, or whose poses it has put out of order.

part proofs/speed

import /core/meaning { is_ordered, is_pose_of, is_well_formed, pose_of, rate_in_movement }
import /core/show { PoseId, Show }
import ./draft { Draft }
import ./goal { Goal }
import ./obstacle { DeadEnd, Obstacle, move_earlier, move_later, move_to_or_before }
import ./remedy { Problem, is_remedy, speed_to }

// The poses that changed last are examined first, which keeps a long chain of poses that push one
// another from taking quadratic time.
pub fn speed_obstacle(draft: Draft, goal: Goal) -> Obstacle? {
  claim if draft.is_only_retimed() and result is some(obstacle) { obstacle.is_right(draft, goal) }
  claim if draft.is_only_retimed() and result is none { is_well_formed(draft.figure, draft.trial) }

  for position in reverse 0..draft.changed.size {
    id = draft.changed.key_at(position)
    for end in [id, id.next()] {
      if end.index == 0 or not draft.trial.has_pose(end) { continue }
      if obstacle_at(draft, goal, end) is some(obstacle) { return obstacle }
    }
  }

  proof trial_is_in_order(draft)
  if goal is :slow_enough(end) { obstacle_at(draft, goal, end) } else { none }
}

fn obstacle_at(draft: Draft, goal: Goal, end: PoseId) -> Obstacle? {
  claim if draft.is_only_retimed() and result is some(obstacle) { obstacle.is_right(draft, goal) }
  claim if result is none { has_time(draft.trial, end) }

  movement = draft.trial.movement_to(end)
  needed = frames_needed(movement.distance(), allowed_speed(draft, goal, end)) else {
    proof {
      if draft.is_only_retimed() { too_little_time(draft, goal, end, DeadEnd {}, 1) }
    }

    return :dead_end(DeadEnd {})
  }

  if movement.duration() >= needed { return none }

  start = end.previous()
  if draft.window(end).last - draft.window(start).first < needed {
    var dead_end = DeadEnd {}
    dead_end.assume_no_longer(draft, end)
    proof {
      if draft.is_only_retimed() { too_little_time(draft, goal, end, dead_end, needed - 1) }
    }

    return :dead_end(dead_end)
  }

  split = move_to_or_before(draft, start, movement.end_frame - needed)
    else move_earlier(draft, start)
    else move_later(draft, end)
    else panic("the windows have room for a longer movement")
  :split(split)
}

// A movement that's too fast already may stay so, unless it's the goal.
pub fn allowed_speed(draft: Draft, goal: Goal, end: PoseId) -> Int {
  claim if is_pose_of(draft.accepted, end) {
    result == speed_limit(draft.problem(goal), end) and result >= 0
  }

  max_speed = draft.figure.joints[end.joint].max_speed
  if goal == :slow_enough(end) { return max_speed }
  speed = draft.accepted.movement_to(end).speed()
  proof rate_in_movement(
    draft.accepted.tracks[end.joint],
    end.index,
    pose_of(draft.accepted, end).frame,
    1,
  )
  max(max_speed, speed)
}

// Even standing still takes a frame, since two poses can't share one.
pub fn frames_needed(distance: Int, speed: Int) -> Int? {
  claim if distance >= 0 and speed >= 0 {
    if result is some(needed) {
      needed == 1 or (needed > 1 and distance > (needed - 1) * speed)
    } else {
      distance > 0 and speed == 0
    }
  }

  if distance == 0 { 1 } else if speed == 0 { none } else { distance.ceil_div(speed) }
}
