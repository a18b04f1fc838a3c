// Finds a movement that a trial leaves too little time, or whose poses it has put out of order.

import /core/show { PoseId }
import /core/track { movement_to }
import ./draft { Draft }
import ./goal { Goal }
import ./obstacle { DeadEnd, Obstacle, move_earlier, move_later, move_to_or_before }

// The poses that changed last are examined first, which keeps a long chain of poses that push one
// another from taking quadratic time.
pub fn speed_obstacle(draft: Draft, goal: Goal) -> Obstacle? {
  for position in reverse 0..draft.changed.size {
    id = draft.changed.key_at(position)
    for end in [id, id.next()] {
      if end.index == 0 or not draft.trial.has_pose(end) { continue }
      if obstacle_at(draft, goal, end) is some(obstacle) { return obstacle }
    }
  }

  if goal is :slow_enough(end) { obstacle_at(draft, goal, end) } else { none }
}

fn obstacle_at(draft: Draft, goal: Goal, end: PoseId) -> Obstacle? {
  movement = movement_to(draft.trial.tracks[end.joint], end.index)
  needed = frames_needed(movement.distance(), allowed_speed(draft, goal, end))
    else return :dead_end(DeadEnd {})
  if movement.duration() >= needed { return none }

  start = end.previous()
  if draft.window(end).last - draft.window(start).first < needed {
    var dead_end = DeadEnd {}
    dead_end.assume_no_longer(draft, end)
    return :dead_end(dead_end)
  }

  split = move_to_or_before(draft, start, movement.end_frame - needed)
    else move_earlier(draft, start)
    else move_later(draft, end)
    else panic("the windows have room for a longer movement")
  :split(split)
}

// A movement that's too fast already may stay so, unless it's the goal.
fn allowed_speed(draft: Draft, goal: Goal, end: PoseId) -> Int {
  max_speed = draft.figure.joints[end.joint].max_speed
  if goal == :slow_enough(end) { return max_speed }
  max(max_speed, movement_to(draft.accepted.tracks[end.joint], end.index).speed())
}

// Even standing still takes a frame, since two poses can't share one.
fn frames_needed(distance: Int, speed: Int) -> Int? {
  if distance == 0 { 1 } else if speed == 0 { none } else { distance.ceil_div(speed) }
}
