part of air

// The running total of some changes, up to and including the one at `offset`.
spec fn total_at(changes: [Int], offset: Int) -> Int {
  decreases max(0, offset + 1)
  claim if every change in changes { change == 0 } { result == 0 }

  if offset < 0 { 0 } else { total_at(changes, offset - 1) + (changes.get(offset) else 0) }
}

// What a joint draws in a frame, counting only the movements that end before the pose `end`.
spec fn air_before_pose(joint: Joint, poses: [Pose], frame: Int, end: Int) -> Int {
  opaque

  claim if heading(poses, frame) >= end { result == 0 }

  if heading(poses, frame) < end { rate(poses, frame, joint.air_per_unit) } else { 0 }
}

proof fn one_more_movement(joint: Joint, poses: [Pose], end: Int, flow: Int) {
  require 0 < end < poses.size, poses[end - 1].frame < poses[end].frame
  require flow
    == ((poses[end].position - poses[end - 1].position).abs() * joint.air_per_unit).ceil_div(
      poses[end].frame - poses[end - 1].frame
    )
  claim if is_ordered(poses) {
    every frame: Int {
      air_before_pose(joint, poses, frame, end + 1)
        == air_before_pose(joint, poses, frame, end)
          + if poses[end - 1].frame < frame <= poses[end].frame { flow } else { 0 }
    }
  }
}
