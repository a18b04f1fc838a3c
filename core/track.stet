// How a joint moves. It travels at a steady speed from each pose to the next, and stands still
// before its first pose and after its last.

import ./frames { Frames }
import ./meaning { is_ordered }
import ./show { Joint, Pose, Zone }

// A joint's travel from one pose to the next. It's under way in the frames after `start_frame`, up
// to and including `end_frame`.
pub data Movement { start_frame: Int, end_frame: Int, start_position: Int, end_position: Int }

pub fn Movement.frames(self) -> Frames { Frames { first: @start_frame + 1, last: @end_frame } }
pub fn Movement.duration(self) -> Int { @end_frame - @start_frame }
pub fn Movement.distance(self) -> Int { (@end_position - @start_position).abs() }

// The distance covered in each frame, rounded up.
pub fn Movement.speed(self) -> Int { @distance().ceil_div(@duration()) }

// The air drawn in each frame, rounded up.
pub fn Movement.air(self, joint: Joint) -> Int {
  (@distance() * joint.air_per_unit).ceil_div(@duration())
}

// The position is rounded toward where the movement started.
pub fn Movement.position_at(self, frame: Int) -> Int {
  @start_position + (@end_position - @start_position) * (frame - @start_frame) / @duration()
}

// Returns whether the joint touches a zone in a frame in which this movement is under way.
pub fn Movement.occupies(self, zone: Zone, frame: Int) -> Bool {
  (before, now) = (@position_at(frame - 1), @position_at(frame))
  zone.lowest <= max(before, now) and min(before, now) <= zone.highest
}

// Returns the movement that ends at `poses[index]`.
pub fn movement_to(poses: [Pose], index: Int) -> Movement {
  Movement {
    start_frame: poses[index - 1].frame,
    end_frame: poses[index].frame,
    start_position: poses[index - 1].position,
    end_position: poses[index].position,
  }
}

// Returns the index of the first pose at or after `frame`, or `poses.size` if there's none.
pub fn next_pose(poses: [Pose], frame: Int) -> Int {
  claim if is_ordered(poses) { result == meaning.heading(poses, frame) }

  poses.partition_point(pose => pose.frame < frame)
}

pub fn movement_at(poses: [Pose], frame: Int) -> Movement? {
  index = next_pose(poses, frame)
  if 0 < index < poses.size { movement_to(poses, index) } else { none }
}

pub fn position_at(poses: [Pose], frame: Int) -> Int {
  claim if is_ordered(poses) { result == meaning.position(poses, frame) }

  if movement_at(poses, frame) is some(movement) { return movement.position_at(frame) }
  if frame <= poses[0].frame { poses[0].position } else { poses[poses.size - 1].position }
}

// A joint keeps moving between frames, so it occupies every zone that it has touched since the
// frame before. No pose comes before frame 0, so only its position counts there.
pub fn occupies(poses: [Pose], zone: Zone, frame: Int) -> Bool {
  claim if is_ordered(poses) and zone.lowest <= zone.highest {
    result == meaning.is_occupied(poses, zone, frame)
  }

  position = position_at(poses, frame)
  if position > zone.highest { return position_at(poses, frame - 1) <= zone.highest }
  if position < zone.lowest { return position_at(poses, frame - 1) >= zone.lowest }
  true
}
