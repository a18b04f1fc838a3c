// How much air a figure's joints draw, whatever the supply and the tank can give.

part proofs/air

import ./frames { Frames }
import ./meaning { heading, is_ordered, is_well_formed, rate }
import ./show { Figure, Joint, Pose, Show }
import ./track { movement_at, movement_to, next_pose }

// Returns the air that all the joints draw in a frame.
pub fn air_at(figure: Figure, show: Show, frame: Int) -> Int {
  claim if is_well_formed(figure, show) {
    result == meaning.air(figure, show, frame, show.tracks.size)
  }

  var total = 0
  for joint, poses in show.tracks {
    invariant if is_well_formed(figure, show) { total == meaning.air(figure, show, frame, joint) }

    if movement_at(poses, frame) is some(movement) { total += movement.air(figure.joints[joint]) }
  }

  total
}

// Returns the air that's drawn in each of some frames.
pub fn air_drawn(figure: Figure, show: Show, frames: Frames) -> List<Int> {
  claim result.size == max(0, frames.count())
  claim if is_well_formed(figure, show) {
    every offset, air in result {
      air == meaning.air(figure, show, frames.first + offset, show.tracks.size)
    }
  }

  // This first holds the change from each frame to the next.
  var air = List.filled(frames.count() + 1, 0)
  for joint, poses in show.tracks {
    invariant if is_well_formed(figure, show) {
      every offset in 0..=frames.last - frames.first {
        total_at(air, offset) == meaning.air(figure, show, frames.first + offset, joint)
      }
    }

    add_changes(edit air, figure.joints[joint], poses, frames)
  }

  spec changes = air
  air.truncate(frames.count())
  for offset in 1..air.size {
    invariant every each in 0..air.size {
      air[each] == if each < offset { total_at(changes, each) } else { changes[each] }
    }

    air[offset] += air[offset - 1]
  }

  air
}

// Adds how one joint's air changes from each frame to the next.
fn add_changes(edit changes: List<Int>, joint: Joint, poses: [Pose], frames: Frames) {
  claim changes.size == old changes.size
  claim if is_ordered(poses) {
    every offset in 0..=frames.last - frames.first {
      total_at(changes, offset)
        == total_at(old changes, offset) + rate(poses, frames.first + offset, joint.air_per_unit)
    }
  }

  for index in max(1, next_pose(poses, frames.first))..poses.size {
    invariant if is_ordered(poses) {
      every offset in 0..=frames.last - frames.first {
        total_at(changes, offset)
          == total_at(old changes, offset)
            + air_before_pose(joint, poses, frames.first + offset, index)
      }
    }

    movement = movement_to(poses, index)
    if movement.start_frame >= frames.last { break }
    active = movement.frames().overlap(frames)
    flow = movement.air(joint)
    proof one_more_movement(joint, poses, index, flow)
    add_run(edit changes, active.first - frames.first, active.last - frames.first, flow)
  }
}

fn add_run(edit changes: List<Int>, first: Int, last: Int, flow: Int) {
  claim changes.size == old changes.size
  claim if first <= last + 1 {
    every offset: Int {
      total_at(changes, offset)
        == total_at(old changes, offset) + if first <= offset <= last { flow } else { 0 }
    }
  }

  changes[first] += flow
  changes[last + 1] -= flow
}
