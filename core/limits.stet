// Examines every frame of a show against every limit of a figure.

import ./show { Combination, Figure, Joint, Show }
import ./track { movement_at, occupies, position_at }

// One of a figure's limits. `range` and `speed` hold a joint's index, and `forbidden` holds a
// combination's.
pub type Limit = range(Int) | speed(Int) | forbidden(Int) | air

// A run of frames that all break the same limit.
pub data Violation {
  limit: Limit,
  first_frame: Int,
  last_frame: Int,
  // How far the worst frame is over the limit. It's 1 for a forbidden combination.
  excess: Int,
}

// Returns the violations in the order of Limit's cases, and then by index and by frame.
pub fn find_violations(figure: Figure, show: Show) -> List<Violation> {
  var found = List<Violation>()
  for limit in limits_of(figure) {
    found.append(violations_of(figure, show, limit, 0, show.frame_count - 1))
  }

  found
}

fn limits_of(figure: Figure) -> List<Limit> {
  ranges = List.filled_by(figure.joints.size, joint => Limit.range(joint))
  speeds = List.filled_by(figure.joints.size, joint => Limit.speed(joint))
  forbidden = List.filled_by(figure.forbidden.size, index => Limit.forbidden(index))
  ranges + speeds + forbidden + [Limit.air]
}

// Returns the violations of one limit in the frames from `first` to `last`.
pub fn violations_of(
  figure: Figure,
  show: Show,
  limit: Limit,
  first: Int,
  last: Int,
) -> List<Violation> {
  var found = List<Violation>()
  for frame in first..last + 1 {
    excess = excess_at(figure, show, limit, frame)
    if excess > 0 { record(edit found, limit, frame, excess) }
  }

  found
}

// Adds a frame to the violation that ends just before it, or else starts a new one.
fn record(edit found: List<Violation>, limit: Limit, frame: Int, excess: Int) {
  if not found.is_empty() and found[found.size - 1].last_frame == frame - 1 {
    edit run = found[found.size - 1]
    run.last_frame = frame
    run.excess = max(run.excess, excess)
  } else {
    found.push(Violation { limit, first_frame: frame, last_frame: frame, excess })
  }
}

// Returns how far one frame is over a limit, which is 0 or less if it keeps to it.
fn excess_at(figure: Figure, show: Show, limit: Limit, frame: Int) -> Int {
  match limit {
    :range(joint) => overshoot(figure.joints[joint], position_at(show.tracks[joint], frame))
    :speed(joint) => speed_at(show, joint, frame) - figure.joints[joint].max_speed
    :forbidden(index) => Int(occurs(figure.forbidden[index], show, frame))
    :air => air_at(figure, show, frame) - figure.air_capacity
  }
}

// Returns how far a position is outside a joint's range, or 0 if it's inside.
pub fn overshoot(joint: Joint, position: Int) -> Int {
  max(0, max(joint.lowest - position, position - joint.highest))
}

fn speed_at(show: Show, joint: Int, frame: Int) -> Int {
  if movement_at(show.tracks[joint], frame) is some(movement) { movement.speed() } else { 0 }
}

pub fn occurs(combination: Combination, show: Show, frame: Int) -> Bool {
  combination.zones.all(zone => occupies(show.tracks[zone.joint], zone, frame))
}

fn air_at(figure: Figure, show: Show, frame: Int) -> Int {
  var total = 0
  for joint, poses in show.tracks {
    if movement_at(poses, frame) is some(movement) { total += movement.air(figure.joints[joint]) }
  }

  total
}
