// Examines every frame of a show against every limit of a figure.

import ./air { air_at }
import ./meaning {
  are_occupied, breaks, has_limit, is_exact_report, is_ordered, is_well_formed, reports,
}
import ./show { Combination, Figure, Joint, Show }
import ./tank { level_after, shortfall_from }
import ./track { movement_at, occupies, position_at }

// One of a figure's limits. `range` and `speed` hold a joint's index, and `forbidden` holds a
// combination's.
pub type Limit = range(Int) | speed(Int) | forbidden(Int) | air

// A run of frames that all break the same limit.
pub data Violation {
  limit: Limit,
  first_frame: Int,
  last_frame: Int,
  // How far the worst frame is over the limit. It's 1 for a forbidden combination.
  excess: Int,
}

// Returns the violations in the order of Limit's cases, and then by index and by frame.
pub fn find_violations(figure: Figure, show: Show) -> List<Violation> {
  claim if is_well_formed(figure, show) { is_exact_report(result, figure, show) }
  claim every run in result { run.first_frame <= run.last_frame }

  var found = List<Violation>()
  limits = limits_of(figure)
  for done, limit in limits {
    invariant if is_well_formed(figure, show) {
      every each: Limit {
        every frame: Int {
          reports(found, each, frame)
            == (limits[..done].has(each)
              and 0 <= frame < show.frame_count
              and breaks(figure, show, each, frame))
        }
      }
    }

    found.append(violations_of(figure, show, limit, 0, show.frame_count - 1, figure.tank_size))
  }

  found
}

fn limits_of(figure: Figure) -> List<Limit> {
  claim every limit: Limit {
    if has_limit(figure, limit) { result.has(limit) }
  }

  ranges = List.filled_by(figure.joints.size, joint => Limit.range(joint))
  speeds = List.filled_by(figure.joints.size, joint => Limit.speed(joint))
  forbidden = List.filled_by(figure.forbidden.size, index => Limit.forbidden(index))
  ranges + speeds + forbidden + [Limit.air]
}

// Returns the violations of one limit in the frames from `first` to `last`, which start with the
// tank at `first_level`.
pub fn violations_of(
  figure: Figure,
  show: Show,
  limit: Limit,
  first: Int,
  last: Int,
  first_level: Int,
) -> List<Violation> {
  require first >= 0
  claim if can_start(figure, show, limit, first, first_level) {
    is_report_of(result, figure, show, limit, first, last)
  }

  claim every run in result {
    run.limit == limit and first <= run.first_frame <= run.last_frame <= last
  }

  var found = List<Violation>(), level = first_level
  for frame in first..last + 1 {
    invariant if can_start(figure, show, limit, first, first_level) {
      can_start(figure, show, limit, frame, level)
        and is_report_of(found, figure, show, limit, first, frame - 1)
    }

    excess = excess_at(figure, show, limit, frame, edit level)
    if excess > 0 { record(edit found, limit, frame, excess) }
  }

  found
}

// All that's needed to examine a limit from this frame on is as it should be.
spec fn can_start(figure: Figure, show: Show, limit: Limit, frame: Int, level: Int) -> Bool {
  is_well_formed(figure, show)
    and (limit is not :air or (frame >= 0 and level == meaning.level(figure, show, frame - 1)))
}

spec fn is_report_of(
  found: [Violation],
  figure: Figure,
  show: Show,
  limit: Limit,
  first: Int,
  last: Int,
) -> Bool {
  every each: Limit {
    every frame: Int {
      reports(found, each, frame)
        == (each == limit and first <= frame <= last and breaks(figure, show, limit, frame))
    }
  }
}

// Adds a frame to the violation that ends just before it, or else starts a new one.
fn record(edit found: List<Violation>, limit: Limit, frame: Int, excess: Int) {
  proved require every run in found { run.limit == limit and run.first_frame <= run.last_frame }
  claim every run in found { run.limit == limit and run.first_frame <= run.last_frame }
  claim every each: Limit {
    every other: Int {
      reports(found, each, other)
        == (reports(old found, each, other) or (each == limit and other == frame))
    }
  }

  if not found.is_empty() and found[found.size - 1].last_frame == frame - 1 {
    edit run = found[found.size - 1]
    run.last_frame = frame
    run.excess = max(run.excess, excess)
  } else {
    found.push(Violation { limit, first_frame: frame, last_frame: frame, excess })
  }
}

// Returns how far one frame is over a limit, which is 0 or less if it keeps to it. For the air,
// it also takes the tank's level from the start of the frame to its end.
fn excess_at(figure: Figure, show: Show, limit: Limit, frame: Int, edit level: Int) -> Int {
  claim if can_start(figure, show, limit, frame, old level) {
    (result > 0) == breaks(figure, show, limit, frame)
      and can_start(figure, show, limit, frame + 1, level)
  }

  match limit {
    :range(joint) => overshoot(figure.joints[joint], position_at(show.tracks[joint], frame))
    :speed(joint) => speed_at(show, joint, frame) - figure.joints[joint].max_speed
    :forbidden(index) => Int(occurs(figure.forbidden[index], show, frame))
    :air => {
      air = air_at(figure, show, frame)
      shortfall = shortfall_from(figure, level, air)
      level = level_after(figure, level, air)
      shortfall
    }
  }
}

// Returns how far a position is outside a joint's range, or 0 if it's inside.
pub fn overshoot(joint: Joint, position: Int) -> Int {
  max(0, max(joint.lowest - position, position - joint.highest))
}

fn speed_at(show: Show, joint: Int, frame: Int) -> Int {
  if movement_at(show.tracks[joint], frame) is some(movement) { movement.speed() } else { 0 }
}

pub fn occurs(combination: Combination, show: Show, frame: Int) -> Bool {
  claim if every poses in show.tracks { is_ordered(poses) }
      and every zone in combination.zones { zone.lowest <= zone.highest } {
    result == are_occupied(combination.zones, show, frame)
  }

  combination.zones.all(zone => occupies(show.tracks[zone.joint], zone, frame))
}
