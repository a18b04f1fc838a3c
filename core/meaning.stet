// What the limits mean, in the terms that the claims use. It calls none of the code that it judges.

part proofs/meaning

import ./limits { Limit, Violation }
import ./show { Figure, Pose, PoseId, Show, Zone }

pub spec fn is_ordered(poses: [Pose]) -> Bool {
  every later in 0..poses.size {
    every earlier in 0..later { poses[earlier].frame < poses[later].frame }
  }
}

pub spec fn is_well_formed(figure: Figure, show: Show) -> Bool {
  show.tracks.size == figure.joints.size
    and every poses in show.tracks { poses.size > 0 and is_ordered(poses) }
    and every each in figure.forbidden {
      every zone in each.zones { zone.lowest <= zone.highest }
    }
}

// What a repair relies on, beyond what the check does.
pub spec fn is_valid_input(figure: Figure, show: Show) -> Bool {
  is_well_formed(figure, show)
    and show.frame_count > 0
    and figure.air_capacity >= 0
    and figure.tank_size >= 0
    and every joint in figure.joints { joint.max_speed >= 0 and joint.air_per_unit >= 0 }
    and every poses in show.tracks { are_valid_poses(poses, show.frame_count) }
}

pub spec fn are_valid_poses(poses: [Pose], frame_count: Int) -> Bool {
  every pose in poses {
    0 <= pose.frame < frame_count and pose.max_advance >= 0 and pose.max_reduction >= 0
  }
}

pub spec fn is_pose_of(show: Show, id: PoseId) -> Bool {
  0 <= id.joint < show.tracks.size and 0 <= id.index < show.tracks[id.joint].size
}

pub spec fn pose_of(show: Show, id: PoseId) -> Pose {
  require is_pose_of(show, id)

  show.tracks[id.joint][id.index]
}

pub spec fn have_same_shape(show: Show, other: Show) -> Bool {
  other.frame_count == show.frame_count
    and other.tracks.size == show.tracks.size
    and every joint in 0..show.tracks.size { other.tracks[joint].size == show.tracks[joint].size }
}

// The two shows differ only in their poses' frames and positions.
pub spec fn have_same_allowances(show: Show, other: Show) -> Bool {
  have_same_shape(show, other) and every joint in 0..show.tracks.size {
    every index in 0..show.tracks[joint].size {
      allows_the_same(show.tracks[joint][index], other.tracks[joint][index])
    }
  }
}

pub spec fn allows_the_same(pose: Pose, other: Pose) -> Bool {
  other == Pose { ..pose, frame: other.frame, position: other.position }
}

// The two shows have each pose at the same position, whatever its frame.
pub spec fn have_same_positions(show: Show, other: Show) -> Bool {
  have_same_shape(show, other) and every joint in 0..show.tracks.size {
    every index in 0..show.tracks[joint].size {
      other.tracks[joint][index].position == show.tracks[joint][index].position
    }
  }
}

pub spec fn lists_differences(changed: Set<PoseId>, show: Show, other: Show) -> Bool {
  every id: PoseId {
    changed.has(id)
      == (is_pose_of(show, id)
        and is_pose_of(other, id)
        and pose_of(other, id) != pose_of(show, id))
  }
}

// The index of the pose that a joint is heading for.
pub spec fn heading(poses: [Pose], frame: Int) -> Int {
  claim 0 <= result <= poses.size
  claim result == 0 or poses[result - 1].frame < frame
  claim result == poses.size or frame <= poses[result].frame

  poses.find_where(pose => pose.frame >= frame) else poses.size
}

pub spec fn position(poses: [Pose], frame: Int) -> Int {
  index = heading(poses, frame)
  if poses.size == 0 { return 0 }
  if index == 0 { return poses[0].position }
  if index == poses.size { return poses[index - 1].position }
  (start, end) = (poses[index - 1], poses[index])
  start.position
    + (end.position - start.position) * (frame - start.frame) / (end.frame - start.frame)
}

// How much a joint needs in one frame, of something that each unit of travel takes `per_unit` of.
pub spec fn rate(poses: [Pose], frame: Int, per_unit: Int) -> Int {
  index = heading(poses, frame)
  if index == 0 or index == poses.size { return 0 }
  (start, end) = (poses[index - 1], poses[index])
  ((end.position - start.position).abs() * per_unit).ceil_div(end.frame - start.frame)
}

// On either track, a joint has the same position, speed and air in this frame.
pub spec fn behaves_alike(poses: [Pose], other: [Pose], frame: Int) -> Bool {
  position(other, frame) == position(poses, frame)
    and every per_unit: Int { rate(other, frame, per_unit) == rate(poses, frame, per_unit) }
}

// The air that the first `count` joints draw.
pub spec fn air(figure: Figure, show: Show, frame: Int, count: Int) -> Int {
  if not 0 < count <= min(show.tracks.size, figure.joints.size) { return 0 }
  air(figure, show, frame, count - 1)
    + rate(show.tracks[count - 1], frame, figure.joints[count - 1].air_per_unit)
}

// What the tank holds at the end of a frame.
pub spec fn level(figure: Figure, show: Show, frame: Int) -> Int {
  decreases max(0, frame + 1)
  claim if figure.tank_size >= 0 { 0 <= result <= figure.tank_size }

  if frame < 0 { return figure.tank_size }
  available = figure.air_capacity + level(figure, show, frame - 1)
  left_over = available - air(figure, show, frame, figure.joints.size)
  if left_over >= figure.tank_size { figure.tank_size } else { max(0, left_over) }
}

// How much more the joints draw in a frame than the supply and the tank can give.
pub spec fn shortfall(figure: Figure, show: Show, frame: Int) -> Int {
  available = figure.air_capacity + level(figure, show, frame - 1)
  max(0, air(figure, show, frame, figure.joints.size) - available)
}

// The air that all the joints draw in the frames from `first` to `last`.
pub spec fn air_over(figure: Figure, show: Show, first: Int, last: Int) -> Int {
  decreases max(0, last - first + 1)

  if last < first { return 0 }
  air_over(figure, show, first, last - 1) + air(figure, show, last, figure.joints.size)
}

// Over any run of frames, the joints draw no more than a full tank and the supply in those frames.
pub spec fn never_overspends(figure: Figure, show: Show) -> Bool {
  every last in 0..show.frame_count {
    every first in 0..=last {
      air_over(figure, show, first, last)
        <= figure.tank_size + figure.air_capacity * (last - first + 1)
    }
  }
}

pub spec fn are_levels_of(levels: [Int], figure: Figure, show: Show) -> Bool {
  levels.size == show.frame_count
    and every frame in 0..show.frame_count { levels[frame] == level(figure, show, frame) }
}

// No frame would be short if the figure had a tank of this size in place of its own.
pub spec fn is_large_enough(figure: Figure, show: Show, tank_size: Int) -> Bool {
  require 0 <= tank_size <= Int.max_value()

  every frame in 0..show.frame_count { shortfall(Figure { ..figure, tank_size }, show, frame) == 0 }
}

// Every movement that draws air in one of these frames is under way in all of them.
pub spec fn is_steady(figure: Figure, show: Show, first: Int, last: Int) -> Bool {
  every joint in 0..min(show.tracks.size, figure.joints.size) {
    (poses, per_unit) = (show.tracks[joint], figure.joints[joint].air_per_unit)
    every frame in first..=last {
      heading(poses, frame) == heading(poses, first)
        or (rate(poses, frame, per_unit) == 0 and rate(poses, first, per_unit) == 0)
    }
  }
}

// Some point of the joint's way from the frame before to this one lies in the zone.
pub spec fn is_occupied(poses: [Pose], zone: Zone, frame: Int) -> Bool {
  (before, now) = (position(poses, frame - 1), position(poses, frame))
  zone.lowest <= max(before, now) and min(before, now) <= zone.highest
}

pub spec fn are_occupied(zones: [Zone], show: Show, frame: Int) -> Bool {
  every zone in zones {
    0 <= zone.joint < show.tracks.size and is_occupied(show.tracks[zone.joint], zone, frame)
  }
}

// The instant that's `step / steps` of the way from the frame before `frame` to `frame` itself.
pub spec data Instant { frame: Int, step: Int, steps: Int }

// A joint that moves steadily from pose to pose is inside the zone at that instant. Nothing is
// rounded: positions are multiplied by the movement's duration instead.
pub spec fn is_inside_at(poses: [Pose], zone: Zone, instant: Instant) -> Bool {
  index = heading(poses, instant.frame)
  if poses.size == 0 { return false }
  if index == 0 { return zone.lowest <= poses[0].position <= zone.highest }
  if index == poses.size {
    return zone.lowest <= poses[index - 1].position <= zone.highest
  }

  (start, end) = (poses[index - 1], poses[index])
  elapsed = (instant.frame - 1 - start.frame) * instant.steps + instant.step
  duration = (end.frame - start.frame) * instant.steps
  zone.lowest * duration
    <= start.position * duration + (end.position - start.position) * elapsed
    <= zone.highest * duration
}

pub spec fn collides_at(figure: Figure, show: Show, instant: Instant) -> Bool {
  any combination in figure.forbidden {
    every zone in combination.zones {
      0 <= zone.joint < show.tracks.size and is_inside_at(show.tracks[zone.joint], zone, instant)
    }
  }
}

pub spec fn is_instant_of(show: Show, instant: Instant) -> Bool {
  0 <= instant.frame < show.frame_count and 0 <= instant.step <= instant.steps and instant.steps > 0
}

// No forbidden combination occurs at any instant, at a frame or between two.
pub spec fn never_collides(figure: Figure, show: Show) -> Bool {
  every instant: Instant {
    if is_instant_of(show, instant) { not collides_at(figure, show, instant) }
  }
}

pub spec fn has_limit(figure: Figure, limit: Limit) -> Bool {
  match limit {
    :range(joint) | :speed(joint) => 0 <= joint < figure.joints.size
    :forbidden(index) => 0 <= index < figure.forbidden.size
    :air => true
  }
}

pub spec fn breaks(figure: Figure, show: Show, limit: Limit, frame: Int) -> Bool {
  if not has_limit(figure, limit) or show.tracks.size != figure.joints.size { return false }
  match limit {
    :range(joint) => not figure.joints[joint].lowest
      <= position(show.tracks[joint], frame)
      <= figure.joints[joint].highest
    :speed(joint) => rate(show.tracks[joint], frame, 1) > figure.joints[joint].max_speed
    :forbidden(index) => are_occupied(figure.forbidden[index].zones, show, frame)
    :air => shortfall(figure, show, frame) > 0
  }
}

pub spec fn passes(figure: Figure, show: Show) -> Bool {
  every limit: Limit {
    every frame in 0..show.frame_count { not breaks(figure, show, limit, frame) }
  }
}

pub spec fn reports(violations: [Violation], limit: Limit, frame: Int) -> Bool {
  any violation in violations {
    violation.limit == limit and violation.first_frame <= frame <= violation.last_frame
  }
}

// Every frame that breaks a limit is reported, and no other.
pub spec fn is_exact_report(violations: [Violation], figure: Figure, show: Show) -> Bool {
  every limit: Limit {
    every frame: Int {
      reports(violations, limit, frame)
        == (0 <= frame < show.frame_count and breaks(figure, show, limit, frame))
    }
  }
}
