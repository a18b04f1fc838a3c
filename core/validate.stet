// Refuses input that doesn't describe a figure and a show. The other modules assume that theirs has
// passed through here.

import ./meaning { are_valid_poses, is_ordered, is_valid_input }
import ./show { Figure, Joint, Pose, PoseId, Show, Zone }

// Why input was refused. Each case holds the index of the joint, combination or pose at fault.
pub type InvalidInput =
  | negative_air_capacity
  // Its range is reversed, its speed or air is negative, or a number doesn't fit in 32 bits.
  | bad_joint(Int)
  // It has no zones, or a zone is reversed or names no joint.
  | bad_combination(Int)
  // It's below 1, or doesn't fit in 32 bits.
  | bad_frame_count
  | wrong_track_count
  | empty_track(Int)
  // An allowance is negative, or a number doesn't fit in 32 bits.
  | bad_pose(PoseId)
  | pose_outside_show(PoseId)
  | pose_out_of_order(PoseId)
  // The joints could together draw more air in a frame than 64 bits can count, or the smallest tank
  // that was asked for would hold more.
  | air_overflow
  | negative_tank_size

InvalidInput is Shown {
  fn text(self) -> Text {
    match self {
      :negative_air_capacity => "the air capacity is negative"
      :bad_joint(joint) => "joint {joint} has a reversed range, or a negative or oversized limit"
      :bad_combination(index) => "combination {index} has no zones, or a zone that can't exist"
      :bad_frame_count => "a show must have from 1 to {largest} frames"
      :wrong_track_count => "the show must have one track for each joint"
      :empty_track(joint) => "joint {joint} has no poses"
      :bad_pose(id) => "{name(id)} has a negative allowance, or an oversized number"
      :pose_outside_show(id) => "{name(id)} is outside the show"
      :pose_out_of_order(id) => "{name(id)} isn't later than the pose before it"
      :air_overflow => "the air that the joints could draw is too much to count: use a larger unit"
      :negative_tank_size => "the tank's size is negative"
    }
  }
}

fn name(id: PoseId) -> Text { "pose {id.index} of joint {id.joint}" }

// Numbers are held to 32 bits, so that a distance times a duration or an air rate fits in an Int.
const largest = 2_147_483_647

fn is_position(number: Int) -> Bool { -largest - 1 <= number <= largest }
fn is_amount(number: Int) -> Bool { 0 <= number <= largest }

pub fn validate(figure: Figure, show: Show) fails InvalidInput {
  claim if succeeds { is_valid_input(figure, show) }

  validate_figure(figure)
  if not 1 <= show.frame_count <= largest { fail :bad_frame_count }
  if show.tracks.size != figure.joints.size { fail :wrong_track_count }

  var most_air = 0
  for joint, poses in show.tracks {
    validate_track(joint, poses, show.frame_count)
    air = longest_distance(poses) * figure.joints[joint].air_per_unit
    most_air = most_air.checked_add(air) else fail :air_overflow
  }
}

fn validate_figure(figure: Figure) fails InvalidInput {
  if figure.air_capacity < 0 { fail :negative_air_capacity }
  if figure.tank_size < 0 { fail :negative_tank_size }
  for index, joint in figure.joints {
    if not is_valid_joint(joint) { fail :bad_joint(index) }
  }

  for index, combination in figure.forbidden {
    zones = combination.zones
    if zones.is_empty() or not zones.all(zone => is_valid_zone(zone, figure)) {
      fail :bad_combination(index)
    }
  }
}

fn is_valid_joint(joint: Joint) -> Bool {
  is_position(joint.lowest)
    and is_position(joint.highest)
    and joint.lowest <= joint.highest
    and is_amount(joint.max_speed)
    and is_amount(joint.air_per_unit)
}

fn is_valid_zone(zone: Zone, figure: Figure) -> Bool {
  0 <= zone.joint < figure.joints.size and zone.lowest <= zone.highest
}

fn validate_track(joint: Int, poses: [Pose], frame_count: Int) fails InvalidInput {
  claim if succeeds {
    poses.size > 0 and is_ordered(poses) and are_valid_poses(poses, frame_count)
  }

  if poses.is_empty() { fail :empty_track(joint) }
  for index, pose in poses {
    id = PoseId { joint, index }
    if not is_valid_pose(pose) { fail :bad_pose(id) }
    if not 0 <= pose.frame < frame_count { fail :pose_outside_show(id) }
    if index > 0 and pose.frame <= poses[index - 1].frame { fail :pose_out_of_order(id) }
  }
}

fn is_valid_pose(pose: Pose) -> Bool {
  is_position(pose.position) and is_amount(pose.max_advance) and is_amount(pose.max_reduction)
}

fn longest_distance(poses: [Pose]) -> Int {
  var longest = 0
  for index in 1..poses.size {
    longest = max(longest, (poses[index].position - poses[index - 1].position).abs())
  }

  longest
}
