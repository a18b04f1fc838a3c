// Small, crowded shows, in which the limits often clash.

import random { Rng }
import /core/show { Combination, Figure, Joint, Pose, Show, Zone }
import ./model

pub fn random_show(
  seed: u32,
  most_joints: Int,
  most_poses: Int,
  most_advance: Int,
) -> (Figure, Show) {
  var rng = random.new(seed)
  var figure = Figure { joints: [], air_capacity: 3 + rng.below(8) }
  var show = Show { frame_count: 5 * most_poses, tracks: [] }
  for _ in 0..1 + rng.below(most_joints) {
    figure.joints.push(Joint {
      lowest: if rng.below(8) == 0 { -4 } else { -6 },
      highest: if rng.below(8) == 0 { 4 } else { 6 },
      max_speed: 2 + rng.below(8),
      air_per_unit: rng.below(3),
    })

    show.tracks.push(random_track(edit rng, most_poses, most_advance))
  }

  for _ in 0..rng.below(3) {
    figure.forbidden.push(random_combination(edit rng, figure.joints.size))
  }

  (figure, show)
}

// Can trade some of a figure's supply for a tank, which lasts from one frame to most of a show.
pub fn maybe_with_tank(has_tank: Bool, seed: u32, take sample: (Figure, Show)) -> (Figure, Show) {
  if not has_tank { return sample }
  var rng = random.new(seed +% 1)
  sample.0.air_capacity = rng.below(sample.0.air_capacity + 1)
  sample.0.tank_size = 1 + rng.below(if rng.below(2) == 0 { 6 } else { 30 })
  sample
}

// Marks each joint as background or not, by the toss of a coin.
pub fn with_marks(seed: u32, take sample: (Figure, Show)) -> (Figure, Show) {
  var rng = random.new(seed +% 2)
  for edit joint in sample.0.joints { joint.is_background = rng.below(2) == 0 }
  sample
}

fn random_track(edit rng: Rng, most_poses: Int, most_advance: Int) -> List<Pose> {
  var poses = List<Pose>(), frame = -1, position = 0
  for _ in 0..most_poses - rng.below(3) {
    frame += 1 + rng.below(5)
    if rng.below(4) > 0 { position = rng.below(13) - 6 }
    poses.push(Pose {
      frame,
      position,
      is_locked: rng.below(4) == 0,
      max_advance: rng.below(most_advance + 1),
      max_reduction: rng.below(8),
    })
  }

  poses
}

pub fn random_combination(edit rng: Rng, joint_count: Int) -> Combination {
  var zones = List<Zone>()
  for _ in 0..2 + rng.below(2) {
    lowest = rng.below(13) - 6
    zones.push(Zone { joint: rng.below(joint_count), lowest, highest: lowest + rng.below(6) })
  }

  Combination { zones }
}

// Three joints that reach into the same space, one straight after another.
pub fn random_turns(edit rng: Rng) -> (Figure, Show) {
  var tracks = List<List<Pose>>(), frame = 3
  for _ in 0..3 {
    var poses = List<Pose>()
    for position in [0, 6, 6, 0] {
      if not poses.is_empty() { frame += 1 + rng.below(3) }
      poses.push(Pose { frame, position, max_advance: rng.below(4), max_reduction: 6 })
    }

    tracks.push(poses)
  }

  rng.shuffle(edit tracks)
  zones = List.filled_by(3, joint => Zone { joint, lowest: 1 + rng.below(6), highest: 6 })
  figure = Figure {
    joints: List.filled(3, Joint { lowest: 0, highest: 6, max_speed: 6, air_per_unit: 0 }),
    forbidden: List.filled_by(3, joint => Combination {
      zones: [zones[joint], zones[(joint + 1) % 3]],
    }),
    air_capacity: 0,
  }

  (figure, Show { frame_count: frame + 1, tracks })
}

// Three joints that each make one gesture at about the same time, with little air between them.
pub fn random_gestures(seed: u32) -> (Figure, Show) {
  var rng = random.new(seed), tracks = List<List<Pose>>()
  for _ in 0..3 {
    var poses = List<Pose>()
    for frame in [3 + rng.below(2), 5 + rng.below(2)] {
      poses.push(Pose {
        frame,
        position: rng.below(13) - 6,
        max_advance: rng.below(4),
        max_reduction: rng.below(8),
      })
    }

    tracks.push(poses)
  }

  figure = Figure {
    joints: List.filled(3, Joint { lowest: -6, highest: 6, max_speed: 12, air_per_unit: 1 }),
    forbidden: [random_combination(edit rng, 3)],
    air_capacity: 1 + rng.below(6),
  }

  (figure, Show { frame_count: 8, tracks })
}

// Joints that may shrink a long way, among combinations that only a reduction could bring about.
pub fn random_near_misses(seed: u32) -> (Figure, Show) {
  var rng = random.new(seed), show = Show { frame_count: 16, tracks: [] }
  var figure = Figure { joints: [], air_capacity: 4 + rng.below(12) }
  for _ in 0..2 + rng.below(2) {
    figure.joints.push(Joint { lowest: 0, highest: 40, max_speed: 40, air_per_unit: 1 })
    duration = 2 + rng.below(5)
    show.tracks.push(List.filled_by(2 + rng.below(2), index => Pose {
      frame: 1 + index * duration,
      position: rng.below(41),
      max_reduction: rng.below(41),
    }))
  }

  for _ in 0..6 {
    zones = List.filled_by(2, joint => {
      lowest = rng.below(41)
      Zone { joint, lowest, highest: lowest + rng.below(20) }
    })

    figure.forbidden.push(Combination { zones })
    if model.violations(figure, show).any(each => each.limit is :forbidden(_)) {
      _ = figure.forbidden.pop()
    }
  }

  (figure, show)
}
