// Short ways to write a figure, a show and a violation.

import /core/limits { Limit, Violation }
import /core/show { Combination, Figure, Joint, Pose, Show, Zone }

// Each joint goes from -100 to 100 at up to 10 a frame, and takes one unit of air for each unit of
// travel.
pub fn figure_of(joint_count: Size, air_capacity: Int = 1000, forbidden: [Zone] = []) -> Figure {
  joint = Joint { lowest: -100, highest: 100, max_speed: 10, air_per_unit: 1 }
  Figure {
    joints: List.filled(joint_count, joint),
    forbidden: if forbidden.is_empty() { [] } else { [Combination { zones: forbidden }] },
    air_capacity,
  }
}

pub const large_joint = Joint { lowest: 0, highest: 1000, max_speed: 100, air_per_unit: 1 }

// This is like `figure_of`, with large joints.
pub fn large_figure_of(
  joint_count: Size,
  air_capacity: Int = 1000,
  forbidden: [Zone] = [],
) -> Figure {
  Figure { ..figure_of(0, air_capacity, forbidden), joints: List.filled(joint_count, large_joint) }
}

pub fn show_of(take tracks: List<List<Pose>>, frame_count: Int = 100) -> Show {
  Show { frame_count, tracks }
}

pub fn short_show(take tracks: List<List<Pose>>) -> Show { show_of(tracks, frame_count: 60) }
pub fn zone(joint: Int, lowest: Int, highest: Int) -> Zone { Zone { joint, lowest, highest } }

pub fn pose(frame: Int, position: Int, advance: Int = 0, reduce: Int = 0) -> Pose {
  Pose { frame, position, max_advance: advance, max_reduction: reduce }
}

// A cue has an allowance for timing, which its lock has to override.
pub fn cue(frame: Int, position: Int, reduce: Int = 0) -> Pose {
  Pose { ..pose(frame, position, 50, reduce), is_locked: true }
}

pub fn violation(limit: Limit, first_frame: Int, last_frame: Int, excess: Int) -> Violation {
  Violation { limit, first_frame, last_frame, excess }
}

pub fn shortage(first_frame: Int, last_frame: Int, excess: Int) -> Violation {
  violation(:air, first_frame, last_frame, excess)
}

// This is a violation of the figure's first combination.
pub fn collision(first_frame: Int, last_frame: Int) -> Violation {
  violation(:forbidden(0), first_frame, last_frame, 1)
}

pub fn frames_of(show: Show) -> List<List<Int>> {
  show.tracks.map(poses => poses.map(each => each.frame))
}

pub fn positions_of(show: Show) -> List<List<Int>> {
  show.tracks.map(poses => poses.map(each => each.position))
}

// Returns how far each movement of each joint goes.
pub fn sizes_of(show: Show) -> List<List<Int>> {
  show.tracks.map(
    poses => List.filled_by(
      poses.size - 1,
      index => (poses[index + 1].position - poses[index].position).abs(),
    )
  )
}
