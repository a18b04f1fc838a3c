// Recorded tracks have a pose in every frame. These tests run out of time if a repair goes over the
// whole track for each of its poses.

import random
import /core/limits { Limit }
import /core/show { Combination, Pose, Show }
import /motion { repair }
import ./sketch { figure_of, large_figure_of, pose, zone }

const frame_count = 108_000

test "a joint that's parked out of range for an hour is soon found to have no remedy" {
  reduce = each(0, 3)
  poses =
    List.filled_by(frame_count, frame => pose(frame, min(95 + 10 * frame, 105), reduce: reduce))
  expect repair(figure_of(1), Show { frame_count, tracks: [poses] }).verdict == :failing
}

test "a recorded track that may not be changed is soon found to fail, whatever limit it breaks" {
  var figure = figure_of(1)
  (figure.joints[0].lowest, figure.joints[0].highest) = (-frame_count, frame_count)
  match each(Limit.range(0), Limit.speed(0), Limit.forbidden(0), Limit.air) {
    :range(_) => figure.joints[0].highest = 0
    :speed(_) => figure.joints[0].max_speed = 0
    :forbidden(_) => figure.forbidden = [Combination { zones: [zone(0, 1, frame_count)] }]
    :air => figure.air_capacity = 0
  }

  // The joint climbs to this height, and then either holds still or trembles.
  (height, tremble) = each((1, 0), (1, 1), (frame_count, 0))
  poses =
    List.filled_by(frame_count, frame => pose(frame, min(frame, height) + frame % 2 * tremble))
  expect repair(figure, Show { frame_count, tracks: [poses] }).verdict == :failing
}

test "a joint that eases into its range is repaired as soon as one that eases out of it" {
  set_time_limit(30s)
  (start, step) = each((1000, 1), (1150, -1))
  var tracks = List.filled(64, List.filled_by(600, index => pose(30 * index, index % 2 * 100)))
  tracks[0] = List.filled_by(151, frame => pose(frame, start + step * frame, reduce: 200))
  repaired = repair(large_figure_of(64), Show { frame_count: 18_000, tracks })
  expect repaired.violations.map(violation => violation.limit) == [:range(0)]
  expect repaired.verdict == :passing and repaired.show.tracks[0].all(each => each.position == 1000)
}

// Each time that a repair comes back to a violation, it has checked the whole show again.
test "a track is brought into range in one go, whichever way it's played" (seed: u32) {
  var rng = random.new(seed)
  var positions = List.filled_by(1 + rng.below(30), _ => 1001 + rng.below(50))
  positions.push(1000 - rng.below(50))
  if each(false, true) { positions.reverse() }
  poses = List.filled_by(positions.size, frame => pose(frame, positions[frame], reduce: 200))
  hasty: List<Pose> = [pose(10, 0, advance: 5), pose(11, 200)]

  repaired = repair(large_figure_of(2), Show { frame_count: 40, tracks: [poses, hasty] })
  expect repaired.verdict == :passing
  expect repaired.proposals.last()?.clears.limit == :speed(1)
}
