// Tests collisions with a joint that never leaves its zone, which no timing can avoid.

import random
import /core/show { Pose, Show }
import /motion { repair }
import ./sketch { large_figure_of, pose, positions_of, zone }

const pirate = large_figure_of(2, forbidden: [zone(0, 400, 1000), zone(1, 250, 1000)])

// The arm reaches into its zone every three seconds, while the head nods inside its own.
fn reaching(seconds: Size, advance: Int) -> Show {
  arm = List.filled_by(seconds, second => if second % 3 == 1 {
    pose(30 * second, 500, advance, 200)
  } else {
    pose(30 * second, 0, advance)
  })

  head = List.filled_by(seconds, second => pose(30 * second, 300 + second % 2 * 200, advance))
  Show { frame_count: 30 * seconds, tracks: [arm, head] }
}

fn expect_arm_stops_short(show: Show) {
  repaired = repair(pirate, show)
  drawn = positions_of(show)
  expect repaired.verdict == :passing
  expect positions_of(repaired.show) == [drawn[0].map(position => min(position, 399)), drawn[1]]
}

test "an arm stops short of a head that never leaves its zone" {
  show = reaching(6, 30)
  expect repair(pirate, show).violations.map(each => (each.first_frame, each.last_frame))
    == [(24, 37), (114, 127)]
  expect_arm_stops_short(show)
}

test "an hour of such collisions is soon repaired" {
  set_time_limit(60s)
  expect_arm_stops_short(reaching(3600, each(30, 3000)))
}

test "a collision that has to stay doesn't leave the next ones undecided" {
  // The larger allowances let the second peak into the frames of the first one's collision.
  var show = reaching(12, each(30, 90, 200))
  show.tracks[0][1].max_reduction = 0
  repaired = repair(pirate, show)
  expect repaired.verdict == :failing and repaired.remaining == repaired.violations[..1]
}

test "a pose isn't reduced while timing can move it into a collision that's there already" {
  arm: List<Pose> = [
    pose(0, 500),
    pose(60, 500, 60),
    pose(70, 0, 60),
    pose(80, 500, 60, 200),
    pose(90, 0, 60),
  ]
  show = Show { frame_count: 120, tracks: [arm, reaching(4, 30).tracks[1]] }
  repaired = repair(pirate, show)
  expect repaired.proposals[0].clears == repaired.violations[1]
  expect repaired.proposals[0].edits.all(change => change.new_position == change.old_position)
}

test "a head that can leave its zone in time is still moved, and nothing is reduced" {
  arm: List<Pose> = [pose(0, 0), pose(30, 500, reduce: 200), pose(60, 0)]
  show = Show { frame_count: 90, tracks: [arm, [pose(20, 500, 20), pose(50, 0, 20)]] }
  repaired = repair(pirate, show)
  expect repaired.violations.map(each => (each.first_frame, each.last_frame)) == [(24, 36)]
  expect repaired.verdict == :passing and repaired.show.tracks[0] == arm
  expect positions_of(repaired.show) == positions_of(show)
}

// The track has a pose every 10 to 40 frames, each at one of the positions.
fn random_track(edit rng: random.Rng, positions: [Int], most_advance: Int) -> List<Pose> {
  var poses = List<Pose>(), frame = rng.below(30)
  while frame < 300 {
    poses.push(pose(frame, positions[rng.below(positions.size)], rng.below(most_advance + 1)))
    frame += 10 + rng.below(31)
  }

  poses
}

test "a pose is pulled out of its zone if the other joints never leave theirs" (seed: u32) {
  set_time_limit(120s)
  var rng = random.new(seed)
  (joint_count, most_advance) = (2 + rng.below(2), 20 + rng.below(200))
  arm = rng.below(joint_count)
  zones =
    List.filled_by(joint_count, joint => zone(joint, if joint == arm { 400 } else { 250 }, 1000))
  var tracks =
    List.filled_by(joint_count, _ => random_track(edit rng, [250, 300, 500, 1000], most_advance))
  tracks[arm] = random_track(edit rng, [0, 200, 400, 450, 500], most_advance)
  tracks[arm][0].position = 0
  for edit each in tracks[arm] { each.max_reduction = 200 }

  figure = large_figure_of(joint_count, forbidden: zones)
  expect repair(figure, Show { frame_count: 300, tracks }).verdict == :passing
}
