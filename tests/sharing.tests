// Tests that a shortage is shared by how much each movement can really lose.

import random
import /motion { repair }
import ./sketch { large_figure_of, pose, positions_of, short_show, shortage, sizes_of, zone }

test "a small gesture counts for no more than its size, whichever pose has the allowance" {
  (at_start, at_finish) = each((60, 60), (0, 60), (60, 0), (500, 500))
  show = short_show([
    [pose(10, 0, reduce: at_start), pose(20, 60, reduce: at_finish)],
    [pose(10, 0), pose(20, 140, reduce: 80)],
  ])
  repaired = repair(large_figure_of(2, air_capacity: 14), show)
  expect repaired.violations == [shortage(11, 20, 6)]
  expect repaired.verdict == :passing and sizes_of(repaired.show) == [[30], [110]]
}

test "no movement bears more of a shortage than its share of what can be lost" (seed: u32) {
  // Each joint goes out, or out and back, on a tank that's never refilled.
  movement_count = each(1, 2)
  var rng = random.new(seed), show = short_show([]), can_lose = List<List<Int>>()
  var figure = large_figure_of(2 + rng.below(3), air_capacity: 0)
  for edit joint in figure.joints {
    joint.air_per_unit = 10
    size = 40 * (1 + rng.below(6))
    poses = List.filled_by(
      movement_count + 1,
      index => pose(10 + 10 * index, index % 2 * size, reduce: 40 * rng.below(7)),
    )
    most = List.filled_by(
      movement_count,
      index => min(size, poses[index].max_reduction + poses[index + 1].max_reduction),
    )
    figure.tank_size += 10 * (size * movement_count - most.sum() / 4)
    show.tracks.push(poses)
    can_lose.push(most)
  }

  // The tank is short by a quarter of what can be lost. Each pose's shift is rounded up.
  repaired = repair(figure, show)
  expect repaired.verdict == :passing
  for joint, sizes in sizes_of(repaired.show) {
    for index, size in sizes {
      expect sizes_of(show)[joint][index] - size <= can_lose[joint][index] / 4 + 2
    }
  }
}

test "movements that draw on one allowance each count for what they could lose alone" {
  var figure = large_figure_of(2, air_capacity: 0)
  figure.tank_size = 740
  show = short_show([
    [pose(10, 0), pose(20, 200, reduce: 80), pose(30, 400, reduce: 80)],
    [pose(10, 0), pose(30, 400, reduce: 80)],
  ])
  repaired = repair(figure, show)
  expect repaired.violations == [shortage(29, 30, 40)]
  expect repaired.verdict == :passing and positions_of(repaired.show) == [[0, 180, 360], [0, 380]]
}

test "both ends of a movement give way by their allowances" {
  show = short_show([[pose(10, 0, reduce: 30), pose(20, 60, reduce: 60)]])
  expect positions_of(repair(large_figure_of(1, air_capacity: 3), show).show) == [[10, 40]]
}

test "one end goes all the way if the two may not meet in the middle" {
  var figure = large_figure_of(2, air_capacity: 0, forbidden: [zone(0, 1, 59), zone(1, 1, 100)])
  figure.joints[1].air_per_unit = 0
  show =
    short_show([[pose(10, 0, reduce: 60), pose(20, 60, reduce: 60)], [pose(40, 0), pose(50, 100)]])
  expect positions_of(repair(figure, show).show) == [[0, 0], [0, 100]]
}
