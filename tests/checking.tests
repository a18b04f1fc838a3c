import /core/show { Figure, Joint, PoseId, Show }
import /motion { check, explain }
import ./model
import ./random_shows { random_show }
import ./sketch { figure_of, pose, show_of, violation, zone }

test "a joint may go at its top speed, and not a fraction faster" {
  sign = each(1, -1)
  expect check(figure_of(1), show_of([[pose(10, 0), pose(15, 50 * sign)]])) == []
  expect check(figure_of(1), show_of([[pose(10, 0), pose(15, 51 * sign)]]))
    == [violation(:speed(0), 11, 15, 1)]
}

test "the first and last frames are examined" {
  show = show_of([[pose(0, -101), pose(1, -100), pose(98, 100), pose(99, 103)]])
  expect check(figure_of(1), show)
    == [violation(:range(0), 0, 0, 1), violation(:range(0), 99, 99, 3)]
}

test "a joint holds its first pose from the start, and its last to the end" {
  expect check(figure_of(1), show_of([[pose(50, 105)]])) == [violation(:range(0), 0, 99, 5)]
}

test "air runs short only where movements overlap" {
  show = show_of([[pose(0, 0), pose(10, 60)], [pose(6, 0), pose(16, -50)]])
  expect check(figure_of(2, air_capacity: 11), show) == []
  expect check(figure_of(2, air_capacity: 10), show) == [violation(:air, 7, 10, 1)]
}

test "a combination is forbidden only while all its zones are occupied" {
  figure = figure_of(2, forbidden: [zone(0, 50, 100), zone(1, 30, 100)])
  show = show_of([[pose(0, 0), pose(10, 100)], [pose(0, 100), pose(10, 0)]])
  expect check(figure, show) == [violation(:forbidden(0), 5, 8, 1)]
}

test "a joint can't slip through a narrow zone between two frames" {
  sign = each(1, -1)
  show = show_of([[pose(0, -25 * sign), pose(5, 25 * sign)]])
  expect check(figure_of(1, forbidden: [zone(0, -1, 1)]), show)
    == [violation(:forbidden(0), 3, 3, 1)]
}

test "the largest numbers don't overflow" {
  most = 2_147_483_647
  joint = Joint { lowest: -most - 1, highest: most, max_speed: most, air_per_unit: most }
  show = Show { frame_count: 2, tracks: [[pose(0, -most - 1), pose(1, most)]] }
  expect check(Figure { joints: [joint], air_capacity: 0 }, show)
    == [violation(:speed(0), 1, 1, most + 1), violation(:air, 1, 1, (2 * most + 1) * most)]
}

test "invalid input is refused, and not checked" {
  expect check(figure_of(1), show_of([[pose(5, 0), pose(5, 9)]])) fails :pose_out_of_order(_)
}

test "the violations are exactly the model's" (seeds: [u32; 8]) {
  for seed in seeds {
    (figure, show) = random_show(seed, 4, 3 + seed % 4, 0)
    expect check(figure, show) == model.violations(figure, show)
  }
}

test explain {
  :negative_air_capacity                            => "the air capacity is negative"
  :bad_joint(2)                                     => "joint 2 has a reversed range, or a negative or oversized limit"
  :bad_frame_count                                  => "a show must have from 1 to 2147483647 frames"
  :pose_outside_show(PoseId { joint: 2, index: 7 }) => "pose 7 of joint 2 is outside the show"
  :pose_out_of_order(PoseId { joint: 2, index: 7 }) => "pose 7 of joint 2 isn't later than the pose before it"
  :bad_pose(PoseId { joint: 2, index: 7 })          => "pose 7 of joint 2 has a negative allowance, or an oversized number"
  :bad_combination(3)                               => "combination 3 has no zones, or a zone that can't exist"
  :empty_track(2)                                   => "joint 2 has no poses"
  :wrong_track_count                                => "the show must have one track for each joint"
  :air_overflow                                     => "the air that the joints could draw is too much to count: use a larger unit"
  :negative_tank_size                               => "the tank's size is negative"
}
