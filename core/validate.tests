import ./show { Combination }
import /tests/sketch { figure_of, pose, show_of, zone }

const second_pose = PoseId { joint: 0, index: 1 }

fn validate_second(second: Pose) { validate(figure_of(1), show_of([[pose(5, 0), second]])) }

test "a pose must be inside the show, and after the one before it" {
  expect validate_second(pose(each(6, 99), 0)) succeeds
  expect validate_second(pose(each(-1, 100), 0)) fails :pose_outside_show(second_pose)
  expect validate_second(pose(each(4, 5), 0)) fails :pose_out_of_order(second_pose)
}

test "a pose's numbers must fit in 32 bits, and its allowances can't be negative" {
  expect validate_second(pose(6, each(-largest - 1, largest), largest, largest)) succeeds
  expect validate_second(pose(6, each(-largest - 2, largest + 1))) fails :bad_pose(second_pose)
  bad = each(-1, largest + 1)
  expect validate_second(pose(6, 0, advance: bad)) fails :bad_pose(second_pose)
  expect validate_second(pose(6, 0, reduce: bad)) fails :bad_pose(second_pose)
}

test "a show needs frames, and poses for each joint" {
  expect validate(figure_of(0), show_of([])) succeeds
  expect validate(figure_of(0), Show { frame_count: each(1, largest), tracks: [] }) succeeds
  expect validate(figure_of(0), Show {
    frame_count: each(0, largest + 1),
    tracks: [],
  }) fails :bad_frame_count

  expect validate(figure_of(each(0, 2)), show_of([[pose(0, 0)]])) fails :wrong_track_count
  expect validate(figure_of(2), show_of([[pose(0, 0)], []])) fails :empty_track(1)
}

test "a figure's limits must make sense" {
  still = show_of([[pose(0, 0)]])
  expect validate(figure_of(1, air_capacity: -1), still) fails :negative_air_capacity

  good = figure_of(1).joints[0]
  bad = each(
    Joint { ..good, lowest: 101 },
    Joint { ..good, lowest: -largest - 2 },
    Joint { ..good, highest: largest + 1 },
    Joint { ..good, max_speed: largest + 1 },
    Joint { ..good, air_per_unit: largest + 1 },
    Joint { ..good, max_speed: -1 },
    Joint { ..good, air_per_unit: -1 },
  )
  expect validate(Figure { joints: [bad], air_capacity: 0 }, still) fails :bad_joint(0)
}

test "a forbidden combination needs zones that exist" {
  var figure = figure_of(1, forbidden: [each(zone(-1, 0, 0), zone(1, 0, 0), zone(0, 1, 0))])
  expect validate(figure, show_of([[pose(0, 0)]])) fails :bad_combination(0)
  figure.forbidden[0].zones.clear()
  expect validate(figure, show_of([[pose(0, 0)]])) fails :bad_combination(0)
}

test "air that couldn't be added up is refused" {
  joint = Joint { lowest: 0, highest: 0, max_speed: 0, air_per_unit: largest }
  leap: List<Pose> = each(
    [pose(0, -largest - 1), pose(1, largest)],
    [pose(0, largest), pose(1, -largest - 1), pose(2, -largest)],
  )
  expect validate(Figure { joints: [joint], air_capacity: 0 }, show_of([leap])) succeeds
  expect validate(Figure { joints: [joint, joint], air_capacity: 0 }, show_of([
    leap,
    leap,
  ])) fails :air_overflow
}

test "a refusal names the joint, combination or pose at fault, and not just the first" {
  var figure = figure_of(2, forbidden: [zone(0, 0, 0)])
  expect validate(figure, show_of([[pose(0, 0)], [pose(100, 0)]])) fails :pose_outside_show(PoseId {
    joint: 1,
    index: 0,
  })

  still = show_of([[pose(0, 0)], [pose(0, 0)]])
  figure.forbidden.push(Combination { zones: [zone(0, 0, 0), zone(2, 0, 0)] })
  expect validate(figure, still) fails :bad_combination(1)
  figure.joints[1].max_speed = -1
  expect validate(figure, still) fails :bad_joint(1)
}
