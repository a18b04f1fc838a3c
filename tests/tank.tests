// Tests the tank. The numbered cases are its ticket's.

import /core/limits { Violation }
import /core/show { Figure, Joint, Pose, Show }
import /motion { check, repair }
import ./model
import ./random_shows { random_show }
import ./sketch { cue, pose }

const burst: List<Pose> = [pose(10, 0), pose(20, 150)]
const most = Int.max_value()

fn with_tank(tank_size: Int, joint_count: Size = 1, air_capacity: Int = 10) -> Figure {
  joint = Joint { lowest: 0, highest: 1000, max_speed: 100, air_per_unit: 1 }
  Figure { joints: List.filled(joint_count, joint), air_capacity, tank_size }
}

fn show_of(take tracks: List<List<Pose>>) -> Show { Show { frame_count: 60, tracks } }

fn shortage(first_frame: Int, last_frame: Int, excess: Int) -> Violation {
  Violation { limit: :air, first_frame, last_frame, excess }
}

test "case 1: a tank carries the figure through a burst" {
  show = show_of([burst])
  expect check(with_tank(50), show) == []
  repaired = repair(with_tank(50), show)
  expect repaired.verdict == :passing and repaired.proposals == []
  expect check(with_tank(0), show) == [shortage(11, 20, 5)]
}

test "case 2: the air is short once the tank has run dry" {
  show = show_of([burst])
  expect check(with_tank(32), show) == [shortage(17, 20, 5)]
  expect repair(with_tank(32), show).verdict == :failing
  expect check(with_tank(49), show) == [shortage(20, 20, 1)]
}

test "case 8: a tank can't be negative, and may be as large as the capacity may" {
  show = show_of([burst])
  expect check(with_tank(-1), show) fails :negative_tank_size
  expect repair(with_tank(-1), show) fails :negative_tank_size

  largest = with_tank(most, air_capacity: most)
  expect check(largest, show) == [] and repair(largest, show).verdict == :passing
}

test "a shortage owes nothing to later frames, and a long rest saves no more than the tank holds" {
  show = show_of([[cue(30, 0), cue(31, 100), cue(32, 100), cue(33, 120), cue(34, 131)]])
  expect check(with_tank(50), show) == [shortage(31, 31, 40), shortage(34, 34, 1)]
}

test "with a tank, the violations are exactly the model's" (seeds: [u32; 8]) {
  for seed in seeds {
    (figure, show) = random_show(seed, 4, 3 + seed % 4, 0)
    tanked = Figure { ..figure, air_capacity: seed % 5, tank_size: seed % 23 }
    expect check(tanked, show) == model.violations(tanked, show)
  }
}
