// Tests an arm that leaves its zone at about the time that a head enters its own.

import /core/limits { Violation }
import /core/show { Combination, Figure, Joint, Pose, Show }
import /motion { check, repair }
import ./model { play }
import ./sketch { pose, positions_of, zone }

// The arm is in its zone until frame 14.5.
const arm: List<Pose> = [pose(10, 100), pose(20, 0)]

fn pirate(head_zone_start: Int = 42) -> Figure {
  Figure {
    joints: List.filled(2, Joint { lowest: 0, highest: 100, max_speed: 50, air_per_unit: 1 }),
    forbidden: [Combination { zones: [zone(0, 55, 100), zone(1, head_zone_start, 100)] }],
    air_capacity: 100,
  }
}

fn short_show(take tracks: List<List<Pose>>) -> Show { Show { frame_count: 40, tracks } }

fn collision(first_frame: Int, last_frame: Int) -> Violation {
  Violation { limit: :forbidden(0), first_frame, last_frame, excess: 1 }
}

test "a repair has the arm out before the frame in which the head comes in" {
  show = short_show([
    [pose(10, 100, advance: 5), pose(20, 0, advance: 5)],
    [pose(7, 0), pose(17, 100, reduce: 30)],
  ])
  repaired = repair(pirate(), show)
  expect repaired.verdict == :passing and positions_of(repaired.show) == positions_of(show)
  expect play(repaired.show.tracks[0], 40, 1)[11].position < 55
  expect check(pirate(), show) == [collision(12, 15)]
}

test "a show fails if it collides only between two frames" {
  // The head is in its zone from frame 14.2.
  show = short_show([arm, [pose(10, 0), pose(20, 100)]])
  repaired = repair(pirate(), show)
  expect repaired.verdict == :failing and repaired.proposals == []
  expect repaired.remaining == [collision(15, 15)]
  expect check(pirate(), show) == [collision(15, 15)]
}
