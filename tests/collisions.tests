// Tests an arm that leaves its zone at about the time that a head enters its own.

import /core/show { Combination, Figure, Joint, Pose, PoseId }
import /motion { check, repair }
import /repair/proposal { Edit }
import ./model { play }
import ./sketch { collision, pose, positions_of, show_of, zone }

const frame_count = 40

// The arm is in its zone until frame 14.5.
const arm: List<Pose> = [pose(10, 100), pose(20, 0)]

fn pirate(head_zone_start: Int = 42) -> Figure {
  Figure {
    joints: List.filled(2, Joint { lowest: 0, highest: 100, max_speed: 50, air_per_unit: 1 }),
    forbidden: [Combination { zones: [zone(0, 55, 100), zone(1, head_zone_start, 100)] }],
    air_capacity: 100,
  }
}

test "a repair has the arm out before the frame in which the head comes in" {
  show = show_of(
    [[pose(10, 100, advance: 5), pose(20, 0, advance: 5)], [pose(7, 0), pose(17, 100, reduce: 30)]],
    frame_count,
  )
  repaired = repair(pirate(), show)
  expect repaired.verdict == :passing and positions_of(repaired.show) == positions_of(show)
  expect play(repaired.show.tracks[0], frame_count, 1)[11].position < 55
  expect check(pirate(), show) == [collision(12, 15)]
}

test "a show fails if it collides only between two frames" {
  // The head is in its zone from frame 14.2.
  show = show_of([arm, [pose(10, 0), pose(20, 100)]], frame_count)
  repaired = repair(pirate(), show)
  expect repaired.verdict == :failing and repaired.proposals == []
  expect repaired.remaining == [collision(15, 15)]
  expect check(pirate(), show) == [collision(15, 15)]
}

test "one joint may come in just after the frame in which the other gets out" {
  show = show_of([arm, [pose(11, 0), pose(21, 100)]], frame_count)
  expect check(pirate(), show) == []
  repaired = repair(pirate(), show)
  expect repaired.verdict == :passing and repaired.proposals == []
}

test "a near miss within one frame is reported" {
  // The head is in its zone from frame 14.8.
  show = show_of([arm, [pose(10, 0), pose(20, 100)]], frame_count)
  expect check(pirate(head_zone_start: 48), show) == [collision(15, 15)]
}

test "a reduction keeps the head away for all of the frame in which the arm gets out" {
  repaired = repair(pirate(), show_of([arm, [pose(10, 0), pose(20, 100, reduce: 30)]], frame_count))
  last = PoseId { joint: 1, index: 1 }
  expect repaired.verdict == :passing
  expect repaired.proposals.flat_map(proposal => proposal.edits)
    == [Edit { pose: last, old_frame: 20, new_frame: 20, old_position: 100, new_position: 83 }]
}

test "a reduction isn't proposed if the head would still touch its zone in that frame" {
  repaired = repair(pirate(), show_of([arm, [pose(10, 0), pose(20, 100, reduce: 16)]], frame_count))
  expect repaired.verdict == :failing and repaired.proposals == []
}

test "a joint that starts on the edge of its zone occupies it in frames 0 and 1" {
  expect check(pirate(), show_of([[pose(0, 55), pose(1, 54)], [pose(0, 50)]], frame_count))
    == [collision(0, 1)]
}

test "no search is needed to see that every timing has the arm get out in the same frame" {
  show =
    show_of([[pose(10, 56, advance: 9), pose(20, 54)], [pose(19, 0), pose(20, 50)]], frame_count)
  expect check(pirate(), show) == [collision(20, 20)]
  expect repair(pirate(), show, search_limit: 0).verdict == :failing
}
