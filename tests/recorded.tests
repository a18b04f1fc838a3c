// Recorded tracks have a pose in every frame. These tests run out of time if a repair goes over the
// whole track for each of its poses.

import /core/show { Show }
import /motion { repair }
import ./sketch { figure_of, pose }

const frame_count = 108_000

test "a joint that's parked out of range for an hour is soon found to have no remedy" {
  reduce = each(0, 3)
  poses =
    List.filled_by(frame_count, frame => pose(frame, min(95 + 10 * frame, 105), reduce: reduce))
  expect repair(figure_of(1), Show { frame_count, tracks: [poses] }).verdict == :failing
}
