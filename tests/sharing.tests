// Tests that a shortage is shared by how much each movement can really lose.

import /core/limits { Violation }
import /core/show { Pose, Show }
import /motion { repair }
import ./sketch { large_figure_of, pose, sizes_of }

fn show_of(take tracks: List<List<Pose>>) -> Show { Show { frame_count: 60, tracks } }

test "a small gesture counts for no more than its size, whichever pose has the allowance" {
  (at_start, at_finish) = each((60, 60), (0, 60), (60, 0), (500, 500))
  show = show_of([
    [pose(10, 0, reduce: at_start), pose(20, 60, reduce: at_finish)],
    [pose(10, 0), pose(20, 140, reduce: 80)],
  ])
  repaired = repair(large_figure_of(2, air_capacity: 14), show)
  expect repaired.violations
    == [Violation { limit: :air, first_frame: 11, last_frame: 20, excess: 6 }]
  expect repaired.verdict == :passing and sizes_of(repaired.show) == [[30], [110]]
}
