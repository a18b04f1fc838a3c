// Short ways to repair a show that's expected to pass.

import /core/show { Figure, Show }
import /motion { repair }

// Returns the repaired show.
pub fn mended(figure: Figure, show: Show) -> Show {
  repaired = repair(figure, show)
  expect repaired.verdict == :passing
  repaired.show
}

// Expects just one proposal. Returns the joint, the index, and the new frame and position of each
// pose that it edits.
pub fn edits_for(figure: Figure, show: Show) -> List<(Int, Int, Int, Int)> {
  repaired = repair(figure, show)
  expect repaired.verdict == :passing and repaired.proposals.size == 1
  repaired.proposals[0].edits.map(
    change => (change.pose.joint, change.pose.index, change.new_frame, change.new_position)
  )
}
