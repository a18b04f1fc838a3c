// How the tank drains and refills. The capacity and the tank may each be as large as an Int, so
// nothing here adds the two.

import ./meaning { is_well_formed }
import ./show { Figure, Show }
import ./track { movement_at }

// Returns the air that all the joints draw in a frame.
pub fn air_at(figure: Figure, show: Show, frame: Int) -> Int {
  claim if is_well_formed(figure, show) {
    result == meaning.air(figure, show, frame, show.tracks.size)
  }

  var total = 0
  for joint, poses in show.tracks {
    invariant if is_well_formed(figure, show) { total == meaning.air(figure, show, frame, joint) }

    if movement_at(poses, frame) is some(movement) { total += movement.air(figure.joints[joint]) }
  }

  total
}

// Returns how short a frame is, if it starts with the tank at `level` and draws `air`.
pub fn shortfall_from(figure: Figure, level: Int, air: Int) -> Int {
  beyond_supply = air - figure.air_capacity
  if beyond_supply > level { beyond_supply - level } else { 0 }
}

// Returns the tank's level at the end of such a frame.
pub fn level_after(figure: Figure, level: Int, air: Int) -> Int {
  spare = figure.air_capacity - air
  if spare >= figure.tank_size - level { figure.tank_size } else { max(0, level + spare) }
}
