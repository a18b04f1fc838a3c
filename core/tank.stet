// How the tank drains and refills. The capacity and the tank may each be as large as an Int, so
// nothing here adds the two.

part proofs/tank

import ./air { air_at }
import ./meaning { are_levels_of, is_large_enough, is_valid_input }
import ./show { Figure, Show }

// Returns how short a frame is, if it starts with the tank at `level` and draws `air`.
pub fn shortfall_from(figure: Figure, level: Int, air: Int) -> Int {
  beyond_supply = air - figure.air_capacity
  if beyond_supply > level { beyond_supply - level } else { 0 }
}

// Returns the tank's level at the end of such a frame.
pub fn level_after(figure: Figure, level: Int, air: Int) -> Int {
  spare = figure.air_capacity - air
  if spare >= figure.tank_size - level { figure.tank_size } else { max(0, level + spare) }
}

// Returns the tank's level at the end of every frame.
pub fn find_levels(figure: Figure, show: Show) -> List<Int> {
  claim if is_valid_input(figure, show) { are_levels_of(result, figure, show) }

  var levels = List<Int>(), level = figure.tank_size
  for frame in 0..show.frame_count {
    invariant if is_valid_input(figure, show) {
      levels.size == frame
        and level == meaning.level(figure, show, frame - 1)
        and every each in 0..frame { levels[each] == meaning.level(figure, show, each) }
    }

    level = level_after(figure, level, air_at(figure, show, frame))
    levels.push(level)
  }

  levels
}

// Returns the smallest tank with which no frame is short, or none if that's too large to count.
// It's the furthest that a tank which never ran dry would fall below full.
pub fn find_smallest_tank(figure: Figure, show: Show) -> Int? {
  claim if is_valid_input(figure, show) {
    every size in 0..=Int.max_value() {
      is_large_enough(figure, show, size) == (result is some(smallest) and smallest <= size)
    }
  }

  var used = 0, most_used = 0
  for frame in 0..show.frame_count {
    invariant if is_valid_input(figure, show) { is_measured(figure, show, frame, used, most_used) }

    used = max(0, try used.checked_add(air_at(figure, show, frame) - figure.air_capacity))
    most_used = max(most_used, used)
  }

  most_used
}
