// The air that a show draws in each frame, and the level that this leaves in the tank. A level
// depends on every frame before it, so a repair keeps them instead of playing the show again for
// each trial.

import /core/frames { Frames }
import /core/show { Figure, Show }
import /core/tank { level_after, shortfall_from }
import ./air { air_drawn }

// Both lists are empty for a figure that has no tank.
pub type Ledger { air: List<Int> = [], levels: List<Int> = [] }

pub fn Ledger.new(figure: Figure, show: Show) -> Ledger {
  if figure.tank_size == 0 { return Ledger {} }
  var ledger = Ledger {
    air: air_drawn(figure, show, Frames { first: 0, last: show.frame_count - 1 }),
  }

  var level = figure.tank_size
  for air in ledger.air {
    level = level_after(figure, level, air)
    ledger.levels.push(level)
  }

  ledger
}

// Returns what the tank holds at the end of a frame.
pub fn Ledger.level(self, figure: Figure, frame: Int) -> Int {
  if figure.tank_size == 0 or frame < 0 { figure.tank_size } else { @levels[frame] }
}

// Returns the first frame since the tank was last full before `frame`.
pub fn Ledger.start_of_drain(self, figure: Figure, frame: Int) -> Int {
  var first = frame
  while @level(figure, first - 1) < figure.tank_size { first -= 1 }
  first
}

// Only a figure that has a tank may ask for these two.
pub fn Ledger.air_at(self, frame: Int) -> Int { @air[frame] }

pub fn Ledger.shortfall(self, figure: Figure, frame: Int) -> Int {
  shortfall_from(figure, @level(figure, frame - 1), @air[frame])
}

// Brings the ledger up to date with a show that draws different air only in `changed`.
pub fn Ledger.update(edit self, figure: Figure, show: Show, changed: Frames) {
  for offset, air in air_drawn(figure, show, changed) { @air[changed.first + offset] = air }

  var level = @level(figure, changed.first - 1)
  for frame in changed.first..show.frame_count {
    level = level_after(figure, level, @air[frame])
    if frame > changed.last and level == @levels[frame] { break }
    @levels[frame] = level
  }
}
