// The air that a show draws in each frame, and the level that this leaves in the tank. A level
// depends on every frame before it, so a repair keeps them instead of playing the show again for
// each trial.

part proofs/ledger

import /core/air { air_drawn }
import /core/frames { Frames }
import /core/meaning { is_well_formed }
import /core/show { Figure, Show }
import /core/tank { level_after, shortfall_from }

// Both lists are empty for a figure that has no tank.
pub type Ledger { air: List<Int> = [], levels: List<Int> = [] }

pub fn Ledger.new(figure: Figure, show: Show) -> Ledger {
  claim if is_well_formed(figure, show) and show.frame_count >= 0 { result.is_of(figure, show) }

  if figure.tank_size == 0 { return Ledger {} }
  air = air_drawn(figure, show, Frames { first: 0, last: show.frame_count - 1 })
  var levels = List<Int>(), level = figure.tank_size
  for frame, drawn in air {
    invariant if is_well_formed(figure, show) {
      level == meaning.level(figure, show, frame - 1)
        and every each in 0..frame { levels[each] == meaning.level(figure, show, each) }
    }

    level = level_after(figure, level, drawn)
    levels.push(level)
  }

  Ledger { air, levels }
}

// Returns what the tank holds at the end of a frame.
pub fn Ledger.level(self, figure: Figure, frame: Int) -> Int {
  claim every show: Show {
    if @is_of(figure, show) { result == meaning.level(figure, show, frame) }
  }

  if figure.tank_size == 0 or frame < 0 { figure.tank_size } else { @levels[frame] }
}

// Returns the first frame since the tank was last full before `frame`.
pub fn Ledger.start_of_drain(self, figure: Figure, frame: Int) -> Int {
  var first = frame
  while @level(figure, first - 1) < figure.tank_size { first -= 1 }
  first
}

// Only a figure that has a tank may ask for these two.
pub fn Ledger.air_at(self, frame: Int) -> Int { @air[frame] }

pub fn Ledger.shortfall(self, figure: Figure, frame: Int) -> Int {
  claim every show: Show {
    if @is_of(figure, show) and figure.tank_size > 0 {
      result == meaning.shortfall(figure, show, frame)
    }
  }

  shortfall_from(figure, @level(figure, frame - 1), @air[frame])
}

// Brings the ledger of `before` up to date with a show that differs from it only in `changed`.
pub fn Ledger.update(
  edit self,
  figure: Figure,
  before: ProofOnly<Show>,
  show: Show,
  changed: Frames,
) {
  require figure.tank_size > 0, 0 <= changed.first <= changed.last < show.frame_count

  spec is_given = (old self).is_of(figure, before)
    and is_well_formed(figure, show)
    and draws_alike_outside(figure, before, show, changed)
  claim if is_given { @is_of(figure, show) }

  for offset, air in air_drawn(figure, show, changed) {
    invariant if is_given {
      every frame in 0..show.frame_count {
        changed.first + offset <= frame <= changed.last
          or @air[frame] == meaning.air(figure, show, frame, figure.joints.size)
      }
    }

    @air[changed.first + offset] = air
  }

  var level = @level(figure, changed.first - 1)
  for frame in changed.first..show.frame_count {
    invariant if is_given {
      level == meaning.level(figure, show, frame - 1) and every each in 0..show.frame_count {
        @levels[each]
          == if each < frame {
            meaning.level(figure, show, each)
          } else {
            meaning.level(figure, before, each)
          }
      }
    }

    level = level_after(figure, level, @air[frame])
    if frame > changed.last and level == @levels[frame] {
      proof {
        if is_given {
          levels_stay_alike(figure, before, show, frame + 1, show.frame_count - 1)
        }
      }

      break
    }

    @levels[frame] = level
  }
}
