// What marking a joint as background leaves alone.

import /core/limits { Limit }
import /core/meaning { breaks, is_large_enough, level, shortfall }
import /core/show { Figure, Joint, Show }

// The check, the tank's levels and the smallest tank are proved exact in these terms, so none of
// them depends on which joints are background.
pub proof fn marks_change_no_limit(figure: Figure, marked: Figure, show: Show) {
  require differ_only_in_marks(figure, marked)
  claim every limit: Limit {
    every frame: Int {
      breaks(marked, show, limit, frame) == breaks(figure, show, limit, frame)
    }
  }

  claim every frame: Int { level(marked, show, frame) == level(figure, show, frame) }
  claim every size in 0..=Int.max_value() {
    is_large_enough(marked, show, size) == is_large_enough(figure, show, size)
  }

  prove every tank_size in 0..=Int.max_value() {
    every frame: Int {
      shortfall(Figure { ..marked, tank_size }, show, frame)
        == shortfall(Figure { ..figure, tank_size }, show, frame)
    }
  } by {
    marks_change_no_level(
      Figure { ..figure, tank_size },
      Figure { ..marked, tank_size },
      show,
      frame,
    )
  }
}

pub spec fn differ_only_in_marks(figure: Figure, marked: Figure) -> Bool {
  marked == Figure { ..figure, joints: marked.joints }
    and marked.joints.size == figure.joints.size
    and every index, joint in figure.joints {
      marked.joints[index] == Joint { ..joint, is_background: marked.joints[index].is_background }
    }
}

proof fn marks_change_no_level(figure: Figure, marked: Figure, show: Show, frame: Int) {
  require differ_only_in_marks(figure, marked)
  decreases max(0, frame + 1)
  claim level(marked, show, frame) == level(figure, show, frame)
  claim shortfall(marked, show, frame) == shortfall(figure, show, frame)

  if frame >= 0 { marks_change_no_level(figure, marked, show, frame - 1) }
}
