part of tank

// In the frames before `end`, a tank is short at some time if it's smaller than `most_used`. Any
// other is never short, and ends `used` below full.
spec fn is_measured(figure: Figure, show: Show, end: Int, used: Int, most_used: Int) -> Bool {
  0 <= used <= most_used and every tank_size in 0..=Int.max_value() {
    sized = Figure { ..figure, tank_size }
    (most_used <= tank_size) == every frame in 0..end { meaning.shortfall(sized, show, frame) == 0 }
      and (tank_size < most_used or meaning.level(sized, show, end - 1) == tank_size - used)
  }
}

proof fn one_more_frame(figure: Figure, show: Show, frame: Int, used: Int, most_used: Int) {
  require frame >= 0, is_measured(figure, show, frame, used, most_used)

  spec next =
    max(0, used + meaning.air(figure, show, frame, figure.joints.size) - figure.air_capacity)
  claim is_measured(figure, show, frame + 1, next, max(most_used, next))

  prove every tank_size in 0..=Int.max_value() {
    meaning.air(Figure { ..figure, tank_size }, show, frame, figure.joints.size)
      == meaning.air(figure, show, frame, figure.joints.size)
  } by {
    same_joints_draw_the_same(
      figure,
      Figure { ..figure, tank_size },
      show,
      frame,
      figure.joints.size,
    )
  }
}

proof fn same_joints_draw_the_same(
  figure: Figure,
  other: Figure,
  show: Show,
  frame: Int,
  count: Int,
) {
  require other.joints == figure.joints
  decreases max(0, count)
  claim meaning.air(other, show, frame, count) == meaning.air(figure, show, frame, count)

  if count > 0 {
    same_joints_draw_the_same(figure, other, show, frame, count - 1)
  }
}
