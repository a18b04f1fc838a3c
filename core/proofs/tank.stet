part of tank

// In the frames before `end`, a tank is short at some time if it's smaller than `most_used`. Any
// other is never short, and ends `used` below full.
spec fn is_measured(figure: Figure, show: Show, end: Int, used: Int, most_used: Int) -> Bool {
  0 <= used <= most_used and every tank_size in 0..=Int.max_value() {
    sized = Figure { ..figure, tank_size }
    (most_used <= tank_size) == every frame in 0..end { meaning.shortfall(sized, show, frame) == 0 }
      and (tank_size < most_used or meaning.level(sized, show, end - 1) == tank_size - used)
  }
}
