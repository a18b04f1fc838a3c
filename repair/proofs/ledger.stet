part of ledger

pub spec fn Ledger.is_of(self, figure: Figure, show: Show) -> Bool {
  opaque

  figure.tank_size == 0
    or (@air.size == show.frame_count
      and @levels.size == show.frame_count
      and every frame in 0..show.frame_count {
        @air[frame] == meaning.air(figure, show, frame, figure.joints.size)
          and @levels[frame] == meaning.level(figure, show, frame)
      })
}

pub spec fn draws_alike_outside(figure: Figure, before: Show, after: Show, frames: Frames) -> Bool {
  after.frame_count == before.frame_count and every frame in 0..before.frame_count {
    frames.first <= frame <= frames.last
      or meaning.air(figure, after, frame, figure.joints.size)
        == meaning.air(figure, before, frame, figure.joints.size)
  }
}

// Two shows that come to some frames with the same level, and draw the same in them, stay level.
proof fn levels_stay_alike(figure: Figure, before: Show, after: Show, first: Int, last: Int) {
  require first >= 0,
    meaning.level(figure, after, first - 1) == meaning.level(figure, before, first - 1)
  require every frame in first..=last {
    meaning.air(figure, after, frame, figure.joints.size)
      == meaning.air(figure, before, frame, figure.joints.size)
  }

  decreases max(0, last - first + 1)
  claim every frame in first - 1..=last {
    meaning.level(figure, after, frame) == meaning.level(figure, before, frame)
  }

  if first <= last { levels_stay_alike(figure, before, after, first, last - 1) }
}
