part of leeway

pub spec fn Leeway.allows(self, start: Int, end: Int) -> Bool {
  @starts.first <= start <= @starts.last
    and @ends.first <= end <= @ends.last
    and end - start >= @shortest
}

// The air that a movement draws in each of its frames.
pub spec fn flow_of(air: Int, duration: Int) -> Int {
  opaque

  claim if air >= 0 { result >= 0 }
  claim if air > 0 and duration > 0 { result > 0 }

  if duration > 0 { air.ceil_div(duration) } else { 0 }
}

pub spec fn overlap_of(start: Int, end: Int, first: Int, last: Int) -> Int {
  max(0, min(end, last) - max(start, first - 1))
}

// The air that a movement from `start` to `end` draws in some frames.
pub spec fn air_in(air: Int, start: Int, end: Int, first: Int, last: Int) -> Int {
  opaque

  claim if air >= 0 { result >= 0 }

  flow_of(air, end - start) * overlap_of(start, end, first, last)
}

// This holds of every open timing that draws at least `flow` in a frame.
pub spec fn Leeway.draws_at_least(self, least: Int, frames: Frames, flow: Int) -> Bool {
  every start: Int {
    every end: Int {
      if @allows(start, end) and flow_of(@air, end - start) >= flow {
        least <= air_in(@air, start, end, frames.first, frames.last)
      }
    }
  }
}

proof fn more_draws_more(
  air: Int,
  duration: Int,
  count: Int,
  start: Int,
  end: Int,
  frames: Frames,
) {
  require air >= 0, duration > 0, flow_of(air, duration) <= flow_of(air, end - start)
  require 0 <= count <= overlap_of(start, end, frames.first, frames.last)
  claim air.ceil_div(duration) * count <= air_in(air, start, end, frames.first, frames.last)
}

// `longer` is the shortest duration that draws less in a frame than `duration` does.
proof fn next_duration(air: Int, duration: Int, longer: Int) {
  require 0 < duration < air, longer == air.ceil_div(air.ceil_div(duration) - 1)
  claim longer > duration
  claim every other: Int {
    if other > 0 and flow_of(air, other) < flow_of(air, duration) { other >= longer }
  }
}
