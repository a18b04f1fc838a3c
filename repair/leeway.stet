// How little air one movement can draw in some frames, by its timing alone.

part proofs/leeway

import /core/frames { Frames }

// The timings that are open to a movement.
pub data Leeway {
  // The air for the whole distance, before each frame's share is rounded up.
  air: Int,
  starts: Frames,
  ends: Frames,
  // The fewest frames that the movement may last.
  shortest: Int,
}

// A timing of a movement, and the air that it draws in some frames.
pub data Placement { start_frame: Int, end_frame: Int, air: Int }

// Returns the timing that draws the least air in the frames. That isn't always the slowest or the
// earliest, since the air is rounded up in each frame.
pub fn Leeway.cheapest(self, frames: Frames) -> Placement {
  claim if @air >= 0 and @shortest > 0 { @draws_at_least(result.air, frames, 0) }

  var duration = max(@shortest, @ends.first - @starts.last)
  var best = @placed(duration, frames)

  // Of the durations that draw the same air in a frame, only the shortest needs to be tried.
  while best.air > 0 and duration < @air {
    invariant if @air >= 0 and @shortest > 0 {
      duration >= max(@shortest, @ends.first - @starts.last)
        and @draws_at_least(best.air, frames, flow_of(@air, duration))
    }

    spec shorter = duration
    duration = @air.ceil_div(@air.ceil_div(duration) - 1)
    proof {
      if @shortest > 0 { next_duration(@air, shorter, duration) }
    }

    if duration > @ends.last - @starts.first { break }
    other = @placed(duration, frames)
    if other.air <= best.air { best = other }
  }

  best
}

// A movement of one duration has the fewest of the frames at its earliest, or else at its latest.
fn Leeway.placed(self, duration: Int, frames: Frames) -> Placement {
  claim if @air >= 0 and duration > 0 and duration >= @ends.first - @starts.last {
    every start: Int {
      every end: Int {
        if @allows(start, end)
            and end - start >= duration
            and flow_of(@air, end - start) >= flow_of(@air, duration) {
          result.air <= air_in(@air, start, end, frames.first, frames.last)
        }
      }
    }
  }

  early = max(@starts.first, @ends.first - duration)
  late = min(@starts.last, @ends.last - duration)
  start_frame = if frames_in(early, duration, frames) < frames_in(late, duration, frames) {
    early
  } else {
    late
  }

  air = @air.ceil_div(duration) * frames_in(start_frame, duration, frames)
  prove every start: Int {
    every end: Int {
      if @air >= 0
          and duration > 0
          and duration >= @ends.first - @starts.last
          and @allows(start, end)
          and end - start >= duration
          and flow_of(@air, end - start) >= flow_of(@air, duration) {
        air <= air_in(@air, start, end, frames.first, frames.last)
      }
    }
  } by {
    more_draws_more(
      @air,
      duration,
      overlap_of(start_frame, start_frame + duration, frames.first, frames.last),
      start,
      end,
      frames,
    )
  }

  Placement { start_frame, end_frame: start_frame + duration, air }
}

// Returns in how many of the frames a movement is under way.
pub fn frames_in(start_frame: Int, duration: Int, frames: Frames) -> Int {
  max(0, min(start_frame + duration, frames.last) - max(start_frame, frames.first - 1))
}
