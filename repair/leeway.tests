import random

test "the cheapest timing is open to the movement, and no other draws less" (seeds: [u32; 8]) {
  for seed in seeds {
    var rng = random.new(seed)
    (start, first) = (10 + rng.below(10), rng.below(30))
    end = start + 1 + rng.below(12)
    frames = Frames { first, last: first + rng.below(25) }
    leeway = Leeway {
      air: rng.below(if seed % 2 == 0 { 12 } else { 300 }),
      starts: Frames { first: start - rng.below(10), last: start },
      ends: Frames { first: end - rng.below(10), last: end },
      shortest: 1 + rng.below(end - start),
    }

    var all = List<Placement>()
    for start_frame in leeway.starts.first..=leeway.starts.last {
      for end_frame in max(leeway.ends.first, start_frame + leeway.shortest)..=leeway.ends.last {
        var air = 0
        for frame in start_frame + 1..=end_frame {
          if frames.has(frame) { air += leeway.air.ceil_div(end_frame - start_frame) }
        }

        all.push(Placement { start_frame, end_frame, air })
      }
    }

    cheapest = leeway.cheapest(frames)
    expect all.has(cheapest) and all.all(other => other.air >= cheapest.air)
  }
}
