part of overload

// The most air that a remedy may draw in a frame.
spec fn air_limit(problem: Problem, frame: Int) -> Int {
  (capacity, tank_size) = (problem.figure.air_capacity, problem.figure.tank_size)
  if problem.goal is :enough_air(frames) and frames.first <= frame <= frames.last {
    return capacity + tank_size
  }

  max(capacity, meaning.air(problem.figure, problem.show, frame, problem.figure.joints.size))
    + tank_size
}

// The window of a pose, or one that holds no frame if there's no such pose.
spec fn window_at(draft: Draft, joint: Int, index: Int) -> Frames {
  if 0 <= joint < draft.trial.tracks.size and 0 <= index < draft.trial.tracks[joint].size {
    draft.open_frames(PoseId { joint, index })
  } else {
    Frames { first: Int.max_value(), last: Int.min_value() }
  }
}

// Goes back from `index`, past the poses that could be at or after the frame.
spec fn lowest_next(draft: Draft, joint: Int, frame: Int, index: Int) -> Int {
  decreases max(0, index)
  claim min(0, index) <= result <= index
  claim result <= 0 or window_at(draft, joint, result - 1).last < frame

  if index > 0 and window_at(draft, joint, index - 1).last >= frame {
    lowest_next(draft, joint, frame, index - 1)
  } else {
    index
  }
}

// Goes on from `index`, past the poses that could be before the frame.
spec fn highest_next(draft: Draft, joint: Int, frame: Int, index: Int, count: Int) -> Int {
  decreases max(0, count - index)
  claim index <= result <= max(index, count)
  claim result >= count or window_at(draft, joint, result).first >= frame

  if index < count and window_at(draft, joint, index).first < frame {
    highest_next(draft, joint, frame, index + 1, count)
  } else {
    index
  }
}

// The poses that a joint could be heading for at a frame.
spec data Span { low: Int, high: Int }

spec fn possible_span(draft: Draft, joint: Int, frame: Int) -> Span {
  require 0 <= joint < draft.trial.tracks.size

  poses = draft.trial.tracks[joint]
  Span {
    low: lowest_next(draft, joint, frame, heading(poses, frame)),
    high: highest_next(draft, joint, frame, heading(poses, frame), poses.size),
  }
}

// What a movement draws if it takes as long as its windows allow.
spec fn slowest_air(draft: Draft, joint: Int, end: Int) -> Int {
  opaque

  if not 0 <= joint < draft.trial.tracks.size { return 0 }
  poses = draft.trial.tracks[joint]
  longest = window_at(draft, joint, end).last - window_at(draft, joint, end - 1).first
  if not 0 < end < poses.size or longest <= 0 { return 0 }
  (
    (poses[end].position - poses[end - 1].position).abs() * draft.figure.joints[joint].air_per_unit
  ).ceil_div(longest)
}

spec fn least_slowest_air(draft: Draft, joint: Int, low: Int, high: Int) -> Int {
  decreases max(0, high - low)
  claim every end in low..=high { result <= slowest_air(draft, joint, end) }

  if high <= low { return slowest_air(draft, joint, low) }
  min(least_slowest_air(draft, joint, low, high - 1), slowest_air(draft, joint, high))
}

spec fn air_floor(draft: Draft, joint: Int, frame: Int) -> Int {
  if not 0 <= joint < draft.trial.tracks.size { return 0 }
  poses = draft.trial.tracks[joint]
  span = possible_span(draft, joint, frame)
  if rate(poses, frame, draft.figure.joints[joint].air_per_unit) == 0 { return 0 }
  if span.low == 0 or span.high == poses.size {
    0
  } else {
    least_slowest_air(draft, joint, span.low, span.high)
  }
}

spec fn total_floor(draft: Draft, frame: Int, count: Int) -> Int {
  decreases max(0, count)

  if count <= 0 {
    0
  } else {
    total_floor(draft, frame, count - 1) + air_floor(draft, count - 1, frame)
  }
}

// The dead end at `frame` lets the pose `id` be at `at`.
spec fn is_assumed(draft: Draft, frame: Int, id: PoseId, at: Int) -> Bool {
  if not 0 <= id.joint < draft.trial.tracks.size or air_floor(draft, id.joint, frame) == 0 {
    return true
  }

  span = possible_span(draft, id.joint, frame)
  (id.index != span.low - 1 or at < frame)
    and (id.index != span.high or frame <= at)
    and is_no_longer(draft, span.low, span.high + 1, id, at)
}

// The movements to the poses in `from..to` last no longer than their windows allow.
spec fn is_no_longer(draft: Draft, from: Int, to: Int, id: PoseId, at: Int) -> Bool {
  (not from <= id.index + 1 < to or draft.open_frames(id).first <= at)
    and (not from <= id.index < to or at <= draft.open_frames(id).last)
}

proof fn short_of_air(draft: Draft, goal: Goal, frame: Int, dead_end: DeadEnd) {
  require draft.is_retimed_in_order()
  require total_floor(draft, frame, draft.figure.joints.size)
    > air_limit(draft.problem(goal), frame)
  require every id: PoseId {
    every at: Int { dead_end.allows(id, at) == is_assumed(draft, frame, id, at) }
  }

  claim dead_end.covers_windows(draft) and dead_end.is_hopeless(draft.problem(goal))

  prove every timing: Show {
    if dead_end.applies_to(timing) and is_remedy(draft.problem(goal), timing) { false }
  } by {
    prove every joint in 0..draft.figure.joints.size {
      air_floor(draft, joint, frame)
        <= rate(timing.tracks[joint], frame, draft.figure.joints[joint].air_per_unit)
    } by {
      draws_its_floor(draft, joint, frame, timing)
    }

    floors_add_up(draft, frame, timing, draft.figure.joints.size)
  }
}

proof fn floors_add_up(draft: Draft, frame: Int, timing: Show, count: Int) {
  require 0 <= count <= draft.figure.joints.size, timing.tracks.size == draft.figure.joints.size
  require every joint in 0..count {
    air_floor(draft, joint, frame)
      <= rate(timing.tracks[joint], frame, draft.figure.joints[joint].air_per_unit)
  }

  claim total_floor(draft, frame, count) <= meaning.air(draft.figure, timing, frame, count)

  if count > 0 { floors_add_up(draft, frame, timing, count - 1) }
}

proof fn draws_its_floor(draft: Draft, joint: Int, frame: Int, timing: Show) {
  require draft.is_retimed_in_order(), 0 <= joint < draft.figure.joints.size
  require have_same_positions(draft.accepted, timing), is_ordered(timing.tracks[joint])
  require every id: PoseId {
    if is_pose_of(timing, id) { is_assumed(draft, frame, id, pose_of(timing, id).frame) }
  }

  claim air_floor(draft, joint, frame)
    <= rate(timing.tracks[joint], frame, draft.figure.joints[joint].air_per_unit)

  poses = timing.tracks[joint]
  per_unit = draft.figure.joints[joint].air_per_unit
  rate_is_not_negative(poses, frame, per_unit)
  if air_floor(draft, joint, frame) != 0 {
    span = possible_span(draft, joint, frame)
    end = heading(poses, frame)
    prove is_pose_of(timing, PoseId { joint, index: span.low - 1 })
      and poses[span.low - 1].frame < frame
    prove is_pose_of(timing, PoseId { joint, index: span.high }) and frame <= poses[span.high].frame
    slower_draws_less(
      (poses[end].position - poses[end - 1].position).abs() * per_unit,
      poses[end].frame - poses[end - 1].frame,
      window_at(draft, joint, end).last - window_at(draft, joint, end - 1).first,
    )
    prove slowest_air(draft, joint, end) <= rate(poses, frame, per_unit)
  }
}

proof fn rate_is_not_negative(poses: [Pose], frame: Int, per_unit: Int) {
  require per_unit >= 0
  claim rate(poses, frame, per_unit) >= 0
}

proof fn slower_draws_less(air: Int, duration: Int, longer: Int) {
  require air >= 0, 0 < duration <= longer
  claim air.ceil_div(longer) <= air.ceil_div(duration)
}
