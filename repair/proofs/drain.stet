// Why a drain's dead end holds no remedy. Each movement draws at least its cheapest timing's air,
// so each stage leaves no more in the tank than the one that was played.

part of drain

// The most that a remedy may be short by in a frame.
spec fn shortfall_limit(problem: Problem, frame: Int) -> Int {
  if problem.goal is :enough_air(frames) and frames.first <= frame <= frames.last { return 0 }
  meaning.shortfall(problem.figure, problem.show, frame)
}

spec fn total_limit(problem: Problem, first: Int, last: Int) -> Int {
  decreases max(0, last - first + 1)

  if last < first {
    0
  } else {
    total_limit(problem, first, last - 1) + shortfall_limit(problem, last)
  }
}

// The air that's left over in a frame, before the tank's size limits it. It's negative if the frame
// is short.
spec fn left_over(figure: Figure, show: Show, frame: Int) -> Int {
  figure.air_capacity
    + meaning.level(figure, show, frame - 1)
    - meaning.air(figure, show, frame, figure.joints.size)
}

// A remedy that has its poses where the dead end assumes.
spec fn is_candidate(problem: Problem, dead_end: DeadEnd, timing: Show) -> Bool {
  opaque

  dead_end.applies_to(timing) and is_remedy(problem, timing)
}

spec fn narrows(dead_end: DeadEnd, earlier: DeadEnd) -> Bool {
  every id: PoseId {
    every frame: Int {
      if dead_end.allows(id, frame) { earlier.allows(id, frame) }
    }
  }
}

proof fn stays_a_candidate(problem: Problem, earlier: DeadEnd, dead_end: DeadEnd, timing: Show) {
  require narrows(dead_end, earlier), is_candidate(problem, dead_end, timing)
  claim is_candidate(problem, earlier, timing)
}

spec fn leaves_at_most(problem: Problem, dead_end: DeadEnd, frame: Int, most: Int) -> Bool {
  opaque

  every timing: Show {
    if is_candidate(problem, dead_end, timing) { left_over(problem.figure, timing, frame) <= most }
  }
}

spec fn draws_at_least(problem: Problem, dead_end: DeadEnd, frames: Frames, least: Int) -> Bool {
  opaque

  every timing: Show {
    if is_candidate(problem, dead_end, timing) {
      least <= air_over(problem.figure, timing, frames.first, frames.last)
    }
  }
}

proof fn too_little_left(problem: Problem, dead_end: DeadEnd, frame: Int, most: i128) {
  require problem.show.tracks.size == problem.figure.joints.size
  require leaves_at_most(problem, dead_end, frame, most), -most > shortfall_limit(problem, frame)
  claim dead_end.is_hopeless(problem)
}

proof fn one_more_stage(
  problem: Problem,
  earlier: DeadEnd,
  dead_end: DeadEnd,
  stage: Frames,
  earlier_left: Int,
  drawn: Int,
) {
  require problem.show.tracks.size == problem.figure.joints.size, problem.figure.tank_size >= 0
  require 0 <= stage.first <= stage.last, narrows(dead_end, earlier)
  require earlier_left == problem.figure.tank_size
    or leaves_at_most(problem, earlier, stage.first - 1, earlier_left)
  require earlier_left == problem.figure.tank_size or stage.first > 0
  require draws_at_least(problem, dead_end, stage, drawn)

  spec most = min(max(0, earlier_left), problem.figure.tank_size)
    + problem.figure.air_capacity * (stage.last - stage.first + 1)
    + total_limit(problem, stage.first, stage.last - 1)
    - drawn
  claim leaves_at_most(problem, dead_end, stage.last, most)

  prove every timing: Show {
    if is_candidate(problem, dead_end, timing) {
      left_over(problem.figure, timing, stage.last) <= most
    }
  } by {
    stays_a_candidate(problem, earlier, dead_end, timing)
    air_adds_up(problem, dead_end, timing, stage.first, stage.last)
  }
}

proof fn air_adds_up(problem: Problem, dead_end: DeadEnd, timing: Show, first: Int, last: Int) {
  require problem.show.tracks.size == problem.figure.joints.size, problem.figure.tank_size >= 0
  require is_candidate(problem, dead_end, timing), 0 <= first <= last
  decreases last - first
  claim left_over(problem.figure, timing, last)
    <= meaning.level(problem.figure, timing, first - 1)
      + problem.figure.air_capacity * (last - first + 1)
      + total_limit(problem, first, last - 1)
      - air_over(problem.figure, timing, first, last)

  if first < last { air_adds_up(problem, dead_end, timing, first, last - 1) }
}

spec fn comes_before(id: PoseId, other: PoseId) -> Bool {
  id.joint < other.joint or (id.joint == other.joint and id.index < other.index)
}

spec fn are_movements_in_order(show: Show, ends: [PoseId]) -> Bool {
  every end in ends { is_pose_of(show, end) and end.index > 0 }
    and every index in 1..ends.size { comes_before(ends[index - 1], ends[index]) }
}

// The air that the movement to `end` draws in some frames.
spec fn movement_air(figure: Figure, show: Show, end: PoseId, first: Int, last: Int) -> Int {
  opaque

  if not is_pose_of(show, end) or end.index == 0 or end.joint >= figure.joints.size { return 0 }
  (from, to) = (show.tracks[end.joint][end.index - 1], pose_of(show, end))
  air_in(
    (to.position - from.position).abs() * figure.joints[end.joint].air_per_unit,
    from.frame,
    to.frame,
    first,
    last,
  )
}

spec fn listed_air(figure: Figure, show: Show, ends: [PoseId], first: Int, last: Int) -> Int {
  end = ends.last() else return 0
  listed_air(figure, show, ends[..ends.size - 1], first, last)
    + movement_air(figure, show, end, first, last)
}

spec fn listed_draw_at_least(
  problem: Problem,
  dead_end: DeadEnd,
  ends: [PoseId],
  frames: Frames,
  least: Int,
) -> Bool {
  opaque

  claim if ends.size == 0 and least == 0 { result }

  every timing: Show {
    if is_candidate(problem, dead_end, timing) {
      least <= listed_air(problem.figure, timing, ends, frames.first, frames.last)
    }
  }
}

spec fn movement_draws_at_least(
  problem: Problem,
  dead_end: DeadEnd,
  end: PoseId,
  frames: Frames,
  least: Int,
) -> Bool {
  opaque

  every timing: Show {
    if is_candidate(problem, dead_end, timing) {
      least <= movement_air(problem.figure, timing, end, frames.first, frames.last)
    }
  }
}

proof fn one_more_listed(
  problem: Problem,
  earlier: DeadEnd,
  dead_end: DeadEnd,
  ends: [PoseId],
  frames: Frames,
  total: Int,
  least: Int,
) {
  require ends.size > 0, narrows(dead_end, earlier)
  require listed_draw_at_least(problem, earlier, ends[..ends.size - 1], frames, total)
  require movement_draws_at_least(problem, dead_end, ends[ends.size - 1], frames, least)
  claim listed_draw_at_least(problem, dead_end, ends, frames, total + least)
}

spec fn is_wider(leeway: Leeway, other: Leeway) -> Bool {
  leeway.air == other.air
    and leeway.shortest == other.shortest
    and leeway.starts.first <= other.starts.first
    and other.starts.last <= leeway.starts.last
    and leeway.ends.first <= other.ends.first
    and other.ends.last <= leeway.ends.last
}

// The leeway has the movement's air, and no remedy makes it in fewer frames.
spec fn is_leeway_for(leeway: Leeway, draft: Draft, goal: Goal, end: PoseId) -> Bool {
  if not is_pose_of(draft.accepted, end)
      or end.index == 0
      or end.joint >= draft.figure.joints.size {
    return false
  }

  (distance, speed) = (distance_to(draft.accepted, end), speed_limit(draft.problem(goal), end))
  leeway.air == distance * draft.figure.joints[end.joint].air_per_unit
    and speed >= 0
    and (leeway.shortest == 1 or (leeway.shortest > 1 and distance > (leeway.shortest - 1) * speed))
}

// The dead end keeps the pose in these frames, unless its allowance already does.
spec fn confines(dead_end: DeadEnd, drawn: Show, id: PoseId, frames: Frames) -> Bool {
  frames == widest_window(drawn, id) or every frame: Int {
    if dead_end.allows(id, frame) { frames.first <= frame <= frames.last }
  }
}

proof fn movement_draws_its_least(
  draft: Draft,
  goal: Goal,
  dead_end: DeadEnd,
  end: PoseId,
  leeway: Leeway,
  frames: Frames,
  least: Int,
) {
  require is_leeway_for(leeway, draft, goal, end)
  require confines(dead_end, draft.drawn, PoseId { ..end, index: end.index - 1 }, leeway.starts)
  require confines(dead_end, draft.drawn, end, leeway.ends)
  require if leeway.air >= 0 and leeway.shortest > 0 { leeway.draws_at_least(least, frames, 0) }
  claim movement_draws_at_least(draft.problem(goal), dead_end, end, frames, least)

  prove every timing: Show {
    if is_candidate(draft.problem(goal), dead_end, timing) {
      least <= movement_air(draft.figure, timing, end, frames.first, frames.last)
    }
  } by {
    candidate_is_in_leeway(draft, goal, dead_end, end, leeway, frames, timing)
  }
}

proof fn candidate_is_in_leeway(
  draft: Draft,
  goal: Goal,
  dead_end: DeadEnd,
  end: PoseId,
  leeway: Leeway,
  frames: Frames,
  timing: Show,
) {
  require is_leeway_for(leeway, draft, goal, end),
    is_candidate(draft.problem(goal), dead_end, timing)
  require confines(dead_end, draft.drawn, PoseId { ..end, index: end.index - 1 }, leeway.starts)
  require confines(dead_end, draft.drawn, end, leeway.ends)
  claim is_pose_of(timing, end)
    and leeway.allows(timing.tracks[end.joint][end.index - 1].frame, pose_of(timing, end).frame)
    and movement_air(draft.figure, timing, end, frames.first, frames.last) == air_in(
      leeway.air,
      timing.tracks[end.joint][end.index - 1].frame,
      pose_of(timing, end).frame,
      frames.first,
      frames.last,
    )

  remedy_keeps_speed(draft, goal, timing, end)
  start = PoseId { ..end, index: end.index - 1 }
  prove is_pose_of(timing, start) and dead_end.allows(start, pose_of(timing, start).frame)
  prove is_pose_of(timing, end) and dead_end.allows(end, pose_of(timing, end).frame)
}

proof fn listed_are_part_of_all(
  draft: Draft,
  goal: Goal,
  dead_end: DeadEnd,
  ends: [PoseId],
  frames: Frames,
  least: Int,
) {
  require are_movements_in_order(draft.trial, ends)
  require listed_draw_at_least(draft.problem(goal), dead_end, ends, frames, least)
  claim draws_at_least(draft.problem(goal), dead_end, frames, least)

  prove every timing: Show {
    if is_candidate(draft.problem(goal), dead_end, timing) {
      least <= air_over(draft.figure, timing, frames.first, frames.last)
    }
  } by {
    listed_air_is_drawn(draft.figure, timing, ends, frames.first, frames.last)
  }
}

spec fn can_be_added_up(figure: Figure, show: Show, ends: [PoseId]) -> Bool {
  is_well_formed(figure, show)
    and are_movements_in_order(show, ends)
    and every joint in figure.joints { joint.air_per_unit >= 0 }
}

proof fn listed_air_is_drawn(figure: Figure, show: Show, ends: [PoseId], first: Int, last: Int) {
  require can_be_added_up(figure, show, ends)
  decreases max(0, last - first + 1)
  claim listed_air(figure, show, ends, first, last) <= air_over(figure, show, first, last)

  last_frame_splits_off(figure, show, ends, first, last)
  if first <= last {
    listed_air_is_drawn(figure, show, ends, first, last - 1)
    if ends.last() is some(end) {
      listed_air_in_frame(figure, show, ends, last)
      more_joints_draw_more(figure, show, last, end.joint + 1, figure.joints.size)
    }
  }
}

proof fn last_frame_splits_off(figure: Figure, show: Show, ends: [PoseId], first: Int, last: Int) {
  claim listed_air(figure, show, ends, first, last)
    == if last < first {
      0
    } else {
      listed_air(figure, show, ends, first, last - 1) + listed_air(figure, show, ends, last, last)
    }

  if ends.last() is some(end) {
    last_frame_splits_off(figure, show, ends[..ends.size - 1], first, last)
    movement_splits(figure, show, end, first, last)
  }
}

proof fn movement_splits(figure: Figure, show: Show, end: PoseId, first: Int, last: Int) {
  claim movement_air(figure, show, end, first, last)
    == if last < first {
      0
    } else {
      movement_air(figure, show, end, first, last - 1) + movement_air(figure, show, end, last, last)
    }
}

// A joint makes one movement at a time, so the listed movements don't count any air twice.
proof fn listed_air_in_frame(figure: Figure, show: Show, ends: [PoseId], frame: Int) {
  require can_be_added_up(figure, show, ends), ends.size > 0

  spec end = ends[ends.size - 1]
  claim listed_air(figure, show, ends, frame, frame)
    <= meaning.air(figure, show, frame, end.joint)
      + if heading(show.tracks[end.joint], frame) <= end.index {
        rate(show.tracks[end.joint], frame, figure.joints[end.joint].air_per_unit)
      } else {
        0
      }

  movement_in_frame(figure, show, end, frame)
  if ends.size > 1 {
    listed_air_in_frame(figure, show, ends[..ends.size - 1], frame)
  }
}

proof fn movement_in_frame(figure: Figure, show: Show, end: PoseId, frame: Int) {
  require is_well_formed(figure, show), is_pose_of(show, end), end.index > 0
  claim movement_air(figure, show, end, frame, frame)
    == if heading(show.tracks[end.joint], frame) == end.index {
      rate(show.tracks[end.joint], frame, figure.joints[end.joint].air_per_unit)
    } else {
      0
    }

  rate_in_movement(show.tracks[end.joint], end.index, frame, figure.joints[end.joint].air_per_unit)
}

proof fn more_joints_draw_more(figure: Figure, show: Show, frame: Int, fewer: Int, count: Int) {
  require 0 <= fewer <= count <= figure.joints.size, show.tracks.size == figure.joints.size
  require every joint in figure.joints { joint.air_per_unit >= 0 }
  decreases count - fewer
  claim meaning.air(figure, show, frame, fewer) <= meaning.air(figure, show, frame, count)

  if fewer < count { more_joints_draw_more(figure, show, frame, fewer, count - 1) }
}
