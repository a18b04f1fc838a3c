// Finds a frame in which a trial has run the tank dry, and what could be done about it. What counts
// is all the air that's drawn since the tank was last full, and not just that frame's.

part proofs/drain

import /core/air { air_drawn }
import /core/frames { Frames }
import /core/meaning {
  air_over, heading, is_pose_of, is_well_formed, pose_of, rate, rate_in_movement,
}
import /core/show { Figure, PoseId, Show }
import /core/tank { level_after, shortfall_from }
import /core/track { next_pose }
import ./draft { Draft, widest_window }
import ./goal { Goal }
import ./leeway { Leeway, air_in, frames_in }
import ./obstacle { DeadEnd, Obstacle, Split, move_to_or_after, move_to_or_before }
import ./remedy { Problem, is_remedy }
import ./speed { allowed_speed, distance_to, frames_needed, remedy_keeps_speed, speed_limit }

// Frames that start with the tank full, and end in one that's shorter of air than it may be.
// `excess` is how far their shortfalls add up to more than is allowed.
pub data Drain { frames: Frames, excess: i128 }

pub fn drain_obstacle(draft: Draft, goal: Goal) -> Obstacle? {
  claim if draft.is_retimed_in_order() and result is some(obstacle) {
    obstacle.is_right(draft, goal)
  }

  drain = try find_drain(draft, goal)
  relief = relieve(draft, goal, drain.frames)
  spare = drain.excess - relief.savings - 1
  if spare >= 0 and dead_end_in(draft, goal, [drain.frames], spare) is some(dead_end) {
    return :dead_end(dead_end)
  }

  if relief.split is some(split) { return :split(split) }

  // No timing draws less in all, but one may still draw its air at a better time.
  stages = stages_of(draft, goal, drain.frames)
  if dead_end_in(draft, goal, stages, 0) is some(dead_end) { return :dead_end(dead_end) }
  for stage in reverse stages {
    if relieve(draft, goal, stage).split is some(split) { return :split(split) }
  }

  panic("a drain that isn't a dead end has a movement that can save air")
}

// Returns the trial's drain with the most excess. A figure that has no tank has only overloads.
pub fn find_drain(draft: Draft, goal: Goal) -> Drain? {
  claim result is none or draft.figure.tank_size > 0

  (figure, ledger) = (draft.figure, draft.ledger)
  if figure.tank_size == 0 { return none }
  examined = try goal.frames_to_examine(:air, draft.affected_frames())
  changed = air_drawn(figure, draft.trial, examined)

  var worst: Drain? = none, first = examined.first, excess = i128(0)
  var level = ledger.level(figure, first - 1)
  for frame in examined.first..draft.trial.frame_count {
    // Beyond its changes, a trial can only be worse for as long as it has less in the tank.
    if frame > examined.last and level >= ledger.level(figure, frame - 1) { break }
    if level == figure.tank_size { (first, excess) = (frame, 0) }
    air = changed.get(frame - examined.first) else ledger.air_at(frame)
    over = shortfall_from(figure, level, air) - allowed_shortfall(draft, goal, frame)
    excess += over
    if over > 0 and (worst is none or worst is some(other) and excess > other.excess) {
      worst = Drain { frames: Frames { first, last: frame }, excess }
    }

    level = level_after(figure, level, air)
  }

  var drain = try worst
  if drain.frames.first == examined.first {
    drain.frames.first = ledger.start_of_drain(figure, examined.first)
  }

  drain
}

// A frame that's short already may stay as short, unless it's part of the goal.
fn allowed_shortfall(draft: Draft, goal: Goal, frame: Int) -> Int {
  claim if draft.figure.tank_size > 0 { result == shortfall_limit(draft.problem(goal), frame) }

  if goal.needs_clear(:air, frame) { return 0 }
  draft.ledger.shortfall(draft.figure, frame)
}

// Divides frames after each one that may be short.
fn stages_of(draft: Draft, goal: Goal, frames: Frames) -> List<Frames> {
  var stages = List<Frames>(), first = frames.first
  for last in frames.first..=frames.last {
    if last == frames.last or allowed_shortfall(draft, goal, last) > 0 {
      stages.push(Frames { first, last })
      first = last + 1
    }
  }

  stages
}

// Plays some consecutive stages from a full tank, with each movement drawing as little in each
// stage as it can. It's a dead end if the last frame is too short even then. Up to `spare` more air
// is given away, so that the dead end assumes less.
fn dead_end_in(draft: Draft, goal: Goal, stages: [Frames], take spare: i128) -> DeadEnd? {
  require draft.figure.tank_size > 0, stages.size > 0
  require every index, stage in stages {
    0 <= stage.first <= stage.last and (index == 0 or stage.first == stages[index - 1].last + 1)
  }

  claim if draft.is_retimed_in_order() and result is some(found) {
    found.covers_windows(draft) and found.is_hopeless(draft.problem(goal))
  }

  tank_size = i128(draft.figure.tank_size)
  var dead_end = DeadEnd {}, left = tank_size
  for done, stage in stages {
    invariant if done == 0 {
      left == tank_size
    } else if draft.is_retimed_in_order() {
      leaves_at_most(draft.problem(goal), dead_end, stages[done - 1].last, left)
    } else {
      true
    }

    spec (earlier, earlier_left) = (dead_end, left)
    level = min(max(0, left), tank_size)
    supply = i128(draft.figure.air_capacity) * stage.count()
    excused = excused_before_last(draft, goal, stage)
    drawn = least_air(draft, goal, stage, edit dead_end, edit spare)
    left = level + supply + excused - drawn
    proof {
      if draft.is_retimed_in_order() {
        one_more_stage(draft.problem(goal), earlier, dead_end, stage, earlier_left, drawn)
      }
    }
  }

  last = stages[stages.size - 1].last
  if -left <= allowed_shortfall(draft, goal, last) { return none }
  proof {
    if draft.is_retimed_in_order() { too_little_left(draft.problem(goal), dead_end, last, left) }
  }

  dead_end
}

// Air that a frame is allowed to be short by doesn't come out of the tank.
fn excused_before_last(draft: Draft, goal: Goal, frames: Frames) -> i128 {
  claim if draft.figure.tank_size > 0 {
    result == total_limit(draft.problem(goal), frames.first, frames.last - 1)
  }

  var total = i128(0)
  for frame in frames.first..frames.last { total += allowed_shortfall(draft, goal, frame) }

  total
}

// Returns air that every remedy draws in the frames, and has the dead end assume what that relies
// on.
fn least_air(
  draft: Draft,
  goal: Goal,
  frames: Frames,
  edit dead_end: DeadEnd,
  edit spare: i128,
) -> i128 {
  claim narrows(dead_end, old dead_end)
  claim if (old dead_end).covers_windows(draft) { dead_end.covers_windows(draft) }
  claim if draft.is_retimed_in_order() {
    draws_at_least(draft.problem(goal), dead_end, frames, result)
  }

  var total = i128(0)
  ends = movements_in(draft, frames)
  for done, end in ends {
    invariant if (old dead_end).covers_windows(draft) { dead_end.covers_windows(draft) }

    // The total so far is a floor for the movements that are done, in any remedy.
    invariant if draft.is_retimed_in_order() {
      listed_draw_at_least(draft.problem(goal), dead_end, ends[..done], frames, total)
    }

    spec earlier = dead_end
    leeway = widened(draft, end, leeway_of(draft, goal, end), frames, edit spare)
    assume_within(edit dead_end, draft, end.previous(), leeway.starts)
    assume_within(edit dead_end, draft, end, leeway.ends)
    least = leeway.cheapest(frames).air
    proof {
      if draft.is_retimed_in_order() {
        movement_draws_its_least(draft, goal, dead_end, end, leeway, frames, least)
        one_more_listed(
          draft.problem(goal),
          earlier,
          dead_end,
          ends[..done + 1],
          frames,
          total,
          least,
        )
      }
    }

    total += least
  }

  proof {
    if draft.is_retimed_in_order() {
      listed_are_part_of_all(draft, goal, dead_end, ends, frames, total)
    }
  }

  total
}

fn assume_within(edit dead_end: DeadEnd, draft: Draft, id: PoseId, frames: Frames) {
  claim every each: PoseId {
    every frame: Int {
      dead_end.allows(each, frame)
        == ((old dead_end).allows(each, frame)
          and (each != id
            or frames == widest_window(draft.drawn, id)
            or frames.first <= frame <= frames.last))
    }
  }

  if frames != draft.drawn.pose(id).permitted_frames() { dead_end.assume(id, frames) }
}

// Opens each side of a movement's two windows, if the air that this saves can be spared.
fn widened(
  draft: Draft,
  end: PoseId,
  take leeway: Leeway,
  frames: Frames,
  edit spare: i128,
) -> Leeway {
  claim is_wider(result, old leeway)

  starts = draft.drawn.pose(end.previous()).permitted_frames()
  ends = draft.drawn.pose(end).permitted_frames()
  for side in 0..4 {
    var wider = leeway
    match side {
      0 => wider.starts.last = max(leeway.starts.last, starts.last)
      1 => wider.ends.last = max(leeway.ends.last, ends.last)
      2 => wider.ends.first = min(leeway.ends.first, ends.first)
      else => wider.starts.first = min(leeway.starts.first, starts.first)
    }

    if wider == leeway { continue }
    saving = leeway.cheapest(frames).air - wider.cheapest(frames).air
    if saving <= spare { (leeway, spare) = (wider, spare - saving) }
  }

  leeway
}

// Returns the last pose of each movement that draws air in some of the frames.
fn movements_in(draft: Draft, frames: Frames) -> List<PoseId> {
  claim are_movements_in_order(draft.trial, result)

  var ends = List<PoseId>()
  for joint, poses in draft.trial.tracks {
    if draft.figure.joints[joint].air_per_unit == 0 { continue }
    for index in max(1, next_pose(poses, frames.first))..poses.size {
      invariant are_movements_in_order(draft.trial, ends)
        and every end in ends { comes_before(end, PoseId { joint, index }) }

      if poses[index - 1].frame >= frames.last { break }
      if poses[index - 1].position != poses[index].position { ends.push(PoseId { joint, index }) }
    }
  }

  ends
}

fn leeway_of(draft: Draft, goal: Goal, end: PoseId) -> Leeway {
  claim result.starts == draft.open_frames(PoseId { ..end, index: end.index - 1 })
    and result.ends == draft.open_frames(end)
  claim if draft.is_only_retimed() { is_leeway_for(result, draft, goal, end) }

  distance = draft.trial.movement_to(end).distance()
  Leeway {
    air: distance * draft.figure.joints[end.joint].air_per_unit,
    starts: draft.window(end.previous()),
    ends: draft.window(end),
    shortest: frames_needed(distance, allowed_speed(draft, goal, end))
      else panic("the trial keeps to its speeds"),
  }
}

// What all the movements could save in some frames, and a step toward the largest saving.
data Relief { savings: i128 = 0, split: Split? = none }

fn relieve(draft: Draft, goal: Goal, frames: Frames) -> Relief {
  claim if result.split is some(split) { split.divides(draft.open_frames(split.pose)) }

  var relief = Relief {}, most = 0
  for end in movements_in(draft, frames) {
    movement = draft.trial.movement_to(end)
    drawn = movement.air(draft.figure.joints[end.joint])
      * frames_in(movement.start_frame, movement.duration(), frames)
    cheapest = leeway_of(draft, goal, end).cheapest(frames)
    saving = drawn - cheapest.air
    relief.savings += saving
    if saving > most {
      most = saving
      relief.split = move_to(draft, end.previous(), cheapest.start_frame)
        else move_to(draft, end, cheapest.end_frame)
    }
  }

  relief
}

// Returns none if the pose is there already.
fn move_to(draft: Draft, id: PoseId, frame: Int) -> Split? {
  claim if result is some(split) { split.divides(draft.open_frames(split.pose)) }

  now = draft.trial.pose(id).frame
  if frame == now { return none }
  if frame < now { move_to_or_before(draft, id, frame) } else { move_to_or_after(draft, id, frame) }
}
