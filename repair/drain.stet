// Finds a frame in which a trial has run the tank dry, and what could be done about it. What counts
// is all the air that's drawn since the tank was last full, and not just that frame's.

import /core/frames { Frames }
import /core/show { PoseId }
import /core/tank { level_after, shortfall_from }
import /core/track { movement_to, next_pose }
import ./air { air_drawn }
import ./draft { Draft }
import ./goal { Goal }
import ./leeway { Leeway, frames_in }
import ./obstacle { DeadEnd, Obstacle, Split, move_to_or_after, move_to_or_before }
import ./speed { allowed_speed, frames_needed }

// Frames that start with the tank full, and end in one that's shorter of air than it may be.
// `excess` is how far their shortfalls add up to more than is allowed.
pub data Drain { frames: Frames, excess: i128 }

pub fn drain_obstacle(draft: Draft, goal: Goal) -> Obstacle? {
  drain = try find_drain(draft, goal)
  relief = relieve(draft, goal, drain.frames)
  spare = drain.excess - relief.savings - 1
  if spare >= 0 and dead_end_in(draft, goal, [drain.frames], spare) is some(dead_end) {
    return :dead_end(dead_end)
  }

  if relief.split is some(split) { return :split(split) }

  // No timing draws less in all, but one may still draw its air at a better time.
  stages = stages_of(draft, goal, drain.frames)
  if dead_end_in(draft, goal, stages, 0) is some(dead_end) { return :dead_end(dead_end) }
  for stage in reverse stages {
    if relieve(draft, goal, stage).split is some(split) { return :split(split) }
  }

  panic("a drain that isn't a dead end has a movement that can save air")
}

// Returns the trial's drain with the most excess. A figure that has no tank has only overloads.
pub fn find_drain(draft: Draft, goal: Goal) -> Drain? {
  (figure, ledger) = (draft.figure, draft.ledger)
  if figure.tank_size == 0 { return none }
  target: Frames? = if goal is :enough_air(frames) { frames } else { none }
  examined = try draft.affected_frames(target, _ => true)
  changed = air_drawn(figure, draft.trial, examined)

  var worst: Drain? = none, first = examined.first, excess = i128(0)
  var level = ledger.level(figure, first - 1)
  for frame in examined.first..draft.trial.frame_count {
    // Beyond its changes, a trial can only be worse for as long as it has less in the tank.
    if frame > examined.last and level >= ledger.level(figure, frame - 1) { break }
    if level == figure.tank_size { (first, excess) = (frame, 0) }
    air = changed.get(frame - examined.first) else ledger.air_at(frame)
    over = shortfall_from(figure, level, air) - allowed_shortfall(draft, goal, frame)
    excess += over
    if over > 0 and (worst is none or worst is some(other) and excess > other.excess) {
      worst = Drain { frames: Frames { first, last: frame }, excess }
    }

    level = level_after(figure, level, air)
  }

  var drain = try worst
  if drain.frames.first == examined.first {
    drain.frames.first = ledger.start_of_drain(figure, examined.first)
  }

  drain
}

// A frame that's short already may stay as short, unless it's part of the goal.
fn allowed_shortfall(draft: Draft, goal: Goal, frame: Int) -> Int {
  if goal is :enough_air(frames) and frames.has(frame) { return 0 }
  draft.ledger.shortfall(draft.figure, frame)
}

// Divides frames after each one that may be short.
fn stages_of(draft: Draft, goal: Goal, frames: Frames) -> List<Frames> {
  var stages = List<Frames>(), first = frames.first
  for last in frames.first..=frames.last {
    if last == frames.last or allowed_shortfall(draft, goal, last) > 0 {
      stages.push(Frames { first, last })
      first = last + 1
    }
  }

  stages
}

// Plays some consecutive stages from a full tank, with each movement drawing as little in each
// stage as it can. It's a dead end if the last frame is too short even then. Up to `spare` more air
// is given away, so that the dead end assumes less.
fn dead_end_in(draft: Draft, goal: Goal, stages: [Frames], take spare: i128) -> DeadEnd? {
  tank_size = i128(draft.figure.tank_size)
  var dead_end = DeadEnd {}, left = tank_size
  for stage in stages {
    left = min(max(0, left), tank_size) + i128(draft.figure.air_capacity) * stage.count()
    for frame in stage.first..stage.last { left += allowed_shortfall(draft, goal, frame) }
    for end in movements_in(draft, stage) {
      leeway = widened(draft, end, leeway_of(draft, goal, end), stage, edit spare)
      left -= leeway.cheapest(stage).air
      assume_within(edit dead_end, draft, end.previous(), leeway.starts)
      assume_within(edit dead_end, draft, end, leeway.ends)
    }
  }

  last = try stages.last()
  if -left > allowed_shortfall(draft, goal, last.last) { dead_end } else { none }
}

fn assume_within(edit dead_end: DeadEnd, draft: Draft, id: PoseId, frames: Frames) {
  if frames != draft.drawn.pose(id).permitted_frames() { dead_end.assume(id, frames) }
}

// Opens each side of a movement's two windows, if the air that this saves can be spared.
fn widened(
  draft: Draft,
  end: PoseId,
  take leeway: Leeway,
  frames: Frames,
  edit spare: i128,
) -> Leeway {
  starts = draft.drawn.pose(end.previous()).permitted_frames()
  ends = draft.drawn.pose(end).permitted_frames()
  for side in 0..4 {
    var wider = leeway
    match side {
      0 => wider.starts.last = starts.last
      1 => wider.ends.last = ends.last
      2 => wider.ends.first = ends.first
      else => wider.starts.first = starts.first
    }

    if wider == leeway { continue }
    saving = leeway.cheapest(frames).air - wider.cheapest(frames).air
    if saving <= spare { (leeway, spare) = (wider, spare - saving) }
  }

  leeway
}

// Returns the last pose of each movement that draws air in some of the frames.
fn movements_in(draft: Draft, frames: Frames) -> List<PoseId> {
  var ends = List<PoseId>()
  for joint, poses in draft.trial.tracks {
    if draft.figure.joints[joint].air_per_unit == 0 { continue }
    for index in max(1, next_pose(poses, frames.first))..poses.size {
      if poses[index - 1].frame >= frames.last { break }
      if poses[index - 1].position != poses[index].position { ends.push(PoseId { joint, index }) }
    }
  }

  ends
}

fn leeway_of(draft: Draft, goal: Goal, end: PoseId) -> Leeway {
  distance = movement_to(draft.trial.tracks[end.joint], end.index).distance()
  Leeway {
    air: distance * draft.figure.joints[end.joint].air_per_unit,
    starts: draft.window(end.previous()),
    ends: draft.window(end),
    shortest: frames_needed(distance, allowed_speed(draft, goal, end))
      else panic("the trial keeps to its speeds"),
  }
}

// What all the movements could save in some frames, and a step toward the largest saving.
data Relief { savings: i128 = 0, split: Split? = none }

fn relieve(draft: Draft, goal: Goal, frames: Frames) -> Relief {
  var relief = Relief {}, most = 0
  for end in movements_in(draft, frames) {
    movement = movement_to(draft.trial.tracks[end.joint], end.index)
    drawn = movement.air(draft.figure.joints[end.joint])
      * frames_in(movement.start_frame, movement.duration(), frames)
    cheapest = leeway_of(draft, goal, end).cheapest(frames)
    saving = drawn - cheapest.air
    relief.savings += saving
    if saving > most {
      most = saving
      relief.split = move_to(draft, end.previous(), cheapest.start_frame)
        else move_to(draft, end, cheapest.end_frame)
    }
  }

  relief
}

// Returns none if the pose is there already.
fn move_to(draft: Draft, id: PoseId, frame: Int) -> Split? {
  now = draft.trial.pose(id).frame
  if frame == now { return none }
  if frame < now { move_to_or_before(draft, id, frame) } else { move_to_or_after(draft, id, frame) }
}
