// Tests what a proposal tells the animator about itself.

import /core/frames { Frames }
import /core/show { Figure, PoseId, Show }
import /core/track { Movement }
import /motion { repair }
import /repair/proposal { Effect, Load }
import ./model { applied, play }
import ./random_shows { maybe_with_tank, random_show }
import ./sketch { cue, figure_of, pose, show_of }

fn effects_of(figure: Figure, show: Show) -> List<(Int, Int, Int)> {
  repair(figure, show).proposals
    .flat_map(proposal => proposal.effects)
    .map(effect => (effect.pose.index, effect.before.speed, effect.after.speed))
}

test "a movement that's reduced to nothing is among the effects" {
  show = show_of([[cue(10, 0), cue(20, 50, reduce: 50), cue(45, 0)]])
  expect effects_of(figure_of(1, air_capacity: 0), show) == [(1, 5, 0), (2, 2, 0)]
}

test "a hold that only gets shorter isn't among the effects, or the affected frames" {
  show = show_of([[cue(0, 0), pose(20, 0, advance: 9), cue(24, 80)]])
  expect effects_of(figure_of(1), show) == [(2, 20, 10)]
  expect repair(figure_of(1), show).proposals[0].affected == Frames { first: 16, last: 24 }
}

test "a change to a joint's first or last position affects it to that end of the show" {
  opening = show_of([[cue(20, 110, reduce: 10), cue(40, 0), cue(60, 50)]])
  expect repair(figure_of(1), opening).proposals[0].affected == Frames { first: 0, last: 40 }

  closing = show_of([[cue(20, 50), cue(40, 0), cue(60, 110, reduce: 10)]])
  expect repair(figure_of(1), closing).proposals[0].affected == Frames { first: 41, last: 99 }
}

fn played_load(figure: Figure, show: Show, end: PoseId) -> Load {
  poses = show.tracks[end.joint]
  states = play(poses, show.frame_count, figure.joints[end.joint].air_per_unit)
  (start_frame, end_frame) = (poses[end.index - 1].frame, poses[end.index].frame)
  (start_position, end_position) = (states[start_frame].position, states[end_frame].position)
  Load {
    movement: Movement { start_frame, end_frame, start_position, end_position },
    speed: states[end_frame].speed,
    air: states[end_frame].air,
  }
}

// Compares every movement of two shows, without looking at the edits.
fn played_effects(figure: Figure, show: Show, next: Show) -> List<Effect> {
  var effects = List<Effect>()
  for joint, poses in show.tracks {
    for index in 1..poses.size {
      end = PoseId { joint, index }
      (before, after) = (played_load(figure, show, end), played_load(figure, next, end))
      if before != after and before.speed + after.speed > 0 {
        effects.push(Effect { pose: end, before, after })
      }
    }
  }

  effects
}

// Returns the frames in which some joint's position, speed or air differs.
fn changed_frames(figure: Figure, show: Show, next: Show) -> List<Int> {
  var changed = List<Int>()
  for index, joint in figure.joints {
    before = play(show.tracks[index], show.frame_count, joint.air_per_unit)
    for frame, state in play(next.tracks[index], next.frame_count, joint.air_per_unit) {
      if state != before[frame] { changed.push(frame) }
    }
  }

  changed
}

test "a proposal gives every movement and every frame that it changes" (seeds: [u32; 4]) {
  set_time_limit(120s)
  has_tank = each(false, true)
  for seed in seeds {
    (figure, drawn) = maybe_with_tank(has_tank, seed, random_show(seed, 4, 6, 6))
    var show = copy drawn
    for proposal in repair(figure, drawn, search_limit: 2000).proposals {
      next = applied(show, proposal)
      expect proposal.effects == played_effects(figure, show, next)
      expect changed_frames(figure, show, next).all(frame => proposal.affected.has(frame))
      expect 0 <= proposal.affected.first <= proposal.affected.last < show.frame_count
      show = next
    }
  }
}
