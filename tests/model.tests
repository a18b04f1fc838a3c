// A slow, plain account of the limits, which calls none of the library's code.

import /core/limits { Limit, Violation }
import /core/show { Figure, Pose, Show, Zone }
import /repair/proposal { Proposal }

pub data JointState { position: Int, speed: Int = 0, air: Int = 0 }

pub fn play(poses: [Pose], frame_count: Int, air_per_unit: Int) -> List<JointState> {
  var states = List.filled(poses[0].frame + 1, JointState { position: poses[0].position })
  for index in 1..poses.size {
    start = poses[index - 1]
    frames = poses[index].frame - start.frame
    change = poses[index].position - start.position
    for elapsed in 1..=frames {
      states.push(JointState {
        position: start.position + change.sign() * (change.abs() * elapsed / frames),
        speed: (change.abs() + frames - 1) / frames,
        air: (change.abs() * air_per_unit + frames - 1) / frames,
      })
    }
  }

  states.grow_to(frame_count, JointState { position: poses[poses.size - 1].position })
  states
}

fn is_in_zone(states: [JointState], zone: Zone, frame: Int) -> Bool {
  now = states[frame].position
  before = states[max(frame - 1, 0)].position
  zone.lowest <= now <= zone.highest
    or zone.lowest <= before <= zone.highest
    or (min(before, now) < zone.lowest and zone.highest < max(before, now))
}

// Returns each limit, with how far each frame is over it, or 0.
pub fn excesses(figure: Figure, show: Show) -> List<(Limit, List<Int>)> {
  played = List.filled_by(
    show.tracks.size,
    joint => play(show.tracks[joint], show.frame_count, figure.joints[joint].air_per_unit),
  )

  var rows = List<(Limit, List<Int>)>()
  for index, joint in figure.joints {
    rows.push(
      (
        :range(index),
        played[index].map(
          state => (state.position - state.position.clamp(joint.lowest, joint.highest)).abs()
        ),
      )
    )
  }

  for index, joint in figure.joints {
    rows.push((:speed(index), played[index].map(state => max(state.speed - joint.max_speed, 0))))
  }

  for index, combination in figure.forbidden {
    row = List.filled_by(
      show.frame_count,
      frame => Int(combination.zones.all(zone => is_in_zone(played[zone.joint], zone, frame))),
    )
    rows.push((:forbidden(index), row))
  }

  rows.push((:air, play_air(figure, show).map(state => state.shortfall)))
  rows
}

pub data AirState { drawn: Int, shortfall: Int, level: Int }

pub fn play_air(figure: Figure, show: Show) -> List<AirState> {
  var states = List.filled(show.frame_count, AirState { drawn: 0, shortfall: 0, level: 0 })
  for joint, poses in show.tracks {
    for frame, state in play(poses, show.frame_count, figure.joints[joint].air_per_unit) {
      states[frame].drawn += state.air
    }
  }

  var level = figure.tank_size
  for edit state in states {
    left_over = i128(figure.air_capacity) + level - state.drawn
    if left_over < 0 {
      (state.shortfall, level) = (Int(-left_over), 0)
    } else {
      level = Int(min(left_over, i128(figure.tank_size)))
    }

    state.level = level
  }

  states
}

pub fn violations(figure: Figure, show: Show) -> List<Violation> {
  var found = List<Violation>()
  for (limit, row) in excesses(figure, show) {
    var first_frame = 0
    for run in row.chunks_by(excess => excess > 0) {
      if run.max() is some(excess) and excess > 0 {
        found.push(Violation { limit, first_frame, last_frame: first_frame + run.size - 1, excess })
      }

      first_frame += run.size
    }
  }

  found
}

pub fn applied(take show: Show, proposal: Proposal) -> Show {
  for change in proposal.edits {
    edit pose = show.tracks[change.pose.joint][change.pose.index]
    expect (pose.frame, pose.position) == (change.old_frame, change.old_position)
    expect (pose.frame, pose.position) != (change.new_frame, change.new_position)
    (pose.frame, pose.position) = (change.new_frame, change.new_position)
  }

  show
}

// Tries every permitted timing of a show, and returns whether any is wanted.
pub fn any_timing(show: Show, is_wanted: fn(Show) -> Bool) -> Bool {
  var retimed = copy show
  loop {
    in_order = retimed.tracks.all(poses => is_in_order(poses))
    if in_order and is_wanted(retimed) { return true }
    if not next_timing(show, edit retimed) { return false }
  }
}

pub fn is_in_order(poses: [Pose]) -> Bool {
  for index in 1..poses.size {
    if poses[index - 1].frame >= poses[index].frame { return false }
  }

  true
}

// Counts down like an odometer, and returns false after the last timing.
fn next_timing(drawn: Show, edit retimed: Show) -> Bool {
  for joint, poses in drawn.tracks {
    for index, pose in poses {
      edit frame = retimed.tracks[joint][index].frame
      if not pose.is_locked and frame > 0 and pose.frame - frame < pose.max_advance {
        frame -= 1
        return true
      }

      frame = pose.frame
    }
  }

  false
}
