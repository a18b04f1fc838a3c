// Finds a pose that takes a collision with it wherever it goes, because the combination's other
// joints stay in their zones. Ruling out its timings frame by frame would take far too long.

part proofs/trap

import /core/frames { Frames }
import /core/limits { occurs }
import /core/meaning {
  at_pose, breaks, have_same_positions, heading, is_occupied, is_ordered, is_pose_of, pose_of,
  position,
}
import /core/show { Pose, PoseId, Show, Zone }
import /core/track { next_pose }
import ./audit { is_permitted_show }
import ./draft { Draft }
import ./forbidden { must_be_clear }
import ./goal { Goal, poses_in }
import ./obstacle { DeadEnd }
import ./remedy { is_remedy }

// Looks among the poses in some frames for one that has nowhere to take its collision.
pub fn find_trap(draft: Draft, goal: Goal, index: Int, frames: Frames) -> DeadEnd? {
  claim if draft.is_retimed_in_order() and result is some(found) {
    found.covers_windows(draft) and found.is_hopeless(draft.problem(goal))
  }

  zones = draft.figure.forbidden[index].zones
  for zone in zones {
    for id in poses_in(draft.trial, zone.joint, frames) {
      window = draft.window(id)
      if always_collides(draft, zones, id, window)
          and must_all_be_clear(draft, goal, index, zone, window) {
        var dead_end = DeadEnd {}
        dead_end.assume(id, window)
        proof {
          if draft.is_retimed_in_order() {
            trap_is_hopeless(draft, goal, index, id, window, dead_end)
          }
        }

        return dead_end
      }
    }
  }

  none
}

// Returns true if the combination occurs at a pose, whichever of the frames that has.
fn always_collides(draft: Draft, zones: [Zone], id: PoseId, frames: Frames) -> Bool {
  claim if result {
    every zone in zones { is_bound_to_occupy(draft, zone, id, frames) }
  }

  for zone in zones {
    is_inside = if zone.joint == id.joint {
      zone.has(draft.trial.pose(id).position)
    } else {
      stays_in(draft, zone, frames)
    }

    if not is_inside { return false }
  }

  true
}

// Leaves out the zones that a joint stays in at a frame whatever its timing, since there's no use
// in moving that joint's poses.
pub fn zones_to_leave(draft: Draft, zones: [Zone], frame: Int) -> List<Zone> {
  claim every zone in result { zones.has(zone) }
  claim every zone in zones {
    result.has(zone) or are_nearby_poses_inside(draft, zone, Frames.only(frame))
  }

  zones.filter(zone => not stays_in(draft, zone, Frames.only(frame)))
}

// Returns true if no permitted timing has the joint out of its zone in any of the frames.
fn stays_in(draft: Draft, zone: Zone, frames: Frames) -> Bool {
  claim if result { are_nearby_poses_inside(draft, zone, frames) }

  drawn = draft.drawn.tracks[zone.joint]
  for index in max(0, next_pose(drawn, frames.first) - 1)..drawn.size {
    if not zone.has(draft.trial.tracks[zone.joint][index].position) { return false }
    if drawn[index].permitted_frames().first >= frames.last { break }
  }

  true
}

// Returns true if the accepted show has the combination in none of the frames, apart from the
// goal's. A window may be an hour long, so this skips the movements that miss one of its zones.
fn must_all_be_clear(draft: Draft, goal: Goal, index: Int, zone: Zone, frames: Frames) -> Bool {
  require 0 <= index < draft.figure.forbidden.size, draft.figure.forbidden[index].zones.has(zone)
  claim if result {
    every frame in frames.first..=frames.last { must_be_clear(draft.problem(goal), index, frame) }
  }

  poses = draft.accepted.tracks[zone.joint]
  var first = frames.first, end = next_pose(poses, first)
  while first <= frames.last {
    invariant first > frames.last or end == heading(poses, first)

    // The frames before this movement have all been looked at, or rightly skipped.
    invariant every frame in frames.first..first {
      must_be_clear(draft.problem(goal), index, frame)
    }

    last = if end < poses.size { min(poses[end].frame, frames.last) } else { frames.last }
    (from, to) = (poses[max(0, end - 1)].position, poses[min(end, poses.size - 1)].position)
    if zone.lowest <= max(from, to) and min(from, to) <= zone.highest {
      for frame in first..last + 1 {
        invariant every each in first..frame { must_be_clear(draft.problem(goal), index, each) }

        if goal.needs_clear(:forbidden(index), frame) { continue }
        if occurs(draft.figure.forbidden[index], draft.accepted, frame) { return false }
      }
    } else {
      prove every frame in first..=last { not is_occupied(poses, zone, frame) } by {
        between_poses(poses, frame)
      }
    }

    (first, end) = (last + 1, end + 1)
  }

  true
}
