// What a list of proposals promises, in the terms that the claims use. It calls none of the code
// that it judges.

part proofs/promises

import /core/frames { Frames }
import /core/limits { Violation }
import /core/meaning {
  air, behaves_alike, have_same_allowances, have_same_positions, have_same_shape, is_pose_of,
  is_steady, is_valid_input, pose_of, same_poses_make_same_show,
}
import /core/show { Figure, PoseId, Show }
import ./audit { is_permitted_show }
import ./proposal { Edit, Effect, Load, Proposal }
import ./remedy {
  Problem, goal_to_clear, has_timing_failed, is_goal_for, is_passing_timing, passing_is_a_remedy,
  spares_bystanders,
}

pub spec fn with_edits(show: Show, edits: [Edit]) -> Show {
  claim have_same_shape(show, result)

  change = edits.last() else return show
  var edited = with_edits(show, edits[..edits.size - 1])
  if is_pose_of(edited, change.pose) {
    edited.tracks[change.pose.joint][change.pose.index].frame = change.new_frame
    edited.tracks[change.pose.joint][change.pose.index].position = change.new_position
  }

  edited
}

// The show that a caller gets by applying some proposals in order.
pub spec fn show_after(drawn: Show, proposals: [Proposal]) -> Show {
  last = proposals.last() else return drawn
  with_edits(show_after(drawn, proposals[..proposals.size - 1]), last.edits)
}

// The edit is a real change, and has a pose's frame and position in each of the two shows.
pub spec fn is_edit_between(change: Edit, before: Show, after: Show) -> Bool {
  if not is_pose_of(before, change.pose) or not is_pose_of(after, change.pose) { return false }
  (was, now) = (pose_of(before, change.pose), pose_of(after, change.pose))
  was != now
    and change.old_frame == was.frame
    and change.old_position == was.position
    and change.new_frame == now.frame
    and change.new_position == now.position
}

pub spec fn is_load_of(load: Load, figure: Figure, show: Show, end: PoseId) -> Bool {
  if not is_pose_of(show, end) or end.index == 0 or end.joint >= figure.joints.size { return false }
  (from, to) = (show.tracks[end.joint][end.index - 1], pose_of(show, end))
  (distance, duration) = ((to.position - from.position).abs(), to.frame - from.frame)
  duration > 0
    and load.movement.start_frame == from.frame
    and load.movement.start_position == from.position
    and load.movement.end_frame == to.frame
    and load.movement.end_position == to.position
    and load.speed == distance.ceil_div(duration)
    and load.air == (distance * figure.joints[end.joint].air_per_unit).ceil_div(duration)
}

// One of the movement's poses differs, and the joint travels in at least one of the two shows.
pub spec fn is_changed_movement(before: Show, after: Show, end: PoseId) -> Bool {
  if not is_pose_of(before, end) or not is_pose_of(after, end) or end.index == 0 { return false }
  (was, now, at) = (before.tracks[end.joint], after.tracks[end.joint], end.index)
  (was[at - 1] != now[at - 1] or was[at] != now[at])
    and (was[at - 1].position != was[at].position or now[at - 1].position != now[at].position)
}

pub spec fn is_effect_between(effect: Effect, figure: Figure, before: Show, after: Show) -> Bool {
  is_changed_movement(before, after, effect.pose)
    and is_load_of(effect.before, figure, before, effect.pose)
    and is_load_of(effect.after, figure, after, effect.pose)
}

// Every changed movement has an effect, and no other does.
pub spec fn are_effects_between(
  effects: [Effect],
  figure: Figure,
  before: Show,
  after: Show,
) -> Bool {
  every effect in effects { is_effect_between(effect, figure, before, after) }
    and every end: PoseId {
      if is_changed_movement(before, after, end) {
        any effect in effects { effect.pose == end }
      }
    }
}

// In the show's other frames, every joint does just what it did.
pub spec fn differ_only_in(frames: Frames, before: Show, after: Show) -> Bool {
  have_same_shape(before, after) and every joint, poses in before.tracks {
    every frame in 0..before.frame_count {
      frames.first <= frame <= frames.last or behaves_alike(poses, after.tracks[joint], frame)
    }
  }
}

pub spec fn is_peak_air(peak: Int, figure: Figure, show: Show, frames: Frames) -> Bool {
  every frame in frames.first..=frames.last { air(figure, show, frame, show.tracks.size) <= peak }
    and any frame in frames.first..=frames.last {
      air(figure, show, frame, show.tracks.size) == peak
    }
}

pub spec fn describes(proposal: Proposal, figure: Figure, before: Show, after: Show) -> Bool {
  every change in proposal.edits { is_edit_between(change, before, after) }
    and are_effects_between(proposal.effects, figure, before, after)
    and differ_only_in(proposal.affected, before, after)
    and is_peak_air(proposal.peak_air_before, figure, before, proposal.affected)
    and is_peak_air(proposal.peak_air_after, figure, after, proposal.affected)
}

// Timing could fail for a longer overload because of movements that have no part in the rest of it.
pub spec fn has_one_cause(figure: Figure, show: Show, violation: Violation) -> Bool {
  violation.limit is not :air
    or is_steady(figure, show, violation.first_frame, violation.last_frame)
}

// A proposal for the show `before`, which the earlier proposals have made of `drawn`. It keeps
// to the animator's allowances, describes itself truly, and moves no position unless timing fails.
// For a shortage of air, it reduces no joint that draws none.
pub spec fn is_sound(figure: Figure, drawn: Show, before: Show, proposal: Proposal) -> Bool {
  after = with_edits(before, proposal.edits)
  is_permitted_show(drawn, after)
    and describes(proposal, figure, before, after)
    and is_goal_for(before, goal_to_clear(before, proposal.clears))
    and has_one_cause(figure, before, proposal.clears)
    and spares_bystanders(figure, goal_to_clear(before, proposal.clears), before, after)
    and (have_same_positions(before, after)
      or has_timing_failed(figure, drawn, before, proposal.clears))
}

pub spec fn are_sound(figure: Figure, drawn: Show, proposals: [Proposal]) -> Bool {
  every index, proposal in proposals {
    is_sound(figure, drawn, show_after(drawn, proposals[..index]), proposal)
  }
}
