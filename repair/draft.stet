// A show that's being repaired. Changes are tried on one copy, and compared with another that has
// only the changes accepted so far, so a trial costs no more in a long show than in a short one.

part proofs/draft

import /core/air { air_drawn }
import /core/frames { Frames }
import /core/meaning {
  behaves_alike, have_same_allowances, have_same_positions, have_same_shape, is_pose_of,
  is_valid_input, is_well_formed, lists_differences, pose_of, same_poses_make_same_show,
}
import /core/show { Figure, Pose, PoseId, Show }
import /core/tank { level_after }
import /core/track { movement_to }
import ./audit { change_passes_audit, is_permitted_show }
import ./goal { Goal }
import ./ledger { Ledger, draws_alike_outside }
import ./remedy { Problem, spares_bystanders }

pub type Draft {
  pub readonly figure: Figure,
  pub readonly drawn: Show,
  pub readonly accepted: Show,
  pub readonly trial: Show,
  // The air and the tank's levels in `accepted`.
  pub readonly ledger: Ledger,
  // The poses that differ between `accepted` and `trial`.
  pub readonly changed: Set<PoseId> = Set(),
  windows: Map<PoseId, Frames> = Map(),
}
  claim is_valid_input(@figure, @drawn)
  claim have_same_allowances(@drawn, @accepted) and have_same_allowances(@drawn, @trial)
  claim is_permitted_show(@drawn, @accepted)
  claim lists_differences(@changed, @accepted, @trial)
  claim @ledger.is_of(@figure, @accepted)
  claim every id: PoseId {
    if is_pose_of(@trial, id) {
      window_in(@windows, @drawn, id).first
        <= pose_of(@trial, id).frame
        <= window_in(@windows, @drawn, id).last
    }
  }

// Only the trial and its windows differ from an earlier draft's.
pub spec fn Draft.continues(self, earlier: Draft) -> Bool {
  @figure == earlier.figure and @drawn == earlier.drawn and @accepted == earlier.accepted
}

// The trial differs from the accepted show in its timing alone.
pub spec fn Draft.is_only_retimed(self) -> Bool { have_same_positions(@accepted, @trial) }

// It also has its poses in order.
pub spec fn Draft.is_retimed_in_order(self) -> Bool {
  @is_only_retimed() and is_well_formed(@figure, @trial)
}

// The trial reduces only joints that may give way for the goal.
pub spec fn Draft.spares_bystanders(self, goal: Goal) -> Bool {
  spares_bystanders(@figure, goal, @accepted, @trial)
}

// The trial reduces only background joints.
pub spec fn Draft.spares_unmarked(self) -> Bool {
  every id: PoseId {
    if is_pose_of(@trial, id) and not @figure.joints[id.joint].is_background {
      pose_of(@trial, id).position == pose_of(@accepted, id).position
    }
  }
}

// Nothing has been tried yet, and every permitted frame is open.
pub spec fn Draft.is_untried(self) -> Bool {
  @trial == @accepted and every id: PoseId { @open_frames(id) == widest_window(@drawn, id) }
}

pub spec fn Draft.problem(self, goal: Goal) -> Problem {
  Problem { figure: @figure, drawn: @drawn, show: @accepted, goal }
}

pub spec fn Draft.open_frames(self, id: PoseId) -> Frames { window_in(@windows, @drawn, id) }

pub fn Draft.new(figure: Figure, show: Show) -> Draft {
  proved require is_valid_input(figure, show)

  Draft { figure, drawn: show, accepted: show, trial: show, ledger: Ledger.new(figure, show) }
}

// Returns the frames that are still open to a pose. Its frame in the trial is always one of them.
pub fn Draft.window(self, id: PoseId) -> Frames {
  claim result == @open_frames(id)

  @windows.get(id) else @drawn.pose(id).permitted_frames()
}

// Sets a pose's window, and puts the pose as near to its accepted frame as that allows.
pub fn Draft.confine(edit self, id: PoseId, window: Frames) {
  claim is_pose_of(@drawn, id)
  claim @continues(old self) and have_same_positions(old @trial, @trial)
  claim every each: PoseId {
    @open_frames(each) == if each == id { window } else { (old self).open_frames(each) }
  }

  @windows[id] = window
  @trial.tracks[id.joint][id.index].frame =
    @accepted.pose(id).frame.clamp(window.first, window.last)
  note_change(edit @changed, id, @accepted, @trial)
}

pub fn Draft.shift_position(edit self, id: PoseId, offset: Int) {
  @trial.tracks[id.joint][id.index].position += offset
  note_change(edit @changed, id, @accepted, @trial)
}

// Undoes the trial's changes of position, and keeps its timing.
pub fn Draft.restore_positions(edit self) {
  claim every id: PoseId {
    if is_pose_of(@trial, id) {
      pose_of(@trial, id).position == pose_of(@accepted, id).position
    }
  }

  ids = @changed.keys()
  for done, id in ids {
    invariant @continues(old self)
    invariant every each: PoseId {
      if is_pose_of(@trial, each) and not ids[done..].has(each) {
        pose_of(@trial, each).position == pose_of(@accepted, each).position
      }
    }

    @shift_position(id, @accepted.pose(id).position - @trial.pose(id).position)
  }
}

fn note_change(edit changed: Set<PoseId>, id: PoseId, accepted: Show, trial: Show) {
  if trial.pose(id) == accepted.pose(id) { changed.swap_remove(id) } else { changed.add(id) }
}

// The caller may stop after any proposal, so each one is audited.
pub fn Draft.accept_trial(edit self) {
  claim @figure == old @figure and @drawn == old @drawn
  claim @accepted == old @trial and @trial == old @trial

  if not change_passes_audit(@drawn, @trial, @changed) {
    panic("a proposal has an edit that isn't permitted")
  }

  if @figure.tank_size > 0 and @affected_frames() is some(affected) {
    proof unaffected_frames_draw_alike(self, affected)
    @ledger.update(@figure, proof_only(@accepted), @trial, affected)
  }

  for id in @changed {
    invariant have_same_shape(@accepted, @trial) and differ_only_at(_rest, @accepted, @trial)

    @accepted.tracks[id.joint][id.index] = @trial.pose(id)
  }

  proof same_poses_make_same_show(@accepted, @trial)
  @changed.clear()
  @windows.clear()
}

pub fn Draft.discard_trial(edit self) {
  claim @continues(old self) and @is_untried()

  for id in @changed {
    invariant have_same_shape(@accepted, @trial) and differ_only_at(_rest, @accepted, @trial)

    @trial.tracks[id.joint][id.index] = @accepted.pose(id)
  }

  proof same_poses_make_same_show(@accepted, @trial)
  @changed.clear()
  @windows.clear()
}

// Returns what the tank holds at the end of a frame of the trial.
pub fn Draft.trial_level(self, frame: Int) -> Int {
  if @figure.tank_size == 0 { return 0 }
  first = Frames.only(frame + 1).including(@affected_frames()).first
  var level = @ledger.level(@figure, first - 1)
  for air in air_drawn(@figure, @trial, Frames { first, last: frame }) {
    level = level_after(@figure, level, air)
  }

  level
}

// Returns the changed poses in order of joint, and then of index.
pub fn Draft.changed_poses(self) -> List<PoseId> {
  claim every id: PoseId { result.has(id) == @changed.has(id) }

  @changed.keys().sorted_by(id => (id.joint, id.index))
}

// The movement to the pose `end` starts or ends at a changed pose.
pub spec fn Draft.has_changed_end(self, end: PoseId) -> Bool {
  is_pose_of(@trial, end)
    and end.index > 0
    and (@changed.has(end) or @changed.has(PoseId { ..end, index: end.index - 1 }))
}

// Returns the last pose of each movement that starts or ends at a changed pose.
pub fn Draft.changed_movements(self) -> List<PoseId> {
  claim every end: PoseId { result.has(end) == @has_changed_end(end) }

  var ends = List<PoseId>()
  ids = @changed_poses()
  for done, id in ids {
    invariant every end: PoseId { ends.has(end) == touches(ids[..done], @trial, end) }

    if id.index > 0 and ends.last() != id { ends.push(id) }
    if id.index + 1 < @trial.tracks[id.joint].size { ends.push(id.next()) }
  }

  ends
}

// If the trial is permitted, a joint behaves in it as it did, except in these frames.
pub spec fn Draft.changes_only_in(self, frames: Frames?, joint: Int) -> Bool {
  require 0 <= joint < @accepted.tracks.size

  not is_permitted_show(@drawn, @trial) or every frame in 0..@accepted.frame_count {
    has_frame(frames, frame) or behaves_alike(@accepted.tracks[joint], @trial.tracks[joint], frame)
  }
}

// Returns a run of frames that covers every frame in which a joint behaves differently in the
// trial, or none if the trial changes nothing.
pub fn Draft.affected_frames(self) -> Frames? {
  claim every joint in 0..@accepted.tracks.size { @changes_only_in(result, joint) }

  @frames_affected_on(_ => true)
}

// This is like `affected_frames`, but for the chosen joints alone.
pub fn Draft.frames_affected_on(self, is_chosen: fn(Int) -> Bool) -> Frames? {
  claim every joint in 0..@accepted.tracks.size {
    if is_chosen(joint) { @changes_only_in(result, joint) }
  }

  var affected: Frames? = none
  for id in @changed {
    invariant every each in @changed {
      _rest.has(each) or not is_chosen(each.joint) or covers_change(affected, self, each)
    }

    if not is_chosen(id.joint) { continue }
    affected = @frames_affected_by(id).including(affected)
  }

  prove every joint in 0..@accepted.tracks.size {
    if is_chosen(joint) { @changes_only_in(affected, joint) }
  } by {
    covered_changes(self, affected, joint)
  }

  affected
}

fn Draft.frames_affected_by(self, id: PoseId) -> Frames {
  claim covers_change(result, self, id)

  if @trial.pose(id).position == @accepted.pose(id).position {
    frames_in_motion(@accepted, id).joined(frames_in_motion(@trial, id))
  } else {
    frames_between_neighbors(@accepted, id).joined(frames_between_neighbors(@trial, id))
  }
}

fn frames_between_neighbors(show: Show, id: PoseId) -> Frames {
  Frames {
    first: if show.has_pose(id.previous()) { show.pose(id.previous()).frame + 1 } else { 0 },
    last: if show.has_pose(id.next()) { show.pose(id.next()).frame } else { show.frame_count - 1 },
  }
}

// Returns a pose's own frame, and those in which its joint is travelling to it or from it.
fn frames_in_motion(show: Show, id: PoseId) -> Frames {
  claim result.first <= pose_of(show, id).frame <= result.last
  claim every end in id.index..id.index + 2 {
    every frame: Int {
      if is_travelling(show.tracks[id.joint], end, frame) { result.first <= frame <= result.last }
    }
  }

  poses = show.tracks[id.joint]
  var frames = Frames.only(poses[id.index].frame)
  for index in max(1, id.index)..min(id.index + 2, poses.size) {
    movement = movement_to(poses, index)
    if movement.distance() > 0 { frames = frames.joined(movement.frames()) }
  }

  frames
}
