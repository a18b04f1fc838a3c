// A show that's being repaired. Changes are tried on one copy, and compared with another that has
// only the changes accepted so far, so a trial costs no more in a long show than in a short one.

import /core/frames { Frames }
import /core/show { Figure, PoseId, Show }

pub type Draft {
  pub readonly figure: Figure,
  pub readonly drawn: Show,
  pub readonly accepted: Show,
  pub readonly trial: Show,
  // The poses that differ between `accepted` and `trial`.
  pub readonly changed: Set<PoseId> = Set(),
  windows: Map<PoseId, Frames> = Map(),
}

pub fn Draft.new(figure: Figure, show: Show) -> Draft {
  Draft { figure, drawn: show, accepted: show, trial: show }
}

// Returns the frames that are still open to a pose. Its frame in the trial is always one of them.
pub fn Draft.window(self, id: PoseId) -> Frames {
  @windows.get(id) else @drawn.pose(id).permitted_frames()
}

// Sets a pose's window, and puts the pose as near to its accepted frame as that allows.
pub fn Draft.confine(edit self, id: PoseId, window: Frames) {
  @windows[id] = window
  @trial.tracks[id.joint][id.index].frame =
    @accepted.pose(id).frame.clamp(window.first, window.last)
  @note_change(id)
}

fn Draft.note_change(edit self, id: PoseId) {
  if @trial.pose(id) == @accepted.pose(id) { @changed.swap_remove(id) } else { @changed.add(id) }
}

pub fn Draft.accept_trial(edit self) {
  for id in @changed { @accepted.tracks[id.joint][id.index] = @trial.pose(id) }
  @changed.clear()
  @windows.clear()
}

pub fn Draft.discard_trial(edit self) {
  for id in @changed { @trial.tracks[id.joint][id.index] = @accepted.pose(id) }
  @changed.clear()
  @windows.clear()
}

// Returns the changed poses in order of joint, and then of index.
pub fn Draft.changed_poses(self) -> List<PoseId> {
  @changed.keys().sorted_by(id => (id.joint, id.index))
}

// Returns the last pose of each movement that starts or ends at a changed pose.
pub fn Draft.changed_movements(self) -> List<PoseId> {
  var ends = List<PoseId>()
  for id in @changed_poses() {
    if id.index > 0 and ends.last() != id { ends.push(id) }
    if id.index + 1 < @trial.tracks[id.joint].size { ends.push(id.next()) }
  }

  ends
}
