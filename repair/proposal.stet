// Describes a set of edits, and their effects, for the animator.

import /core/air { air_drawn }
import /core/frames { Frames }
import /core/limits { Violation }
import /core/meaning { is_well_formed }
import /core/show { Figure, PoseId, Show }
import /core/track { Movement }
import ./audit { is_permitted_show }
import ./draft { Draft }
import ./promises {
  are_effects_between, describes, edits_add_up, is_changed_movement, is_effect_between, is_load_of,
  is_peak_air, with_edits,
}

// A change to one pose.
pub data Edit { pose: PoseId, old_frame: Int, new_frame: Int, old_position: Int, new_position: Int }

// A movement, with the speed and the air that it needs in each of its frames.
pub data Load { movement: Movement, speed: Int, air: Int }

// What a proposal does to the movement that ends at `pose`.
pub data Effect { pose: PoseId, before: Load, after: Load }

// Edits that together clear one violation, or a part of one, and make nothing else worse. They
// assume that the proposals before them have been applied.
pub data Proposal {
  clears: Violation,
  edits: List<Edit>,
  effects: List<Effect>,
  // The frames in which the figure may behave differently.
  affected: Frames,
  // The most air that the whole figure draws in one of those frames.
  peak_air_before: Int,
  peak_air_after: Int,
}

// Describes how the draft's trial differs from its accepted show.
pub fn describe_trial(draft: Draft, clears: Violation) -> Proposal {
  claim result.clears == clears
  claim with_edits(draft.accepted, result.edits) == draft.trial
  claim if is_permitted_show(draft.drawn, draft.trial) {
    describes(result, draft.figure, draft.accepted, draft.trial)
  }

  edits = draft.changed_poses().map(id => edit_of(draft, id))
  proof edits_add_up(draft.accepted, draft.trial, edits)
  affected = draft.affected_frames() else panic("a violation was cleared by a change")
  Proposal {
    clears,
    edits,
    effects: effects_of(draft),
    affected,
    peak_air_before: peak_air(draft.figure, draft.accepted, affected),
    peak_air_after: peak_air(draft.figure, draft.trial, affected),
  }
}

fn peak_air(figure: Figure, show: Show, frames: Frames) -> Int {
  claim if is_well_formed(figure, show) { is_peak_air(result, figure, show, frames) }

  air_drawn(figure, show, frames).max() else panic("a change affects at least one frame")
}

fn edit_of(draft: Draft, id: PoseId) -> Edit {
  (before, after) = (draft.accepted.pose(id), draft.trial.pose(id))
  Edit {
    pose: id,
    old_frame: before.frame,
    new_frame: after.frame,
    old_position: before.position,
    new_position: after.position,
  }
}

fn effects_of(draft: Draft) -> List<Effect> {
  claim are_effects_between(result, draft.figure, draft.accepted, draft.trial)

  ends = draft.changed_movements()
  var effects = List<Effect>()
  for done, end in ends {
    invariant every each in ends[..done] {
      if is_changed_movement(draft.accepted, draft.trial, each) {
        any effect in effects { effect.pose == each }
      }
    }

    if effect_on(draft, end) is some(effect) { effects.push(effect) }
  }

  effects
}

// Returns none if the joint was only standing still.
fn effect_on(draft: Draft, end: PoseId) -> Effect? {
  claim if is_changed_movement(draft.accepted, draft.trial, end) { result is not none }
  claim if result is some(effect) and draft.has_changed_end(end) {
    effect.pose == end and is_effect_between(effect, draft.figure, draft.accepted, draft.trial)
  }

  before = load_of(draft.figure, draft.accepted, end)
  after = load_of(draft.figure, draft.trial, end)
  if before.movement.distance() == 0 and after.movement.distance() == 0 { return none }
  Effect { pose: end, before, after }
}

fn load_of(figure: Figure, show: Show, end: PoseId) -> Load {
  claim is_load_of(result, figure, show, end)

  movement = show.movement_to(end)
  Load { movement, speed: movement.speed(), air: movement.air(figure.joints[end.joint]) }
}
