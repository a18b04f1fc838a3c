// Searches all the permitted timings for one that meets a goal and makes nothing else worse.
//
// Each pose has a window of frames that are open to it. While the trial breaks a limit, the search
// splits the window of a pose that's involved, and tries each half. At a dead end it goes straight
// back to the latest split that had a part in it, so unrelated choices aren't tried again.

import /core/frames { Frames }
import /core/limits { overshoot }
import /core/meaning { have_same_positions }
import /core/show { PoseId }
import ./air { air_obstacle }
import ./draft { Draft }
import ./forbidden { forbidden_obstacle }
import ./goal { Goal }
import ./obstacle { DeadEnd, Obstacle, Split }
import ./speed { speed_obstacle }

pub type Outcome = found | exhausted | reached_limit

// `ruled_out` is the dead end of the promising half, once the search has gone on to the rest.
data Choice { split: Split, ruled_out: DeadEnd? = none }

// If a timing is found, it's left in the draft's trial.
pub fn find_timing(edit draft: Draft, goal: Goal, search_limit: Int) -> Outcome {
  claim draft.continues(old draft) and have_same_positions(old draft.trial, draft.trial)

  var choices = List<Choice>(), choices_made = 0
  loop {
    obstacle = find_obstacle(draft, goal) else return :found
    match take obstacle {
      :split(split) => {
        if choices_made >= search_limit { return :reached_limit }
        choices_made += 1
        draft.confine(split.pose, split.promising)
        choices.push(Choice { split })
      }
      :dead_end(dead_end) => {
        if not backtrack(edit draft, edit choices, dead_end) { return :exhausted }
      }
    }
  }
}

// Returns whether the trial meets the goal and makes nothing else worse.
pub fn is_solved(draft: Draft, goal: Goal) -> Bool { find_obstacle(draft, goal) is none }

fn find_obstacle(draft: Draft, goal: Goal) -> Obstacle? {
  // No timing can bring a pose into range.
  if goal is :in_range(id)
      and overshoot(draft.figure.joints[id.joint], draft.trial.pose(id).position) > 0 {
    return :dead_end(DeadEnd {})
  }

  // Speed comes first, because the other tests need the poses to be in order.
  speed_obstacle(draft, goal) else forbidden_obstacle(draft, goal) else air_obstacle(draft, goal)
}

// Undoes choices until one has a half that may avoid the dead end. Returns false if none has.
fn backtrack(edit draft: Draft, edit choices: List<Choice>, take dead_end: DeadEnd) -> Bool {
  claim draft.continues(old draft) and have_same_positions(old draft.trial, draft.trial)

  loop {
    Choice { split, ruled_out } = choices.pop() else return false
    whole = split.promising.joined(split.rest)
    if not dead_end.covers(split.pose, whole) {
      other_half = ruled_out else {
        draft.confine(split.pose, split.rest)
        choices.push(Choice { split, ruled_out: dead_end })
        return true
      }

      dead_end.join(other_half, split.pose)
    }

    draft.confine(split.pose, whole)
  }
}

// Takes a trial that meets the goal, and moves its poses back toward their accepted frames until
// none can go any closer by itself.
pub fn undo_needless_moves(edit draft: Draft, goal: Goal) {
  claim draft.continues(old draft) and have_same_positions(old draft.trial, draft.trial)

  var has_moved = true
  while has_moved {
    has_moved = false
    for id in reverse draft.changed_poses() {
      if move_back(edit draft, goal, id) { has_moved = true }
    }
  }
}

fn move_back(edit draft: Draft, goal: Goal, id: PoseId) -> Bool {
  claim draft.continues(old draft) and have_same_positions(old draft.trial, draft.trial)

  frame = draft.trial.pose(id).frame
  var step = draft.accepted.pose(id).frame - frame
  while step != 0 {
    draft.confine(id, Frames.only(frame + step))
    if is_solved(draft, goal) { return true }
    step /= 2
  }

  draft.confine(id, Frames.only(frame))
  false
}
