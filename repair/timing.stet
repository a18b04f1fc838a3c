// Searches all the permitted timings for one that meets a goal and makes nothing else worse.
//
// Each pose has a window of frames that are open to it. While the trial breaks a limit, the search
// splits the window of a pose that's involved, and tries each half. At a dead end it goes straight
// back to the latest split that had a part in it, so unrelated choices aren't tried again.

part proofs/timing

import /core/frames { Frames }
import /core/limits { overshoot }
import /core/meaning { have_same_positions, is_pose_of, pose_of }
import /core/show { PoseId, Show }
import ./draft { Draft, widest_window }
import ./drain { drain_obstacle, find_drain }
import ./forbidden { forbidden_obstacle }
import ./goal { Goal }
import ./obstacle { DeadEnd, Obstacle, Split }
import ./overload { overload_obstacle }
import ./remedy { Problem, has_no_remedy }
import ./speed { speed_obstacle }

pub type Outcome = found | exhausted | reached_limit

// `ruled_out` is the dead end of the promising half, once the search has gone on to the rest.
data Choice { split: Split, ruled_out: DeadEnd? = none }

// If a timing is found, it's left in the draft's trial. The search makes no further choice once it
// has made `search_limit` of them, or has met `dead_end_limit` dead ends.
pub fn find_timing(
  edit draft: Draft,
  goal: Goal,
  search_limit: Int,
  dead_end_limit: Int = Int.max_value(),
) -> Outcome {
  // The search changes only the trial's timing.
  claim draft.continues(old draft) and have_same_positions(old draft.trial, draft.trial)

  // It's only exhausted if no permitted timing of the whole show would do.
  claim if (old draft).is_untried() and result is :exhausted { has_no_remedy(draft.problem(goal)) }

  var choices = List<Choice>(), choices_made = 0, dead_ends_met = 0
  loop {
    invariant if (old draft).is_untried() { is_searching(draft, goal, choices) }

    obstacle = find_obstacle(draft, goal) else return :found
    match take obstacle {
      :split(split) => {
        if choices_made >= search_limit or dead_ends_met >= dead_end_limit { return :reached_limit }
        choices_made += 1
        draft.confine(split.pose, split.promising)
        choices.push(Choice { split })
      }
      :dead_end(dead_end) => {
        dead_ends_met += 1
        if not backtrack(edit draft, edit choices, dead_end, proof_only(goal)) { return :exhausted }
      }
    }
  }
}

// Returns whether the trial meets the goal and makes nothing else worse.
pub fn is_solved(draft: Draft, goal: Goal) -> Bool {
  nearby_obstacle(draft, goal) is none and find_drain(draft, goal) is none
}

fn find_obstacle(draft: Draft, goal: Goal) -> Obstacle? {
  claim if draft.is_only_retimed() and result is some(obstacle) { obstacle.is_right(draft, goal) }

  nearby_obstacle(draft, goal) else drain_obstacle(draft, goal)
}

// Looks at all that doesn't depend on the tank's level.
fn nearby_obstacle(draft: Draft, goal: Goal) -> Obstacle? {
  claim if draft.is_only_retimed() and result is some(obstacle) { obstacle.is_right(draft, goal) }

  // No timing can bring a pose into range.
  if goal is :in_range(id)
      and overshoot(draft.figure.joints[id.joint], draft.trial.pose(id).position) > 0 {
    proof {
      if draft.is_only_retimed() { out_of_range(draft, id) }
    }

    return :dead_end(DeadEnd {})
  }

  // Speed comes first, because the other tests need the poses to be in order.
  speed_obstacle(draft, goal)
    else forbidden_obstacle(draft, goal)
    else overload_obstacle(draft, goal)
}

// Undoes choices until one has a half that may avoid the dead end. Returns false if none has.
fn backtrack(
  edit draft: Draft,
  edit choices: List<Choice>,
  take dead_end: DeadEnd,
  goal: ProofOnly<Goal>,
) -> Bool {
  spec problem = (old draft).problem(goal)
  spec was_right = is_searching(old draft, goal, old choices)
    and (old dead_end).covers_windows(old draft)
    and (old dead_end).is_hopeless(problem)

  claim if was_right {
    if result { is_searching(draft, goal, choices) } else { has_no_remedy(problem) }
  }

  claim draft.continues(old draft) and have_same_positions(old draft.trial, draft.trial)

  loop {
    invariant draft.continues(old draft) and have_same_positions(old draft.trial, draft.trial)
    invariant if was_right { is_searching(draft, goal, choices) }
    invariant if was_right { dead_end.covers_windows(draft) }
    invariant if was_right { dead_end.is_hopeless(problem) }

    proof {
      if was_right and choices.size == 0 { nothing_is_left(problem, dead_end) }
    }

    spec stack = choices
    Choice { split, ruled_out } = choices.pop() else return false
    prove stack == choices + [Choice { split, ruled_out }]
    proof one_more_choice(problem, choices, Choice { split, ruled_out })
    whole = split.promising.joined(split.rest)
    prove if was_right { whole == window_after(draft.drawn, choices, split.pose) }
    if not dead_end.covers(split.pose, whole) {
      other_half = ruled_out else {
        draft.confine(split.pose, split.rest)
        proof one_more_choice(problem, choices, Choice { split, ruled_out: dead_end })
        choices.push(Choice { split, ruled_out: dead_end })
        return true
      }

      spec one_half = dead_end
      prove if was_right { dead_end.borders_on(other_half, split.pose) }
      dead_end.join(other_half, split.pose)
      proof {
        if was_right {
          joined_is_hopeless(problem, one_half, other_half, dead_end, split)
        }
      }
    }

    draft.confine(split.pose, whole)
  }
}

// Takes a trial that meets the goal, and moves its poses back toward their accepted frames until
// none can go any closer by itself.
pub fn undo_needless_moves(edit draft: Draft, goal: Goal) {
  claim draft.continues(old draft) and have_same_positions(old draft.trial, draft.trial)

  var has_moved = true
  while has_moved {
    has_moved = false
    for id in reverse draft.changed_poses() {
      if move_back(edit draft, goal, id) { has_moved = true }
    }
  }
}

fn move_back(edit draft: Draft, goal: Goal, id: PoseId) -> Bool {
  claim draft.continues(old draft) and have_same_positions(old draft.trial, draft.trial)

  frame = draft.trial.pose(id).frame
  var step = draft.accepted.pose(id).frame - frame
  while step != 0 {
    draft.confine(id, Frames.only(frame + step))
    if is_solved(draft, goal) { return true }
    step /= 2
  }

  draft.confine(id, Frames.only(frame))
  false
}
