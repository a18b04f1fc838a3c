// Why an exhausted search has overlooked nothing. The choices on the stack account for the windows,
// and each half that the search has left behind is covered by a dead end that holds no remedy.

part of timing

// The window that some choices leave to a pose.
spec fn window_after(drawn: Show, choices: [Choice], id: PoseId) -> Frames {
  choice = choices.last() else return widest_window(drawn, id)
  if choice.split.pose != id { return window_after(drawn, choices[..choices.size - 1], id) }
  if choice.ruled_out is none { choice.split.promising } else { choice.split.rest }
}

spec fn is_sound_choice(problem: Problem, earlier: [Choice], choice: Choice) -> Bool {
  split = choice.split
  if not split.divides(window_after(problem.drawn, earlier, split.pose)) { return false }
  dead_end = choice.ruled_out else return true
  dead_end.is_hopeless(problem)
    and dead_end.allows_all(split.pose, split.promising)
    and not dead_end.allows_all(split.pose, split.rest)
    and every id: PoseId {
      if is_pose_of(problem.drawn, id) and id != split.pose {
        dead_end.allows_all(id, window_after(problem.drawn, earlier, id))
      }
    }
}

spec fn are_sound_choices(problem: Problem, choices: [Choice]) -> Bool {
  choice = choices.last() else return true
  earlier = choices[..choices.size - 1]
  are_sound_choices(problem, earlier)
    and is_pose_of(problem.drawn, choice.split.pose)
    and is_sound_choice(problem, earlier, choice)
}

spec fn is_searching(draft: Draft, goal: Goal, choices: [Choice]) -> Bool {
  draft.is_only_retimed() and are_sound_choices(draft.problem(goal), choices) and every id: PoseId {
    draft.open_frames(id) == window_after(draft.drawn, choices, id)
  }
}

proof fn one_more_choice(problem: Problem, choices: [Choice], choice: Choice) {
  claim are_sound_choices(problem, choices + [choice])
    == (are_sound_choices(problem, choices)
      and is_pose_of(problem.drawn, choice.split.pose)
      and is_sound_choice(problem, choices, choice))
  claim every id: PoseId {
    window_after(problem.drawn, choices + [choice], id)
      == if choice.split.pose != id {
        window_after(problem.drawn, choices, id)
      } else if choice.ruled_out is none {
        choice.split.promising
      } else {
        choice.split.rest
      }
  }
}

// A dead end that covers every pose's widest window applies to every permitted timing.
proof fn nothing_is_left(problem: Problem, dead_end: DeadEnd) {
  require dead_end.is_hopeless(problem)
  require every id: PoseId {
    if is_pose_of(problem.drawn, id) { dead_end.allows_all(id, widest_window(problem.drawn, id)) }
  }

  claim has_no_remedy(problem)
}

// Wherever the joined dead end applies, one of its halves does.
proof fn joined_is_hopeless(
  problem: Problem,
  one: DeadEnd,
  other: DeadEnd,
  joined: DeadEnd,
  split: Split,
) {
  require one.is_hopeless(problem), other.is_hopeless(problem)
  require every id: PoseId {
    every frame: Int {
      joined.allows(id, frame)
        == if id == split.pose {
          one.allows(id, frame) or other.allows(id, frame)
        } else {
          one.allows(id, frame) and other.allows(id, frame)
        }
    }
  }

  claim joined.is_hopeless(problem)
}

proof fn out_of_range(draft: Draft, id: PoseId) {
  require draft.is_only_retimed(), is_pose_of(draft.trial, id)
  require not draft.figure.joints[id.joint].lowest
    <= pose_of(draft.trial, id).position
    <= draft.figure.joints[id.joint].highest
  claim DeadEnd {}.is_hopeless(draft.problem(:in_range(id)))
}
