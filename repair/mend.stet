// Works through a show's violations, and decides what to try for each.

import /core/limits { Violation, find_violations }
import /core/show { Figure, Show }
import ./draft { Draft }
import ./goal { Goal, goals_for }
import ./proposal { Proposal, describe_trial }
import ./reduce { find_reduction }
import ./timing { Outcome, find_timing, undo_needless_moves }

pub data Mended { show: Show, proposals: List<Proposal>, reached_limit: Bool }

// One proposal can make room for another, so the violations that remain are tried again until a
// round clears none. That ends, because each proposal clears something and breaks nothing.
pub fn mend(figure: Figure, show: Show, violations: [Violation], search_limit: Int) -> Mended {
  var draft = Draft.new(figure, show), proposals = List<Proposal>(), undecided = Set<Goal>()
  var goals = goals_for(figure, show, violations)
  loop {
    count_before = proposals.size
    for goal in goals {
      if undecided.has(goal) { continue }
      violation = goal.violation(figure, draft.accepted) else continue
      match pursue(edit draft, goal, search_limit) {
        :found => {
          undo_needless_moves(edit draft, goal)
          proposals.push(describe_trial(draft, violation))
          draft.accept_trial()
        }
        :reached_limit => { undecided.add(goal) }
        :exhausted => {}
      }
    }

    if proposals.size == count_before { break }
    goals = goals_for(figure, draft.accepted, find_violations(figure, draft.accepted))
  }

  reached_limit = undecided.any(goal => goal.violation(figure, draft.accepted) is not none)
  Mended { show: draft.accepted, proposals, reached_limit }
}

// A search that reached its limit hasn't shown that timing fails, so it doesn't justify a
// reduction.
fn pursue(edit draft: Draft, goal: Goal, search_limit: Int) -> Outcome {
  draft.discard_trial()
  outcome = find_timing(edit draft, goal, search_limit)
  if outcome is :exhausted and find_reduction(edit draft, goal) { :found } else { outcome }
}
