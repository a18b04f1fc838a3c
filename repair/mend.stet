// Works through a show's violations, and decides what to try for each.

import /core/limits { Violation }
import /core/show { Figure, Show }
import ./draft { Draft }
import ./goal { Goal, goals_for }
import ./proposal { Proposal, describe_trial }
import ./timing { find_timing, undo_needless_moves }

pub data Mended { show: Show, proposals: List<Proposal>, reached_limit: Bool }

pub fn mend(figure: Figure, show: Show, violations: [Violation], search_limit: Int) -> Mended {
  var draft = Draft.new(figure, show), proposals = List<Proposal>(), reached_limit = false
  for goal in goals_for(figure, show, violations) {
    violation = goal.violation(figure, draft.accepted) else continue
    outcome = find_timing(edit draft, goal, search_limit)
    if outcome is :found {
      undo_needless_moves(edit draft, goal)
      proposals.push(describe_trial(draft, violation))
      draft.accept_trial()
    } else {
      draft.discard_trial()
      if outcome is :reached_limit { reached_limit = true }
    }
  }

  Mended { show: draft.accepted, proposals, reached_limit }
}
