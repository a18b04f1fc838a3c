// Works through a show's violations, and decides what to try for each.

import /core/limits { Violation, find_violations }
import /core/meaning { is_exact_report, is_valid_input, passes }
import /core/show { Figure, Show }
import ./draft { Draft }
import ./goal { Goal, failing_show_has_a_goal, goals_for, has_telling_frame }
import ./promises { are_sound, one_more_proposal, show_after }
import ./proposal { Proposal, describe_trial }
import ./reduce { find_reduction }
import ./remedy { could_pass, has_no_remedy, is_passing_timing, meets, passing_is_a_remedy }
import ./timing { Outcome, find_timing, undo_needless_moves }

pub data Mended { show: Show, proposals: List<Proposal>, reached_limit: Bool }

type Mender {
  draft: Draft,
  search_limit: Int,
  proposals: List<Proposal> = [],
  // The goals whose search reached its limit.
  undecided: Set<Goal> = Set(),
}
  claim @draft.accepted == show_after(@draft.drawn, @proposals)
  claim are_sound(@draft.figure, @draft.drawn, @proposals)

// A goal whose search was cut short is still unmet, or else no timing could make the show pass.
spec fn Mender.has_reason_to_stop(self) -> Bool {
  (any goal in @undecided { not meets(@draft.figure, @draft.accepted, goal) })
    or not could_pass(@draft.figure, @draft.drawn, @draft.accepted)
}

// One proposal can make room for another, so the violations that remain are tried again until a
// round clears none. That ends, because each proposal clears something and breaks nothing.
pub fn mend(
  figure: Figure,
  show: Show,
  take violations: List<Violation>,
  search_limit: Int,
) -> Mended {
  proved require is_valid_input(figure, show), is_exact_report(violations, figure, show)
  claim result.show == show_after(show, result.proposals)
  claim are_sound(figure, show, result.proposals)

  // Unless a search was cut short, no timing that passes has been missed.
  claim result.reached_limit
    or passes(figure, result.show)
    or not could_pass(figure, show, result.show)

  // A search that was cut short counts only while its goal is unmet.
  claim result.reached_limit
    == any pursue(_, goal) returned :reached_limit { not meets(figure, result.show, goal) }

  // A reduction is only looked for just after the full search for that goal's timing has found
  // none.
  claim before find_reduction(_, goal) {
    last find_timing(_, goal, search_limit) returned :exhausted
  }

  var mender = Mender { draft: Draft.new(figure, show), search_limit }
  loop {
    invariant mender.draft.figure == figure and mender.draft.drawn == show
    invariant every goal: Goal {
      mender.undecided.has(goal) == pursue(_, goal) returned :reached_limit
    }

    invariant is_exact_report(violations, figure, mender.draft.accepted)

    spec before = mender.draft.accepted
    count_before = mender.proposals.size

    // All the goals are listed first, since a violation's frames are stale once its poses have
    // moved.
    goal_lists = violations.map(violation => goals_for(figure, mender.draft.accepted, violation))
    for done, goals in goal_lists {
      invariant mender.draft.figure == figure and mender.draft.drawn == show
      invariant every goal: Goal {
        mender.undecided.has(goal) == pursue(_, goal) returned :reached_limit
      }

      invariant mender.proposals.size >= count_before
      invariant if mender.proposals.size == count_before {
        mender.draft.accepted == before
          and (mender.has_reason_to_stop()
            or every each in 0..done { not has_telling_frame(figure, before, violations[each]) })
      }

      mender.mend_violation(goals)
    }

    proof failing_show_has_a_goal(figure, show, before, violations)
    if mender.proposals.size == count_before { break }
    violations = find_violations(figure, mender.draft.accepted)
  }

  repaired = mender.draft.accepted
  reached_limit = mender.undecided.any(goal => goal.violation(mender.draft) is not none)
  prove reached_limit == any goal in mender.undecided { not meets(figure, repaired, goal) }
  Mended { show: repaired, proposals: mender.proposals, reached_limit }
}

// This stops at a goal that's undecided, since the violation's other goals would be as slow to
// search, and couldn't clear all of it.
fn Mender.mend_violation(edit self, goals: [Goal]) {
  claim @draft.figure == old @draft.figure and @draft.drawn == old @draft.drawn
  claim @proposals.size >= old @proposals.size
  claim if @proposals.size == old @proposals.size {
    @draft.accepted == old @draft.accepted
      and (@has_reason_to_stop()
        or (not (old self).has_reason_to_stop()
          and every goal in goals { meets(@draft.figure, @draft.accepted, goal) }))
  }

  claim every goal: Goal {
    @undecided.has(goal) == ((old @undecided).has(goal) or pursue(_, goal) returned :reached_limit)
  }

  for done, listed in goals {
    invariant @draft.figure == old @draft.figure and @draft.drawn == old @draft.drawn
    invariant @proposals.size >= old @proposals.size
    invariant if @proposals.size == old @proposals.size {
      @draft.accepted == old @draft.accepted
        and (@has_reason_to_stop()
          or (not (old self).has_reason_to_stop()
            and every goal in goals[..done] { meets(@draft.figure, @draft.accepted, goal) }))
    }

    violation = listed.violation(@draft) else continue
    goal = listed.narrowed_to(violation)
    if @undecided.has(goal) { return }
    match pursue(edit @draft, goal, @search_limit) {
      :found => {
        undo_needless_moves(edit @draft, goal)
        proposal = describe_trial(@draft, violation)
        @draft.accept_trial()
        proof one_more_proposal(@draft.figure, @draft.drawn, @proposals, proposal)
        @proposals.push(proposal)
      }
      :reached_limit => {
        @undecided.add(goal)
        return
      }
      :exhausted => {
        prove every timing: Show {
          if is_passing_timing(@draft.figure, @draft.drawn, @draft.accepted, timing) { false }
        } by {
          passing_is_a_remedy(@draft.problem(goal), timing)
        }
      }
    }
  }
}

// A search that reached its limit hasn't shown that timing fails, so it doesn't justify a
// reduction.
fn pursue(edit draft: Draft, goal: Goal, search_limit: Int) -> Outcome {
  claim draft.continues(old draft)
  claim draft.is_only_retimed() or has_no_remedy(draft.problem(goal))
  claim if result is :found { draft.spares_bystanders(goal) }
  claim if result is :exhausted { has_no_remedy(draft.problem(goal)) }

  // No search that was cut short is passed off as a failure, even one for a reduction's timing.
  claim if result is not :found {
    (result is :reached_limit) == find_timing returned :reached_limit
  }

  draft.discard_trial()
  outcome = find_timing(edit draft, goal, search_limit)
  if outcome is :exhausted { find_reduction(edit draft, goal, search_limit) } else { outcome }
}
