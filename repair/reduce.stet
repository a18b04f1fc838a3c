// Looks for a small reduction that meets a goal, together with whatever timing helps. Unlike the
// search for a timing, this doesn't try every possibility.

part proofs/reduce
part reduce/background, reduce/collision, reduce/cuts, reduce/depth
part reduce/sharing, reduce/trimming, reduce/zones

import /core/frames { Frames }
import /core/meaning { is_pose_of, pose_of }
import /core/show { Figure, PoseId, Show }
import ./draft { Draft }
import ./edge { Edge, edges_of }
import ./forbidden { forbidden_obstacle }
import ./goal { Goal }
import ./pull { End, Pull, pulls_for, pulls_on_position }
import ./timing { Outcome, find_timing, is_solved }

// Tries cuts for one goal, and remembers whether a search for their timing was cut short.
type Reducer { goal: Goal, search_limit: Int, reached_limit: Bool = false }
  claim every method {
    @reached_limit == (old @reached_limit or find_timing returned :reached_limit)
  }

// If a reduction is found, it's left in the draft's trial.
pub fn find_reduction(edit draft: Draft, goal: Goal, search_limit: Int) -> Outcome {
  claim if result is :found { draft.spares_bystanders(goal) }
  claim if result is not :found {
    (result is :reached_limit) == find_timing returned :reached_limit
  }

  // An unmarked joint is reduced for air only if a search with all the background joints' cuts
  // found nothing. That doesn't say that they weren't enough, since it can miss a reduction or be
  // cut short.
  claim if result is :found and goal is :enough_air(_) and not draft.spares_unmarked() {
    any deepest_cuts returned deepest {
      any Reducer.share_shortage(_, _, tried) returned none {
        tried == on_background(deepest, draft.figure)
      }
    }
  }

  draft.discard_trial()
  deepest = deepest_cuts(draft, goal)
  var reducer = Reducer { goal, search_limit }
  chosen = match goal {
    :enough_air(_) => reducer.put_background_first(edit draft, deepest)
    :apart(index, frames) =>
      reducer.clear_collision(edit draft, deepest, edges_of(draft.figure, index), frames)
    :in_range(_) | :slow_enough(_) => reducer.choose_cuts(edit draft, deepest)
  }

  cuts = chosen else return if reducer.reached_limit { :reached_limit } else { :exhausted }
  _ = reducer.make_needed_cuts(edit draft, cuts)
  :found
}

fn deepest_cuts(draft: Draft, goal: Goal) -> List<Cut> {
  pulls_for(draft, goal)
    .map(pull => Cut { pull, amount: pull.room(draft) })
    .filter(cut => cut.amount > 0)
}

// For anything but a shortage of air, one cut is made if that's enough, and otherwise all of them.
fn Reducer.choose_cuts(edit self, edit draft: Draft, deepest: [Cut]) -> List<Cut>? {
  claim if result is some(chosen) { are_within(chosen, deepest) }

  singles = deepest.filter_map(cut => @find_depth(edit draft, [cut]))
  if singles.min_by(cuts => cuts[0].amount) is some(cuts) { return cuts }
  if @find_depth(edit draft, deepest) is some(cuts) { return cuts }
  harmless = try halved_out_of_zones(edit draft, @goal, deepest)
  @find_depth(edit draft, harmless)
}

// A goal may need dozens of these searches, so each gives up after fairly few dead ends. That still
// lets a long row of poses make way for one another.
fn Reducer.try_cuts(edit self, edit draft: Draft, cuts: [Cut]) -> Bool {
  draft.discard_trial()
  make_cuts(edit draft, cuts)
  dead_end_limit = max(200, @search_limit / 100)
  outcome = find_timing(edit draft, @goal, @search_limit, dead_end_limit)
  if outcome is :reached_limit { @reached_limit = true }
  outcome is :found
}
