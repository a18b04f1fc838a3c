// Checks that a mechanical figure can perform a show, and proposes edits where it can't. Playback
// and control of the machinery stay with the caller.

import ./core/limits { Limit, Violation, find_violations }
import ./core/meaning {
  are_levels_of, breaks, have_same_positions, is_exact_report, is_large_enough, is_valid_input,
  never_collides, never_overspends, passing_show_never_overspends, passes,
  passing_show_never_collides, reports,
}
import ./core/show { Figure, Show }
import ./core/tank { find_levels, find_smallest_tank }
import ./core/validate { InvalidInput, validate }
import ./repair/audit { is_permitted_show, passes_audit }
import ./repair/mend { mend }
import ./repair/promises { are_sound, show_after, timing_spares_every_movement }
import ./repair/proposal { Proposal }
import ./repair/remedy { could_pass, is_passing_timing }

// Examines every frame of a show. It passes if there are no violations.
export fn check(figure: Figure, show: Show) -> List<Violation> fails InvalidInput {
  claim if succeeds { is_exact_report(result, figure, show) }
  claim if succeeds and result.is_empty() { never_collides(figure, show) }
  claim if succeeds and result.is_empty() { never_overspends(figure, show) }
  claim if succeeds { is_valid_input(figure, show) }

  validate(figure, show)
  proof passing_show_never_collides(figure, show)
  proof passing_show_never_overspends(figure, show)
  find_violations(figure, show)
}

// Returns what the figure's tank holds at the end of every frame.
export fn tank_levels(figure: Figure, show: Show) -> List<Int> fails InvalidInput {
  claim if succeeds { are_levels_of(result, figure, show) }

  validate(figure, show)
  find_levels(figure, show)
}

// Returns the size of the smallest tank with which no frame would be short of air. The figure's own
// tank and the show's other violations make no difference.
export fn smallest_tank(figure: Figure, show: Show) -> Int fails InvalidInput {
  claim if succeeds { result >= 0 and is_large_enough(figure, show, result) }
  claim if succeeds {
    every smaller in 0..result { not is_large_enough(figure, show, smaller) }
  }

  // Valid input is only refused if no tank that can be counted would do.
  claim if fails and validate returned _ { not is_large_enough(figure, show, Int.max_value()) }

  validate(figure, show)
  find_smallest_tank(figure, show) else fail :air_overflow
}

pub type Verdict =
  // Every frame of the repaired show was checked, and none breaks a limit.
  | passing
  // Violations remain, and no permitted edit was found that clears them.
  | failing
  // Violations remain, and for some the search limit was reached before every permitted timing was
  // ruled out. No movement was reduced for those.
  | undecided

pub data Repair {
  verdict: Verdict,
  // The violations of the show as it was drawn.
  violations: List<Violation>,
  // Applying these in order to the drawn show gives `show`.
  proposals: List<Proposal>,
  show: Show,
  // The violations of `show`.
  remaining: List<Violation>,
}

export const default_search_limit: u32 = 20_000

// Proposes edits that clear a show's violations, and checks the result. `search_limit` is how many
// choices of timing one search may try. Each part of a violation gets a search, and so does each
// reduction that's tried for it.
export fn repair(figure: Figure, show: Show, search_limit: u32 = default_search_limit) -> Repair
    fails InvalidInput {
  // A show is marked as passing only if none of its frames breaks a limit.
  claim if succeeds and result.verdict is :passing {
    every limit: Limit {
      every frame in 0..show.frame_count { not breaks(figure, result.show, limit, frame) }
    }
  }

  // The machinery keeps moving between frames, and a passing show doesn't collide there either.
  claim if succeeds and result.verdict is :passing { never_collides(figure, result.show) }

  // Nor does it spend air that it doesn't have.
  claim if succeeds and result.verdict is :passing { never_overspends(figure, result.show) }

  claim if succeeds { (result.verdict is :passing) == result.remaining.is_empty() }
  claim if succeeds and passes(figure, result.show) { result.verdict is :passing }
  claim if succeeds { is_exact_report(result.violations, figure, show) }
  claim if succeeds { is_exact_report(result.remaining, figure, result.show) }

  // Locked poses keep their frames, and the show keeps its length.
  claim if succeeds { is_permitted_show(show, result.show) }
  claim if succeeds { result.show.frame_count == show.frame_count }
  claim if succeeds {
    every joint, poses in show.tracks {
      every index, pose in poses {
        if pose.is_locked { result.show.tracks[joint][index].frame == pose.frame }
      }
    }
  }

  // The proposals are the whole difference, and the caller may stop after any of them. Each has
  // the effects that it lists, and reduces a movement only if timing can't clear its violation.
  // A joint that draws no air is never reduced for a shortage of it.
  claim if succeeds { result.show == show_after(show, result.proposals) }
  claim if succeeds { are_sound(figure, show, result.proposals) }

  // If timing alone could make the show pass, no movement is reduced.
  claim if succeeds {
    every timing: Show {
      if is_passing_timing(figure, show, show, timing) { have_same_positions(show, result.show) }
    }
  }

  // A show is only marked as failing if no permitted timing of it passes, and no search that was
  // cut short has left its violation behind.
  claim if succeeds and result.verdict is :failing { not could_pass(figure, show, result.show) }
  claim if succeeds and result.verdict is not :passing {
    (result.verdict is :undecided) == any mend returned mended { mended.reached_limit }
  }

  violations = check(figure, show)
  mended = mend(figure, show, violations, search_limit)
  prove every timing: Show {
    if is_passing_timing(figure, show, show, timing) { have_same_positions(show, mended.show) }
  } by {
    timing_spares_every_movement(figure, show, mended.proposals, timing)
  }

  if not passes_audit(show, mended.show) { panic("a repair made an edit that isn't permitted") }

  remaining = find_violations(figure, mended.show)
  prove remaining.is_empty() or reports(remaining, remaining[0].limit, remaining[0].first_frame)
  proof passing_show_never_collides(figure, mended.show)
  proof passing_show_never_overspends(figure, mended.show)
  verdict: Verdict = if remaining.is_empty() {
    :passing
  } else if mended.reached_limit {
    :undecided
  } else {
    :failing
  }

  Repair { verdict, violations, proposals: mended.proposals, show: mended.show, remaining }
}

// Says in words why input was refused.
export fn explain(problem: InvalidInput) -> Text { "{problem}" }
