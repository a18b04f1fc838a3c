// Tests that `undecided` and `failing` are kept apart.

import /core/show { Figure, Pose }
import /motion { repair }
import ./sketch { cue, figure_of, pose, show_of }

// With no choices allowed, the search for this movement's speed is always cut short.
const hasty: List<Pose> = [pose(20, 0, advance: 4), cue(24, 80, reduce: 60)]
const hopeless: List<Pose> = [cue(50, 0), cue(52, 80)]
const reducible: List<Pose> = [cue(50, 0), cue(52, 80, reduce: 80)]
const still: List<Pose> = [cue(0, 0)]

// Only the first joint takes air.
fn figure_with(air_capacity: Int) -> Figure {
  var figure = figure_of(2, air_capacity)
  figure.joints[1].air_per_unit = 0
  figure
}

test "an undecided violation no longer counts once another proposal has cleared it" {
  // No timing gives the hasty movement enough air, and the reduction for that also slows it down.
  repaired = repair(figure_with(5), show_of([hasty, hopeless]), search_limit: 0)
  expect repaired.proposals.map(proposal => proposal.clears.limit) == [:air]
  expect repaired.remaining.map(violation => violation.limit) == [:speed(1)]
  expect repaired.verdict == :failing

  expect repair(figure_with(5), show_of([hasty, still]), search_limit: 0).verdict == :passing
}

test "one undecided violation makes the verdict undecided, whatever becomes of the others" {
  other = each(hopeless, reducible)
  tracks: List<List<Pose>> = each([hasty, other], [other, hasty])
  repaired = repair(figure_of(2), show_of(tracks), search_limit: 0)
  expect repaired.verdict == :undecided and repaired.show.tracks.has(hasty)
  expect repaired.proposals.size == Int(other == reducible)
}

test "a search that needs exactly its limit isn't cut short" {
  expect repair(figure_of(1), show_of([hasty]), search_limit: 1).verdict == :passing
}

test "a reduction whose timing wasn't searched in full is undecided, and a larger limit finds it" {
  show = show_of([[pose(20, 0, advance: 3), cue(24, 80, reduce: 10)]])
  expect repair(figure_of(1), show, search_limit: 0).verdict == :undecided
  expect repair(figure_of(1), show, search_limit: 1).verdict == :passing
}
