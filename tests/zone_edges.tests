// Tests that poses which are pulled out of a zone stop just outside it.

import random
import /core/show { Combination, Figure, Pose, Show }
import /motion { repair }
import ./repairs { mended }
import ./sketch { collision, large_figure_of, pose, positions_of, show_of, zone }

const pirate = large_figure_of(2, forbidden: [zone(0, 400, 1000), zone(1, 400, 1000)])
const still_head: List<Pose> = [pose(0, 500)]

// Rises from 0, goes to one position every 10 frames, and drops back.
fn wave(positions: [Int], reduce: Int = 1000) -> List<Pose> {
  var poses: List<Pose> = [pose(0, 0)]
  for position in positions { poses.push(pose(10 * poses.size, position, reduce: reduce)) }
  poses + [pose(10 * poses.size, 0)]
}

fn upside_down(take figure: Figure, take show: Show) -> (Figure, Show) {
  edit arm_zone = figure.forbidden[0].zones[0]
  arm_zone = zone(0, 1000 - arm_zone.highest, 1000 - arm_zone.lowest)
  for edit each in show.tracks[0] { each.position = 1000 - each.position }
  (figure, show)
}

test "a wave inside a zone is brought to just outside it, however large its allowances" {
  show = show_of([wave([500, 450, 500, 450, 500, 450, 500], each(110, 500)), still_head])
  expect repair(pirate, show).violations == [collision(8, 73)]
  expect positions_of(mended(pirate, show))[0] == [0, 399, 399, 399, 399, 399, 399, 399, 0]

  (figure, flipped) = upside_down(pirate, show)
  expect positions_of(mended(figure, flipped))[0] == [1000, 601, 601, 601, 601, 601, 601, 601, 1000]
}

test "no pose goes past a zone's edge if bringing them all to it would do" (seeds: [u32; 4]) {
  set_time_limit(120s)
  is_flipped = each(false, true)
  for seed in seeds {
    // The arm may dip out of its zone or rise through it, and the head may come late or leave
    // early.
    var rng = random.new(seed), figure = pirate
    top = 500 + 100 * rng.below(4)
    figure.forbidden[0].zones[0].highest = top
    arm = wave(
      List.filled_by(1 + rng.below(7), _ => 350 + 25 * rng.below(13)),
      251 + rng.below(400),
    )
    head = List.filled_by(1 + rng.below(4), index => pose(30 * index, 300 + 100 * rng.below(4)))
    var show = show_of([arm, head])
    if is_flipped { (figure, show) = upside_down(figure, show) }

    // An arm that rises through its zone has several violations, and is only reduced for one at a
    // time.
    repaired = repair(figure, show)
    if head.all(each => each.position >= 400) and arm.all(each => each.position <= top) {
      expect repaired.verdict == :passing
    }

    for index, position in positions_of(repaired.show)[0] {
      height = if is_flipped { 1000 - position } else { position }
      expect height >= min(arm[index].position, 399)
    }
  }
}

test "a zone may reach as far as a number can" {
  figure = large_figure_of(2, forbidden: [
    zone(0, 400, Int.max_value()),
    zone(1, Int.min_value(), Int.max_value()),
  ])
  expect positions_of(mended(figure, show_of([wave([450, 500]), still_head])))[0]
    == [0, 399, 399, 0]
}

test "a wave is brought to the edge even if any deeper cut is forbidden" {
  var figure = large_figure_of(3, forbidden: pirate.forbidden[0].zones)
  figure.forbidden.push(Combination { zones: [zone(0, 0, 398), zone(2, 50, 100)] })
  tail: List<Pose> = [pose(20, 0), pose(25, 100), pose(30, 0)]
  show = show_of([wave([500, 450, 500, 450, 500]), still_head, tail])
  expect positions_of(mended(figure, show))[0] == [0, 399, 399, 399, 399, 399, 0]
}

test "a pose goes past the edge only if its neighbor may not come to it" {
  // The head is out of its zone soon after the arm has left 410 for 900.
  var show = show_of([wave([410, 900]), [pose(11, 400), pose(12, 300)]])
  expect positions_of(mended(pirate, show))[0] == [0, 399, 403, 0]

  show.tracks[0][2].max_reduction = 200
  expect positions_of(mended(pirate, show))[0] == [0, 301, 791, 0]
}

test "another joint gives way if stopping at the edge would cost this one more" {
  head: List<Pose> = [pose(0, 0), pose(10, 590, reduce: 300), pose(12, 390)]
  expect positions_of(mended(pirate, show_of([wave([410, 900]), head])))
    == [[0, 410, 900, 0], [0, 399, 390]]
}

test "joints that each clear some of a collision both stop at their edges" {
  // The arm ends in its zone and the head starts in its own, and those two poses may not shift.
  arm: List<Pose> = [
    pose(0, 0),
    pose(10, 500, reduce: 500),
    pose(20, 450, reduce: 500),
    pose(30, 500, reduce: 500),
    pose(40, 450, reduce: 500),
    pose(50, 900, reduce: 500),
    pose(60, 500),
  ]
  head: List<Pose> = [
    pose(0, 500),
    pose(10, 900, reduce: 500),
    pose(20, 450, reduce: 500),
    pose(50, 500, reduce: 500),
    pose(60, 450, reduce: 500),
    pose(70, 500, reduce: 500),
    pose(80, 0),
  ]
  positions = positions_of(mended(pirate, show_of([arm, head])))
  expect positions[0][1..].min() == 399 and positions[1][..6].min() == 399
}

test "a movement outside a violation isn't reduced to make room for one that's in it" {
  // Bringing the first peak to the edge would drag the second one's crossing into new frames.
  figure = large_figure_of(2, forbidden: [zone(0, 400, 500), zone(1, 400, 1000)])
  repaired = repair(figure, show_of([wave([650, 450, 625, 625], 305), still_head]))
  expect repaired.verdict == :failing
  expect positions_of(repaired.show)[0] == [0, 650, 501, 625, 625, 0]
}
