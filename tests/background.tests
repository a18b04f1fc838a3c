// Tests that background joints give way first when air is short.

import random
import /core/show { Combination, Figure, Joint, Pose, Show, Zone }
import /motion { check, repair, smallest_tank, tank_levels }
import ./model { applied }
import ./random_shows {
  maybe_with_tank, random_gestures, random_near_misses, random_show, with_marks,
}
import ./repairs { edits_for }
import ./sketch { collision, large_joint, pose, short_show, shortage, sizes_of, zone }

const plain = large_joint
const marked = Joint { ..plain, is_background: true }

fn gesture(reduce: Int = 100, size: Int = 100, start: Int = 10) -> List<Pose> {
  [pose(start, 0), pose(start + 10, size, reduce: reduce)]
}

test "a background joint bears a shortage alone" {
  figure = Figure { joints: [plain, marked], air_capacity: 14 }
  show = short_show([gesture(), gesture()])
  expect check(figure, show) == [shortage(11, 20, 6)]
  expect edits_for(figure, show) == [(1, 1, 20, 40)]
}

test "joints that are marked alike share a shortage" {
  figure = Figure { joints: List.filled(2, each(plain, marked)), air_capacity: 14 }
  expect edits_for(figure, short_show([gesture(), gesture()])) == [(0, 1, 20, 70), (1, 1, 20, 70)]
}

test "a background joint gives all that it may, and the other gives the rest" {
  figure = Figure { joints: [plain, marked], air_capacity: 14 }
  expect edits_for(figure, short_show([gesture(), gesture(20)])) == [(0, 1, 20, 60), (1, 1, 20, 80)]
}

test "nothing is proposed if all the joints together can't give enough" {
  figure = Figure { joints: [plain, marked], air_capacity: 14 }
  repaired = repair(figure, short_show([gesture(30), gesture(20)]))
  expect repaired.verdict == :failing and repaired.proposals == []
}

test "background joints share a shortage by what each can lose" {
  figure = Figure { joints: [plain, marked, marked], air_capacity: 24 }
  expect edits_for(figure, short_show([gesture(), gesture(60), gesture(30)]))
    == [(1, 1, 20, 60), (2, 1, 20, 80)]
}

test "a background movement that drained the tank gives way for a later one" {
  figure = Figure { joints: [marked, plain], air_capacity: 10, tank_size: 50 }
  show = short_show([gesture(size: 150), gesture(size: 150, start: 22)])
  expect check(figure, show) == [shortage(27, 32, 5)]
  expect edits_for(figure, show) == [(0, 1, 20, 120)]
}

test "a background movement that has no part in a shortage keeps its size" {
  figure = Figure { joints: [plain, marked], air_capacity: 10 }
  show = short_show([gesture(size: 150), gesture(size: 50, start: 30)])
  expect edits_for(figure, show) == [(0, 1, 20, 100)]
}

test "the mark doesn't choose who gives way for a forbidden combination" {
  figure = Figure {
    joints: [plain, each(marked, plain)],
    forbidden: [Combination { zones: [zone(0, 95, 1000), zone(1, 60, 1000)] }],
    air_capacity: 100,
  }

  show = short_show([gesture(), gesture()])
  expect check(figure, show) == [collision(20, 59)]
  expect edits_for(figure, show) == [(0, 1, 20, 94)]
}

test "a background joint isn't reduced if retiming another joint will do" {
  figure = Figure { joints: [plain, marked], air_capacity: 15 }
  show = short_show([[pose(10, 0, advance: 10), pose(20, 100)], gesture()])
  expect edits_for(figure, show) == [(0, 0, 0, 0)]
}

test "a background joint that takes no air keeps its size" {
  figure = Figure { joints: [plain, Joint { ..marked, air_per_unit: 0 }], air_capacity: 6 }
  expect edits_for(figure, short_show([gesture(), gesture()])) == [(0, 1, 20, 60)]
}

test "the other joints share what's still short by what each can lose" {
  figure = Figure { joints: [plain, marked, plain], air_capacity: 22 }
  expect edits_for(figure, short_show([gesture(60), gesture(20), gesture(30)]))
    == [(0, 1, 20, 60), (1, 1, 20, 80), (2, 1, 20, 80)]
}

test "a background joint gives no more than helps" {
  // Air is rounded up in each frame, so only a whole 10 units save any.
  figure = Figure { joints: [plain, marked, marked], air_capacity: 24 }
  expect edits_for(figure, short_show([gesture(), gesture(25), gesture(9)]))
    == [(0, 1, 20, 60), (1, 1, 20, 80)]
}

test "background joints that refill the tank share just what that takes" {
  // They leave the tank 40 below full, and the third joint needs 30 more than even a full one has.
  figure = Figure { joints: [marked, marked, plain], air_capacity: 10, tank_size: 50 }
  show = short_show([gesture(size: 70), gesture(size: 70), gesture(size: 180, start: 20)])
  expect edits_for(figure, show) == [(0, 1, 20, 50), (1, 1, 20, 50), (2, 1, 30, 150)]
}

test "a joint that can get out of the way isn't asked to share what's still short" {
  figure = Figure { joints: [plain, marked, plain], air_capacity: 14 }
  nod: List<Pose> = [pose(10, 0, advance: 10), pose(20, 10, advance: 10, reduce: 10)]
  edits = edits_for(figure, short_show([gesture(), gesture(20), nod]))
  expect edits[..2] == [(0, 1, 20, 60), (1, 1, 20, 80)] and edits.last() == (2, 1, 10, 10)
}

test "a background joint's allowance isn't spent on an earlier movement that doesn't help" {
  // The first movement is short too, so shrinking it leaves the tank as dry for the second.
  figure = Figure { joints: [plain, marked], air_capacity: 10, tank_size: 10 }
  reach: List<Pose> = [pose(0, 0), pose(10, 150, reduce: 20), pose(20, 250, reduce: 20)]
  proposal = repair(figure, short_show([gesture(), reach])).proposals[0]
  expect proposal.clears == shortage(11, 20, 10)
  expect proposal.edits.map(each => (each.pose.joint, each.pose.index, each.new_position))
    == [(0, 1, 20), (1, 2, 230)]
}

// Adds a joint that takes no air, and that forbids some zones once the gestures are over.
fn forbidding_at_end(
  take zones: List<Zone>,
  take figure: Figure,
  take show: Show,
) -> (Figure, Show) {
  zones.push(zone(figure.joints.size, 1, 100))
  figure.forbidden.push(Combination { zones })
  figure.joints.push(Joint { ..plain, air_per_unit: 0 })
  show.tracks.push(gesture(0, start: 40))
  (figure, show)
}

test "a background joint gives way right up to a forbidden zone" {
  (figure, show) = forbidding_at_end(
    [zone(1, 0, 69)],
    Figure { joints: [plain, marked], air_capacity: 14 },
    short_show([gesture(each(30, 100)), gesture()]),
  )
  expect edits_for(figure, show) == [(0, 1, 20, 70), (1, 1, 20, 70)]
}

test "background joints that are just enough short of a forbidden zone spare the other" {
  (figure, show) = forbidding_at_end(
    [zone(1, 0, 69)],
    Figure { joints: [plain, marked, marked], air_capacity: 24 },
    short_show([gesture(), gesture(), gesture(30)]),
  )
  expect edits_for(figure, show) == [(1, 1, 20, 70), (2, 1, 20, 70)]
}

test "the other joint isn't driven past a zone that the background joint could stay out of" {
  (figure, show) = forbidding_at_end(
    [zone(0, 30, 65), zone(1, 75, 85)],
    Figure { joints: [plain, marked], air_capacity: 14 },
    short_show([gesture(), gesture(20)]),
  )
  expect edits_for(figure, show) == [(0, 1, 20, 50), (1, 1, 20, 90)]
}

test "a background joint gives all that helps even if its deepest cut leaves no repair" {
  (wing, arm_end, wing_end) = each((marked, 60, 80), (plain, 50, 90))
  (figure, show) = forbidding_at_end(
    [zone(0, 0, 75), zone(1, 65, 75)],
    Figure { joints: [plain, wing], air_capacity: 14 },
    short_show([gesture(), gesture(30)]),
  )
  expect edits_for(figure, show) == [(0, 1, 20, arm_end), (1, 1, 20, wing_end)]
}

test "the mark changes neither the check, the tank's levels nor the smallest tank" (seed: u32) {
  (figure, show) = maybe_with_tank(each(false, true), seed, random_show(seed, 4, 6, 3))
  with_background = with_marks(seed, (figure, show)).0
  expect check(with_background, show) == check(figure, show)
  expect tank_levels(with_background, show) == tank_levels(figure, show)
  expect smallest_tank(with_background, show) == smallest_tank(figure, show)
}

test "marking every joint is the same as marking none" (seed: u32) {
  set_time_limit(120s)
  (figure, show) = maybe_with_tank(each(false, true), seed, random_show(seed, 4, 5, 3))
  all = Figure {
    ..figure,
    joints: figure.joints.map(joint => Joint { ..joint, is_background: true }),
  }

  expect repair(all, show, search_limit: 2000) == repair(figure, show, search_limit: 2000)
}

test "the mark makes no difference if there's plenty of air" (seed: u32) {
  set_time_limit(120s)
  var (figure, show) = random_show(seed, 4, 5, 3)
  figure.air_capacity = 1000
  expect repair(with_marks(seed, (figure, show)).0, show) == repair(figure, show)
}

// Takes from each unmarked joint its allowance for being reduced.
fn with_only_background_reducible(figure: Figure, take show: Show) -> Show {
  for index, joint in figure.joints {
    if joint.is_background { continue }
    for edit each in show.tracks[index] { each.max_reduction = 0 }
  }

  show
}

test "what the background joints can mend alone is mended without reducing the others" (
  seeds: [u32; 4],
) {
  set_time_limit(120s)
  has_tank = each(false, true)
  for seed in seeds {
    (figure, show) = with_marks(seed, maybe_with_tank(has_tank, seed, random_gestures(seed)))
    alone = repair(figure, with_only_background_reducible(figure, show))
    if alone.violations.any(violation => violation.limit != :air) { continue }

    // A part that they can't mend is where the two repairs may go their own ways.
    first = repair(figure, show).proposals.first() else {
      expect alone.proposals == []
      continue
    }

    if alone.proposals.first() is some(wanted) and wanted.clears == first.clears {
      expect first == wanted
    }
  }
}

test "an unmarked joint saves just the air that the background joints can't" (seed: u32) {
  var rng = random.new(seed), figure = Figure { joints: [], air_capacity: 0 }, show = short_show([])
  var (background_room, other_room) = (0, 0)
  for _ in 0..2 + rng.below(4) {
    (joint, reduce) = (if rng.below(2) == 0 { marked } else { plain }, rng.below(101))
    figure.joints.push(joint)
    show.tracks.push(gesture(reduce))
    if joint.is_background { background_room += reduce / 10 } else { other_room += reduce / 10 }
  }

  // Each joint draws 10 in a frame, and saves 1 for each whole 10 units that it gives.
  short = rng.below(background_room + other_room + 1)
  figure.air_capacity = 10 * figure.joints.size - short
  repaired = repair(figure, show)
  expect repaired.verdict == :passing

  var (background_lost, others_lost) = (0, 0)
  for index, joint in figure.joints {
    lost = 100 - repaired.show.tracks[index][1].position
    if joint.is_background { background_lost += lost } else { others_lost += lost }
  }

  expect background_lost == 10 * min(short, background_room)
  expect others_lost == 10 * max(0, short - background_room)
}

test "a background joint gives all that helps, by the end that keeps it out of a zone" {
  figure = Figure {
    joints: [plain, marked],
    forbidden: [Combination { zones: [zone(0, 10, 120), zone(1, 130, 290)] }],
    air_capacity: 9,
  }

  show = short_show([
    [pose(10, 200, reduce: 50), pose(30, 0, reduce: 200)],
    [pose(10, 0, reduce: 200), pose(50, 200, reduce: 200)],
  ])
  repaired = repair(figure, show)
  expect repaired.violations == [shortage(11, 30, 6)]
  expect repaired.verdict == :passing and sizes_of(repaired.show) == [[180], [0]]
}

test "a background joint stops short of a zone that the other would have to go far to avoid" {
  figure = Figure {
    joints: [plain, marked],
    forbidden: [Combination { zones: [zone(0, 100, 130), zone(1, 150, 190)] }],
    air_capacity: 9,
  }

  show = short_show([
    [pose(10, 200, reduce: 200), pose(30, 0, reduce: 200)],
    [pose(10, 240, reduce: 80), pose(50, 80, reduce: 80)],
  ])
  expect sizes_of(repair(figure, show).show) == [[140], [80]]
}

test "a background joint leaves room near a zone for what the other joint has to give" {
  figure = Figure {
    joints: [plain, marked],
    forbidden: [Combination { zones: [zone(0, 100, 150), zone(1, 190, 330)] }],
    air_capacity: 4,
    tank_size: 40,
  }

  show = short_show([
    [pose(10, 0, reduce: 200), pose(30, 120)],
    [pose(10, 200), pose(30, 160, reduce: 80)],
  ])
  expect sizes_of(repair(figure, show).show) == [[100], [20]]
}

test "a shortage is shared as with no mark if that costs the other joint less" {
  figure = Figure { joints: [plain, each(marked, plain)], air_capacity: 8, tank_size: 90 }
  wing: List<Pose> = [pose(0, 0), pose(10, 200, reduce: 200), pose(40, 300, reduce: 150)]
  expect sizes_of(repair(figure, short_show([gesture(size: 200), wing])).show)[0] == [130]
}

fn unmarked_travel(figure: Figure, show: Show) -> Int {
  var travel = 0
  for joint, sizes in sizes_of(show) {
    if not figure.joints[joint].is_background { travel += sizes.sum() }
  }

  travel
}

test "the marks never cost the other joints more for a part of a shortage" (seeds: [u32; 4]) {
  set_time_limit(120s)
  has_tank = each(false, true)
  for seed in seeds {
    (unmarked, show) = maybe_with_tank(has_tank, seed, random_near_misses(seed))
    var figure = copy unmarked
    figure.joints[0].is_background = true
    (proposals, shared) = (repair(figure, show).proposals, repair(unmarked, show).proposals)

    // The two repairs mend the same parts of the same show, up to the first proposal that differs.
    var before = copy show
    for index, proposal in shared {
      if proposals[index].clears != proposal.clears { break }
      expect unmarked_travel(figure, applied(before, proposals[index]))
        >= unmarked_travel(figure, applied(before, proposal))
      if proposals[index] != proposal { break }
      before = applied(before, proposal)
    }
  }
}
