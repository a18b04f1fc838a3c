// Tests the tank's levels, the smallest tank, and the repair of a figure that has a tank.

import /core/show { Figure, Joint, Pose, Show }
import /motion { check, repair, smallest_tank, tank_levels }
import ./model
import ./random_shows { random_show }
import ./repairs { edits_for, mended }
import ./sketch { cue, large_figure_of, pose, positions_of, short_show, shortage, violation }

const burst: List<Pose> = [pose(10, 0), pose(20, 150)]
const most = Int.max_value()

fn with_tank(tank_size: Int, joint_count: Size = 1, air_capacity: Int = 10) -> Figure {
  Figure { ..large_figure_of(joint_count, air_capacity), tank_size }
}

test "a tank carries the figure through a burst" {
  show = short_show([burst])
  expect check(with_tank(50), show) == []
  repaired = repair(with_tank(50), show)
  expect repaired.verdict == :passing and repaired.proposals == []
  expect check(with_tank(0), show) == [shortage(11, 20, 5)]

  draining = List.filled_by(10, elapsed => 45 - 5 * elapsed)
  expect tank_levels(with_tank(50), show)
    == List.filled(11, 50) + draining + [10, 20, 30, 40] + List.filled(35, 50)
  expect tank_levels(with_tank(0), show) == List.filled(60, 0)
  expect smallest_tank(with_tank(50), show) == 50
}

test "the air is short once the tank has run dry" {
  show = short_show([burst])
  expect check(with_tank(32), show) == [shortage(17, 20, 5)]
  expect tank_levels(with_tank(32), show)[16..22] == [2, 0, 0, 0, 0, 10]
  expect smallest_tank(with_tank(32), show) == 50
  expect repair(with_tank(32), show).verdict == :failing
  expect check(with_tank(49), show) == [shortage(20, 20, 1)]
}

test "an earlier burst moves, to give the tank time to refill" {
  show = short_show([
    [pose(10, 0, advance: 5), pose(20, 150, advance: 5)],
    [cue(22, 0), cue(32, 150, reduce: 100)],
  ])
  expect check(with_tank(50, 2), show) == [shortage(27, 32, 5)]
  expect smallest_tank(with_tank(50, 2), show) == 80

  expect positions_of(mended(with_tank(50, 2), show)) == positions_of(show)
  expect edits_for(with_tank(50, 2), show).all(change => change.0 == 0)
}

test "a movement that drained the tank is reduced, but not one from before it was full" {
  show = short_show([
    [pose(10, 0), pose(20, 150, reduce: 100)],
    [pose(22, 0), pose(32, 150)],
    [pose(0, 0), pose(5, 100, reduce: 100)],
  ])
  levels = tank_levels(with_tank(50, 3), show)
  expect levels[5] == 0 and levels[10] == 50
  expect check(with_tank(50, 3), show) == [shortage(27, 32, 5)]
  expect edits_for(with_tank(50, 3), show) == [(0, 1, 20, 120)]
}

fn hasty_start(advance: Int) -> (Figure, Show) {
  var figure = with_tank(125, 2, air_capacity: 3)
  figure.joints[0].max_speed = 9
  (figure, short_show([[pose(10, 0, advance), pose(20, 100)], [pose(25, 0), pose(35, 100)]]))
}

const too_fast = violation(:speed(0), 11, 20, 1)

test "a movement starts early enough not to leave a later one short" {
  (figure, show) = hasty_start(3)
  expect check(figure, show) == [too_fast]
  expect check(figure, short_show([[pose(8, 0), pose(20, 100)], show.tracks[1]]))
    == [shortage(35, 35, 2)]
  expect edits_for(figure, show) == [(0, 0, 7, 0)]
}

test "nothing is proposed that would leave a later movement short" {
  (figure, show) = hasty_start(2)
  repaired = repair(figure, show)
  expect repaired.verdict == :failing and repaired.proposals == []
  expect repaired.remaining == [too_fast]
}

test "a burst that no timing carries is reduced, and isn't left undecided" {
  show = short_show(List.filled(4, [pose(30, 0, advance: 10), pose(50, 200, 10, reduce: 200)]))
  expect check(with_tank(100, 4), show) == [shortage(34, 50, 30)]
  expect smallest_tank(with_tank(100, 4), show) == 600

  repaired = repair(with_tank(100, 4), show)
  expect repaired.verdict == :passing and positions_of(repaired.show) != positions_of(show)
}

test "a tank can't be negative, and may be as large as the capacity may" {
  show = short_show([burst])
  expect check(with_tank(-1), show) fails :negative_tank_size
  expect repair(with_tank(-1), show) fails :negative_tank_size
  expect tank_levels(with_tank(-1), show) fails :negative_tank_size
  expect smallest_tank(with_tank(-1), show) fails :negative_tank_size

  largest = with_tank(most, air_capacity: most)
  expect check(largest, show) == [] and repair(largest, show).verdict == :passing
  expect tank_levels(largest, show) == List.filled(60, most)
  expect smallest_tank(largest, show) == 0
}

test "both questions refuse a bad show, and answer for one that breaks other limits" {
  unordered = short_show([[pose(5, 0), pose(5, 9)]])
  expect tank_levels(with_tank(50), unordered) fails :pose_out_of_order(_)
  expect smallest_tank(with_tank(50), unordered) fails :pose_out_of_order(_)

  wild = short_show([[pose(5, 0), pose(6, 2000)]])
  expect tank_levels(with_tank(50), wild)[5..8] == [50, 0, 10]
  expect smallest_tank(with_tank(50), wild) == 1990
}

test "the smallest tank may be the largest number, and is refused if it's any larger" {
  // The first two movements draw 2^63 - 2^33 + 2 between them, and the other two 2^33 - 3.
  top = 2_147_483_647
  var figure = with_tank(0, 2, air_capacity: 0)
  figure.joints[0].air_per_unit = top
  figure.joints[1].air_per_unit = 1
  var show = short_show([
    [pose(0, 0), pose(1, top), pose(2, 0)],
    [pose(2, -top - 1), pose(3, top), pose(4, -top)],
  ])
  expect smallest_tank(figure, show) == most

  show.tracks[1][2].position -= 1
  expect smallest_tank(figure, show) fails :air_overflow
  expect check(figure, show) succeeds
  expect tank_levels(figure, show) succeeds
}

test "a shortage owes nothing to later frames, and a long rest saves no more than the tank holds" {
  show = short_show([[cue(30, 0), cue(31, 100), cue(32, 100), cue(33, 120), cue(34, 131)]])
  expect check(with_tank(50), show) == [shortage(31, 31, 40), shortage(34, 34, 1)]
}

test "the movements that drained the tank share a reduction by what each can lose" {
  show =
    short_show([[cue(10, 0), cue(20, 150, reduce: 100)], [cue(22, 0), cue(32, 150, reduce: 50)]])
  expect positions_of(repair(with_tank(50, 2), show).show) == [[0, 130], [0, 140]]
}

test "a movement that joins in once the tank is dry takes its share too" {
  show =
    short_show([[cue(10, 0), cue(30, 400, reduce: 400)], [cue(25, 0), cue(30, 100, reduce: 100)]])
  expect positions_of(repair(with_tank(50, 2), show).show) == [[0, 200], [0, 50]]
}

test "a burst is decided even if every movement could be out of any one frame" {
  (joint_count, advance) = (each(4, 12), each(20, 30))
  show = short_show(List.filled(joint_count, [pose(30, 0, advance), pose(50, 200, advance, 200)]))
  expect repair(with_tank(100, joint_count), show).verdict == :passing
}

test "a proposal doesn't add to a shortfall that comes long after its edits" {
  // The supply is only ever enough for the third joint, so the tank isn't refilled.
  var (figure, show) = hasty_start(2)
  figure.joints.push(Joint { lowest: 0, highest: 30_000, max_speed: 3, air_per_unit: 1 })
  show.frame_count = 10_000
  show.tracks[1] = [pose(9000, 0), pose(9010, 100)]
  show.tracks.push([pose(20, 0), pose(9000, 3 * 8980)])
  figure.tank_size = 135
  repaired = repair(figure, show)
  expect repaired.proposals == [] and repaired.remaining == [too_fast, shortage(9010, 9010, 5)]
}

test "with a tank, the violations and the levels are exactly the model's" (seeds: [u32; 8]) {
  for seed in seeds {
    (figure, show) = random_show(seed, 4, 3 + seed % 4, 0)
    tanked = Figure { ..figure, air_capacity: seed % 5, tank_size: seed % 23 }
    expect check(tanked, show) == model.violations(tanked, show)
    expect tank_levels(tanked, show) == model.play_air(tanked, show).map(state => state.level)
  }
}

fn is_ever_short(figure: Figure, show: Show, tank_size: Int) -> Bool {
  model.play_air(Figure { ..figure, tank_size }, show).any(state => state.shortfall > 0)
}

test "the smallest tank is enough in the model, and the next smaller isn't" (seeds: [u32; 8]) {
  for seed in seeds {
    (figure, show) = random_show(seed, 4, 3 + seed % 4, 0)
    tanked = Figure { ..figure, air_capacity: seed % 5, tank_size: seed % 23 }
    smallest = smallest_tank(tanked, show)
    expect not is_ever_short(tanked, show, smallest)
    expect smallest == 0 or is_ever_short(tanked, show, smallest - 1)
  }
}
