// Tests the known limits that README.md gives, so that a change to one of them is noticed.

import /motion { repair }
import ./repairs { mended }
import ./sketch {
  frames_of, large_figure_of, pose, positions_of, short_show, shortage, show_of, violation,
}

test "a repaired show has its allowances whole, so a second repair can exceed the drawn ones" {
  drawn = short_show([[pose(10, 0), pose(20, 100, reduce: 50)]])
  once = mended(large_figure_of(1, air_capacity: 5), drawn)
  expect once.tracks == [[pose(10, 0), pose(20, 50, reduce: 50)]]

  starved = large_figure_of(1, air_capacity: 1)
  expect positions_of(mended(starved, once)) == [[0, 10]]
  repaired = repair(starved, drawn)
  expect repaired.verdict == :failing and repaired.proposals == []
}

test "a joint may be left away from its rest, unless that pose has no allowance" {
  (at_rest, positions) = each((200, [0, 400, 200]), (0, [0, 200, 0]))
  show = short_show([
    [pose(10, 0, reduce: at_rest), pose(20, 400, reduce: 200), pose(22, 0, reduce: at_rest)],
  ])
  repaired = repair(large_figure_of(1), show)
  expect repaired.violations == [violation(:speed(0), 21, 22, 100)]
  expect repaired.verdict == :passing and positions_of(repaired.show)[0] == positions
}

test "a proposal may leave a joint out of range for longer, though no farther" {
  show = short_show([
    [pose(30, 950, advance: 30), pose(40, 1050, advance: 30)],
    [pose(30, 0), pose(40, 150)],
  ])
  repaired = repair(large_figure_of(2, air_capacity: 15), show)
  expect repaired.violations == [violation(:range(0), 36, 59, 50), shortage(31, 40, 10)]
  expect repaired.proposals.size == 1 and frames_of(repaired.show) == [[23, 30], [30, 40]]
  expect repaired.verdict == :failing and repaired.remaining == [violation(:range(0), 27, 59, 50)]
}

test "a track that's wholly out of range isn't brought in, although its allowances would reach" {
  show = short_show([[pose(10, 1020, reduce: 100), pose(40, 1050, reduce: 100)]])
  repaired = repair(large_figure_of(1), show)
  expect repaired.violations == [violation(:range(0), 0, 59, 50)]
  expect repaired.verdict == :failing and repaired.proposals == []
}

test "an unmarked joint may be reduced where a larger search limit would spare it" {
  set_time_limit(120s)
  var figure = large_figure_of(7, air_capacity: 31)
  figure.joints[0].is_background = true
  show = show_of([
    [pose(0, 0), pose(60, 600, reduce: 180)],
    [pose(0, 0), pose(60, 600, reduce: 600)],
    [pose(44, 0, advance: 16), pose(51, 60, advance: 16)],
    [pose(43, 0, advance: 21), pose(54, 90, advance: 21)],
    [pose(44, 0, advance: 30), pose(55, 60, advance: 30)],
    [pose(40, 0, advance: 12), pose(46, 80, advance: 12)],
    [pose(43, 0, advance: 12), pose(50, 110, advance: 12)],
  ])
  hurried = repair(figure, show)
  expect hurried.violations == [shortage(41, 54, 43)]
  expect hurried.verdict == :passing and positions_of(hurried.show)[..2] == [[0, 420], [0, 480]]

  patient = repair(figure, show, search_limit: 3_000_000)
  expect patient.verdict == :passing and positions_of(patient.show)[..2] == [[0, 420], [0, 600]]
}
