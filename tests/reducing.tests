import /core/limits { Limit }
import /core/show { Combination, Figure, Joint, Pose, Show }
import /motion { repair }
import ./repairs { mended }
import ./sketch {
  cue, figure_of, frames_of, large_figure_of, pose, positions_of, shortage, show_of, zone,
}

test "a movement between two cues is made just small enough" {
  show = mended(figure_of(1), show_of([[cue(20, 0), cue(24, 80, reduce: 60)]]))
  expect frames_of(show) == [[20, 24]] and positions_of(show) == [[0, 40]]
}

test "timing that isn't enough by itself still makes the reduction smaller" {
  show = mended(figure_of(1), show_of([[pose(20, 0, advance: 3), cue(24, 80, reduce: 60)]]))
  expect frames_of(show) == [[17, 24]] and positions_of(show) == [[0, 70]]
}

test "a return that's too fast lowers the pose that it starts from" {
  show = show_of([[cue(0, 0), cue(20, 80, reduce: 60), cue(30, 80, reduce: 60), cue(35, 0)]])
  expect positions_of(mended(figure_of(1), show)) == [[0, 50, 50, 0]]
}

test "a reduction that wouldn't be enough isn't proposed" {
  show = show_of([[pose(20, 0, advance: 1), cue(24, 80, reduce: 29)]])
  repaired = repair(figure_of(1), show)
  expect repaired.verdict == :failing and repaired.show == show
}

test "a pose that's out of range is brought to the edge" {
  show = show_of([[cue(0, 0), cue(20, 110, 30), cue(30, 120, 30), cue(60, -105, 30), cue(90, 0)]])
  expect positions_of(mended(figure_of(1), show)) == [[0, 100, 100, -100, 0]]
}

test "a shortage of air is shared, and spares a joint that takes none" {
  gesture: List<Pose> = [cue(20, 0), cue(30, 80, reduce: 60)]
  var figure = figure_of(3, air_capacity: 10)
  figure.joints[2].air_per_unit = 0
  expect positions_of(mended(figure, show_of([gesture, gesture, gesture])))
    == [[0, 50], [0, 50], [0, 80]]
}

test "saving air doesn't leave a joint in a forbidden zone" {
  figure = figure_of(3, air_capacity: 12, forbidden: [zone(0, 0, 79), zone(2, 10, 10)])
  gesture: List<Pose> = [cue(20, 0), cue(30, 80, reduce: 60)]
  show = show_of([gesture, gesture, [cue(50, 0), cue(60, 10)]])
  expect positions_of(mended(figure, show)) == [[0, 80], [0, 40], [0, 10]]
}

test "a joint stops well short of a zone, which leaves the next one room to share a shortage" {
  // If the first went right down to 51, the second couldn't go below 81, and that's too little.
  var figure = large_figure_of(3, air_capacity: 14, forbidden: [zone(0, 0, 70), zone(1, 10, 80)])
  figure.forbidden.push(Combination { zones: [zone(0, 0, 50), zone(1, 50, 120)] })
  for edit combination in figure.forbidden { combination.zones.push(zone(2, 1, 100)) }
  show = show_of([
    [pose(10, 0), pose(20, 100, reduce: 100)],
    [pose(10, 0), pose(20, 100, reduce: 60)],
    [pose(40, 0), pose(50, 100)],
  ])
  expect positions_of(mended(figure, show)) == [[0, 80], [0, 60], [0, 100]]
}

test "a joint that takes no air isn't reduced to keep another's cut for air small" {
  var figure = figure_of(2, air_capacity: 6, forbidden: [zone(0, 50, 70), zone(1, 90, 100)])
  for edit joint in figure.joints { (joint.lowest, joint.max_speed) = (0, 50) }
  figure.joints[1].air_per_unit = 0
  gesture: List<Pose> = [pose(10, 0), pose(20, 100, reduce: 100)]
  repaired = repair(figure, Show { frame_count: 40, tracks: [gesture, gesture] })
  expect repaired.violations == [shortage(11, 20, 4)]
  expect repaired.verdict == :passing
  expect repaired.show.tracks == [[pose(10, 0), pose(20, 49, reduce: 100)], gesture]
}

test "of two joints that collide, the one that loses less gives way, even from a hold" {
  figure = figure_of(2, forbidden: [zone(0, 50, 100), zone(1, 50, 100)])
  arm: List<Pose> = [cue(30, 0), cue(40, 90, reduce: 90), cue(50, 0)]
  head: List<Pose> = [cue(0, 0), cue(10, 60, reduce: 60), cue(70, 60, reduce: 60), cue(80, 0)]
  expect positions_of(mended(figure, show_of([arm, head]))) == [[0, 90, 0], [0, 49, 49, 0]]
}

test "each violation gets its own remedy, and one that has none doesn't stop the others" {
  show = show_of([
    [cue(10, 0), cue(12, 80)],
    [cue(20, 0), cue(24, 80, reduce: 80)],
    [pose(50, 0, advance: 9), cue(54, 80, reduce: 80)],
  ])
  repaired = repair(figure_of(3), show)
  expect repaired.verdict == :failing and repaired.remaining == repaired.violations[..1]
  expect frames_of(repaired.show) == [[10, 12], [20, 24], [46, 54]]
  expect positions_of(repaired.show) == [[0, 80], [0, 40], [0, 80]]
}

test "nothing is reduced until the search has ruled out every timing" {
  gesture: List<Pose> = [pose(40, 0, advance: 8), pose(45, 50, advance: 8, reduce: 50)]
  (figure, show) = (figure_of(3, air_capacity: 10), show_of([gesture, gesture, gesture]))
  hurried = repair(figure, show, search_limit: 5)
  expect hurried.verdict == :undecided and hurried.show == show
  expect positions_of(mended(figure, show)) != positions_of(show)
}

test "the largest numbers can be reduced" {
  most = 2_147_483_647
  joint = Joint { lowest: -most - 1, highest: most, max_speed: most, air_per_unit: most }
  show = show_of([[pose(0, -most - 1, most, most), pose(1, most, most, most)]])
  expect positions_of(mended(Figure { joints: [joint], air_capacity: most }, show)) == [[-1, 0]]
}

test "an overload that an earlier proposal has cut in two is mended as two" {
  // Three joints move in turn, while a fourth draws air throughout. Slowing the second leaves one
  // overload that timing clears, and one that it doesn't.
  show = show_of([
    [pose(10, 0, advance: 9), cue(15, 50, reduce: 50)],
    [cue(15, 0), cue(20, 50, reduce: 50)],
    [cue(20, 0), cue(25, 50, reduce: 50)],
    [cue(10, 0), cue(25, 45)],
  ])
  var figure = figure_of(4, air_capacity: 10)
  figure.joints[1].max_speed = 5
  expect positions_of(mended(figure, show)) == [[0, 50], [0, 25], [0, 35], [0, 45]]

  edited = repair(figure, show).proposals
    .map(proposal => (proposal.clears.first_frame, proposal.edits.map(change => change.pose.joint)))
  expect edited == [(16, [1]), (11, [0]), (21, [2])]
}

test "both ends of a movement give way if neither may go far enough" {
  show = show_of([[cue(20, 0, reduce: 20), cue(24, 80, reduce: 20)]])
  expect positions_of(mended(figure_of(1), show)) == [[20, 60]]
}

test "a reduction is found even though the deepest one would end in a forbidden zone" {
  figure = figure_of(2, forbidden: [zone(0, 0, 10), zone(1, 10, 10)])
  show = show_of([[cue(20, 0), cue(23, 80, reduce: 80)], [cue(50, 0), cue(60, 10)]])
  expect positions_of(mended(figure, show)) == [[0, 30], [0, 10]]
}

test "earlier poses make way to keep a reduction small" {
  poses: List<Pose> = [pose(18, 0, 3), pose(19, 0, 3), pose(20, 0, 3), cue(24, 80, reduce: 60)]
  show = mended(figure_of(1), show_of([poses]))
  expect frames_of(show) == [[15, 16, 17, 24]] and positions_of(show) == [[0, 0, 0, 70]]
}

test "air that's left over after sharing a shortage is given back" {
  gesture: List<Pose> = [cue(20, 0), cue(30, 80, reduce: 60)]
  show = mended(figure_of(2, air_capacity: 11), show_of([gesture, gesture]))
  expect positions_of(show) == [[0, 50], [0, 60]]
}

test "a movement that timing mends keeps its size, even if the next draws just the same air" {
  reduce = each(0, 50)
  show = show_of([[pose(10, 0, advance: 9), cue(15, 50, 50)], [cue(15, 0), cue(20, 50, reduce)]])
  repaired = repair(figure_of(2, air_capacity: 8), show).show
  expect frames_of(repaired)[0] == [8, 15] and positions_of(repaired)[0] == [0, 50]
}

test "a long recorded hold makes way to keep a reduction small" {
  hold = List.filled_by(300, index => pose(10 + index, 0, advance: 3))
  show = Show { frame_count: 400, tracks: [hold + [cue(310, 60, reduce: each(20, 60))]] }
  expect mended(figure_of(1), show).tracks[0][300].position == 40
}

test "a movement that can get out of the way isn't reduced along with one that can't" {
  nod: List<Pose> = [pose(20, 0, advance: 10), pose(25, 10, advance: 10, reduce: 10)]
  sweep: List<Pose> = [cue(20, 0), cue(25, 50, reduce: 10)]
  show = mended(figure_of(2, air_capacity: 8), show_of([nod, sweep]))
  expect positions_of(show) == [[0, 10], [0, 40]] and frames_of(show)[0] == [18, 20]
}

test "a larger allowance doesn't lose a reduction that just misses a forbidden zone" {
  figure = figure_of(2, forbidden: [zone(0, 0, 35), zone(1, 10, 10)])
  show = show_of([[cue(20, 0), cue(24, 90, reduce: each(50, 90))], [cue(50, 0), cue(60, 10)]])
  expect positions_of(mended(figure, show)) == [[0, 40], [0, 10]]
}

type Position = Int where 1 <= it <= 89

test "a cut that's just enough is found, even if any deeper one is forbidden" (
  size: Position,
  spare: u8,
) {
  var figure = figure_of(2, forbidden: [zone(0, 0, size - 1), zone(1, 1, 1)])
  figure.joints[0].max_speed = 90
  match each(Limit.range(0), Limit.speed(0), Limit.forbidden(1), Limit.air) {
    :range(_) => figure.joints[0].highest = size
    :speed(_) => figure.joints[0].max_speed = size
    :forbidden(_) => figure.forbidden.push(Combination { zones: [zone(0, size + 1, 100)] })
    :air => figure.air_capacity = size
  }

  show = show_of([[cue(20, 0), cue(21, 90, reduce: 90 - size + spare)], [cue(50, 0), cue(60, 1)]])
  expect positions_of(mended(figure, show)) == [[0, size], [0, 1]]
}
