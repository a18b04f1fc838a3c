import /core/show { Pose, PoseId, Show }
import /core/track { Movement }
import /motion { repair }
import /repair/proposal { Edit, Effect, Load }
import ./sketch { cue, figure_of, frames_of, pose, show_of, zone }

test "a show that passes is left alone" {
  show = show_of([[pose(10, 0, advance: 5), cue(20, 100, reduce: 50)]])
  repaired = repair(figure_of(1), show)
  expect repaired.verdict == :passing and repaired.show == show and repaired.proposals == []
}

test "a movement that's too fast starts just early enough, and the proposal gives the effect" {
  repaired = repair(figure_of(1), show_of([[pose(20, 0, advance: 15), cue(24, 80, reduce: 80)]]))
  expect repaired.verdict == :passing and repaired.proposals.size == 1

  proposal = repaired.proposals[0]
  start = PoseId { joint: 0, index: 0 }
  expect repaired.violations == [proposal.clears]
  expect proposal.edits
    == [Edit { pose: start, old_frame: 20, new_frame: 16, old_position: 0, new_position: 0 }]

  drawn = Movement { start_frame: 20, end_frame: 24, start_position: 0, end_position: 80 }
  before = Load { movement: drawn, speed: 20, air: 20 }
  after = Load { movement: Movement { ..drawn, start_frame: 16 }, speed: 10, air: 10 }
  expect proposal.effects == [Effect { pose: start.next(), before, after }]
}

test "earlier poses make way" {
  show = show_of([[pose(10, 0, 9), pose(15, -50, 9), pose(17, -50, 9), cue(20, 20)]])
  expect frames_of(repair(figure_of(1), show).show) == [[7, 12, 13, 20]]
}

test "nothing moves past a lock, an allowance or the start of the show" {
  show = show_of([
    each(
      [cue(20, 0), cue(24, 80)],
      [pose(20, 0, advance: 3), cue(24, 80)],
      [pose(3, 0, advance: 50), pose(7, 80, advance: 50)],
    ),
  ])
  repaired = repair(figure_of(1), show)
  expect repaired.verdict == :failing and repaired.show == show
  expect repaired.remaining == repaired.violations
}

test "no timing helps a joint that can't move" {
  var figure = figure_of(1)
  figure.joints[0].max_speed = 0
  expect repair(figure, show_of([[pose(20, 0, advance: 20), cue(24, 1)]])).verdict == :failing
}

test "a search that's cut short says so" {
  show = show_of([[pose(20, 0, advance: 15), cue(24, 80, reduce: 80)]])
  repaired = repair(figure_of(1), show, search_limit: 0)
  expect repaired.verdict == :undecided and repaired.show == show
}

test "a movement starts earlier to share the air" {
  show = show_of([[cue(20, 0), cue(30, 60)], [pose(20, 0, advance: 20), cue(30, 60, reduce: 60)]])
  repaired = repair(figure_of(2, air_capacity: 10), show)
  expect repaired.verdict == :passing and frames_of(repaired.show) == [[20, 30], [15, 30]]
  expect repaired.proposals.map(each => (each.peak_air_before, each.peak_air_after)) == [(12, 10)]
}

test "movements take turns when the air is only enough for one" {
  gesture: List<Pose> = [pose(40, 0, advance: 15), pose(45, 50, advance: 15, reduce: 50)]
  show = show_of([[cue(40, 0), cue(45, 50)], gesture, gesture, gesture])
  repaired = repair(figure_of(4, air_capacity: 10), show)
  expect repaired.verdict == :passing
  expect repaired.show.tracks.all(poses => poses[1].position == 50)
}

test "an overload isn't just moved to other frames" {
  show =
    show_of([[cue(10, -100), cue(20, 0), cue(30, 60)], [pose(20, 0, advance: 10), cue(30, 60)]])
  repaired = repair(figure_of(2, air_capacity: 10), show)
  expect repaired.verdict == :failing and repaired.show == show
}

test "the head turns away earlier, before the arm swings through" {
  figure = figure_of(2, forbidden: [zone(0, 50, 100), zone(1, 50, 100)])
  arm: List<Pose> = [cue(20, 0), cue(30, 100, reduce: 100)]
  head: List<Pose> = [pose(28, 60, advance: 10), pose(34, 0, advance: 10)]
  repaired = repair(figure, show_of([arm, head]))
  expect repaired.verdict == :passing and repaired.show.tracks[0] == arm

  // The arm arrives in frame 25. A head that started at 22 would still be at 50 in frame 24.
  expect frames_of(repaired.show)[1] == [21, 34]
}

test "a recorded track, with a pose in every frame, is soon found to have no room" {
  poses =
    List.filled_by(10_000, frame => pose(frame, if frame < 9999 { 0 } else { 20 }, advance: 5))
  expect repair(figure_of(1), Show { frame_count: 10_000, tracks: [poses] }).verdict == :failing
}
