import /tests/sketch { figure_of, pose, show_of, zone }

const apart_at_25 = Goal.apart(0, Frames.only(25))

fn id(index: Int) -> PoseId { PoseId { joint: 0, index } }

fn hold_in_zone(advance: Int) -> Draft {
  poses: List<Pose> = [pose(10, 0, 3), pose(20, 60, 3), pose(30, 60, advance), pose(40, 0, 3)]
  Draft.new(figure_of(1, forbidden: [zone(0, 50, 100)]), show_of([poses]))
}

test "a dead end in a hold that can't end in time depends on no pose" {
  expect forbidden_obstacle(hold_in_zone(3), apart_at_25) == :dead_end(DeadEnd {})
}

test "a dead end in a hold depends on both of the hold's poses" {
  var draft = hold_in_zone(9)
  draft.confine(id(2), Frames { first: 27, last: 30 })
  poses = Map.of_pairs([(id(1), Frames.ending_at(24)), (id(2), Frames.starting_at(25))])
  expect forbidden_obstacle(draft, apart_at_25) == :dead_end(DeadEnd { poses })
}

test "taking back an earlier proposal's move is a way out" {
  index = each(0, 1)
  var show = show_of([[pose(20, 0), pose(40, 100)]])
  show.tracks[0][index].max_advance = 10
  var draft = Draft.new(figure_of(1, forbidden: [zone(0, 50, 100)]), show)
  draft.confine(id(index), Frames.only(draft.window(id(index)).first))
  draft.accept_trial()
  expect forbidden_obstacle(draft, apart_at_25) is some(:split(split)) and split.pose == id(index)
}
