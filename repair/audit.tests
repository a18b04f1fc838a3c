import /tests/sketch { cue, pose, show_of }

fn drawn() -> Show {
  show_of([[pose(2, 0, 5, 6), pose(4, 10, 3, 6), cue(9, 50, 6)]])
}

fn passes(frames: [Int], positions: [Int]) -> Bool {
  poses = List.filled_by(frames.size, index => pose(frames[index], positions[index]))
  passes_audit(drawn(), show_of([poses]))
}

test passes {
  [2, 4, 9], [0, 10, 50]  => true
  [0, 1, 9], [4, 4, 44]   => true
  [2, 4, 8], [0, 10, 50]  => false  // A cue has moved.
  [3, 4, 9], [0, 10, 50]  => false  // A pose is late.
  [-1, 4, 9], [0, 10, 50] => false  // A pose is before the show.
  [2, 2, 9], [0, 10, 50]  => false  // Two poses share a frame.
  [2, 4, 9], [0, 10, 43]  => false  // A reduction is too deep.
  [2, 4, 9], [0, 9, 50]   => false  // A movement has grown.
  [2, 4, 9], [6, 5, 45]   => false  // A movement has turned around.
  [2, 4], [0, 10]         => false  // A pose is missing.
}

test "the show's length and its tracks must stay" {
  expect not passes_audit(drawn(), Show { ..drawn(), frame_count: 99 })
  expect not passes_audit(drawn(), show_of([]))
}

test "auditing just the pose that changed agrees with auditing the whole show" {
  id = PoseId { joint: 0, index: each(0..3) }
  var edited = drawn()
  edited.tracks[0][id.index].frame += each(-3..2)
  edited.tracks[0][id.index].position += each(-7, -6, -1, 0, 1, 6, 7)
  expect change_passes_audit(drawn(), edited, Set.of([id])) == passes_audit(drawn(), edited)
}
