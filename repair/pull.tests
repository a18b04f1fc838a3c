import /tests/sketch { figure_of, pose, show_of }

fn pulled(positions: List<Int>, index: Int, end: End, amount: Int) -> List<Int> {
  poses = List.filled_by(positions.size, frame => pose(frame, positions[frame], reduce: 30))
  var draft = Draft.new(figure_of(1), show_of([poses]))
  Pull { pose: PoseId { joint: 0, index }, end }.apply(edit draft, amount)
  draft.trial.tracks[0].map(each => each.position)
}

test "a hold comes along with its peak, from either side" {
  expect pulled([0, 80, 80, 0], 1, :finish, 20) == [0, 60, 60, 0]
  expect pulled([0, -80, -80, 0], 2, :start, 20) == [0, -60, -60, 0]
}

test "later poses follow only as far as they must" {
  expect pulled([0, 50, 90, 85, 0], 1, :finish, 20) == [0, 30, 70, 70, 0]
}

test "a pull stops at the allowance, at the movement's other end, and at the end of the range" {
  expect pulled([0, 80, 0], 1, :finish, 99) == [0, 50, 0]
  expect pulled([0, 10, -50], 1, :finish, 99) == [0, 0, -50]
  expect pulled([95, 150], 0, :start, 99) == [100, 150]
}

test "a pose's allowance is measured from where it was drawn, to either side" {
  poses: List<Pose> = [pose(0, 0, reduce: 99), pose(1, 50, reduce: 20), pose(2, 100, reduce: 99)]
  var draft = Draft.new(figure_of(1), show_of([poses]))
  middle = PoseId { joint: 0, index: 1 }
  Pull { pose: middle, end: :finish }.apply(edit draft, 15)
  expect Pull { pose: middle, end: :finish }.room(draft) == 5
  expect Pull { pose: middle, end: :start }.room(draft) == 35
}
