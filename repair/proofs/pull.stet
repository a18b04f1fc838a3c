part of pull

// The pulls go joint by joint, and through each joint's movements from first to last. The pull on a
// movement's finish comes before the one on its start.
pub spec fn are_in_track_order(pulls: [Pull]) -> Bool {
  every later in 0..pulls.size {
    every earlier in 0..later { comes_before(pulls[earlier], pulls[later]) }
  }
}

spec fn comes_before(pull: Pull, other: Pull) -> Bool {
  if pull.pose.joint != other.pose.joint { return pull.pose.joint < other.pose.joint }
  if movement_index(pull) != movement_index(other) {
    return movement_index(pull) < movement_index(other)
  }

  pull.end is :finish and other.end is :start
}

spec fn movement_index(pull: Pull) -> Int {
  if pull.end is :start { pull.pose.index + 1 } else { pull.pose.index }
}
