part of reduce

spec fn spares(cuts: [Cut], joint: Int) -> Bool {
  every cut in cuts { cut.pull.pose.joint != joint }
}

// The cuts are on no joint that the wider ones spare.
spec fn are_within(cuts: [Cut], wider: [Cut]) -> Bool {
  every joint: Int {
    if spares(wider, joint) { spares(cuts, joint) }
  }
}

// The trial reduces no joint that the cuts spare.
spec fn reduces_only(draft: Draft, cuts: [Cut]) -> Bool {
  every id: PoseId {
    if is_pose_of(draft.trial, id) and spares(cuts, id.joint) {
      pose_of(draft.trial, id).position == pose_of(draft.accepted, id).position
    }
  }
}
