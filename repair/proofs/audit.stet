part of audit

spec fn is_permitted_around(drawn: [Pose], edited: [Pose], index: Int) -> Bool {
  0 <= index < min(drawn.size, edited.size)
    and is_permitted_pose(drawn[index], edited[index])
    and (index == 0 or is_permitted_movement(drawn, edited, index))
    and (index + 1 == edited.size or is_permitted_movement(drawn, edited, index + 1))
}

spec fn is_permitted_movement(drawn: [Pose], edited: [Pose], end: Int) -> Bool {
  0 < end < min(drawn.size, edited.size)
    and edited[end - 1].frame < edited[end].frame
    and is_no_larger(drawn, edited, end)
}

proof fn show_stays_permitted(drawn: Show, earlier: Show, edited: Show, changed: Set<PoseId>) {
  require is_permitted_show(drawn, earlier), have_same_shape(earlier, edited)
  require lists_differences(changed, earlier, edited)
  require every id in changed {
    is_permitted_around(drawn.tracks[id.joint], edited.tracks[id.joint], id.index)
  }

  claim is_permitted_show(drawn, edited)

  prove every joint, poses in drawn.tracks { is_permitted_track(poses, edited.tracks[joint]) } by {
    (before, after) = (earlier.tracks[joint], edited.tracks[joint])
    prove every index in 0..poses.size {
      after[index] == before[index] or is_permitted_around(poses, after, index)
    } by {
      cases changed.has(PoseId { joint, index })
    }

    track_stays_permitted(poses, before, after)
  }
}

proof fn track_stays_permitted(drawn: [Pose], earlier: [Pose], edited: [Pose]) {
  require is_permitted_track(drawn, earlier), edited.size == drawn.size
  require every index in 0..drawn.size {
    edited[index] == earlier[index] or is_permitted_around(drawn, edited, index)
  }

  claim is_permitted_track(drawn, edited)

  prove every end in 1..edited.size { edited[end - 1].frame < edited[end].frame }
}
