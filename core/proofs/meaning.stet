part of meaning

pub proof fn neighbors_in_order(poses: [Pose]) {
  require every end in 1..poses.size { poses[end - 1].frame < poses[end].frame }
  claim is_ordered(poses)
}

pub proof fn same_poses_make_same_show(show: Show, other: Show) {
  require have_same_shape(show, other)
  require every id: PoseId {
    not is_pose_of(show, id) or pose_of(other, id) == pose_of(show, id)
  }

  claim other == show

  prove every joint in 0..show.tracks.size { other.tracks[joint] == show.tracks[joint] } by {
    prove every index in 0..show.tracks[joint].size {
      other.tracks[joint][index] == show.tracks[joint][index]
    } by {
      id = PoseId { joint, index }
      prove is_pose_of(show, id)
      prove pose_of(other, id) == pose_of(show, id)
    }
  }
}

pub proof fn rate_in_movement(poses: [Pose], end: Int, frame: Int, per_unit: Int) {
  require is_ordered(poses), 0 < end < poses.size
  claim (heading(poses, frame) == end) == (poses[end - 1].frame < frame <= poses[end].frame)
  claim if heading(poses, frame) == end {
    rate(poses, frame, per_unit)
      == ((poses[end].position - poses[end - 1].position).abs() * per_unit).ceil_div(
        poses[end].frame - poses[end - 1].frame
      )
  }
}

pub proof fn at_pose(poses: [Pose], index: Int) {
  require is_ordered(poses), 0 <= index < poses.size
  claim position(poses, poses[index].frame) == poses[index].position
}
