part of meaning

pub proof fn neighbors_in_order(poses: [Pose]) {
  require every end in 1..poses.size { poses[end - 1].frame < poses[end].frame }
  claim is_ordered(poses)
}

pub proof fn same_poses_make_same_show(show: Show, other: Show) {
  require have_same_shape(show, other)
  require every id: PoseId {
    not is_pose_of(show, id) or pose_of(other, id) == pose_of(show, id)
  }

  claim other == show

  prove every joint in 0..show.tracks.size { other.tracks[joint] == show.tracks[joint] } by {
    prove every index in 0..show.tracks[joint].size {
      other.tracks[joint][index] == show.tracks[joint][index]
    } by {
      id = PoseId { joint, index }
      prove is_pose_of(show, id)
      prove pose_of(other, id) == pose_of(show, id)
    }
  }
}

pub proof fn rate_in_movement(poses: [Pose], end: Int, frame: Int, per_unit: Int) {
  require is_ordered(poses), 0 < end < poses.size
  claim (heading(poses, frame) == end) == (poses[end - 1].frame < frame <= poses[end].frame)
  claim if heading(poses, frame) == end {
    rate(poses, frame, per_unit)
      == ((poses[end].position - poses[end - 1].position).abs() * per_unit).ceil_div(
        poses[end].frame - poses[end - 1].frame
      )
  }
}

pub proof fn at_pose(poses: [Pose], index: Int) {
  require is_ordered(poses), 0 <= index < poses.size
  claim position(poses, poses[index].frame) == poses[index].position
}

pub proof fn passing_show_never_collides(figure: Figure, show: Show) {
  require is_well_formed(figure, show)
  claim if passes(figure, show) { never_collides(figure, show) }

  prove every instant: Instant {
    if is_instant_of(show, instant) and collides_at(figure, show, instant) {
      not passes(figure, show)
    }
  } by {
    collision_breaks_a_limit(figure, show, instant)
  }
}

proof fn collision_breaks_a_limit(figure: Figure, show: Show, instant: Instant) {
  require is_well_formed(figure, show), is_instant_of(show, instant)
  require collides_at(figure, show, instant)
  claim any index in 0..figure.forbidden.size {
    breaks(figure, show, :forbidden(index), instant.frame)
  }

  prove every poses in show.tracks {
    every zone: Zone {
      if is_inside_at(poses, zone, instant) { is_occupied(poses, zone, instant.frame) }
    }
  } by {
    inside_is_occupied(poses, zone, instant)
  }
}

proof fn inside_is_occupied(poses: [Pose], zone: Zone, instant: Instant) {
  require is_ordered(poses), 0 <= instant.step <= instant.steps, instant.steps > 0
  require is_inside_at(poses, zone, instant)
  claim is_occupied(poses, zone, instant.frame)

  index = heading(poses, instant.frame)
  if 0 < index < poses.size {
    (start, end) = (poses[index - 1], poses[index])
    (travel, duration) = (end.position - start.position, end.frame - start.frame)
    elapsed = instant.frame - 1 - start.frame
    rounding_hides_no_edge(travel, elapsed, duration, instant, zone.lowest - start.position)
    rounding_hides_no_edge(travel, elapsed, duration, instant, zone.highest - start.position)
  }
}

// A zone's edge is a whole number. So if a joint is on one side of it at some instant of a frame,
// one of the frame's two rounded positions is on that side too, or on the edge.
proof fn rounding_hides_no_edge(
  travel: Int,
  elapsed: Int,
  duration: Int,
  instant: Instant,
  edge: Int,
) {
  require 0 <= elapsed < duration, 0 <= instant.step <= instant.steps, instant.steps > 0

  spec exact = travel * (elapsed * instant.steps + instant.step)
  spec before = travel * elapsed / duration
  spec now = travel * (elapsed + 1) / duration
  claim if edge * (duration * instant.steps) <= exact { edge <= max(before, now) }
  claim if exact <= edge * (duration * instant.steps) { min(before, now) <= edge }
}

pub proof fn passing_show_never_overspends(figure: Figure, show: Show) {
  require figure.tank_size >= 0, show.tracks.size == figure.joints.size
  claim if passes(figure, show) { never_overspends(figure, show) }

  if passes(figure, show) {
    prove every frame in 0..show.frame_count { shortfall(figure, show, frame) == 0 } by {
      prove not breaks(figure, show, :air, frame)
    }

    prove every last in 0..show.frame_count {
      every first in 0..=last {
        air_over(figure, show, first, last)
          <= figure.tank_size + figure.air_capacity * (last - first + 1)
      }
    } by {
      spends_what_it_has(figure, show, first, last)
    }
  }
}

proof fn spends_what_it_has(figure: Figure, show: Show, first: Int, last: Int) {
  require figure.tank_size >= 0, 0 <= first <= last + 1
  require every frame in first..=last { shortfall(figure, show, frame) == 0 }
  decreases last - first + 1
  claim air_over(figure, show, first, last) + level(figure, show, last)
    <= figure.tank_size + figure.air_capacity * (last - first + 1)

  if first <= last { spends_what_it_has(figure, show, first, last - 1) }
}
