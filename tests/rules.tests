// Tries the rules of NOTES.md on random shows, with the model as the judge.

import random
import /core/limits { Limit, Violation }
import /core/show { Combination, Figure, Show }
import /motion { repair, smallest_tank }
import /repair/proposal { Proposal }
import ./model { applied }
import ./random_shows {
  maybe_with_tank, random_combination, random_gestures, random_show, random_turns, with_marks,
}
import ./sketch { positions_of }

test "a show that some permitted timing would mend passes, with nothing reduced" (seeds: [u32; 4]) {
  set_time_limit(120s)
  has_tank = each(false, true)
  for seed in seeds {
    (figure, show) = maybe_with_tank(has_tank, seed, random_show(seed, 3, 3, 3))
    repaired = repair(figure, show)
    only_retimed =
      repaired.verdict == :passing and positions_of(repaired.show) == positions_of(show)
    expect only_retimed == model.any_timing(show, timing => model.violations(figure, timing) == [])
  }
}

fn expect_permitted(drawn: Show, edited: Show) {
  for joint, poses in drawn.tracks {
    track = edited.tracks[joint]
    expect model.is_in_order(track)
    for index, pose in poses {
      expect max(0, pose.frame - pose.max_advance) <= track[index].frame <= pose.frame
      expect not pose.is_locked or track[index].frame == pose.frame
      expect (track[index].position - pose.position).abs() <= pose.max_reduction
      if index == 0 { continue }
      travel = pose.position - poses[index - 1].position
      expect min(0, travel) <= track[index].position - track[index - 1].position <= max(0, travel)
    }
  }
}

// A joint's own violations shift in time with its poses, so those are compared pose by pose.
fn is_nothing_worse(figure: Figure, before: Show, after: Show) -> Bool {
  old_rows = model.excesses(figure, before)
  for row, (limit, excesses) in model.excesses(figure, after) {
    old_excesses = old_rows[row].1
    if limit is :range(joint) | :speed(joint) {
      for index, pose in after.tracks[joint] {
        if excesses[pose.frame] > old_excesses[before.tracks[joint][index].frame] { return false }
      }
    } else {
      for frame, excess in excesses {
        if excess > old_excesses[frame] { return false }
      }
    }
  }

  true
}

fn is_cleared(figure: Figure, before: Show, after: Show, violation: Violation) -> Bool {
  if violation.limit is :range(joint) | :speed(joint) {
    index = before.tracks[joint].find_where(pose => pose.frame == violation.last_frame)
      else panic("no pose")
    return excesses_of(figure, after, violation.limit)[after.tracks[joint][index].frame] == 0
  }

  worst_excess(figure, after, violation) == 0
}

fn worst_excess(figure: Figure, show: Show, violation: Violation) -> Int? {
  excesses_of(figure, show, violation.limit)[violation.first_frame..violation.last_frame + 1].max()
}

fn excesses_of(figure: Figure, show: Show, limit: Limit) -> List<Int> {
  model.excesses(figure, show).first_where(row => row.0 == limit)?.1 else panic("no such limit")
}

fn peak_air(figure: Figure, show: Show, proposal: Proposal) -> Int? {
  air = model.play_air(figure, show).map(state => state.drawn)
  air[proposal.affected.first..proposal.affected.last + 1].max()
}

test "each proposal is permitted, does what it says and makes nothing worse" (seeds: [u32; 4]) {
  set_time_limit(120s)
  has_tank = each(false, true)
  has_marks = each(false, true)
  for seed in seeds {
    sample = maybe_with_tank(has_tank, seed, random_show(seed, 4, 6, 6))
    (figure, drawn) = if has_marks { with_marks(seed, sample) } else { sample }
    repaired = repair(figure, drawn, search_limit: if seed % 4 == 0 { 3 } else { 2000 })
    var show = copy drawn
    for proposal in repaired.proposals {
      next = applied(show, proposal)
      expect_permitted(drawn, next)
      expect proposal.effects.all(
        effect => effect.after.movement.distance() <= effect.before.movement.distance()
      )
      expect is_nothing_worse(figure, show, next)
      expect is_cleared(figure, show, next, proposal.clears)
      expect worst_excess(figure, show, proposal.clears) == proposal.clears.excess
      expect peak_air(figure, show, proposal) == proposal.peak_air_before
      expect peak_air(figure, next, proposal) == proposal.peak_air_after
      show = next
    }

    expect repaired.show == show
    expect repaired.violations == model.violations(figure, drawn)
    expect repaired.remaining == model.violations(figure, show)
    expect (repaired.verdict == :passing) == repaired.remaining.is_empty()
  }
}

// Gives `drawn` the positions of `sized`, and tries each of its timings on a violation of `show`.
fn could_timing_clear(
  figure: Figure,
  take drawn: Show,
  show: Show,
  sized: Show,
  violation: Violation,
) -> Bool {
  for joint, poses in sized.tracks {
    for index, pose in poses { drawn.tracks[joint][index].position = pose.position }
  }

  model.any_timing(
    drawn,
    timing => is_cleared(figure, show, timing, violation)
      and is_nothing_worse(figure, show, timing),
  )
}

test "no timing would have done what a reduction does" (seeds: [u32; 4]) {
  set_time_limit(120s)
  has_tank = each(false, true)
  for seed in seeds {
    (figure, drawn) = maybe_with_tank(has_tank, seed, random_show(seed, 3, 3, 3))
    var show = copy drawn
    for proposal in repair(figure, drawn).proposals {
      if proposal.edits.any(change => change.new_position != change.old_position) {
        expect not could_timing_clear(figure, drawn, show, show, proposal.clears)
      }

      show = applied(show, proposal)
    }
  }
}

test "no timing would have spared any one of the joints that a proposal reduces" (seeds: [u32; 4]) {
  set_time_limit(120s)
  has_tank = each(false, true)
  has_marks = each(false, true)
  for seed in seeds {
    sample = if seed % 4 == 0 { random_show(seed, 3, 3, 3) } else { random_gestures(seed) }
    tanked = maybe_with_tank(has_tank, seed, sample)
    (figure, drawn) = if has_marks { with_marks(seed, tanked) } else { tanked }
    var show = copy drawn
    for proposal in repair(figure, drawn, search_limit: u32.max_value()).proposals {
      next = applied(show, proposal)
      for joint, poses in show.tracks {
        var spared = copy next
        spared.tracks[joint] = poses
        if positions_of(spared) == positions_of(next) { continue }
        expect not could_timing_clear(figure, drawn, show, spared, proposal.clears)
      }

      show = next
    }
  }
}

test "only a joint that drew air since the tank was last full is reduced for air" (
  seeds: [u32; 4],
) {
  set_time_limit(120s)
  for seed in seeds {
    (figure, drawn) = maybe_with_tank(true, seed, random_show(seed, 4, 6, 3))
    var show = copy drawn
    for proposal in repair(figure, drawn, search_limit: 2000).proposals {
      earlier = model.play_air(figure, show)[..proposal.clears.first_frame]
      last_full = earlier.find_last_where(state => state.level == figure.tank_size) else -1
      for change in proposal.edits {
        if proposal.clears.limit != :air or change.new_position == change.old_position { continue }
        joint = change.pose.joint
        states = model.play(show.tracks[joint], show.frame_count, figure.joints[joint].air_per_unit)
        expect states[last_full + 1..proposal.clears.last_frame + 1].any(state => state.air > 0)
      }

      show = applied(show, proposal)
    }
  }
}

// Returns a figure that can only just perform a show.
fn fitted_to(show: Show, take figure: Figure) -> Figure {
  figure.air_capacity = 0
  for edit joint in figure.joints { (joint.lowest, joint.highest) = (-6, 6) }
  for (limit, excesses) in reverse model.excesses(figure, show) {
    worst = excesses.max() else panic("no frames")
    match limit {
      :air => figure.air_capacity = worst
      :speed(joint) => figure.joints[joint].max_speed += worst
      :forbidden(index) if worst > 0 => _ = figure.forbidden.remove(index)
      else => {}
    }
  }

  figure
}

// These shows have far too many timings for the model to try, but one is known to work.
test "a show whose poses were only delayed is never reduced" (seeds: [u32; 4]) {
  set_time_limit(120s)
  for seed in seeds {
    (loose_figure, show) = random_show(seed, 5, 6, 3)
    var rng = random.new(seed), forbidden = List<Combination>()
    for _ in 0..rng.below(150) {
      forbidden.push(random_combination(edit rng, show.tracks.size))
    }

    figure = fitted_to(show, Figure { ..loose_figure, forbidden })
    expect_delays_undone(edit rng, figure, show, 8)
  }
}

test "a delayed show whose tank was only just large enough is never reduced" (seeds: [u32; 4]) {
  set_time_limit(120s)
  for seed in seeds {
    (loose_figure, show) = random_show(seed, 4, 5, 3)
    var rng = random.new(seed), figure = fitted_to(show, loose_figure)
    figure.air_capacity = rng.below(figure.air_capacity + 1)
    figure.tank_size = smallest_tank(figure, show)
    expect_delays_undone(edit rng, figure, show, 5)
  }
}

test "joints that took turns in one space can do so again after a delay" (seeds: [u32; 4]) {
  set_time_limit(120s)
  for seed in seeds {
    var rng = random.new(seed)
    (figure, show) = random_turns(edit rng)
    expect model.violations(figure, show) == []
    expect_delays_undone(edit rng, figure, show, 16)
  }
}

fn expect_delays_undone(edit rng: random.Rng, figure: Figure, take show: Show, most_delay: Int) {
  show.frame_count += most_delay
  for edit poses in show.tracks {
    var next_frame = show.frame_count
    for edit pose in reverse poses {
      delay = if pose.is_locked { 0 } else { rng.below(min(most_delay, next_frame - pose.frame)) }
      (pose.frame, pose.max_advance) = (pose.frame + delay, pose.max_advance + delay)
      next_frame = pose.frame
    }
  }

  repaired = repair(figure, show, search_limit: u32.max_value())
  expect repaired.verdict == :passing and positions_of(repaired.show) == positions_of(show)
}

// Stretches a show's positions, and a figure's limits with them, to the edge of 32 bits.
fn magnified(take figure: Figure, take show: Show) -> (Figure, Show) {
  scale = 357_913_941
  figure.air_capacity *= scale * 1_000_000
  figure.tank_size *= scale * 1_000_000
  for edit joint in figure.joints {
    (joint.lowest, joint.highest) = (joint.lowest * scale, joint.highest * scale)
    joint.max_speed = min(joint.max_speed, 6) * scale
    joint.air_per_unit *= 1_000_000
  }

  for edit combination in figure.forbidden {
    for edit zone in combination.zones {
      (zone.lowest, zone.highest) = (zone.lowest * scale, zone.highest * scale)
    }
  }

  for edit poses in show.tracks {
    for edit pose in poses {
      pose.position *= scale
      pose.max_reduction = min(pose.max_reduction, 6) * scale
    }
  }

  (figure, show)
}

test "a show with the largest positions is repaired, and no proposal makes it worse" (seed: u32) {
  set_time_limit(120s)
  sample = maybe_with_tank(each(false, true), seed, random_show(seed, 3, 4, 4))
  (small_figure, small_show) = if each(false, true) { with_marks(seed, sample) } else { sample }
  (figure, drawn) = magnified(small_figure, small_show)
  repaired = repair(figure, drawn, search_limit: 200)
  var show = copy drawn
  for proposal in repaired.proposals {
    next = applied(show, proposal)
    expect is_nothing_worse(figure, show, next) and is_cleared(figure, show, next, proposal.clears)
    show = next
  }

  expect repaired.remaining == model.violations(figure, show)
}
