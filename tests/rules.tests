// Tries the rules of NOTES.md on random shows, with the model as the judge.

import /core/limits { Limit }
import /core/show { Figure, Show }
import /motion { repair }
import /repair/proposal { Proposal }
import ./model
import ./random_shows { random_show }
import ./sketch { positions_of }

test "a show that some permitted timing would mend passes, with nothing reduced" (seeds: [u32; 4]) {
  set_time_limit(120s)
  for seed in seeds {
    (figure, show) = random_show(seed, 3, 3, 3)
    repaired = repair(figure, show)
    only_retimed =
      repaired.verdict == :passing and positions_of(repaired.show) == positions_of(show)
    expect only_retimed == model.any_timing(show, timing => model.violations(figure, timing) == [])
  }
}

fn applied(take show: Show, proposal: Proposal) -> Show {
  for change in proposal.edits {
    edit pose = show.tracks[change.pose.joint][change.pose.index]
    expect (pose.frame, pose.position) == (change.old_frame, change.old_position)
    expect (pose.frame, pose.position) != (change.new_frame, change.new_position)
    (pose.frame, pose.position) = (change.new_frame, change.new_position)
  }

  show
}

fn expect_permitted(drawn: Show, edited: Show) {
  for joint, poses in drawn.tracks {
    track = edited.tracks[joint]
    expect model.is_in_order(track)
    for index, pose in poses {
      expect max(0, pose.frame - pose.max_advance) <= track[index].frame <= pose.frame
      expect not pose.is_locked or track[index].frame == pose.frame
      expect (track[index].position - pose.position).abs() <= pose.max_reduction
      if index == 0 { continue }
      travel = pose.position - poses[index - 1].position
      expect min(0, travel) <= track[index].position - track[index - 1].position <= max(0, travel)
    }
  }
}

// A joint's own violations shift in time with its poses, so those are compared pose by pose.
fn expect_nothing_worse(figure: Figure, before: Show, after: Show) {
  old_rows = model.excesses(figure, before)
  for row, (limit, excesses) in model.excesses(figure, after) {
    if limit is :range(joint) | :speed(joint) {
      for index, pose in after.tracks[joint] {
        expect excesses[pose.frame] <= old_rows[row].1[before.tracks[joint][index].frame]
      }
    } else {
      for frame, excess in excesses { expect excess <= old_rows[row].1[frame] }
    }
  }
}

fn expect_cleared(figure: Figure, before: Show, after: Show, proposal: Proposal) {
  clears = proposal.clears
  excesses = excesses_of(figure, after, clears.limit)
  if clears.limit is :range(joint) | :speed(joint) {
    index =
      before.tracks[joint].find_where(pose => pose.frame == clears.last_frame) else panic("no pose")
    expect excesses[after.tracks[joint][index].frame] == 0
  } else {
    expect excesses[clears.first_frame..clears.last_frame + 1].max() == 0
  }

  expect excesses_of(figure, before, clears.limit)[clears.first_frame..clears.last_frame + 1].max()
    == clears.excess
}

fn excesses_of(figure: Figure, show: Show, limit: Limit) -> List<Int> {
  model.excesses(figure, show).first_where(row => row.0 == limit)?.1 else panic("no such limit")
}

fn peak_air(figure: Figure, show: Show, proposal: Proposal) -> Int? {
  air = excesses_of(Figure { ..figure, air_capacity: 0 }, show, :air)
  air[proposal.affected.first..proposal.affected.last + 1].max()
}

test "each proposal is permitted, does what it says and makes nothing worse" (seeds: [u32; 4]) {
  set_time_limit(120s)
  for seed in seeds {
    (figure, drawn) = random_show(seed, 4, 6, 6)
    repaired = repair(figure, drawn, search_limit: if seed % 4 == 0 { 3 } else { 2000 })
    var show = copy drawn
    for proposal in repaired.proposals {
      next = applied(show, proposal)
      expect_permitted(drawn, next)
      expect_nothing_worse(figure, show, next)
      expect_cleared(figure, show, next, proposal)
      expect peak_air(figure, show, proposal) == proposal.peak_air_before
      expect peak_air(figure, next, proposal) == proposal.peak_air_after
      show = next
    }

    expect repaired.show == show
    expect repaired.violations == model.violations(figure, drawn)
    expect repaired.remaining == model.violations(figure, show)
    expect (repaired.verdict == :passing) == repaired.remaining.is_empty()
  }
}
