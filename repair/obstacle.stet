// What the search for a timing learns from a trial that breaks a limit.

part proofs/obstacle

import /core/frames { Frames }
import /core/meaning { is_pose_of, pose_of }
import /core/show { PoseId, Show }
import ./draft { Draft }
import ./goal { Goal }
import ./remedy { Problem, is_remedy }

pub type Obstacle =
  // Every timing that the present windows allow breaks the limit.
  | dead_end(DeadEnd)
  // Moving a pose may help.
  | split(Split)

// No timing works if all these poses are in these frames, wherever the other poses are. The frames
// cover the poses' present windows, and the wider they are, the more of the search is skipped.
pub data DeadEnd { poses: Map<PoseId, Frames> = Map() }

pub fn DeadEnd.assume(edit self, id: PoseId, frames: Frames) {
  claim every each: PoseId {
    every frame: Int {
      @allows(each, frame)
        == ((old self).allows(each, frame) and (each != id or frames.first <= frame <= frames.last))
    }
  }

  edit assumed = @poses.get_or_insert(id, frames)
  assumed = assumed.overlap(frames)
}

// Assumes that the movement which ends at a pose lasts no longer than its windows allow.
pub fn DeadEnd.assume_no_longer(edit self, draft: Draft, end: PoseId) {
  @assume(end.previous(), Frames.starting_at(draft.window(end.previous()).first))
  @assume(end, Frames.ending_at(draft.window(end).last))
}

pub fn DeadEnd.covers(self, id: PoseId, window: Frames) -> Bool {
  if @poses.get(id) is some(assumed) { assumed.covers(window) } else { true }
}

// Combines the dead ends of the two halves of a pose's window into one for the whole window.
pub fn DeadEnd.join(edit self, other: DeadEnd, split_pose: PoseId) {
  claim if (old self).borders_on(other, split_pose) {
    every id: PoseId {
      every frame: Int {
        @allows(id, frame) == (old self).joined_allows(other, split_pose, id, frame)
      }
    }
  }

  for id, frames in other.poses {
    invariant @poses.has(split_pose) == (old @poses).has(split_pose)
    invariant if _rest.has(split_pose) { @poses.get(split_pose) == (old @poses).get(split_pose) }
    invariant if (old self).borders_on(other, split_pose) {
      every each: PoseId {
        every frame: Int {
          @allows(each, frame)
            == if _rest.has(each) {
              (old self).allows(each, frame)
            } else {
              (old self).joined_allows(other, split_pose, each, frame)
            }
        }
      }
    }

    if id != split_pose {
      @assume(id, frames)
    } else if edit @poses.get(id) is some(assumed) {
      assumed = assumed.joined(frames)
    }
  }

  // An assumption that now rules out no frame would only slow down each later join.
  if @covers(split_pose, Frames.starting_at(Int.min_value())) { _ = @poses.swap_remove(split_pose) }
}

// A pose's window in two halves. Its frame in the trial is in `rest`.
pub data Split { pose: PoseId, promising: Frames, rest: Frames }

// Splits off the frames up to `last`, if the pose's window has any.
pub fn move_to_or_before(draft: Draft, id: PoseId, last: Int) -> Split? {
  claim (result is none) == (last < draft.open_frames(id).first)
  claim if result is some(split) and last < draft.open_frames(id).last {
    split.divides(draft.open_frames(split.pose))
  }

  window = draft.window(id)
  if last < window.first { return none }
  Split {
    pose: id,
    promising: Frames { ..window, last },
    rest: Frames { ..window, first: last + 1 },
  }
}

// Splits off the frames from `first` on, if the pose's window has any.
pub fn move_to_or_after(draft: Draft, id: PoseId, first: Int) -> Split? {
  claim (result is none) == (first > draft.open_frames(id).last)
  claim if result is some(split) and first > draft.open_frames(id).first {
    split.divides(draft.open_frames(split.pose))
  }

  window = draft.window(id)
  if first > window.last { return none }
  Split {
    pose: id,
    promising: Frames { ..window, first },
    rest: Frames { ..window, last: first - 1 },
  }
}

pub fn move_earlier(draft: Draft, id: PoseId) -> Split? {
  claim (result is none) == (pose_of(draft.trial, id).frame == draft.open_frames(id).first)
  claim if result is some(split) { split.divides(draft.open_frames(split.pose)) }

  frame = draft.trial.pose(id).frame
  move_to_or_before(draft, id, frame - stride(draft, id, frame - draft.window(id).first))
}

// No window goes past the drawn frame, so this only takes back an earlier move.
pub fn move_later(draft: Draft, id: PoseId) -> Split? {
  claim (result is none) == (pose_of(draft.trial, id).frame == draft.open_frames(id).last)
  claim if result is some(split) { split.divides(draft.open_frames(split.pose)) }

  frame = draft.trial.pose(id).frame
  move_to_or_after(draft, id, frame + stride(draft, id, draft.window(id).last - frame))
}

// Strides double, so that small changes are tried first and large ones take few steps. None takes
// more than half the room that's left.
fn stride(draft: Draft, id: PoseId, room: Int) -> Int {
  moved = (draft.trial.pose(id).frame - draft.accepted.pose(id).frame).abs()
  max(1, min(moved, (room + 1) / 2))
}

const sample_size = 5

// Returns a few items from all over a list. Any frame that breaks a limit will do as an obstacle,
// so comparing a few of them only serves to shorten the search.
pub fn sample<T: Plain>(items: [T]) -> List<T> {
  claim every item in result {
    any each in items { identical(each, item) }
  }

  if items.size <= sample_size { return copy items }
  List.filled_by(sample_size, index => items[index * (items.size - 1) / (sample_size - 1)])
}
