// The frames from `first` to `last`, inclusive.
pub data Frames { first: Int, last: Int }

pub fn Frames.only(frame: Int) -> Frames { Frames { first: frame, last: frame } }
pub fn Frames.starting_at(first: Int) -> Frames { Frames { first, last: Int.max_value() } }
pub fn Frames.ending_at(last: Int) -> Frames { Frames { first: Int.min_value(), last } }

pub fn Frames.count(self) -> Int { @last - @first + 1 }
pub fn Frames.has(self, frame: Int) -> Bool { @first <= frame <= @last }
pub fn Frames.covers(self, other: Frames) -> Bool { @first <= other.first and other.last <= @last }

// Returns the shortest run of frames that covers both.
pub fn Frames.joined(self, other: Frames) -> Frames {
  Frames { first: min(@first, other.first), last: max(@last, other.last) }
}

// This is like `joined`, for frames that may be absent.
pub fn Frames.including(self, other: Frames?) -> Frames { @joined(other else self) }

pub fn Frames.overlap(self, other: Frames) -> Frames {
  Frames { first: max(@first, other.first), last: min(@last, other.last) }
}
