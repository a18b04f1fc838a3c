// What the editor passes in: a figure, and a show for it to perform. Positions and air are whole
// numbers, in units that the caller chooses.

import ./frames { Frames }
import ./track { Movement }

// One axis of the figure, and its physical limits.
pub data Joint {
  lowest: Int,
  highest: Int,
  // The farthest that the joint can travel in one frame.
  max_speed: Int,
  // The air that one unit of travel takes. It's 0 for an electric joint.
  air_per_unit: Int,
  // When air is short, a background joint's movements are made smaller before any other's.
  is_background: Bool = false,
}

// The positions of one joint from `lowest` to `highest`, inclusive.
pub data Zone { joint: Int, lowest: Int, highest: Int }

pub fn Zone.has(self, position: Int) -> Bool { @lowest <= position <= @highest }

// A forbidden combination of poses, which occurs when all its zones are occupied in the same frame.
// A joint occupies a zone if any point of its way since the frame before lies in the zone.
pub data Combination { zones: List<Zone> }

pub data Figure {
  joints: List<Joint>,
  forbidden: List<Combination> = [],
  // The air that the supply can deliver in one frame, to all the joints together.
  air_capacity: Int,
  // The air that the figure's tank holds when it's full, as it is before frame 0. The joints draw
  // on it when the supply isn't enough, and the supply refills it when there's air to spare.
  tank_size: Int = 0,
}

// Where one joint is at one frame, and how far a repair may depart from that.
pub data Pose {
  frame: Int,
  position: Int,
  // A pose that's locked to speech or music keeps its frame, whatever `max_advance` says.
  is_locked: Bool = false,
  // How many frames earlier the pose may come.
  max_advance: Int = 0,
  // How far the position may shift to make a movement smaller.
  max_reduction: Int = 0,
}

pub data Show {
  // Frames are numbered from 0 to `frame_count - 1`.
  frame_count: Int,
  // The poses of each of the figure's joints, in order of frame.
  tracks: List<List<Pose>>,
}

// The pose `tracks[joint][index]` of a show.
pub data PoseId { joint: Int, index: Int }

pub fn PoseId.previous(self) -> PoseId { PoseId { ..self, index: @index - 1 } }
pub fn PoseId.next(self) -> PoseId { PoseId { ..self, index: @index + 1 } }

pub fn Show.has_pose(self, id: PoseId) -> Bool { 0 <= id.index < @tracks[id.joint].size }
pub fn Show.pose(self, id: PoseId) -> Pose { @tracks[id.joint][id.index] }

// Returns the movement that ends at a pose.
pub fn Show.movement_to(self, end: PoseId) -> Movement {
  track.movement_to(@tracks[end.joint], end.index)
}

// Returns the frames at which a repair may put a pose that was drawn like this.
pub fn Pose.permitted_frames(self) -> Frames {
  Frames { first: if @is_locked { @frame } else { max(0, @frame - @max_advance) }, last: @frame }
}
