// Where a joint that's pulled out of a forbidden zone should stop.

import /core/show { Figure }
import ./draft { Draft }

// The position just outside one end of a zone. `outward` is -1 below the zone, and 1 above it.
pub data Edge { joint: Int, position: Int, outward: Int }

// Returns the edges of a combination that has occurred. No pull goes beyond a joint's range, so a
// zone has no edge where it reaches the end of that.
pub fn edges_of(figure: Figure, index: Int) -> List<Edge> {
  var edges = List<Edge>()
  for zone in figure.forbidden[index].zones {
    if zone.lowest > figure.joints[zone.joint].lowest {
      edges.push(Edge { joint: zone.joint, position: zone.lowest - 1, outward: -1 })
    }

    if zone.highest < figure.joints[zone.joint].highest {
      edges.push(Edge { joint: zone.joint, position: zone.highest + 1, outward: 1 })
    }
  }

  edges
}

// This is negative for a position that's past the edge.
pub fn Edge.distance_from(self, position: Int) -> Int { (@position - position) * @outward }

// Returns whether the trial takes a pose past the edge, or farther past it than it was.
pub fn Edge.is_passed(self, draft: Draft) -> Bool {
  draft.changed.any(
    id => id.joint == @joint
      and @distance_from(draft.trial.pose(id).position)
        < min(0, @distance_from(draft.accepted.pose(id).position))
  )
}

// Returns whether the trial shifts a pose in the direction that leads out by this edge.
pub fn Edge.is_approached(self, draft: Draft) -> Bool {
  draft.changed.any(
    id => id.joint == @joint
      and @distance_from(draft.trial.pose(id).position)
        < @distance_from(draft.accepted.pose(id).position)
  )
}
