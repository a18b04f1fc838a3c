# Notes

## Open questions
- **Is the air supply's capacity a flow or a tank?** It's taken as a flow: so much air in each frame, with nothing saved up. A figure with a tank may manage bursts that are reported here.
- **Which timing changes are permitted?** The animator says, pose by pose: an unlocked pose may come up to `max_advance` frames earlier. It never comes later than drawn, or passes another pose of its joint.
- **May a locked pose be made smaller?** The spec locks only its frame, so it may, if its `max_reduction` allows that.

## Rules that must always hold
1. A performance is marked as passing only if, in every frame, each joint is within its range and speed, the air is enough, and no forbidden combination occurs.
2. Every frame that breaks a limit is reported, and no other.
3. A pose that's locked to speech or music keeps its exact frame.
4. The show's length never changes.
5. A movement is made smaller only after every permitted timing change has failed.
6. No pose is changed by more than the animator allowed, and no movement grows or turns around.
7. The proposed edits are the whole difference between the drawn show and the repaired one.
