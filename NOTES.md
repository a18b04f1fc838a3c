# Notes

## Rules that must always hold
1. A performance is marked as passing only if, in every frame, each joint is within its range and speed, the air is enough, and no forbidden combination occurs.
2. Every frame that breaks a limit is reported, and no other.
3. A pose that's locked to speech or music keeps its exact frame.
4. The show's length never changes.
5. A movement is made smaller only after every permitted timing change has failed.
6. No pose is changed by more than the animator allowed, and no movement grows or turns around.
7. The proposed edits are the whole difference between the drawn show and the repaired one.
8. In a passing show, with each joint moving steadily from pose to pose, no forbidden combination occurs at any instant, at a frame or between two.
9. A joint that draws no air is never reduced for a shortage of air.
10. A passing show never spends air that it doesn't have: over any run of frames, the joints draw no more than the tank's size plus the supply in those frames.
11. The smallest tank is exact: with it no frame is short, and with any smaller one some frame is.
12. For a shortage of air, an unmarked joint is made smaller only if no reduction of the background joints alone was found to be enough.
13. With every joint marked as background, every answer is the same as with none marked, and no slower.
14. The mark never changes what the check reports, the tank's levels or the smallest tank.
15. Where bringing a joint's poses to just outside a zone is permitted and clears a collision, its proposal takes none of them farther.
16. In sharing a shortage, no movement counts for more than it can really lose.
17. For any one part of a shortage, the marks don't cost the unmarked joints more, in all, than sharing that part as if none were marked would.

## Rules that the owner has settled
- The air's capacity is a flow: so much air in each frame. What's left over is saved in the figure's one tank, up to its size, which is 0 by default. The tank is full before frame 0.
- A frame is short by what it draws beyond the capacity and the tank's level. It leaves the tank empty, and nothing is owed to later frames.
- No proposal may make any frame short, or add to its shortfall, however long after its edits that frame comes. It may lower the tank's level.
- The movements that cause a shortage are those that draw air from when the tank was last full to the end of the shortage.
- The smallest tank doesn't depend on the figure's own tank, or on the show's other violations. One that's too large to count is refused.
- The animator permits changes pose by pose, and none by default. An unlocked pose may come up to `max_advance` frames earlier. It never comes later than drawn, or passes another pose of its joint.
- A locked pose may be reduced if its own `max_reduction` says so.
- Nothing is reduced if the search for timing alone was cut short. The violation remains, and the verdict is `undecided`. But an unmarked joint may be reduced after the search with the background joints alone was cut short.
- A reduction isn't taken back when a later one makes it needless.
- A repair that needs a reduction may be missed. Only the movements in a violation are reduced for it, so a show can be `failing` although shrinking some other movement would have made room.
- A shortage is mended part by part, so marks, a larger tank or larger allowances may turn `passing` into `failing`.
- Where a pose lies in a zone, and the combination's other joints never leave theirs, the repair goes on to the reduction at the default search limit.
- A repaired show comes back with its allowances whole.
- A repair may leave a joint away from its rest, and the seam of a looped show isn't checked.
- While a pose stays out of range, a proposal may leave its joint out of range for longer, though no farther.
- A track that's wholly out of range needn't be brought in.
- Any joint may be marked as background, and none is by default. For each part of a shortage of air, the background joints give way first. If they aren't enough, they give all that helps, and the others share what's still short. That goes near a forbidden zone too. If no repair is found in that way, or rule 17 calls for it, they all share it as if none were marked.
- The mark makes no difference to which joint gives way for range, speed or a forbidden combination.

## Other rules
- A movement is under way from the frame after one pose up to the frame of the next. A joint stands at its first pose until that pose's frame, stays at its last, and draws no air while it's still.
- A movement's speed and air per frame are rounded up. Positions between poses are rounded toward where the movement started.
- A violation is a run of frames that break the same limit. They're listed, and mended, in the order range, speed, forbidden combination, air.
- A violation is mended in parts: a pose or a hold that's out of range, a movement that's too fast, or frames in which the same movements draw too much air. A part that can't be wholly cleared gets no edit. If a proposal clears the middle of another part, each side becomes a part of its own.
- Timing has failed for a part when no permitted timing of the whole show clears it without making something else worse. A reduction is then combined with whatever timing keeps it small.
- Range and speed are compared pose by pose, and air and forbidden combinations frame by frame.
- The search for a reduction's timing also gives up after `search_limit` / 100 dead ends, or 200 if that's more. The reduction may then be deeper than it has to be, and if none is found, the part is undecided.
- A part that's undecided isn't searched again, and the later parts of its violation aren't tried.
- A shortage of air is shared among the movements that cause it, in proportion to how much each can really lose. That's never more than its size, and a peak's allowance counts once for the movement on each side of it. The background joints share their portion in that way, and the others theirs. For one part of a shortage, those are the movements up to that part's last frame. For any other violation, one movement gives way if that's enough. A joint is left out of a shared reduction if timing is found that makes the other joints' shares enough.
- What a proposal costs the unmarked joints is how much smaller it makes all their movements, added up in their own units.
- The mark doesn't affect timing: an unmarked joint's poses may come earlier to spare a background joint.
- When background joints need help, one whose movements share an allowance spends it on the latest of them first.
- When a movement is reduced, the poses beyond it follow as far as they must for no other movement to grow. Each of those needs its own `max_reduction`.
- Stopping at a zone's edge comes before keeping a reduction small. A pose deep in the zone may be brought a long way so that its neighbor needn't pass the edge, unless another joint would lose less.
- A later proposal may take back an earlier one's change of timing, but doesn't restore a movement's size.
- Frames, positions, allowances and a joint's limits have to fit in 32 bits.
