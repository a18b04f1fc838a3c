# Notes

No question about the spec is open. README.md explains the terms.

## Rules that must always hold
1. Every frame that breaks a limit is reported, and no other.
2. A show is marked as passing only if, in every frame, each joint is within its range and speed, the air is enough, and no forbidden combination occurs. With each joint moving steadily from pose to pose, it then has no collision between two frames either. And over any run of frames, its joints draw no more than the tank's size plus the supply in those frames.
3. The smallest tank is exact: with it no frame is short, and with any smaller one some frame is.
4. A repair keeps to what the animator allowed. The show's length never changes, a locked pose keeps its exact frame, no pose is changed by more than its allowances, and no movement grows or turns around.
5. The proposed edits are the whole difference between the drawn show and the repaired one.
6. A movement is made smaller only after every permitted timing change has failed.
7. A joint that draws no air is never reduced for a shortage of air.
8. In sharing a shortage, no movement counts for more than it can really lose.
9. Where bringing a joint's poses to just outside a zone is permitted and clears a collision, its proposal takes none of them farther.
10. Background marks only decide who gives way for air. For any one part of a shortage, the unmarked joints are reduced only if no reduction of the background joints alone was found to be enough, and they lose no more, in all, than if none were marked. The marks never change what the check reports, the tank's levels or the smallest tank. With every joint marked, every answer is the same as with none, and no slower.

## Other rules
- A movement is under way from the frame after one pose up to the frame of the next. Positions between poses are rounded toward where the movement started. A joint stands at its first pose until that pose's frame, stays at its last, and draws no air while it's still.
- Violations are listed, and mended, in the order range, speed, forbidden combination, air.
- A part that can't be wholly cleared gets no edit. If a proposal clears the middle of another part, each side becomes a part of its own.
- The search for a reduction's timing also gives up after `search_limit` / 100 dead ends, or 200 if that's more. The reduction may then be deeper than it has to be, and if none is found, the part is undecided.
- A part that's undecided isn't searched again, and the later parts of its violation aren't tried.
- When a movement is reduced, the poses beyond it follow as far as they must for no other movement to grow. Each of those needs its own `max_reduction`.
- For anything but a shortage, one movement gives way if that's enough. Where stopping at a zone's edge would cost a joint more than passing it, another joint gives way instead if it would lose less.
- In sharing a shortage, a peak's allowance counts once for the movement on each side of it.
- A joint is left out of a shared reduction if timing is found that makes the other joints' shares enough.
- When background joints need help, they share their portion by what each movement can lose, and the others share theirs in the same way. A background joint whose movements draw on one allowance spends it on the latest of them first. What the others lose, for rule 10, is how much smaller all their movements become, added up in their own units.
