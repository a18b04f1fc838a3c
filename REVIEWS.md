# Reviews

Bugs 1, 2, 4, 6 and 7 below are fixed. README.md gives what remains of bugs 3, 5 and 8, and NOTES.md has the owner's answers to the questions.

## 2027-01-08, after background joints were added

**Tried,** from C++ against a release build:

- 1.2 million small random shows against a separate model, with tanks, marks, zones, tiny search limits and numbers at their limits. No valid show threw, no proposal made anything worse or left the shortage that it named, the tank's levels were right, and marking every joint was the same as marking none.
- Shows of round numbers, each repaired with its marks, without them, and with the unmarked joints' `max_reduction` taken away.
- Hours of 64 joints with half of them marked (5 to 57 s on a busy machine, and at most about twice as long as unmarked), recorded tracks, a figure with no joints, and eight threads at once.

Below, each joint has range 0 to 1000, speed 100 and 1 air per unit. A pose is (frame, position), and may have `r`, its `max_reduction`, and `a`, its `max_advance`. Unless a case says otherwise, there are 60 frames, no tank and no forbidden combination.

### Bugs, worst first

**1. A recorded joint that starts out of range makes a repair take minutes.**

- Input: 108,000 frames, 64 joints, capacity 1000. Joint 0 eases into its range over 5 s: it has (k, 1150 - k, r 200) for k from 0 to 150. The others have a pose every 30 frames, at 0 and 100 in turn. There's one violation.
- Right: a repair in seconds. README.md gives 6 s for such an hour with 7,700 violations, and this isn't one of its slow shapes. The same track played backward, (k, 1000 + k, r 200), takes 7 s.
- Seen: it passes after 168 s. Each pose that's out of range adds about a second: 30 of them take 37 s. Adding such a joint to the benchmark hour took it from 13 s to 221 s.

**2. Near a forbidden zone, a marked joint gives nothing, and the other gives more than with no mark.**

- Input: capacity 9. The arm has (10, 200, r 50) and (30, 0, r 200). The wing is background, with (10, 0, r 200) and (50, 200, r 200). The arm from 10 to 120 together with the wing from 130 to 290 is forbidden. The one violation is the air in frames 11 to 30, short by 6.
- Right: the wing gives all that helps, which is 5 a frame, and the arm only the 1 that's still short, so it loses 20. With the wing still at 0 and the arm starting at 180, the show passes the check. Even the fallback, sharing as if unmarked, takes only 80 from each joint.
- Seen: `passing`, and the only edit makes the arm's last pose (30, 121). The arm loses 121, and the wing keeps its full size. The ticket lets a reduction be missed, but this is none of README.md's three outcomes, and the mark has the opposite of its effect.

**3. With a tank and no zone, a marked joint gives less, and the other more, than with no mark.**

- Input: capacity 8, tank 90. The arm has (10, 0) and (20, 200, r 100). The wing is background, with (0, 0), (10, 200, r 200) and (40, 300, r 150). The one violation is the air in frames 8 to 20.
- Right: the wing gives all that helps, so the arm reaches at least 140. That passes the check with the wing at (10, 90) and (40, 150). With no mark, the repair itself leaves the arm 130, with the wing at 100 and 160.
- Seen: `passing`, in one proposal that leaves the arm 100, with the wing at 130 and 190. Marking the wing moved 30 of the reduction from the wing to the arm.

Bugs 2 and 3 are rare. Of the shows of round numbers in which an unmarked joint was reduced, the marks cost the unmarked joints over 20 units more in about 1 in 1,000 with a zone, and fewer without.

### For the owner to decide

- **May an unmarked joint be reduced when the search for the background joints alone was cut short?** Today it is, and the verdict is `passing`, with no sign that a larger `search_limit` would spare it. NOTES.md allows a deeper reduction after such a search, but also has it as settled that nothing is reduced for one. Take 100 frames and capacity 31. The wing (background) has (0, 0), (60, 600, r 180), and the arm (0, 0), (60, 600, r 600). Five more joints have the same `a` on both poses: (44, 0), (51, 60), a 16; (43, 0), (54, 90), a 21; (44, 0), (55, 60), a 30; (40, 0), (46, 80), a 12; and (43, 0), (50, 110), a 12. The arm loses 120 at the default limit, 60 at 200,000, and nothing at 3,000,000, which takes 1.3 s.
- **Should the background joints be tried on a whole shortage before any part of it reduces another joint?** Take capacity 8. The arm has (0, 0, r 150), (20, 100, r 150), (50, 300), and the wing (background) has (0, 100), (10, 200, r 200), (40, 300, r 200). The arm from 100 to 150 with the wing from 160 to 220 is forbidden. The repair shifts two of the arm's poses by 126. Take away the arm's allowances, and it passes by reducing the wing alone. About 1 in 20,000 small random shows was like that, with a zone or without.
- **Should a show that passes unmarked always pass when marked?** This is NOTES.md's open question, and it needs no tank or zone. Take capacity 6. The arm has (11, 0, a 1, r 100), (15, 72), and the wing (1, 0, r 100), (15, 9, r 100), (25, 161). It passes with no mark, and is `failing` with the wing marked.
- **Should a repaired show come back with its allowances used up?** They come back whole, and README.md doesn't say so. An editor that keeps that show and repairs it again can go beyond what the animator allowed. (10, 0), (20, 100, r 50) ends at 50 with capacity 5, and repairing that with capacity 1 ends it at 10.

## 2027-01-08, a second look, away from background joints

**Tried,** from C++ against a release build:

- Gestures of many poses, such as eased curves and waves, against ranges, speeds, zones and air. A slanted boundary made of up to 200 combinations.
- 2.7 million random shows of one joint and 86,000 of two. Those that passed with a reduction were repaired again with larger allowances, and with a larger tank if air was scarce. None threw.
- Long shows with a slow sweep, a winch, 336 combinations (78 s for an hour on a busy machine), units 100,000 times finer, and `max_advance` up to a million.
- The C++ interface: 180,000 calls and 9,000 short-lived threads leaked nothing, a 64 KB stack was enough, it links into a shared library, and it works again after running out of memory.

The cases are written as in the review above, and no joint is marked.

### Bugs, worst first

**4. A wave inside a forbidden zone is cut far below the zone, into a staircase.**

- Input: 100 frames, capacity 1000. The arm rises, waves three times and drops: it has (0, 0), then 500, 450, 500, 450, 500, 450, 500 at frames 10, 20, … 70, each with r 500, and then (80, 0). The head has only (0, 500). Both from 400 to 1000 is forbidden. The one violation is that combination, in frames 8 to 73.
- Right: no pose has to go below 399. With r 110, the repair puts all seven there and passes. README.md says that edits are small, if not always the smallest.
- Seen: `passing`, in one proposal that makes them 249, 249, 299, 299, 349, 349, 399. The arm's rise is halved, losing 251 where 101 would do. Each of the three waves costs another 50, and none of them is kept for it.

**5. One slow movement that may be reduced makes an hour's repair take minutes.**

- Input: the show of `long_show 60 64 1000 0 0`, which has no tank, with joint 0's track replaced by (0, 0), (107999, 300, r 100), as for a turntable.
- Right: a repair in seconds, since this isn't one of README.md's slow shapes. With r 0 it takes 9 s, and every pose ends at the same frame and position. With that track on joint 63 instead, r 100 takes 11 s.
- Seen: it passes after 136 s, and that pose still ends at 300. A track that sweeps to and fro, five minutes each way, takes 41 s.

**6. Two joints with a collision that no timing can avoid take minutes, and stay unrepaired.**

- Input: 108,000 frames, capacity 1000. Both joints have a pose every 30 frames from frame 0, each with a 30. The arm's positions repeat 0, 500, 0, and each 500 has r 200. The head's repeat 300, 500. The arm from 400 to 1000 with the head from 250 to 1000 is forbidden. There are 1,200 violations.
- Right: an answer in seconds, since this isn't one of README.md's slow shapes either. The head never leaves its zone, so the arm has to stop at 399 whatever the timing. With a 0, the repair passes in 0.14 s.
- Seen: `undecided` after 230 s, with 1,199 violations remaining. README.md allows that verdict, so it's the time that counts here.

**7. A shortage isn't shared in proportion when both ends of a movement have a large allowance.**

- Input: capacity 14. Joint 0 has (10, 0, r 60), (20, 60, r 60), and joint 1 has (10, 0), (20, 140, r 80). The air is short by 6 in frames 11 to 20.
- Right: NOTES.md shares it "in proportion to how far each may be reduced". Joint 0's movement can lose only its whole 60, and joint 1's may lose 80. So they lose 26 and 34, or 30 each in whole air per frame.
- Seen: joint 0 loses 40, and goes from 20 to 40. Joint 1 loses 20.

**8. Running out of memory can throw an exception other than the one that README.md names.**

- Input: `tank_levels`, under `ulimit -v 2000000`, for 130,000,000 frames, capacity 14, tank 5, and one joint with (10, 0), (20, 100).
- Right: `std::runtime_error`, as README.md says, and as happens with 200,000,000 frames.
- Seen: `std::bad_alloc`, which a handler for `std::runtime_error` doesn't catch.

### For the owner to decide

- **Should a show that passes without a tank always pass with one?** Take capacity 11. The arm has (30, 100, a 30), (50, 500, a 30), and the head (20, 200, a 30), (40, 0, r 500, a 30). The repair passes with no tank, and is `failing` with a tank of 50. About 1 in 700 small shows that passed with a reduction stopped passing when the tank grew by 50. Larger allowances can do the same.
- **Should a gesture that returns to its rest still return there?** (10, 0, r 200), (20, 400, r 200), (22, 0, r 200) comes back too fast, with capacity 1000. The repair leaves the joint at 200 for the rest of the show, although lowering the peak to 200 passes too. If the show is played in a loop, the joint then has to jump 200 at the seam, which is twice its speed, and nothing checks that.
- **May a proposal put a joint out of range in frames where it was in range?** NOTES.md allows it, but README.md says that a proposal "makes nothing else worse". Take capacity 15. The arm has (30, 950, a 30), (40, 1050, a 30), and the head (30, 0), (40, 150). The proposal for the air makes the arm (23, 950), (30, 1050), so it reaches its farthest beyond the stop ten frames sooner, and stays there.
- **Should a track that's wholly out of range be brought in?** (10, 1020, r 100), (40, 1050, r 100) is `failing`, with no proposal and capacity 1000. Putting both poses at 1000 is within their allowances, makes the movement smaller and passes the check.
