# Reviews

## 2027-01-08, after background joints were added

**Tried,** from C++ against a release build:

- 1.2 million small random shows against a separate model, with tanks, marks, zones, tiny search limits and numbers at their limits. No valid show threw, no proposal made anything worse or left the shortage that it named, the tank's levels were right, and marking every joint was the same as marking none.
- Shows of round numbers, each repaired with its marks, without them, and with the unmarked joints' `max_reduction` taken away.
- Hours of 64 joints with half of them marked (5 to 57 s on a busy machine, and at most about twice as long as unmarked), recorded tracks, a figure with no joints, and eight threads at once.

Below, each joint has range 0 to 1000, speed 100 and 1 air per unit. A pose is (frame, position), and may have `r`, its `max_reduction`, and `a`, its `max_advance`. Unless a case says otherwise, there are 60 frames, no tank and no forbidden combination.

### Bugs, worst first

**1. A recorded joint that starts out of range makes a repair take minutes.**

- Input: 108,000 frames, 64 joints, capacity 1000. Joint 0 eases into its range over 5 s: it has (k, 1150 - k, r 200) for k from 0 to 150. The others have a pose every 30 frames, at 0 and 100 in turn. There's one violation.
- Right: a repair in seconds. README.md gives 6 s for such an hour with 7,700 violations, and this isn't one of its slow shapes. The same track played backward, (k, 1000 + k, r 200), takes 7 s.
- Seen: it passes after 168 s. Each pose that's out of range adds about a second: 30 of them take 37 s. Adding such a joint to the benchmark hour took it from 13 s to 221 s.

**2. Near a forbidden zone, a marked joint gives nothing, and the other gives more than with no mark.**

- Input: capacity 9. The arm has (10, 200, r 50) and (30, 0, r 200). The wing is background, with (10, 0, r 200) and (50, 200, r 200). The arm from 10 to 120 together with the wing from 130 to 290 is forbidden. The one violation is the air in frames 11 to 30, short by 6.
- Right: the wing gives all that helps, which is 5 a frame, and the arm only the 1 that's still short, so it loses 20. With the wing still at 0 and the arm starting at 180, the show passes the check. Even the fallback, sharing as if unmarked, takes only 80 from each joint.
- Seen: `passing`, and the only edit makes the arm's last pose (30, 121). The arm loses 121, and the wing keeps its full size. The ticket lets a reduction be missed, but this is none of README.md's three outcomes, and the mark has the opposite of its effect.

**3. With a tank and no zone, a marked joint gives less, and the other more, than with no mark.**

- Input: capacity 8, tank 90. The arm has (10, 0) and (20, 200, r 100). The wing is background, with (0, 0), (10, 200, r 200) and (40, 300, r 150). The one violation is the air in frames 8 to 20.
- Right: the wing gives all that helps, so the arm reaches at least 140. That passes the check with the wing at (10, 90) and (40, 150). With no mark, the repair itself leaves the arm 130, with the wing at 100 and 160.
- Seen: `passing`, in one proposal that leaves the arm 100, with the wing at 130 and 190. Marking the wing moved 30 of the reduction from the wing to the arm.

Bugs 2 and 3 are rare. Of the shows of round numbers in which an unmarked joint was reduced, the marks cost the unmarked joints over 20 units more in about 1 in 1,000 with a zone, and fewer without.

### For the owner to decide

- **May an unmarked joint be reduced when the search for the background joints alone was cut short?** Today it is, and the verdict is `passing`, with no sign that a larger `search_limit` would spare it. NOTES.md allows a deeper reduction after such a search, but also has it as settled that nothing is reduced for one. Take 100 frames and capacity 31. The wing (background) has (0, 0), (60, 600, r 180), and the arm (0, 0), (60, 600, r 600). Five more joints have the same `a` on both poses: (44, 0), (51, 60), a 16; (43, 0), (54, 90), a 21; (44, 0), (55, 60), a 30; (40, 0), (46, 80), a 12; and (43, 0), (50, 110), a 12. The arm loses 120 at the default limit, 60 at 200,000, and nothing at 3,000,000, which takes 1.3 s.
- **Should the background joints be tried on a whole shortage before any part of it reduces another joint?** Take capacity 8. The arm has (0, 0, r 150), (20, 100, r 150), (50, 300), and the wing (background) has (0, 100), (10, 200, r 200), (40, 300, r 200). The arm from 100 to 150 with the wing from 160 to 220 is forbidden. The repair shifts two of the arm's poses by 126. Take away the arm's allowances, and it passes by reducing the wing alone. About 1 in 20,000 small random shows was like that, with a zone or without.
- **Should a show that passes unmarked always pass when marked?** This is NOTES.md's open question, and it needs no tank or zone. Take capacity 6. The arm has (11, 0, a 1, r 100), (15, 72), and the wing (1, 0, r 100), (15, 9, r 100), (25, 161). It passes with no mark, and is `failing` with the wing marked.
- **Should a repaired show come back with its allowances used up?** They come back whole, and README.md doesn't say so. An editor that keeps that show and repairs it again can go beyond what the animator allowed. (10, 0), (20, 100, r 50) ends at 50 with capacity 5, and repairing that with capacity 1 ends it at 10.
