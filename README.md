# Animatronic Motion Check

An animator can draw a gesture that a mechanical figure can't perform. This library finds such gestures for a show editor that's written in C++. It checks every frame of a show against the figure's limits. It can then repair the show, by proposing edits that start movements earlier or, where no permitted timing will do, make them smaller. Playback and control of the machinery stay with the caller.

## Check and repair a show

A *figure* is a set of *joints* that share one supply of air. A *show* gives each joint a *track* of *poses*, and each pose says where the joint is at one frame. A *violation* is a run of frames that all break the same limit.

This program, [example.cpp](hosts/cpp/example.cpp), checks and repairs a show in which an arm moves too fast:

```cpp
#include <iostream>

#include "motion.hpp"

int main() {
  motion::Joint arm{.lowest = 0, .highest = 130, .max_speed = 5, .air_per_unit = 12};
  motion::Figure figure{.joints = {arm}, .air_capacity = 100};

  // The arm has to reach 120 on a drumbeat in frame 70. It may set off up to 15 frames early.
  motion::Show show{.frame_count = 90,
                    .tracks = {{{.frame = 55, .position = 0, .max_advance = 15},
                                {.frame = 70, .position = 120, .is_locked = true}}}};

  for (const motion::Violation &violation : motion::check(figure, show)) {
    std::cout << "Frames " << violation.first_frame << " to " << violation.last_frame
              << " are over a limit by " << violation.excess << ".\n";
  }

  motion::Repair repair = motion::repair(figure, show);
  if (repair.verdict == motion::Verdict::passing) {
    std::cout << "It passes if the arm starts at frame " << repair.show.tracks[0][0].frame << ".\n";
  }
}
```

Build the library once, from the top of this project:

    stet release --lib c motion.stet -o dist/c
    (cd dist/c && cc -O2 -c motion_rt.c motion_try.c)

Then build the program and run it:

```sh
c++ -std=c++20 -Idist/c -Ihosts/cpp hosts/cpp/example.cpp dist/c/*.o dist/c/libmotion.a -pthread -o dist/example
dist/example
```

It prints this:

```text
Frames 56 to 70 are over a limit by 3.
It passes if the arm starts at frame 46.
```

[motion.hpp](hosts/cpp/motion.hpp) is the interface, and the generated dist/c/motion.h documents each field. [pirate.cpp](hosts/cpp/pirate.cpp) is a larger example that's built in the same way. It repairs a pirate's greeting, and prints [this report](hosts/cpp/pirate.txt).

## What goes in

Numbers are whole, in units that you choose, so choose fine ones.

A joint travels at a steady speed from one pose to the next, which is called a *movement*. Between two poses at the same position it stands still, which is a *hold*. A figure has four kinds of limit:

- **Range.** Each joint has to stay between its `lowest` and `highest` positions.
- **Speed.** Each joint may travel up to its `max_speed` in a frame.
- **Forbidden combinations.** A *zone* is a span of one joint's positions. Each combination in `forbidden` is a list of zones, such as "arm above 100 and head beyond 25", that mustn't all be occupied in one frame. If they are, that's a *collision*.
- **Air.** A joint draws `air_per_unit` for each unit of travel, and all the joints together may draw `air_capacity` in a frame. If they need more, that's a *shortage*.

A movement's speed and its air are rounded up in each frame.

A joint occupies a zone in a frame if any point of its way from its position in the frame before to its position in this one lies in the zone. Both ends of the way count, as do both ends of the zone. In frame 0, only its position counts. So a collision also covers the frame in which a joint gets out, and a near miss within one frame is reported too: an arm that's out at frame 14.5 and a head that's in at 14.8 collide in frame 15.

Each pose has *allowances*, which say how far a repair may change it. **By default, it can't be changed at all.**

| Field | Meaning |
|-|-|
| `max_advance` | The pose may come this many frames earlier. It never comes later than drawn, or passes another pose of its joint. |
| `max_reduction` | Its position may shift this far to make a movement smaller, which is called a *reduction*. Give this to both poses of a hold, and not to a pose that must keep its position. |
| `is_locked` | The pose is tied to speech or music, and keeps its frame whatever `max_advance` says. Its `max_reduction` still applies. |

Frames, positions, allowances and a joint's limits have to fit in 32 bits. Bad input throws `motion::InvalidInput`, which names the joint or pose. Running out of memory throws `std::runtime_error` or `std::bad_alloc`, so catch both.

## What comes out

`motion::check` returns the show's violations, and the show passes if there are none. Each one gives its limit, its frames, and how far its worst frame is over the limit.

`motion::repair` mends each violation in *parts*. A part is a pose or a hold that's out of range, one movement that's too fast, a collision, or the frames of a shortage in which the same movements draw the air. For each part, the repair first searches for a *timing*, which is a permitted choice of frames for the poses. Only if no timing clears the part does it look for a reduction, along with whatever timing keeps that small.

One search tries at most `search_limit` choices of timing, and is *cut short* if it needs more. That limit is the optional third argument of `motion::repair`, and is 20,000 by default. If the search for timing alone is cut short, nothing is reduced for that part. The later searches, which look for a reduction's timing, can be cut short too, and a reduction may still be made after that.

The result has the drawn show's `violations`, a list of `proposals`, the repaired `show`, the violations that are `remaining` in it, and a `verdict`.

| Verdict | Meaning |
|-|-|
| `passing` | Every frame of the repaired show was checked again, and none breaks a limit. |
| `failing` | No permitted timing makes the show pass, and no reduction was found for the violations that remain. |
| `undecided` | A part had too many timings to rule out, alone or with a reduction, so nothing was reduced for it. Narrow `max_advance` around it, or pass a larger `search_limit`. |

A *proposal* clears one part and makes nothing else worse. Range and speed are judged pose by pose for that, and air and collisions frame by frame. The proposal lists its `edits` to the poses, their `effects` on each movement's speed and air, the frames that are `affected`, and the peak air in those frames before and after.

Proposals build on one another, so apply them in order, and stop wherever you like. A later proposal may take back an earlier one's change of timing. It never takes back a reduction, even one that it makes needless.

## How far movements are reduced

A shortage is shared among the movements that cause it, in proportion to how much each can really lose. That's never more than its size, whichever of its poses has the allowance. A joint's movements in one direction each count for what they could lose alone, even if they draw on one allowance.

Poses that are pulled out of a zone stop at its *edge*, which is the position just outside it, where that's permitted and enough. Stopping at the edge comes first, even where it costs a movement far more than passing the edge would. For example, an arm goes from 410 to 900 in a zone that starts at 400, and collides only as it sets off. It's left going from 399 to 403, although 301 to 791 would clear the collision too. A smaller `max_reduction` on the pose that's deep in the zone limits that loss.

## The tank

A figure may have one tank of air, which all its joints share. Its `tank_size` is 0 by default, and it's full before frame 0. In each frame, the joints may draw the capacity plus what the tank held at the end of the frame before. What's left over is the tank's new level, up to its size. If they draw more, the frame is short by the difference and leaves the tank empty, and nothing is owed to later frames.

```cpp
motion::Joint arm{.lowest = 0, .highest = 1000, .max_speed = 100, .air_per_unit = 1};
motion::Figure figure{.joints = {arm}, .air_capacity = 10, .tank_size = 32};
motion::Show show{.frame_count = 60,
                  .tracks = {{{.frame = 10, .position = 0}, {.frame = 20, .position = 150}}}};

// The arm draws 15 in each of frames 11 to 20, which is 5 more than the supply.
motion::check(figure, show);          // The air is short by 5 in frames 17 to 20.
motion::tank_levels(figure, show);    // 32 up to frame 10, then 27, 22, 17, 12, 7, 2, 0, 0, 0, 0, 10, ...
motion::smallest_tank(figure, show);  // 50
```

`tank_levels` gives the level at the end of every frame. `smallest_tank` gives the smallest tank with which no frame would be short, whatever the figure's own tank and the show's other violations. Both refuse bad input as the check does, and `smallest_tank` also refuses an answer that doesn't fit in 64 bits.

With a tank, a part of a shortage is caused by all the movements that draw air from when the tank was last full to the part's last frame. A repair may also move an earlier movement to give the tank time to refill. A proposal may lower the tank's level, even outside its `affected` frames, but it leaves no frame shorter of air, however much later that frame comes.

## Background joints

Set a joint's `is_background` to *mark* it as one that gives way first when air is short. No joint is marked by default.

```cpp
motion::Joint arm{.lowest = 0, .highest = 1000, .max_speed = 100, .air_per_unit = 1};
motion::Joint wing = arm;
wing.is_background = true;
motion::Figure figure{.joints = {arm, wing}, .air_capacity = 14};
std::vector<motion::Pose> gesture{{.frame = 10, .position = 0},
                                  {.frame = 20, .position = 100, .max_reduction = 100}};

// The arm still reaches 100, and the wing 40. With no mark, both would reach 70.
motion::repair(figure, {.frame_count = 60, .tracks = {gesture, gesture}});
```

Timing still comes first, so an unmarked joint's poses may come earlier to spare a background joint. If no timing will do, each part of a shortage gets the first of these that's found to work:

1. The background joints share it.
2. They give all that helps, near a forbidden zone too, and the other joints share what's still short. This is passed over if the next would take less, in all, from the other joints' movements.
3. All the joints share it, as if none were marked.

A background joint still needs its `max_reduction`, and only gives way for a shortage that it helps to cause. The mark makes no difference to the check, the tank's levels or the smallest tank, or to which joint gives way for range, speed or a collision. Marking every joint is the same as marking none.

## Known limits

- **A reduction may be missed.** Only the movements in a violation are reduced for it, even if shrinking some other movement would have made room. And one part of a shortage can use up an allowance that the next one needed, so marks, a larger tank or larger allowances may turn `passing` into `failing`.
- **Repair the drawn show, and not a repaired one.** A repaired show comes back with its allowances whole, so repairing it again can exceed what the animator allowed.
- **A repair may leave a joint away from its rest,** if that pose has a `max_reduction`. The seam of a looped show isn't checked.
- **A joint may be out of range for longer.** While a pose stays out of range, a proposal may leave its joint out of range in more frames, though no farther.
- **A track that's wholly out of range needn't be brought in,** even if its allowances would reach.
- **An unmarked joint may be reduced where a larger `search_limit` would spare it.** That can happen if the search with the background joints alone is cut short, and the verdict can still be `passing`.
- **With a tank, a background joint can give less than would help,** so that another joint loses more than it had to. In one such show, an arm keeps 130 of its 200 units, where a smaller movement of the background wing would have let it keep 140. That's rare, and can happen near a forbidden zone too. The other joints still lose no more for that part of the shortage than they would with no marks.

## Speed

An hour of 64 joints at 30 frames a second is checked in about 1 s, and its 7,700 violations are repaired in about 6 s. That's so with a tank and occasional shortages too, and with half of the joints marked as background. A reduction that background joints can't bear alone takes up to a few times as long as with no marks. Dozens of joints that are short of air throughout are far slower: each part that's left undecided takes about a second, so a minute of such a show can take over a minute.

A call has no time limit, and a few shapes of show take time that grows with the square of their length. Each of these takes from 2 to about 30 s:

- Four minutes of a track that has a pose in every frame, all free to come earlier. A locked pose every few seconds avoids that.
- A collision between two such tracks that lasts for 100 s.
- A 16-minute hold that may be reduced, and that another joint runs into every 2 s.
- Sixteen minutes of a track at top speed, with no hold or locked pose.

One slow movement that lasts the whole show and may be reduced, such as a turntable's, can make that hour of 64 joints take minutes. Giving it no `max_reduction` avoids that.

A tank adds three slow shapes. A larger capacity avoids them all.

- A shortage that needs a reduction, long after the tank was last full. Every movement since then shares it, so the time grows with the square of their number. After ten minutes of 8 joints, or one minute of 64, each part of the shortage takes 2 to 4 s.
- A tank that stays dry. The time grows with the square of how long, and four minutes of a track with a pose in every frame take about 8 s.
- A shortage among many joints that timing can nearly clear, or that has other violations inside it. Each part that's left undecided takes about 10 s with 64 joints, and longer if the tank has been draining for minutes. A show whose supply is below its average draw can take many minutes once its tank has run dry.

With a tank, a repair also keeps 16 bytes for each frame.

## What's proved, and what's only tested

What's proved holds for every call that returns a result, with a tank or without. The proofs round air and speed up as the check does. [core/meaning.stet](core/meaning.stet) defines what breaking a limit means, [repair/remedy.stet](repair/remedy.stet) what it means for timing to fail, and [repair/promises.stet](repair/promises.stet) what a proposal promises.

**Proved of checking**

- Every frame that breaks a limit is reported, and no other, both before and after a repair. How the frames are grouped, and the amounts over a limit, are only tested.
- A repaired show is marked as passing exactly when none of its frames breaks a limit. No joint then has to go farther in one frame than its speed allows.
- In a show that passes, as drawn or repaired, no forbidden combination occurs at any instant, at a frame or between two. That's for joints that move steadily from pose to pose, with nothing rounded.
- A show that passes, as drawn or repaired, never spends air that it doesn't have: over any run of frames, the joints draw no more than the tank's size plus the supply in those frames.
- `tank_levels` gives the right level for every frame.
- The smallest tank is exact: with it no frame is short, and with any smaller one some frame is. For input that the check accepts, `smallest_tank` refuses only an answer that doesn't fit in 64 bits.

**Proved of timing**

- If some permitted timing of the drawn show would pass, no movement is reduced.
- A proposal reduces a movement only if no permitted timing clears its part without making something else worse. That's judged on the show as the earlier proposals left it.
- A joint whose `air_per_unit` is 0 is never reduced for a shortage of air.
- A show is marked as failing only if no permitted timing of the repaired show would pass.
- A show is undecided exactly when a part that's still broken was given up after one of its searches was cut short. That a search isn't cut short before its limit is only tested.

**Proved of background joints**

- For each part of a shortage, an unmarked joint is made smaller only after the background joints were tried alone, and nothing was found. That doesn't prove that they couldn't have borne it.
- The mark never changes which frames the check reports, the tank's levels or the smallest tank. That it doesn't change the amounts over a limit is only tested.

**Proved of proposals**

- Applying the proposals' edits in order to the drawn show gives exactly the repaired one. Each edit is a real change, and gives the frame and position that its pose had before.
- A proposal's effects are the movements that it changes, apart from standing still, with the right speed and air before and after. Outside its `affected` frames, every joint keeps its position, speed and air. Its two peaks are the most air drawn inside them.

**Checked on every call,** after each proposal, by a test that's proved to catch any breach: locked poses keep their frames, the show keeps its length, poses stay in order and within their allowances, and no movement is larger than drawn or turned around. So those hold wherever you stop. A breach would be a bug, and would throw.

**Only tested,** besides what's named above:

- Each proposal clears what it says and makes nothing else worse, which includes any later frame's shortfall. This is compared with a plain model on random shows.
- Marking every joint gives the same repair as marking none, and so does marking any joints of a figure that has plenty of air.
- Which movements are reduced, and how far. That includes sparing a joint if timing makes the others' reductions enough, and having the background joints give all that helps. It also includes stopping at a zone's edge, sharing by what each movement can lose, and marks costing the other joints no more.
- A collision at a pose, with joints that never leave their zones, is decided at the default search limit. That no timing is missed for it is proved.
- Edits are small, and `affected` is narrow. They aren't always the smallest possible.
- Valid input is accepted, a refusal names what's at fault, calls finish without throwing, and the C++ interface passes everything through.
