# Animatronic Motion Check

A library for a show editor written in C++. It checks every frame of a mechanical figure's performance against its joints' ranges and speeds, its forbidden pose combinations and its shared air supply. It then proposes edits that start movements earlier or, where no permitted timing will do, make them smaller. Playback and control of the machinery stay with the caller.

## Try it

    stet release --lib c motion.stet -o dist/c
    (cd dist/c && cc -O2 -c motion_rt.c motion_try.c)
    c++ -std=c++20 -Idist/c -Ihosts/cpp hosts/cpp/pirate.cpp dist/c/*.o dist/c/libmotion.a -pthread -o dist/pirate
    dist/pirate

That repairs a pirate's greeting, and prints [this report](hosts/cpp/pirate.txt). Build your own program the same way:

```cpp
#include <iostream>
#include "motion.hpp"

int main() {
  motion::Joint arm{.lowest = 0, .highest = 130, .max_speed = 5, .air_per_unit = 12};
  motion::Figure figure{.joints = {arm}, .air_capacity = 100};
  motion::Show show{.frame_count = 90,
                    .tracks = {{{.frame = 55, .position = 0, .max_advance = 15},
                                {.frame = 70, .position = 120, .is_locked = true}}}};

  motion::Repair repair = motion::repair(figure, show);
  if (repair.verdict == motion::Verdict::passing) {
    std::cout << "Start at frame " << repair.show.tracks[0][0].frame << "\n";  // 46
  }
}
```

[motion.hpp](hosts/cpp/motion.hpp) is the interface, and the generated dist/c/motion.h documents each field.

## What goes in

Numbers are whole, in units that you choose, so choose fine ones. Each joint has a track of poses, and travels at a steady speed from one to the next. It draws `air_per_unit` for each unit of travel, and all the joints together may draw `air_capacity` in a frame. A forbidden combination is a list of zones, such as "arm above 100 and head beyond 25", that mustn't all be occupied in one frame.

Each pose says how far a repair may change it. **By default, it can't be changed at all.**

| Field | Meaning |
|-|-|
| `max_advance` | The pose may come this many frames earlier. |
| `is_locked` | It's tied to speech or music, and keeps its frame whatever `max_advance` says. |
| `max_reduction` | Its position may shift this far to make a movement smaller. Give it to both poses of a hold. |

## What comes out

`motion::check` returns the violations. `motion::repair` also returns proposals, the repaired show, the violations that remain, and a verdict. A proposal has the violation that it clears, its edits, and their effects on each movement's speed and air. Proposals build on one another, so apply them in order, and stop wherever you like.

| Verdict | Meaning |
|-|-|
| `passing` | Every frame of the repaired show was checked again, and none breaks a limit. |
| `failing` | No permitted edit was found for the violations that remain. |
| `undecided` | A violation had too many timings to rule out, so nothing was reduced for it. Narrow `max_advance` around it, or pass a larger `search_limit`. |

Bad input throws `motion::InvalidInput`, which names the joint or pose. Running out of memory throws `std::runtime_error`.

An hour of 64 joints at 30 frames a second is checked in about 1 s, and its 7,700 violations are repaired in about 5 s. Dozens of joints that are short of air throughout are far slower: each undecided overload takes about a second, so a minute of such a show can take over a minute.

## What's proved

These hold for every call that returns a result. [core/meaning.stet](core/meaning.stet) defines what breaking a limit means.

- Every frame that breaks a limit is reported, and no other, both before and after a repair.
- A repaired show is marked as passing exactly when none of its frames breaks a limit. No joint then has to go farther in one frame than its speed allows.
- A reduction is only looked for once the search for that violation's timing has ended with none, and never when that search was cut short. That the search overlooks no timing is only tested.

**Checked on every call,** by a test that's proved to catch any breach: locked poses keep their frames, the show keeps its length, poses stay in order and within their allowances, and no movement grows or turns around. A breach would be a bug, and would throw.

**Only tested:**

- The search finds a timing whenever there is one. It's compared with trying every timing of small random shows, and run on larger ones that are known to have an answer.
- The proposals add up to the repaired show, each clears what it says and makes nothing else worse, and the effects and the amounts over a limit are right.
- Edits are small. They aren't always the smallest possible, and a reduction that would work can be missed.
- Valid input is accepted, calls finish, and the C++ interface passes everything through.
