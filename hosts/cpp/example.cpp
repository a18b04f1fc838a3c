#include <iostream>

#include "motion.hpp"

int main() {
  motion::Joint arm{.lowest = 0, .highest = 130, .max_speed = 5, .air_per_unit = 12};
  motion::Figure figure{.joints = {arm}, .air_capacity = 100};

  // The arm has to reach 120 on a drumbeat in frame 70. It may set off up to 15 frames early.
  motion::Show show{.frame_count = 90,
                    .tracks = {{{.frame = 55, .position = 0, .max_advance = 15},
                                {.frame = 70, .position = 120, .is_locked = true}}}};

  for (const motion::Violation &violation : motion::check(figure, show)) {
    std::cout << "Frames " << violation.first_frame << " to " << violation.last_frame
              << " are over a limit by " << violation.excess << ".\n";
  }

  motion::Repair repair = motion::repair(figure, show);
  if (repair.verdict == motion::Verdict::passing) {
    std::cout << "It passes if the arm starts at frame " << repair.show.tracks[0][0].frame << ".\n";
  }
}
