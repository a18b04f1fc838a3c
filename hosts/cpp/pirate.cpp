// A small caller. It has a pirate's greeting repaired, and prints what an animator would be shown,
// first with no tank, then with one, and then with a parrot that takes some of his air.

#include <iostream>

#include "motion.hpp"

namespace {

enum : int64_t { jaw, head, sword_arm, torso };
const char *const joint_names[] = {"jaw", "head", "sword arm", "torso", "parrot's wing"};
const char *const combination_names[] = {"the sword hits the hat"};

// Positions are in degrees, and air is in milliliters.
const motion::Figure pirate{
    .joints = {{.lowest = 0, .highest = 30, .max_speed = 6, .air_per_unit = 1},
               {.lowest = -60, .highest = 60, .max_speed = 4, .air_per_unit = 5},
               {.lowest = 0, .highest = 130, .max_speed = 5, .air_per_unit = 12},
               {.lowest = -30, .highest = 30, .max_speed = 2, .air_per_unit = 40}},
    .forbidden = {{{.joint = sword_arm, .lowest = 100, .highest = 130},
                   {.joint = head, .lowest = 25, .highest = 60}}},
    .air_capacity = 100,
};

// A pose that's locked to the soundtrack.
motion::Pose cue(int64_t frame, int64_t position, int64_t max_reduction = 0) {
  return {.frame = frame, .position = position, .is_locked = true,
          .max_advance = 0, .max_reduction = max_reduction};
}

// A pose that may come up to half a second earlier.
motion::Pose loose(int64_t frame, int64_t position) {
  return {.frame = frame, .position = position, .is_locked = false,
          .max_advance = 15, .max_reduction = 0};
}

// Six seconds at 30 frames a second: he shouts "Ahoy!", raises his sword on a drumbeat, and bows.
const motion::Show greeting{
    .frame_count = 180,
    .tracks = {{cue(20, 0), cue(23, 26, 10), cue(30, 0)},
               {loose(66, 40), loose(82, 0)},
               {loose(55, 0), cue(70, 120, 30), loose(125, 120), cue(150, 0)},
               {loose(135, 0), cue(150, 30, 10), loose(175, 0)}},
};

std::ostream &operator<<(std::ostream &out, const motion::Violation &violation) {
  out << "frames " << violation.first_frame << "-" << violation.last_frame << ": ";
  const motion::Limit &limit = violation.limit;
  switch (limit.kind) {
    case motion_Limit_range:
      return out << joint_names[limit.range] << " is out of range by " << violation.excess;
    case motion_Limit_speed:
      return out << joint_names[limit.speed] << " is too fast by " << violation.excess;
    case motion_Limit_forbidden:
      return out << combination_names[limit.forbidden];
    default:
      return out << "the air is short by " << violation.excess;
  }
}

void print_change(const char *name, int64_t before, int64_t after) {
  if (before != after) std::cout << ", " << name << " " << before << " -> " << after;
}

void print(const motion::Proposal &proposal) {
  std::cout << "\nTo clear " << proposal.clears << "\n";
  for (const motion::Edit &edit : proposal.edits) {
    std::cout << "  edit: " << joint_names[edit.pose.joint] << " pose " << edit.pose.index;
    print_change("frame", edit.old_frame, edit.new_frame);
    print_change("position", edit.old_position, edit.new_position);
    std::cout << "\n";
  }
  for (const motion::Effect &effect : proposal.effects) {
    std::cout << "  effect: " << joint_names[effect.pose.joint] << " to pose " << effect.pose.index;
    print_change("speed", effect.before.speed, effect.after.speed);
    print_change("air", effect.before.air, effect.after.air);
    std::cout << "\n";
  }
  std::cout << "  peak air in frames " << proposal.affected.first << "-" << proposal.affected.last
            << ": " << proposal.peak_air_before << " -> " << proposal.peak_air_after << "\n";
}

// Returns whether the repaired greeting passes.
bool print_repair(const motion::Figure &figure) {
  const motion::Repair repair = motion::repair(figure, greeting);

  std::cout << "As drawn:\n";
  for (const auto &violation : repair.violations) std::cout << "  " << violation << "\n";
  for (const auto &proposal : repair.proposals) print(proposal);

  const bool passes = repair.verdict == motion::Verdict::passing;
  std::cout << "\nWith these edits, the show " << (passes ? "passes." : "doesn't pass:") << "\n";
  for (const auto &violation : repair.remaining) std::cout << "  " << violation << "\n";
  return passes;
}

// Prints which gestures are made smaller for want of air, if a parrot flaps during the bow. Returns
// whether the repaired greeting passes.
bool print_parrot(bool is_background) {
  motion::Figure figure = pirate;
  figure.joints.push_back({.lowest = 0, .highest = 90, .max_speed = 6, .air_per_unit = 10,
                           .is_background = is_background});
  motion::Show show = greeting;
  show.tracks.push_back({cue(135, 0), cue(150, 90, 80), cue(175, 0)});

  const motion::Repair repair = motion::repair(figure, show);
  for (const motion::Proposal &proposal : repair.proposals) {
    if (proposal.clears.limit.kind != motion_Limit_air) continue;
    for (const motion::Edit &edit : proposal.edits) {
      if (edit.new_position == edit.old_position) continue;
      std::cout << "  " << joint_names[edit.pose.joint] << " pose " << edit.pose.index;
      print_change("position", edit.old_position, edit.new_position);
      std::cout << "\n";
    }
  }
  return repair.verdict == motion::Verdict::passing;
}

}  // namespace

int main() {
  if (!print_repair(pirate)) return 1;

  motion::Figure with_tank = pirate;
  with_tank.tank_size = motion::smallest_tank(pirate, greeting);
  std::cout << "\nA tank of " << with_tank.tank_size << " ml would carry him through the bow:\n";
  const std::vector<int64_t> levels = motion::tank_levels(with_tank, greeting);
  for (int64_t frame = 135; frame <= 165; frame += 5) {
    std::cout << "  frame " << frame << ": " << levels[frame] << " ml\n";
  }

  std::cout << "\nHere is the greeting again, with that tank.\n\n";
  if (!print_repair(with_tank)) return 1;

  std::cout << "\nWith a parrot and no tank, these give way for air:\n";
  if (!print_parrot(false)) return 1;
  std::cout << "With its wing marked as background:\n";
  return print_parrot(true) ? 0 : 1;
}
