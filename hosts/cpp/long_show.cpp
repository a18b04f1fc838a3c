// Times a long, busy show, and tests that it's repaired with its cues in place.
//
//     long_show MINUTES JOINTS AIR_CAPACITY [TANK_SIZE [MAX_ADVANCE [BACKGROUND_JOINTS]]]

#include <chrono>
#include <iostream>
#include <random>

#include "motion.hpp"

namespace {

constexpr int64_t frames_per_minute = 30 * 60;

// The joint alternates between gestures and holds. A few gestures are too fast, and a third of them
// end on a cue.
std::vector<motion::Pose> random_track(std::mt19937 &random, int64_t frame_count,
                                       int64_t max_advance) {
  auto between = [&](int64_t low, int64_t high) {
    return low + int64_t(random() % (high - low + 1));
  };
  std::vector<motion::Pose> poses;
  int64_t position = 0;
  for (int64_t frame = between(0, 60); frame + 40 < frame_count; frame += between(5, 90)) {
    poses.push_back({.frame = frame, .position = position, .is_locked = false,
                     .max_advance = max_advance, .max_reduction = 400});
    frame += between(10, 39);
    position = between(-500, 500);
    poses.push_back({.frame = frame, .position = position, .is_locked = between(0, 2) == 0,
                     .max_advance = max_advance, .max_reduction = 400});
  }
  return poses;
}

bool keeps_cues(const motion::Show &drawn, const motion::Show &repaired) {
  for (size_t joint = 0; joint < drawn.tracks.size(); joint++) {
    for (size_t index = 0; index < drawn.tracks[joint].size(); index++) {
      const motion::Pose &pose = drawn.tracks[joint][index];
      if (pose.is_locked && repaired.tracks.at(joint).at(index).frame != pose.frame) return false;
    }
  }
  return repaired.frame_count == drawn.frame_count;
}

void print_reductions_for_air(const motion::Figure &figure, const motion::Repair &repair) {
  int64_t background = 0, unmarked = 0;
  for (const motion::Proposal &proposal : repair.proposals) {
    if (proposal.clears.limit.kind != motion_Limit_air) continue;
    for (const motion::Edit &edit : proposal.edits) {
      if (edit.new_position == edit.old_position) continue;
      (figure.joints[edit.pose.joint].is_background ? background : unmarked)++;
    }
  }
  std::cout << "poses reduced for air: " << background << " background, " << unmarked
            << " unmarked\n";
}

template <class Work>
auto timed(const char *name, Work work) {
  auto start = std::chrono::steady_clock::now();
  auto result = work();
  std::chrono::duration<double> elapsed = std::chrono::steady_clock::now() - start;
  std::cout << name << ": " << elapsed.count() << " s\n";
  return result;
}

}  // namespace

int main(int argc, char **argv) {
  if (argc < 4 || argc > 7) {
    std::cerr << "usage: long_show MINUTES JOINTS AIR_CAPACITY"
                 " [TANK_SIZE [MAX_ADVANCE [BACKGROUND_JOINTS]]]\n";
    return 2;
  }

  std::mt19937 random(1);
  motion::Show show{.frame_count = std::stoll(argv[1]) * frames_per_minute, .tracks = {}};
  motion::Figure figure{.joints = {}, .forbidden = {}, .air_capacity = std::stoll(argv[3])};
  if (argc > 4) figure.tank_size = std::stoll(argv[4]);
  const int64_t max_advance = argc > 5 ? std::stoll(argv[5]) : 10;
  const int64_t background_joints = argc > 6 ? std::stoll(argv[6]) : 0;
  for (int64_t joint = 0; joint < std::stoll(argv[2]); joint++) {
    figure.joints.push_back({.lowest = -495, .highest = 495, .max_speed = 40,
                             .air_per_unit = 1 + joint % 3,
                             .is_background = joint < background_joints});
    show.tracks.push_back(random_track(random, show.frame_count, max_advance));
    if (joint % 4 == 1) {
      figure.forbidden.push_back({{.joint = joint - 1, .lowest = 400, .highest = 500},
                                  {.joint = joint, .lowest = 400, .highest = 500}});
    }
  }

  auto violations = timed("check", [&] { return motion::check(figure, show); });
  auto repair = timed("repair", [&] { return motion::repair(figure, show); });
  std::cout << violations.size() << " violations, " << repair.proposals.size() << " proposals, "
            << repair.remaining.size() << " remaining"
            << (repair.verdict == motion::Verdict::undecided ? ", undecided\n" : "\n");
  print_reductions_for_air(figure, repair);
  return repair.verdict == motion::Verdict::passing && keeps_cues(show, repair.show) ? 0 : 1;
}
