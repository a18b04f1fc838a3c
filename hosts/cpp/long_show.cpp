// Times a long, busy show, and tests that it's repaired with its cues in place.
//
//     long_show MINUTES JOINTS AIR_CAPACITY [TANK_SIZE]

#include <chrono>
#include <iostream>
#include <random>

#include "motion.hpp"

namespace {

constexpr int64_t frames_per_minute = 30 * 60;

// The joint alternates between gestures and holds. A few gestures are too fast, and a third of them
// end on a cue.
std::vector<motion::Pose> random_track(std::mt19937 &random, int64_t frame_count) {
  auto between = [&](int64_t low, int64_t high) {
    return low + int64_t(random() % (high - low + 1));
  };
  std::vector<motion::Pose> poses;
  int64_t position = 0;
  for (int64_t frame = between(0, 60); frame + 40 < frame_count; frame += between(5, 90)) {
    poses.push_back({.frame = frame, .position = position, .is_locked = false,
                     .max_advance = 10, .max_reduction = 400});
    frame += between(10, 39);
    position = between(-500, 500);
    poses.push_back({.frame = frame, .position = position, .is_locked = between(0, 2) == 0,
                     .max_advance = 10, .max_reduction = 400});
  }
  return poses;
}

bool keeps_cues(const motion::Show &drawn, const motion::Show &repaired) {
  for (size_t joint = 0; joint < drawn.tracks.size(); joint++) {
    for (size_t index = 0; index < drawn.tracks[joint].size(); index++) {
      const motion::Pose &pose = drawn.tracks[joint][index];
      if (pose.is_locked && repaired.tracks.at(joint).at(index).frame != pose.frame) return false;
    }
  }
  return repaired.frame_count == drawn.frame_count;
}

template <class Work>
auto timed(const char *name, Work work) {
  auto start = std::chrono::steady_clock::now();
  auto result = work();
  std::chrono::duration<double> elapsed = std::chrono::steady_clock::now() - start;
  std::cout << name << ": " << elapsed.count() << " s\n";
  return result;
}

}  // namespace

int main(int argc, char **argv) {
  if (argc != 4 && argc != 5) {
    std::cerr << "usage: long_show MINUTES JOINTS AIR_CAPACITY [TANK_SIZE]\n";
    return 2;
  }

  std::mt19937 random(1);
  motion::Show show{.frame_count = std::stoll(argv[1]) * frames_per_minute, .tracks = {}};
  motion::Figure figure{.joints = {}, .forbidden = {}, .air_capacity = std::stoll(argv[3])};
  if (argc == 5) figure.tank_size = std::stoll(argv[4]);
  for (int64_t joint = 0; joint < std::stoll(argv[2]); joint++) {
    figure.joints.push_back(
        {.lowest = -495, .highest = 495, .max_speed = 40, .air_per_unit = 1 + joint % 3});
    show.tracks.push_back(random_track(random, show.frame_count));
    if (joint % 4 == 1) {
      figure.forbidden.push_back({{.joint = joint - 1, .lowest = 400, .highest = 500},
                                  {.joint = joint, .lowest = 400, .highest = 500}});
    }
  }

  auto violations = timed("check", [&] { return motion::check(figure, show); });
  auto repair = timed("repair", [&] { return motion::repair(figure, show); });
  std::cout << violations.size() << " violations, " << repair.proposals.size() << " proposals, "
            << repair.remaining.size() << " remaining"
            << (repair.verdict == motion::Verdict::undecided ? ", undecided\n" : "\n");
  return repair.verdict == motion::Verdict::passing && keeps_cues(show, repair.show) ? 0 : 1;
}
