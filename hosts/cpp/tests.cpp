// Tests the built library through its C++ interface.

#include <cstdio>
#include <cstdlib>

#include "motion.hpp"

#define EXPECT(condition) expect(condition, #condition, __LINE__)

namespace {

void expect(bool holds, const char *condition, int line) {
  if (holds) return;
  std::fprintf(stderr, "tests.cpp:%d: expected %s\n", line, condition);
  std::exit(1);
}

motion::Figure figure_of(size_t joint_count, int64_t air_capacity) {
  motion::Joint joint{.lowest = -100, .highest = 100, .max_speed = 10, .air_per_unit = 1};
  return {.joints = std::vector(joint_count, joint), .forbidden = {}, .air_capacity = air_capacity};
}

motion::Pose pose(int64_t frame, int64_t position, int64_t advance = 0, int64_t reduce = 0) {
  return {.frame = frame, .position = position, .is_locked = false,
          .max_advance = advance, .max_reduction = reduce};
}

bool is(const motion::Violation &violation, int kind, int64_t first, int64_t last, int64_t excess) {
  return violation.limit.kind == kind && violation.first_frame == first &&
         violation.last_frame == last && violation.excess == excess;
}

void each_kind_of_violation_arrives() {
  auto figure = figure_of(2, 10);
  figure.forbidden = {{{.joint = 0, .lowest = 0, .highest = 0}, {.joint = 1, .lowest = 20, .highest = 40}}};
  auto found = motion::check(figure, {20, {{pose(0, 0)}, {pose(0, 0), pose(10, 110)}}});

  EXPECT(found.size() == 4);
  EXPECT(is(found[0], motion_Limit_range, 10, 19, 10) && found[0].limit.range == 1);
  EXPECT(is(found[1], motion_Limit_speed, 1, 10, 1) && found[1].limit.speed == 1);
  EXPECT(is(found[2], motion_Limit_forbidden, 2, 3, 1) && found[2].limit.forbidden == 0);
  EXPECT(is(found[3], motion_Limit_air, 1, 10, 1));
}

void empty_vectors_are_accepted() { EXPECT(motion::check(figure_of(0, 0), {1, {}}).empty()); }

void invalid_input_throws() {
  try {
    motion::check(figure_of(1, 10), {20, {{pose(5, 0), pose(5, 1)}}});
    EXPECT(false);
  } catch (const motion::InvalidInput &error) {
    EXPECT(error.problem.kind == motion_InvalidInput_pose_out_of_order);
    EXPECT(error.problem.pose_out_of_order.index == 1);
    EXPECT(std::string(error.what()) == "pose 1 of joint 0 isn't later than the pose before it");
  }
}

}  // namespace

int main() {
  each_kind_of_violation_arrives();
  empty_vectors_are_accepted();
  invalid_input_throws();
}
