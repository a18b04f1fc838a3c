// Tests the built library through its C++ interface.

#include <cstdio>
#include <cstdlib>
#include <thread>

#include "motion.hpp"

#define EXPECT(condition) expect(condition, #condition, __LINE__)

namespace {

void expect(bool holds, const char *condition, int line) {
  if (holds) return;
  std::fprintf(stderr, "tests.cpp:%d: expected %s\n", line, condition);
  std::exit(1);
}

motion::Figure figure_of(size_t joint_count, int64_t air_capacity) {
  motion::Joint joint{.lowest = -100, .highest = 100, .max_speed = 10, .air_per_unit = 1};
  return {.joints = std::vector(joint_count, joint), .forbidden = {}, .air_capacity = air_capacity};
}

motion::Pose pose(int64_t frame, int64_t position, int64_t advance = 0, int64_t reduce = 0) {
  return {.frame = frame, .position = position, .is_locked = false,
          .max_advance = advance, .max_reduction = reduce};
}

bool is(const motion::Violation &violation, int kind, int64_t first, int64_t last, int64_t excess) {
  return violation.limit.kind == kind && violation.first_frame == first &&
         violation.last_frame == last && violation.excess == excess;
}

void each_kind_of_violation_arrives() {
  auto figure = figure_of(2, 10);
  figure.forbidden = {{{.joint = 0, .lowest = 0, .highest = 0},
                       {.joint = 1, .lowest = 20, .highest = 40}}};
  auto found = motion::check(figure, {20, {{pose(0, 0)}, {pose(0, 0), pose(10, 110)}}});

  EXPECT(found.size() == 4);
  EXPECT(is(found[0], motion_Limit_range, 10, 19, 10) && found[0].limit.range == 1);
  EXPECT(is(found[1], motion_Limit_speed, 1, 10, 1) && found[1].limit.speed == 1);
  EXPECT(is(found[2], motion_Limit_forbidden, 2, 4, 1) && found[2].limit.forbidden == 0);
  EXPECT(is(found[3], motion_Limit_air, 1, 10, 1));
}

void empty_vectors_are_accepted() { EXPECT(motion::check(figure_of(0, 0), {1, {}}).empty()); }

template <class Call>
void invalid_input_throws(Call call) {
  try {
    call(figure_of(1, 10), {20, {{pose(5, 0), pose(5, 1)}}});
    EXPECT(false);
  } catch (const motion::InvalidInput &error) {
    EXPECT(error.problem.kind == motion_InvalidInput_pose_out_of_order);
    EXPECT(error.problem.pose_out_of_order.index == 1);
    EXPECT(std::string(error.what()) == "pose 1 of joint 0 isn't later than the pose before it");
  }
}

void a_repair_arrives_whole() {
  auto cue = pose(24, 80, 9, 60);
  cue.is_locked = true;
  auto repair = motion::repair(figure_of(1, 100), {40, {{pose(20, 0, 3), cue}}});

  EXPECT(repair.verdict == motion::Verdict::passing && repair.remaining.empty());
  EXPECT(repair.violations.size() == 1 && repair.proposals.size() == 1);
  EXPECT(repair.show.frame_count == 40);
  auto &poses = repair.show.tracks.at(0);
  EXPECT(poses.at(0).frame == 17 && poses.at(1).frame == 24 && poses.at(1).position == 70);

  auto &proposal = repair.proposals[0];
  EXPECT(is(proposal.clears, motion_Limit_speed, 21, 24, 10));
  EXPECT(proposal.edits.size() == 2 && proposal.effects.size() == 1);
  EXPECT(proposal.edits[0].old_frame == 20 && proposal.edits[0].new_frame == 17);
  EXPECT(proposal.edits[1].old_position == 80 && proposal.edits[1].new_position == 70);
  EXPECT(proposal.effects[0].before.speed == 20 && proposal.effects[0].after.speed == 10);
  EXPECT(proposal.affected.first == 17 && proposal.affected.last == 39);
  EXPECT(proposal.peak_air_before == 20 && proposal.peak_air_after == 10);
}

void the_other_verdicts_arrive() {
  auto failing = motion::repair(figure_of(1, 100), {40, {{pose(20, 0), pose(24, 80)}}});
  EXPECT(failing.verdict == motion::Verdict::failing && failing.remaining.size() == 1);
  auto hurried = motion::repair(figure_of(1, 100), {40, {{pose(20, 0, 9), pose(24, 80)}}}, 0);
  EXPECT(hurried.verdict == motion::Verdict::undecided && hurried.proposals.empty());
}

void the_tank_arrives() {
  auto figure = figure_of(1, 4);
  figure.tank_size = 7;
  motion::Show show{6, {{pose(0, 0), pose(3, 21)}}};

  auto found = motion::check(figure, show);
  EXPECT(found.size() == 1 && is(found[0], motion_Limit_air, 3, 3, 2));
  EXPECT(motion::tank_levels(figure, show) == std::vector<int64_t>({7, 4, 1, 0, 4, 7}));
  EXPECT(motion::smallest_tank(figure, show) == 9);
}

void the_mark_arrives_and_is_off_by_default() {
  auto figure = figure_of(2, 14);
  motion::Show show{60, std::vector(2, std::vector{pose(10, 0), pose(20, 100, 0, 100)})};
  auto shared = motion::repair(figure, show).show.tracks;
  EXPECT(shared.at(0).at(1).position == 70 && shared.at(1).at(1).position == 70);

  figure.joints[1].is_background = true;
  auto spared = motion::repair(figure, show).show.tracks;
  EXPECT(spared.at(0).at(1).position == 100 && spared.at(1).at(1).position == 40);

  motion::Joint unset;
  EXPECT(!unset.is_background);
}

void threads_can_call_at_once() {
  std::vector<std::jthread> threads;
  for (int thread = 0; thread < 4; thread++) {
    threads.emplace_back([] {
      for (int call = 0; call < 200; call++) a_repair_arrives_whole();
    });
  }
}

}  // namespace

int main() {
  each_kind_of_violation_arrives();
  empty_vectors_are_accepted();
  invalid_input_throws(motion::check);
  invalid_input_throws(
      [](motion::Figure figure, motion::Show show) { motion::repair(figure, show); });
  invalid_input_throws(motion::tank_levels);
  invalid_input_throws(motion::smallest_tank);
  a_repair_arrives_whole();
  the_other_verdicts_arrive();
  the_tank_arrives();
  the_mark_arrives_and_is_off_by_default();
  threads_can_call_at_once();
}
