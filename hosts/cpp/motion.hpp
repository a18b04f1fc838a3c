// The library for C++, with vectors and exceptions. The generated motion.h documents each field.
// Calls share no state, so any number of threads may make them at once.
#pragma once

#include <stdexcept>
#include <string>
#include <vector>

#include "motion.h"

// These types hold motion.h's, and so need the same visibility.
#pragma GCC visibility push(hidden)

namespace motion {

using Zone = motion_Zone;
using Pose = motion_Pose;
using Limit = motion_Limit;
using Violation = motion_Violation;
using Frames = motion_Frames;
using Edit = motion_Edit;
using Load = motion_Load;
using Effect = motion_Effect;

// This is motion_Joint with a default, so that code which doesn't mention the mark leaves it off.
struct Joint {
  int64_t lowest;
  int64_t highest;
  int64_t max_speed;
  int64_t air_per_unit;
  bool is_background = false;
};

struct Figure {
  std::vector<Joint> joints;
  std::vector<std::vector<Zone>> forbidden;
  int64_t air_capacity = 0;
  int64_t tank_size = 0;
};

struct Show {
  int64_t frame_count = 0;
  std::vector<std::vector<Pose>> tracks;
};

struct Proposal {
  Violation clears;
  std::vector<Edit> edits;
  std::vector<Effect> effects;
  Frames affected;
  int64_t peak_air_before;
  int64_t peak_air_after;
};

enum class Verdict {
  passing = motion_Verdict_passing,
  failing = motion_Verdict_failing,
  undecided = motion_Verdict_undecided,
};

struct Repair {
  Verdict verdict = Verdict::undecided;
  std::vector<Violation> violations;
  std::vector<Proposal> proposals;
  Show show;
  std::vector<Violation> remaining;
};

// Thrown for input that doesn't describe a figure and a show. `problem` says where it's at fault.
struct InvalidInput : std::invalid_argument {
  InvalidInput(const std::string &message, motion_InvalidInput problem)
      : std::invalid_argument(message), problem(problem) {}

  motion_InvalidInput problem;
};

namespace detail {

// Owns all the memory of its calls' results, and turns a call that stops into an exception, so that
// the editor survives it.
class Heap {
 public:
  Heap() = default;
  Heap(const Heap &) = delete;
  Heap &operator=(const Heap &) = delete;
  ~Heap() { motion_free_heap(&heap_); }

  template <class Result, class Function, class... Arguments>
  Result call(Function function, Arguments... arguments) {
    Result result{};
    if (function(&heap_, arguments..., &result) != motion_RETURNED) {
      throw std::runtime_error(motion_stopped());
    }
    return result;
  }

 private:
  motion_Heap heap_{};
};

[[noreturn]] inline void refuse(const motion_InvalidInput &problem) {
  Heap heap;
  auto message = heap.call<motion_Text>(motion_try_explain, &problem);
  throw InvalidInput(std::string(message.data, message.size), problem);
}

// A capacity of 0 tells the library that the items are only lent, so it won't change or free them.
template <class List, class Item>
List lend(const std::vector<Item> &items) {
  return {const_cast<Item *>(items.data()), items.size(), 0};
}

template <class List>
auto to_vector(const List &list) {
  return std::vector(list.data, list.data + list.size);
}

// A figure and a show as the library reads them. It borrows from both.
class Input {
 public:
  Input(const Figure &source_figure, const Show &source_show) {
    for (auto &joint : source_figure.joints) {
      joints_.push_back({.lowest = joint.lowest, .highest = joint.highest,
                         .max_speed = joint.max_speed, .air_per_unit = joint.air_per_unit,
                         .is_background = joint.is_background});
    }
    for (auto &zones : source_figure.forbidden) {
      forbidden_.push_back({lend<motion_ZoneList>(zones)});
    }
    for (auto &poses : source_show.tracks) tracks_.push_back(lend<motion_PoseList>(poses));
    figure.joints = lend<motion_JointList>(joints_);
    figure.forbidden = lend<motion_CombinationList>(forbidden_);
    figure.air_capacity = source_figure.air_capacity;
    figure.tank_size = source_figure.tank_size;
    show.frame_count = source_show.frame_count;
    show.tracks = lend<motion_PoseListList>(tracks_);
  }

  Input(const Input &) = delete;
  Input &operator=(const Input &) = delete;

  motion_Figure figure{};
  motion_Show show{};

 private:
  std::vector<motion_Joint> joints_;
  std::vector<motion_Combination> forbidden_;
  std::vector<motion_PoseList> tracks_;
};

inline Repair copy_out(const motion_Repair &source) {
  Repair repair;
  repair.verdict = static_cast<Verdict>(source.verdict);
  repair.violations = to_vector(source.violations);
  repair.remaining = to_vector(source.remaining);
  repair.show.frame_count = source.show.frame_count;
  for (auto &poses : to_vector(source.show.tracks)) repair.show.tracks.push_back(to_vector(poses));
  for (auto &each : to_vector(source.proposals)) {
    repair.proposals.push_back({each.clears, to_vector(each.edits), to_vector(each.effects),
                                each.affected, each.peak_air_before, each.peak_air_after});
  }
  return repair;
}

}  // namespace detail

// Examines every frame of a show. It passes if there are no violations.
inline std::vector<Violation> check(const Figure &figure, const Show &show) {
  detail::Input input(figure, show);
  detail::Heap heap;
  auto result =
      heap.call<motion_ViolationListOrInvalidInput>(motion_try_check, &input.figure, &input.show);
  if (result.kind == motion_ViolationListOrInvalidInput_failed) detail::refuse(result.failed);
  return detail::to_vector(result.ok);
}

// Returns what the figure's tank holds at the end of every frame.
inline std::vector<int64_t> tank_levels(const Figure &figure, const Show &show) {
  detail::Input input(figure, show);
  detail::Heap heap;
  auto result =
      heap.call<motion_IntListOrInvalidInput>(motion_try_tank_levels, &input.figure, &input.show);
  if (result.kind == motion_IntListOrInvalidInput_failed) detail::refuse(result.failed);
  return detail::to_vector(result.ok);
}

// Returns the size of the smallest tank with which no frame would be short of air.
inline int64_t smallest_tank(const Figure &figure, const Show &show) {
  detail::Input input(figure, show);
  detail::Heap heap;
  auto result =
      heap.call<motion_IntOrInvalidInput>(motion_try_smallest_tank, &input.figure, &input.show);
  if (result.kind == motion_IntOrInvalidInput_failed) detail::refuse(result.failed);
  return result.ok;
}

// Proposes edits that clear a show's violations, and checks every frame of the result.
inline Repair repair(const Figure &figure, const Show &show,
                     uint32_t search_limit = motion_default_search_limit) {
  detail::Input input(figure, show);
  detail::Heap heap;
  auto result = heap.call<motion_RepairOrInvalidInput>(motion_try_repair, &input.figure,
                                                       &input.show, search_limit);
  if (result.kind == motion_RepairOrInvalidInput_failed) detail::refuse(result.failed);
  return detail::copy_out(result.ok);
}

}  // namespace motion

#pragma GCC visibility pop
