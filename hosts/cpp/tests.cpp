// Tests the built library as the trainer calls it.
#include <cmath>
#include <cstdio>
#include <cstdlib>
#include <string>

#include "rapid.hpp"

#define EXPECT(condition) expect(condition, #condition, __LINE__)

namespace {

void expect(bool is_true, const char *condition, int line) {
  if (is_true) return;
  std::printf("tests.cpp:%d: failed: %s\n", line, condition);
  std::exit(1);
}

// Whether an action is refused with a message that has these words.
template <class Action>
bool is_refused(const char *words, Action action) {
  try {
    action();
  } catch (const std::invalid_argument &error) {
    return std::string(error.what()).find(words) != std::string::npos;
  }
  return false;
}

const rapid::Boat paddle_raft = {4.3, 2.0, 4, 70.0, 0.7};
const rapid::Launch bow_first = {{0, 0}, 0};

rapid::River steady(double speed) { return {{{0, 0}, 1.0, 1, {{speed, 0}}}}; }

void test_a_run_outlives_its_arguments_and_can_be_moved() {
  rapid::Run first(steady(2), paddle_raft, bow_first);
  rapid::Run run = std::move(first);
  run.advance_to(5000);
  EXPECT(run.now_ms() == 5000);
  EXPECT(std::abs(run.motion().position.x - 10) < 1e-9);
  EXPECT(run.sections().size() == 8);
}

void test_a_bad_setup_is_refused() {
  auto refuses_river = [](const char *words, const rapid::River &river) {
    return is_refused(words, [&] { rapid::Run(river, paddle_raft, bow_first); });
  };
  EXPECT(refuses_river("CurrentMap", steady(10.1)));
  EXPECT(refuses_river("CurrentMap", steady(NAN)));

  rapid::River river = steady(1);
  for (int64_t columns : {-1, 0, 2}) {
    river.currents.columns = columns;
    EXPECT(refuses_river("CurrentMap", river));
  }

  rapid::Boat boat = paddle_raft;
  boat.rows = 0;
  EXPECT(is_refused("Boat", [&] { rapid::Run(steady(1), boat, bow_first); }));
  EXPECT(is_refused("Launch", [] { rapid::Run(steady(1), paddle_raft, {{0, 0}, INFINITY}); }));
}

void test_a_run_survives_a_bad_call() {
  rapid::Run run(steady(2), paddle_raft, bow_first);
  run.advance_to(100);
  EXPECT(is_refused("backward", [&] { run.advance_to(99); }));
  EXPECT(is_refused("24 hours", [&] { run.advance_to(INT64_MAX); }));
  run.advance_to(200);
  EXPECT(run.now_ms() == 200);
}

}  // namespace

int main() {
  test_a_run_outlives_its_arguments_and_can_be_moved();
  test_a_bad_setup_is_refused();
  test_a_run_survives_a_bad_call();
  std::puts("The C++ tests passed.");
}
