// Tests the built library as the trainer calls it.
#include <algorithm>
#include <cmath>
#include <cstdio>
#include <cstdlib>
#include <ctime>
#include <random>
#include <string>

#include "rapid.hpp"

#define EXPECT(condition) expect(condition, #condition, __LINE__)

namespace {

void expect(bool is_true, const char *condition, int line) {
  if (is_true) return;
  std::printf("tests.cpp:%d: failed: %s\n", line, condition);
  std::exit(1);
}

// Whether an action is refused with a message that has these words.
template <class Action>
bool is_refused(const char *words, Action action) {
  try {
    action();
  } catch (const std::invalid_argument &error) {
    return std::string(error.what()).find(words) != std::string::npos;
  }
  return false;
}

const rapid::Boat paddle_raft = {4.3, 2.0, 4, 70.0, 0.7, 30.0};
const rapid::Launch bow_first = {{0, 0}, 0};

// One who hears everything and takes 400 ms, and one who hears nothing.
const std::vector<rapid::Person> pair = {
    {{1, rapid_Side_left}, 75, 100, 1.0, 400},
    {{1, rapid_Side_right}, 75, 100, 0.0, 400},
};

rapid::River steady(double speed) { return {{{0, 0}, 1.0, 1, {{speed, 0}}}}; }

void test_a_run_outlives_its_arguments_and_can_be_moved() {
  rapid::Run first(steady(2), paddle_raft, pair, bow_first, 1);
  rapid::Run run = std::move(first);
  run.advance_to(5000);
  EXPECT(run.now_ms() == 5000);
  EXPECT(std::abs(run.motion().position.x - 10) < 1e-9);
  EXPECT(run.sections().size() == 8);
}

void test_a_bad_setup_is_refused() {
  auto refuses_river = [](const char *words, const rapid::River &river) {
    return is_refused(words, [&] { rapid::Run(river, paddle_raft, pair, bow_first, 1); });
  };
  EXPECT(refuses_river("CurrentMap", steady(10.1)));
  EXPECT(refuses_river("CurrentMap", steady(NAN)));

  rapid::River river = steady(1);
  for (int64_t columns : {-1, 0, 2}) {
    river.currents.columns = columns;
    EXPECT(refuses_river("CurrentMap", river));
  }

  river = steady(1);
  river.rocks = {{{9, 9}, 1}, {{0, 0}, 1}};
  EXPECT(refuses_river("on rock 1", river));
  river.rocks = {{{9, 9}, -1}};
  EXPECT(refuses_river("Rock", river));

  river = steady(1);
  river.waves = {{{9, -9}, {9, 9}, 1.0, 0.5}};
  EXPECT(refuses_river("Wave", river));

  rapid::Boat boat = paddle_raft;
  boat.rows = 0;
  EXPECT(is_refused("Boat", [&] { rapid::Run(steady(1), boat, pair, bow_first, 1); }));
  EXPECT(is_refused("Launch", [] { rapid::Run(steady(1), paddle_raft, pair, {{0, 0}, NAN}, 1); }));

  auto refuses_second = [](const char *words, const rapid::Person &second) {
    return is_refused(words, [&] {
      rapid::Run(steady(1), paddle_raft, {pair[0], second}, bow_first, 1);
    });
  };
  EXPECT(refuses_second("person 1's seat is already taken", pair[0]));
  EXPECT(refuses_second("person 1's seat isn't in", {{4, rapid_Side_left}, 75, 100, 1, 0}));
  EXPECT(refuses_second("person 1's seat isn't in the raft", {{1, 7}, 75, 100, 1, 0}));
  EXPECT(refuses_second("Person", {{1, rapid_Side_left}, 75, 100, 1, -1}));
}

void test_the_first_person_with_a_bad_seat_is_named() {
  for (int side = 2; side <= UINT8_MAX; side++) {
    for (size_t who = 0; who < 3; who++) {
      std::vector<rapid::Person> people = {pair[0], pair[1], {{2, rapid_Side_left}, 75, 100, 1, 0}};
      auto start = [&] { rapid::Run(steady(1), paddle_raft, people, bow_first, 1); };
      auto refusal = [](size_t index) {
        return "person " + std::to_string(index) + "'s seat isn't in the raft";
      };

      people[who].seat.side = static_cast<rapid_Side>(side);
      EXPECT(is_refused(refusal(who).c_str(), start));
      people[1].seat.row = 4;
      EXPECT(is_refused(refusal(std::min<size_t>(who, 1)).c_str(), start));
    }
  }
}

void test_a_run_survives_a_bad_call() {
  rapid::Run run(steady(2), paddle_raft, pair, bow_first, 1);
  run.advance_to(100);
  EXPECT(is_refused("backward", [&] { run.advance_to(99); }));
  EXPECT(is_refused("24 hours", [&] { run.advance_to(INT64_MAX); }));
  EXPECT(is_refused("command", [&] { run.call(200); }));
  EXPECT(is_refused("", [&] { run.timeline(SIZE_MAX); }));
  run.advance_to(200);
  EXPECT(run.now_ms() == 200);
}

void test_calls_and_responses_reach_the_trainer() {
  rapid::Run run(steady(0), paddle_raft, pair, bow_first, 1);
  run.advance_to(33);
  EXPECT(run.call(rapid_Command_forward).at_ms == 33);
  run.advance_to(1000);

  std::vector<rapid::Event> events = run.timeline();
  EXPECT(events.size() == 4);
  EXPECT(events[1].what.kind == rapid_Happening_heard && events[1].what.heard.paddler == 0);
  EXPECT(events[2].what.kind == rapid_Happening_missed && events[2].what.missed.paddler == 1);
  EXPECT(events[3].what.kind == rapid_Happening_responded && events[3].at_ms == 440);
  EXPECT(run.timeline(4).empty());

  std::vector<rapid::Member> members = run.members();
  EXPECT(members[0].strokes == 1 && members[0].doing.value.command == rapid_Command_forward);
  EXPECT(members[1].strokes == 0 && !members[1].doing.is_some);
}

void test_a_drill_reaches_the_trainer_and_a_bad_one_is_refused() {
  rapid::Run run(steady(2), paddle_raft, pair, bow_first, 1);
  for (int64_t nobody : {int64_t{2}, int64_t{-1}, INT64_MIN, INT64_MAX}) {
    const std::string words = "there's no person " + std::to_string(nobody);
    EXPECT(is_refused(words.c_str(), [&] { run.drill(nobody); }));
  }

  run.advance_to(2005);
  run.drill(1);
  EXPECT(run.members()[0].seat.is_some && !run.members()[1].seat.is_some);
  EXPECT(is_refused("person 1 is already in the water", [&] { run.drill(1); }));

  run.advance_to(4000);
  std::vector<rapid::Event> events = run.timeline();
  EXPECT(events.size() == 1 && events[0].at_ms == 2005);
  EXPECT(events[0].what.kind == rapid_Happening_drill && events[0].what.drill == 1);
}

void test_a_pin_names_its_rock() {
  rapid::River river = steady(1.5);
  river.rocks = {{{50, 50}, 1}, {{8, 0}, 1}};
  rapid::Run run(river, paddle_raft, {}, {{0, 0}, M_PI / 2}, 1);
  EXPECT(!run.condition().pinned_on.is_some);
  run.advance_to(10000);
  EXPECT(run.condition().pinned_on.is_some && run.condition().pinned_on.value == 1);
  EXPECT(run.trouble().was_pinned && run.trouble().rocks_hit == 1 && !run.trouble().has_flipped);
}

// A wave throws both of the pair, just after they're told to get down.
rapid::Run get_down_late() {
  rapid::River river = steady(5);
  river.waves = {{{40, -60}, {40, 60}, 0.8, 2}};
  rapid::Run run(river, paddle_raft, pair, bow_first, 1);
  run.advance_to(7900);
  run.call(rapid_Command_get_down);
  run.advance_to(20000);
  return run;
}

void test_falls_reach_the_trainer() {
  std::vector<rapid::Fall> falls = get_down_late().falls();
  EXPECT(falls.size() == 2 && falls[0].paddler == 0 && falls[1].paddler == 1);
  EXPECT(falls[0].last_call.is_some && falls[0].last_call.value.call.at_ms == 7900);
  EXPECT(falls[0].last_call.value.uptake.kind == rapid_Uptake_waiting);
  EXPECT(falls[0].last_call.value.uptake.waiting == 7900 + 400 - falls[0].at_ms);
  EXPECT(falls[1].last_call.value.uptake.kind == rapid_Uptake_missed);
}

void test_a_timing_reaches_the_trainer_and_a_bad_one_is_refused() {
  rapid::Run run = get_down_late();
  EXPECT(is_refused("no call 1", [&] { run.timing(1, rapid_Way_alone); }));
  EXPECT(is_refused("no call -1", [&] { run.timing(-1, rapid_Way_onward); }));
  EXPECT(is_refused("no call", [&] { run.timing(INT64_MIN, rapid_Way_alone); }));
  EXPECT(is_refused("no call", [&] { run.timing(INT64_MAX, rapid_Way_alone); }));
  EXPECT(is_refused("alone or onward", [&] { run.timing(0, 2); }));
  run.advance_to(21000);

  // An earlier call saves just the one who hears it.
  rapid::Timing timing = run.timing(0, rapid_Way_alone);
  EXPECT(timing.late.is_some && timing.late.value.by_ms == 300);
  EXPECT(timing.late.value.trouble.people_overboard == 1);
  EXPECT(timing.spare_ms == 3000 && !timing.is_worse_after);
}

void test_a_lesson_reaches_the_trainer() {
  EXPECT(!rapid::Run(steady(1), paddle_raft, pair, bow_first, 1).lesson());

  std::optional<rapid::Lesson> lesson = get_down_late().lesson();
  EXPECT(lesson && lesson->call.at_ms == 7900 && lesson->way == rapid_Way_alone);
  EXPECT(lesson->late_ms == 300 && lesson->trouble.people_overboard == 1);
  EXPECT(lesson->calls.size() == 1 && lesson->calls[0].at_ms == 7600);
}

// This counts the processor's time, so that a busy machine makes little difference.
template <class Action>
double seconds_for(Action action) {
  const std::clock_t start = std::clock();
  action();
  return double(std::clock() - start) / CLOCKS_PER_SEC;
}

// Six paddlers who take 500 ms in row 0, 1,000 ms in row 1 and 1,500 ms in row 2.
std::vector<rapid::Person> slower_aft() {
  std::vector<rapid::Person> people;
  for (int i = 0; i < 6; i++) {
    people.push_back({{i / 2, static_cast<rapid_Side>(i % 2)}, 75, 100, 1.0, 500 + i / 2 * 500});
  }
  return people;
}

// The raft touches the rock at 3,650 ms, and the first of 71 calls is at 7,000.
void test_a_long_run_that_no_call_could_have_helped() {
  rapid::River river = steady(5);
  river.rocks = {{{20, 1.3}, 0.5}};
  river.waves = {{{40, -60}, {40, 60}, 0.8, 2}};
  rapid::Run run(river, paddle_raft, slower_aft(), bow_first, 1);
  run.advance_to(7000);
  run.call(rapid_Command_get_down);
  for (int turn = 0; turn < 70; turn++) {
    run.advance_to(20000 + 4000 * turn);
    run.call(turn % 2 ? rapid_Command_stop : rapid_Command_forward);
  }
  run.advance_to(300000);

  EXPECT(run.trouble().rocks_hit == 1 && run.trouble().people_overboard == 0);
  EXPECT(seconds_for([&] { EXPECT(!run.lesson()); }) < 2);
}

// The first of three waves swamps the raft, and the others do it again, which is no new trouble.
// From 12,000 ms, "get down" is repeated every `gap_ms`.
rapid::Run through_wave_train(int64_t first_call_ms, int64_t gap_ms) {
  rapid::River river = steady(4);
  for (double x : {15, 75, 135}) river.waves.push_back({{x, -60}, {x, 60}, 1.3, 2});
  rapid::Run run(river, {4.3, 2.0, 4, 70, 0.7, 100}, slower_aft(), bow_first, 1);
  run.advance_to(first_call_ms);
  run.call(rapid_Command_get_down);
  for (int64_t at_ms = 12000; at_ms < 50000; at_ms += gap_ms) {
    run.advance_to(at_ms);
    run.call(rapid_Command_get_down);
  }
  run.advance_to(50000);
  return run;
}

void test_calls_long_after_the_last_new_trouble_add_next_to_no_time() {
  std::mt19937 rng(1);
  int lessons = 0;
  for (int draw = 0; draw < 8; draw++) {
    const int64_t first_call_ms = rng() % 4000, gap_ms = 100 + rng() % 1500;
    rapid::Run quiet = through_wave_train(first_call_ms, 50000);
    rapid::Run chatty = through_wave_train(first_call_ms, gap_ms);
    std::vector<rapid::Event> events = chatty.timeline();
    EXPECT(std::count_if(events.begin(), events.end(), [](const rapid::Event &event) {
             return event.what.kind == rapid_Happening_raft &&
                    event.what.raft.kind == rapid_Incident_swamped;
           }) == 3);

    std::optional<rapid::Lesson> plain, lesson;
    const double plain_seconds = seconds_for([&] { plain = quiet.lesson(); });
    EXPECT(seconds_for([&] { lesson = chatty.lesson(); }) < 3 * plain_seconds + 0.1);
    EXPECT(lesson.has_value() == plain.has_value());
    if (!lesson) continue;
    EXPECT(lesson->call.number == 0 && lesson->late_ms == plain->late_ms);
    lessons++;
  }
  EXPECT(0 < lessons && lessons < 8);
}

// The largest raft with every seat taken, and everyone hearing every call.
rapid::Run start_largest(const rapid::River &river) {
  std::vector<rapid::Person> people;
  for (int i = 0; i < 16; i++) {
    people.push_back({{i / 2, static_cast<rapid_Side>(i % 2)}, 90, 120, 1.0, 200 * i});
  }
  return rapid::Run(river, {8.0, 3.0, 8, 200, 0.7, 60}, people, bow_first, 1);
}

// Two kilometers mapped every quarter of a meter, with rocky banks and a train of waves.
void test_a_large_river_at_60_frames_a_second() {
  rapid::River river = {{{0, -25}, 0.25, 8000, std::vector<rapid::Vec>(8000 * 200, {3, 0})}};
  for (double x = 0; x < 2000; x += 0.4) {
    river.rocks.push_back({{x, -9}, 1});
    river.rocks.push_back({{x, 9}, 1});
  }
  for (double x = 10; x < 2000; x += 4) river.waves.push_back({{x, -8}, {x, 8}, 0.3, 2});

  rapid::Run run = start_largest(river);
  for (int frame = 1; frame <= 60 * 60; frame++) run.advance_to(frame * 1000 / 60);
  EXPECT(run.motion().position.x > 150);
}

void test_the_longest_run() {
  rapid::Run run = start_largest(steady(1));
  for (int64_t minute = 1; minute <= 24 * 60; minute++) {
    run.call(minute % 2 ? rapid_Command_forward : rapid_Command_turn_left);
    run.advance_to(minute * 60000);
  }
  EXPECT(run.now_ms() == rapid_longest_run_ms);
  EXPECT(run.timeline().size() == 24 * 60 * (1 + 16 + 16));
  EXPECT(run.motion().bend < 0.1);

  // With no trouble, a lesson takes no tries. Each would take as long as the run did.
  EXPECT(run.trouble().people_overboard == 0 && run.falls().empty() && !run.lesson());
}

// An hour in which someone is sent every 4 s, and is back aboard before the next.
void test_many_drills() {
  rapid::Run run = start_largest(steady(1));
  for (int64_t drill = 0; drill < 900; drill++) {
    run.call(rapid_Command_pull_in);
    run.advance_to((drill + 1) * 4000);
    run.drill(drill % 16);
  }
  std::vector<rapid::Event> events = run.timeline();
  EXPECT(std::count_if(events.begin(), events.end(), [](const rapid::Event &event) {
           return event.what.kind == rapid_Happening_pulled_in;
         }) == 899);
  EXPECT(run.trouble().people_overboard == 0 && run.falls().empty() && !run.lesson());
}

}  // namespace

int main() {
  test_a_run_outlives_its_arguments_and_can_be_moved();
  test_the_first_person_with_a_bad_seat_is_named();
  test_a_bad_setup_is_refused();
  test_a_run_survives_a_bad_call();
  test_calls_and_responses_reach_the_trainer();
  test_a_drill_reaches_the_trainer_and_a_bad_one_is_refused();
  test_a_pin_names_its_rock();
  test_falls_reach_the_trainer();
  test_a_timing_reaches_the_trainer_and_a_bad_one_is_refused();
  test_a_lesson_reaches_the_trainer();
  test_calls_long_after_the_last_new_trouble_add_next_to_no_time();
  test_a_long_run_that_no_call_could_have_helped();
  test_a_large_river_at_60_frames_a_second();
  test_the_longest_run();
  test_many_drills();
  std::puts("The C++ tests passed.");
}
