// The library as a C++17 class, which frees what it owns and throws when a call is refused.
// The generated rapid.h documents each struct and each call.
#pragma once

#include <cstdint>
#include <memory>
#include <optional>
#include <stdexcept>
#include <string>
#include <vector>

// Without this, rapid.h hides its structs, and g++ warns about every class that holds one.
#ifndef STET_HIDES_NOTHING
#define STET_HIDES_NOTHING
#endif
#include "rapid.h"

namespace rapid {

using Vec = rapid_Vec2F64;
using Rock = rapid_Rock;
using Wave = rapid_Wave;
using Boat = rapid_Boat;
using Person = rapid_Person;
using Command = rapid_Command;
using Call = rapid_Call;
using Event = rapid_Event;
using Member = rapid_Member;
using Launch = rapid_Launch;
using Condition = rapid_Condition;
using Section = rapid_Section;
using Motion = rapid_Motion;
using Trouble = rapid_Trouble;
using Fall = rapid_Fall;
using Way = rapid_Way;
using Timing = rapid_Timing;

// The point in `column` and `row` lies at `origin + (column, row) * spacing`, and its current is
// `velocities[row * columns + column]`.
struct CurrentMap {
  Vec origin;
  double spacing;
  int64_t columns;
  std::vector<Vec> velocities;
};

struct River {
  CurrentMap currents;
  std::vector<Rock> rocks = {};
  std::vector<Wave> waves = {};
};

// `call` is as it was really made. Moving it `late_ms` earlier, that `way`, gives `calls` and
// `trouble`.
struct Lesson {
  Call call;
  Way way;
  int64_t late_ms;
  Trouble trouble;
  std::vector<Call> calls;
};

// One trip down a rapid. A bad argument throws std::invalid_argument and changes nothing.
// A Run can be moved but not copied, and only one thread may use it at a time.
class Run {
 public:
  Run(const River &river, const Boat &boat, const std::vector<Person> &people,
      const Launch &launch, uint64_t seed) {
    const CurrentMap &map = river.currents;
    rapid_River lent = {
        {map.origin, map.spacing, map.columns, lend<rapid_Vec2F64List>(map.velocities)},
        lend<rapid_RockList>(river.rocks),
        lend<rapid_WaveList>(river.waves),
    };
    // The library would stop the call at a seat on neither side, without saying whose it is. So
    // that seat is given a bad row in its place, which the library refuses by name.
    std::vector<Person> seated = people;
    for (Person &person : seated) {
      if (person.seat.side > rapid_Side_right) person.seat = {-1, rapid_Side_left};
    }
    rapid_PersonSlice crew = {seated.data(), seated.size()};
    rapid_RunOrSetupError made;
    check(rapid_try_Run_new(nullptr, &lent, &boat, crew, &launch, seed, &made));
    if (made.kind == rapid_RunOrSetupError_failed) {
      throw std::invalid_argument(explain(made.failed));
    }
    run_.reset(new rapid_Run(made.ok));
  }

  void advance_to(int64_t time_ms) {
    rapid_NothingOrClockError result = rapid_Run_advance_to(run_.get(), time_ms);
    if (result.kind == rapid_NothingOrClockError_ok) return;
    throw std::invalid_argument(result.failed == rapid_ClockError_goes_backward
                                    ? "a run's clock can't go backward"
                                    : "a run can't last more than 24 hours");
  }

  Call call(Command command) {
    // Checked here, since a call that the library stops would lose the run.
    if (command >= rapid_command_count) throw std::invalid_argument("there's no such command");
    return rapid_Run_call(run_.get(), command);
  }

  // Sends the person at this position in the crew swimming, at the time that the clock shows.
  void drill(int64_t paddler) {
    rapid_NothingOrDrillError result = rapid_Run_drill(run_.get(), paddler);
    if (result.kind == rapid_NothingOrDrillError_ok) return;
    const std::string person = "person " + std::to_string(paddler);
    throw std::invalid_argument(result.failed == rapid_DrillError_no_such_person
                                    ? "there's no " + person
                                    : person + " is already in the water");
  }

  int64_t now_ms() const { return rapid_Run_now_ms(run_.get()); }
  Motion motion() const { return rapid_Run_motion(run_.get()); }
  Condition condition() const { return rapid_Run_condition(run_.get()); }

  std::vector<Section> sections() const {
    return collect<Section>(rapid_Run_sections(run_.get()), rapid_drop_SectionList);
  }

  std::vector<Member> members() const {
    return collect<Member>(rapid_Run_members(run_.get()), rapid_drop_MemberList);
  }

  std::vector<Event> timeline(size_t skip = 0) const {
    rapid_EventList events;
    check(rapid_try_Run_timeline(nullptr, run_.get(), static_cast<int64_t>(skip), &events));
    return collect<Event>(events, rapid_drop_EventList);
  }

  // The parts of a debrief. Each covers the launch up to the run's clock, and changes nothing.
  Trouble trouble() const { return rapid_Run_trouble(run_.get()); }

  std::vector<Fall> falls() const {
    return collect<Fall>(rapid_Run_falls(run_.get()), rapid_drop_FallList);
  }

  Timing timing(int64_t call_number, Way way) const {
    if (way > rapid_Way_onward) throw std::invalid_argument("a call is moved alone or onward");
    rapid_TimingOrTimingError result = rapid_Run_timing(run_.get(), call_number, way);
    if (result.kind == rapid_TimingOrTimingError_ok) return result.ok;
    throw std::invalid_argument("there's no call " + std::to_string(call_number));
  }

  std::optional<Lesson> lesson() const {
    rapid_LessonOrNone result = rapid_Run_lesson(run_.get());
    if (!result.is_some) return std::nullopt;
    const rapid_Lesson &found = result.value;
    return Lesson{found.call, found.way, found.late_ms, found.trouble,
                  collect<Call>(found.calls, rapid_drop_CallList)};
  }

 private:
  // The library stops a call whose arguments are out of range, and says what the ranges are.
  static void check(rapid_TryStatus status) {
    if (status == rapid_OUT_OF_MEMORY) throw std::bad_alloc();
    if (status != rapid_RETURNED) throw std::invalid_argument(rapid_stopped());
  }

  static std::string explain(const rapid_SetupError &setup) {
    if (setup.kind == rapid_SetupError_on_rock) {
      return "the launch is on rock " + std::to_string(setup.on_rock);
    }
    const rapid_SeatingError &error = setup.seating;
    if (error.kind == rapid_SeatingError_seat_taken) {
      return "person " + std::to_string(error.seat_taken) + "'s seat is already taken";
    }
    return "person " + std::to_string(error.no_such_seat) + "'s seat isn't in the raft";
  }

  // A capacity of 0 tells the library that it may only read the items.
  template <class List, class Item>
  static List lend(const std::vector<Item> &items) {
    return List{const_cast<Item *>(items.data()), items.size(), 0};
  }

  // Copies a list that the library made, and frees it.
  template <class Item, class List>
  static std::vector<Item> collect(List list, void (*drop)(List *)) {
    std::unique_ptr<List, void (*)(List *)> owner(&list, drop);
    return std::vector<Item>(list.data, list.data + list.size);
  }

  struct Drop {
    void operator()(rapid_Run *run) const {
      rapid_drop_Run(run);
      delete run;
    }
  };

  std::unique_ptr<rapid_Run, Drop> run_;
};

}  // namespace rapid
