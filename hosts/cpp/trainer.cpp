// A small stand-in for the trainer. A guide runs one rapid with a fixed list of calls, all made
// late by the same amount, and this prints the timeline, a map of the raft's line and a debrief.
//
//     trainer [MILLISECONDS_LATE]
#include <algorithm>
#include <cmath>
#include <cstdio>
#include <cstdlib>
#include <stdexcept>
#include <string>

#include "rapid.hpp"

namespace {

constexpr int rapid_length = 76;
constexpr int half_width = 9;

// A channel that's fastest in the middle, with a boulder, the eddy behind it and then a wave.
rapid::River boulder_drop() {
  const rapid::Rock boulder = {{36, 0}, 1.5};
  rapid::River river = {{{0, -half_width}, 1.0, rapid_length, {}}, {boulder}};
  for (int y = -half_width; y <= half_width; y++) {
    for (int x = 0; x < rapid_length; x++) {
      double channel = 2.8 * (1 - std::pow(y / double(half_width), 4));
      double eddy = std::exp(-std::pow((x - 41) / 3.0, 2) - std::pow(y / 1.5, 2));
      river.currents.velocities.push_back({channel * (1 - 1.2 * eddy), 0});
    }
  }
  river.waves = {{{62, -half_width}, {62, half_width}, 0.8, 2.0}};
  return river;
}

// Each has a seat, a mass, a strength, an attention and a delay.
const std::vector<rapid::Person> crew = {
    {{0, rapid_Side_left}, 82, 140, 0.98, 400},  {{0, rapid_Side_right}, 70, 110, 0.95, 600},
    {{1, rapid_Side_left}, 58, 70, 0.90, 900},   {{2, rapid_Side_right}, 95, 130, 0.70, 1400},
    {{3, rapid_Side_left}, 64, 90, 0.95, 700},   {{3, rapid_Side_right}, 76, 100, 0.85, 1100},
};
const char *const names[] = {"Ana", "Ben", "Cho", "Dev", "Eli", "Fay"};

struct PlannedCall {
  int64_t at_ms;
  rapid::Command command;
};

// Angle left, drive clear of the boulder, square up to the wave and get down for it.
const std::vector<PlannedCall> plan = {
    {500, rapid_Command_turn_left},
    {2500, rapid_Command_forward},
    {8000, rapid_Command_turn_right},
    {11000, rapid_Command_stop},
    {18000, rapid_Command_get_down},
};

const char *const command_words[] = {
    "forward", "back", "turn left", "turn right", "stop",
    "lean left", "lean right", "get down", "pull in",
};
static_assert(std::size(command_words) == rapid_command_count);

std::string describe(const rapid_Incident &incident) {
  switch (incident.kind) {
    case rapid_Incident_hit_rock: return "The raft hits the boulder.";
    case rapid_Incident_pinned: return "The raft is pinned.";
    case rapid_Incident_freed: return "The raft is moving again.";
    case rapid_Incident_swamped: return "The raft is swamped.";
    case rapid_Incident_drained: return "The raft has drained.";
    default: return "The raft flips.";
  }
}

// Returns nothing for a happening that gets no line.
std::string describe(const rapid_Happening &what) {
  auto name = [](int64_t paddler) { return std::string("  ") + names[paddler]; };
  switch (what.kind) {
    case rapid_Happening_called:
      return std::string("Guide: \"") + command_words[what.called.command] + "!\"";
    case rapid_Happening_missed: return name(what.missed.paddler) + " doesn't hear";
    case rapid_Happening_responded:
      return name(what.responded.paddler) + " responds: " +
             command_words[what.responded.call.command];
    case rapid_Happening_overboard: return name(what.overboard) + " is OVERBOARD";
    case rapid_Happening_pulled_in: return name(what.pulled_in) + " is back aboard";
    case rapid_Happening_raft: return describe(what.raft);
    case rapid_Happening_heard: return "";  // The response to the call is shown instead.
    case rapid_Happening_drill: return "";  // This trainer runs no drills.
  }
  throw std::logic_error("a happening of an unknown kind");
}

std::string quoted(rapid::Command command) {
  return std::string("\"") + command_words[command] + "\"";
}

std::string counted(int64_t count, const char *one, const char *several) {
  return std::to_string(count) + " " + (count == 1 ? one : several);
}

// Lists the figures that aren't zero, worst first.
std::vector<std::string> figures(const rapid::Trouble &trouble) {
  std::vector<std::string> list;
  if (trouble.has_flipped) list.push_back("a flip");
  if (trouble.people_overboard > 0) {
    list.push_back(counted(trouble.people_overboard, "person", "people") + " overboard");
  }
  if (trouble.was_pinned) list.push_back("a pin");
  if (trouble.was_swamped) list.push_back("a swamping");
  if (trouble.rocks_hit > 0) list.push_back(counted(trouble.rocks_hit, "rock", "rocks") + " hit");
  return list;
}

std::string describe(const rapid::Trouble &trouble) {
  const std::vector<std::string> list = figures(trouble);
  if (list.empty()) return "no trouble";
  std::string words = list[0];
  for (size_t i = 1; i < list.size(); i++) {
    words += (i + 1 < list.size() ? ", " : " and ") + list[i];
  }
  return words;
}

std::string describe(const rapid_LastCallOrNone &last) {
  if (!last.is_some) return "before any call";
  const std::string call = quoted(last.value.call.command);
  switch (last.value.uptake.kind) {
    case rapid_Uptake_acting: return "while acting on " + call;
    case rapid_Uptake_waiting:
      return "while waiting on " + call + ", with " + std::to_string(last.value.uptake.waiting) +
             " ms of delay left";
    default: return "having missed " + call;
  }
}

void print_debrief(const rapid::Run &run, size_t calls_made) {
  const rapid::Trouble trouble = run.trouble();
  std::printf("\nThe run had %s.\n", describe(trouble).c_str());
  for (const rapid::Fall &fall : run.falls()) {
    std::printf("%s fell at %.2f s, %s.\n", names[fall.paddler], fall.at_ms / 1000.0,
                describe(fall.last_call).c_str());
  }

  if (std::optional<rapid::Lesson> lesson = run.lesson()) {
    std::printf("The lesson is that %s was late by %d ms. Moving it %s gives %s.\n",
                quoted(lesson->call.command).c_str(), int(lesson->late_ms),
                lesson->way == rapid_Way_alone ? "alone" : "and all later calls",
                describe(lesson->trouble).c_str());
  } else {
    std::printf("There's no lesson, since no call would have done better up to 3 s earlier.\n");
  }

  if (!figures(trouble).empty()) return;
  for (size_t number = 0; number < calls_made; number++) {
    const rapid::Timing timing = run.timing(number, rapid_Way_alone);
    std::printf("Moved alone, %s had %d ms to spare%s.\n", quoted(plan[number].command).c_str(),
                int(timing.spare_ms), timing.is_worse_after ? ", before a worse run" : "");
  }
}

// The river from above, with a character for each square meter.
class Map {
 public:
  explicit Map(const rapid::River &river) {
    for (const rapid::Wave &wave : river.waves) {
      for (double y = wave.start.y; y <= wave.end.y; y++) mark({wave.start.x, y}, '~');
    }
    for (const rapid::Rock &rock : river.rocks) {
      for (double x = -1; x <= 1; x++) {
        for (double y = -1; y <= 1; y++) mark({rock.center.x + x, rock.center.y + y}, '#');
      }
    }
  }

  void mark(rapid::Vec point, char symbol) {
    long column = std::lround(point.x), row = half_width - std::lround(point.y);
    if (column < 0 || column >= rapid_length || row < 0 || row > 2 * half_width) return;
    if (rows_[row][column] != 'o') rows_[row][column] = symbol;
  }

  void print() const {
    std::printf("\no raft   . swimmer   # rock   ~ wave\n");
    for (const std::string &row : rows_) std::printf("|%s|\n", row.c_str());
  }

 private:
  std::vector<std::string> rows_{2 * half_width + 1, std::string(rapid_length, ' ')};
};

void run_rapid(int64_t late_ms) {
  const rapid::River river = boulder_drop();
  const rapid::Boat boat = {4.3, 2.0, 4, 70, 0.7, 30};
  rapid::Run run(river, boat, crew, {{2, 0}, 0}, 1);
  Map map(river);

  size_t calls_made = 0, events_shown = 0;
  for (int frame = 1; frame <= 40 * 60 && run.motion().position.x < rapid_length; frame++) {
    run.advance_to(frame * 1000 / 60);
    if (calls_made < plan.size() && run.now_ms() >= plan[calls_made].at_ms + late_ms) {
      run.call(plan[calls_made++].command);
    }

    for (const rapid::Event &event : run.timeline(events_shown)) {
      events_shown++;
      std::string line = describe(event.what);
      if (!line.empty()) std::printf("%6.2f s  %s\n", event.at_ms / 1000.0, line.c_str());
    }

    map.mark(run.motion().position, 'o');
    for (const rapid::Member &member : run.members()) {
      if (!member.seat.is_some) map.mark(member.position, '.');
    }
  }

  map.print();
  std::vector<rapid::Member> members = run.members();
  auto swimmers =
      std::count_if(members.begin(), members.end(), [](auto &m) { return !m.seat.is_some; });
  rapid::Condition condition = run.condition();
  const char *state = condition.is_flipped          ? "flipped"
                      : condition.pinned_on.is_some ? "pinned"
                                                    : "afloat";
  std::printf("The raft is %s, with %.0f liters aboard and %td overboard.\n", state,
              condition.water, swimmers);
  print_debrief(run, calls_made);
}

}  // namespace

int main(int argc, char **argv) {
  char *end = nullptr;
  long late_ms = argc == 2 ? std::strtol(argv[1], &end, 10) : 0;
  if (argc > 2 || (end && (*end || end == argv[1])) || late_ms < 0 || late_ms > 60000) {
    std::fprintf(stderr, "usage: trainer [MILLISECONDS_LATE, from 0 to 60000]\n");
    return 2;
  }
  run_rapid(late_ms);
}
