// The library as a C++17 class, which frees what it owns and throws when a call is refused.
// The generated rapid.h documents each struct and each call.
#pragma once

#include <cstdint>
#include <memory>
#include <stdexcept>
#include <vector>

// Without this, rapid.h hides its structs, and g++ warns about every class that holds one.
#ifndef STET_HIDES_NOTHING
#define STET_HIDES_NOTHING
#endif
#include "rapid.h"

namespace rapid {

using Vec = rapid_Vec2F64;
using Boat = rapid_Boat;
using Launch = rapid_Launch;
using Motion = rapid_Motion;

// The point in `column` and `row` lies at `origin + (column, row) * spacing`, and its current is
// `velocities[row * columns + column]`.
struct CurrentMap {
  Vec origin;
  double spacing;
  int64_t columns;
  std::vector<Vec> velocities;
};

struct River {
  CurrentMap currents;
};

// One trip down a rapid. A bad argument throws std::invalid_argument and changes nothing.
// A Run can be moved but not copied, and only one thread may use it at a time.
class Run {
 public:
  Run(const River &river, const Boat &boat, const Launch &launch) {
    const CurrentMap &map = river.currents;
    rapid_River lent = {
        {map.origin, map.spacing, map.columns, lend<rapid_Vec2F64List>(map.velocities)},
    };
    rapid_Run made;
    if (rapid_try_Run_new(nullptr, &lent, &boat, &launch, &made) != rapid_RETURNED) {
      throw std::invalid_argument(rapid_stopped());
    }
    run_.reset(new rapid_Run(made));
  }

  void advance_to(int64_t time_ms) {
    rapid_NothingOrClockError result = rapid_Run_advance_to(run_.get(), time_ms);
    if (result.kind == rapid_NothingOrClockError_ok) return;
    throw std::invalid_argument(result.failed == rapid_ClockError_goes_backward
                                    ? "a run's clock can't go backward"
                                    : "a run can't last more than 24 hours");
  }

  int64_t now_ms() const { return rapid_Run_now_ms(run_.get()); }
  Motion motion() const { return rapid_Run_motion(run_.get()); }

  std::vector<Vec> sections() const {
    return collect<Vec>(rapid_Run_sections(run_.get()), rapid_drop_Vec2F64List);
  }

 private:
  // A capacity of 0 tells the library that it may only read the items.
  template <class List, class Item>
  static List lend(const std::vector<Item> &items) {
    return List{const_cast<Item *>(items.data()), items.size(), 0};
  }

  // Copies a list that the library made, and frees it.
  template <class Item, class List>
  static std::vector<Item> collect(List list, void (*drop)(List *)) {
    std::unique_ptr<List, void (*)(List *)> owner(&list, drop);
    return std::vector<Item>(list.data, list.data + list.size);
  }

  struct Drop {
    void operator()(rapid_Run *run) const {
      rapid_drop_Run(run);
      delete run;
    }
  };

  std::unique_ptr<rapid_Run, Drop> run_;
};

}  // namespace rapid
