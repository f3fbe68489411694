fn calls_at(times: [Int]) -> List<Call> {
  List.filled_by(times.size, number => Call { number, command: :stop, at_ms: times[number] })
}

// The times of calls at 200, 500 and 900 ms, after a move.
fn times_after(number: Int, way: Way, by_ms: Int) -> List<Int>? {
  calls = try moved(calls_at([200, 500, 900]), Move { number, way, by_ms })
  calls.map(call => Int(call.at_ms))
}

test "a call moves alone, or with all of those after it" {
  expect times_after(1, :alone, -100) == [200, 400, 900]
  expect times_after(1, :onward, -100) == [200, 400, 800]
  expect times_after(1, :onward, 3000) == [200, 3500, 3900]
  expect times_after(2, each(Way.all), 3000) == [200, 500, 3900]
}

test "a call can land on the launch or on another call, but can't pass it" {
  expect times_after(0, :alone, -200) == [0, 500, 900]
  expect times_after(1, :onward, -300) == [200, 200, 600]
  expect times_after(1, :alone, 400) == [200, 900, 900]

  way = each(Way.all)
  expect times_after(0, way, -201) is none and times_after(1, way, -301) is none
  expect times_after(1, :alone, 401) is none
}

// The timing of one call at 5,000 ms, in a run that hits 5 rocks unless `rocks_by_time` has its
// time. It holds up at any time that isn't `unsound`.
fn timing_with(rocks_by_time: List<(Int, Size)>, unsound: List<Int> = []) -> Timing {
  rocks = Map.of_pairs(rocks_by_time)
  timing_of(
    calls_at([5000]),
    Trouble { rocks_hit: 5 },
    0,
    :alone,
    calls => Trouble { rocks_hit: rocks.get(calls[0].at_ms) else 5 },
    calls => not unsound.has(calls[0].at_ms),
  )
}

test "a call is late by the smallest move that gives the best trouble, even beyond worse ones" {
  expect timing_with([(4900, 4), (4800, 9), (4000, 2), (3000, 2), (2500, 3)]).late
    == Lateness { by_ms: 1000, trouble: Trouble { rocks_hit: 2 } }
  expect timing_with([(2000, 4), (1900, 0)]).late?.by_ms == 3000
  expect timing_with([(4900, 6), (5100, 0)]).late is none
}

test "an earlier move counts only if it holds up, and a later one needn't" {
  expect timing_with([(4900, 0), (4800, 3), (4700, 2)], unsound: [4900, 5100]) == Timing {
    late: Lateness { by_ms: 300, trouble: Trouble { rocks_hit: 2 } },
    spare_ms: 3000,
    is_worse_after: false,
  }

  expect timing_with([(4900, 0)], unsound: [4900]).late is none
}

test "the time to spare ends at the first try that's worse than the real run" {
  expect timing_with([(5100, 6)]) == Timing { late: none, spare_ms: 0, is_worse_after: true }
  expect timing_with([(5100, 1), (5200, 4), (5400, 6)]).spare_ms == 300
  expect timing_with([(8000, 6)]) == Timing { late: none, spare_ms: 2900, is_worse_after: true }
  expect timing_with([(8100, 6)]) == Timing { late: none, spare_ms: 3000, is_worse_after: false }
}

// The lesson from calls at 4,000 and 8,000 ms, in a run that hits 5 rocks unless `rocks_by_times`
// has their times.
fn lesson_with(rocks_by_times: List<((Int, Int), Size)>) -> (Int, Way, Int)? {
  rocks = Map.of_pairs(rocks_by_times)
  lesson = try lesson_of(
    calls_at([4000, 8000]),
    Trouble { rocks_hit: 5 },
    10_000,
    calls => Trouble { rocks_hit: rocks.get((calls[0].at_ms, calls[1].at_ms)) else 5 },
    _ => true,
  )

  (lesson.call.number, lesson.way, lesson.late_ms)
}

test "the lesson has the best trouble, however large its move" {
  expect lesson_with([((3900, 8000), 2), ((1000, 5000), 1)]) == (0, :onward, 3000)
  expect lesson_with([((3900, 8000), 6), ((4100, 8000), 0), ((900, 8000), 0)]) is none
}

test "a tie goes to the smaller move, then the fewest calls, then the lower call number, then alone" {
  rocks = each(0, 1)
  expect lesson_with([((3700, 8000), rocks), ((4000, 7800), rocks)]) == (1, :alone, 200)
  expect lesson_with([((3700, 8000), rocks), ((3800, 7800), rocks)]) == (0, :onward, 200)
  expect lesson_with([((3800, 7800), rocks), ((4000, 7800), rocks)]) == (1, :alone, 200)
  expect lesson_with([((3800, 8000), rocks), ((4000, 7800), rocks)]) == (0, :alone, 200)
  expect lesson_with([((3800, 7800), rocks), ((3800, 8000), rocks)]) == (0, :alone, 200)
}
