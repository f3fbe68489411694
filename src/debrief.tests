fn calls_at(times: [Int]) -> List<Call> {
  List.filled_by(times.size, number => Call { number, command: :stop, at_ms: times[number] })
}

// The times of calls at 200, 500 and 900 ms, after a move.
fn times_after(number: Int, way: Way, by_ms: Int) -> List<Int>? {
  calls = try moved(calls_at([200, 500, 900]), Move { number, way, by_ms })
  calls.map(call => Int(call.at_ms))
}

test "a call moves alone, or with all of those after it" {
  expect times_after(1, :alone, -100) == [200, 400, 900]
  expect times_after(1, :onward, -100) == [200, 400, 800]
  expect times_after(1, :onward, 3000) == [200, 3500, 3900]
  expect times_after(2, each(Way.all), 3000) == [200, 500, 3900]
}

test "a call can land on the launch or on another call, but can't pass it" {
  expect times_after(0, :alone, -200) == [0, 500, 900]
  expect times_after(1, :onward, -300) == [200, 200, 600]
  expect times_after(1, :alone, 400) == [200, 900, 900]

  way = each(Way.all)
  expect times_after(0, way, -201) is none and times_after(1, way, -301) is none
  expect times_after(1, :alone, 401) is none
}

// A run that hits 5 rocks, unless `rocks_by_times` has the times of its calls. It holds up unless
// its first call is at a time that's `worse_later`.
type FakeRun { rocks_by_times: Map<List<Int>, Size>, worse_later: List<Int> = [] }

FakeRun is Retriable {
  fn trouble_with(self, calls: [Call]) -> Trouble {
    Trouble { rocks_hit: @rocks_by_times.get(calls.map(call => Int(call.at_ms))) else 5 }
  }

  fn holds_up(self, calls: [Call]) -> Bool { not @worse_later.has(calls[0].at_ms) }
}

// The timing of one call at 5,000 ms.
fn timing_with(rocks_by_time: List<(Int, Size)>, worse_later: List<Int> = []) -> Timing {
  rocks_by_times = Map.of(rocks_by_time, ((at_ms, rocks)) => ([at_ms].list(), rocks))
  run = FakeRun { rocks_by_times, worse_later }
  Debrief { run, calls: calls_at([5000]), trouble: Trouble { rocks_hit: 5 } }.timing(0, :alone)
}

test "a call is late by the smallest move that gives the best trouble, even beyond worse ones" {
  expect timing_with([(4900, 4), (4800, 9), (4000, 2), (3000, 2), (2500, 3)]).late
    == Lateness { by_ms: 1000, trouble: Trouble { rocks_hit: 2 } }
  expect timing_with([(2000, 4), (1900, 0)]).late?.by_ms == 3000
  expect timing_with([(4900, 6), (5100, 0)]).late is none
}

test "an earlier move counts only if it holds up, and a later one needn't" {
  expect timing_with([(4900, 0), (4800, 3), (4700, 2)], worse_later: [4900, 5100]) == Timing {
    late: Lateness { by_ms: 300, trouble: Trouble { rocks_hit: 2 } },
    spare_ms: 3000,
    is_worse_after: false,
  }

  expect timing_with([(4900, 0)], worse_later: [4900]).late is none
}

test "the time to spare ends at the first try that's worse than the real run" {
  expect timing_with([(5100, 6)]) == Timing { late: none, spare_ms: 0, is_worse_after: true }
  expect timing_with([(5100, 1), (5200, 4), (5400, 6)]).spare_ms == 300
  expect timing_with([(8000, 6)]) == Timing { late: none, spare_ms: 2900, is_worse_after: true }
  expect timing_with([(8100, 6)]) == Timing { late: none, spare_ms: 3000, is_worse_after: false }
}

// The lesson from calls at 4,000 and 8,000 ms.
fn lesson_with(rocks_by_times: List<(List<Int>, Size)>) -> (Int, Way, Int)? {
  run = FakeRun { rocks_by_times: Map.of_pairs(rocks_by_times) }
  debrief = Debrief { run, calls: calls_at([4000, 8000]), trouble: Trouble { rocks_hit: 5 } }
  lesson = try debrief.lesson(10_000)
  (lesson.call.number, lesson.way, lesson.late_ms)
}

test "the lesson has the best trouble, however large its move" {
  expect lesson_with([([3900, 8000], 2), ([1000, 5000], 1)]) == (0, :onward, 3000)
  expect lesson_with([([3900, 8000], 6), ([4100, 8000], 0), ([900, 8000], 0)]) is none
}

test "a tie goes to the smaller move, then the fewest calls, then the lower call number, then alone" {
  rocks = each(0, 1)
  expect lesson_with([([3700, 8000], rocks), ([4000, 7800], rocks)]) == (1, :alone, 200)
  expect lesson_with([([3700, 8000], rocks), ([3800, 7800], rocks)]) == (0, :onward, 200)
  expect lesson_with([([3800, 7800], rocks), ([4000, 7800], rocks)]) == (1, :alone, 200)
  expect lesson_with([([3800, 8000], rocks), ([4000, 7800], rocks)]) == (0, :alone, 200)
  expect lesson_with([([3800, 7800], rocks), ([3800, 8000], rocks)]) == (0, :alone, 200)
}
