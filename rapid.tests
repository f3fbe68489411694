// A run's clock and timeline, and the making of tries. The rules of the river are tested in tests/.
import ./src/samples { eddy_line, one_rock, one_wave, six_alike, steady }
import ./tests/runs { on_still_water, start }

// These two show the tests in tests/ what a trainer can't see.
pub fn crew_loads(run: Run) -> List<Load> { run.crew.loads() }

pub fn gaps_to_rock(run: Run, rock: Int) -> List<F64> {
  run.hull.approaches(run.river.rocks[rock]).map(tube => tube.gap)
}

fn Run.snapshot(self) -> (Int, Motion, Condition, List<Section>, List<Member>, List<Event>) {
  (@now_ms(), @motion(), @condition(), @sections(), @members(), @timeline(0))
}

test "the frame rate doesn't change the run" (frames: List<u8>) {
  var framed = start(eddy_line(3.0, 0.0))
  _ = framed.call(:turn_left)
  var at_once = copy framed
  for ms in frames { framed.advance_to(framed.now_ms() + ms) }
  at_once.advance_to(framed.now_ms())
  expect framed.snapshot() == at_once.snapshot()
}

test "a bad time is refused, and changes nothing" {
  var run = start(steady(2.0))
  run.advance_to(105)
  before = run.snapshot()

  expect run.advance_to(104) fails :goes_backward
  expect run.advance_to(longest_run_ms + 1) fails :past_longest_run
  expect run.snapshot() == before
}

test "a trainer can skip the events that it has seen" {
  run = on_still_water(:forward, 1000)
  expect run.timeline(0).size == 13
  expect run.timeline(7) == run.timeline(0)[7..]
  expect run.timeline(each(13, 99)).is_empty()
}

test "a run that's retried with its own calls comes out the same" (gaps: List<(u8, Command)>) {
  people = six_alike().map(person => Person { ..person, attention: 0.8 })
  var run =
    start(River { ..one_wave(3.5, 1.1, x: 15.0), rocks: one_rock(3.5).rocks }, people: people)
  for (gap_ms, command) in gaps {
    run.advance_to(run.now_ms() + gap_ms)
    _ = run.call(command)
  }

  expect run.retried(run.calls()).snapshot() == run.snapshot()
  run.advance_to(run.now_ms() + 2005)
  expect run.retried(run.calls()).snapshot() == run.snapshot()
}

test "a try makes a call that's at the clock, and never one that's past it" {
  run = on_still_water(:forward, 1005)
  calls = [
    Call { number: 0, command: :back, at_ms: 1005 },
    Call { number: 1, command: :stop, at_ms: 1006 },
  ]
  expect run.retried(calls).calls() == calls[..1] and run.retried(calls).now_ms() == 1005
}

test "a try has each drill at its own time, up to one that's at the clock" {
  var run = start(steady(2.0))
  _ = run.call(:pull_in)
  for (at_ms, paddler) in [(0, 4), (0, 1), (1005, 3), (9000, 3)] {
    run.advance_to(at_ms)
    run.drill(paddler)
  }

  expect run.retried(run.calls()).snapshot() == run.snapshot()

  // With this call never made, nobody is pulled in, so the last drill is refused.
  again = run.retried([Call { number: 0, command: :pull_in, at_ms: 9001 }])
  expect again.now_ms() == 9000
    and again.timeline(0) == [
      Event { at_ms: 0, what: :drill(4) },
      Event { at_ms: 0, what: :drill(1) },
      Event { at_ms: 1005, what: :drill(3) },
    ]
}

test "a run is played on for 30 s, or up to the 24-hour limit" {
  var run = on_still_water(:forward, 1005)
  expect run.played_on().snapshot() == on_still_water(:forward, 31_005).snapshot()

  run.crew.set_clock(longest_run_ms - each(0, 1, 29_999, 30_000))
  expect run.played_on().now_ms() == longest_run_ms
}
