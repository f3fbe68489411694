// A run's clock and timeline. The rules of the river are tested in tests/.
import ./src/samples { eddy_line, steady }
import ./tests/runs { on_still_water, start }

// These two show the tests in tests/ what a trainer can't see.
pub fn crew_loads(run: Run) -> List<Load> { run.crew.loads() }

pub fn gaps_to_rock(run: Run, rock: Int) -> List<F64> {
  run.hull.approaches(run.river.rocks[rock]).map(tube => tube.gap)
}

fn Run.snapshot(self) -> (Int, Motion, Condition, List<Section>, List<Member>, List<Event>) {
  (@now_ms(), @motion(), @condition(), @sections(), @members(), @timeline(0))
}

test "the frame rate doesn't change the run" (frames: List<u8>) {
  var framed = start(eddy_line(3.0, 0.0))
  _ = framed.call(:turn_left)
  var at_once = copy framed
  for ms in frames { framed.advance_to(framed.now_ms() + ms) }
  at_once.advance_to(framed.now_ms())
  expect framed.snapshot() == at_once.snapshot()
}

test "a bad time is refused, and changes nothing" {
  var run = start(steady(2.0))
  run.advance_to(105)
  before = run.snapshot()

  expect run.advance_to(104) fails :goes_backward
  expect run.advance_to(longest_run_ms + 1) fails :past_longest_run
  expect run.snapshot() == before
}

test "a trainer can skip the events that it has seen" {
  run = on_still_water(:forward, 1000)
  expect run.timeline(0).size == 13
  expect run.timeline(7) == run.timeline(0)[7..]
  expect run.timeline(each(13, 99)).is_empty()
}
