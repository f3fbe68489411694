import /tests/runs { on_still_water, start }
import ./samples { one_rock, one_wave, six_alike, steady }

test "a run that's retried with its own calls comes out the same" (gaps: List<(u8, Command)>) {
  people = six_alike().map(person => Person { ..person, attention: 0.8 })
  var run =
    start(River { ..one_wave(3.5, 1.1, x: 15.0), rocks: one_rock(3.5).rocks }, people: people)
  for (gap_ms, command) in gaps {
    run.advance_to(run.now_ms() + gap_ms)
    _ = run.call(command)
  }

  expect run.retried(run.calls()).snapshot() == run.snapshot()
  run.advance_to(run.now_ms() + 2005)
  expect run.retried(run.calls()).snapshot() == run.snapshot()
}

test "a try makes a call that's at the clock, and never one that's past it" {
  run = on_still_water(:forward, 1005)
  calls = [
    Call { number: 0, command: :back, at_ms: 1005 },
    Call { number: 1, command: :stop, at_ms: 1006 },
  ]
  expect run.retried(calls).calls() == calls[..1] and run.retried(calls).now_ms() == 1005
}

test "a try has each drill at its own time, up to one that's at the clock" {
  var run = start(steady(2.0))
  _ = run.call(:pull_in)
  for (at_ms, paddler) in [(0, 4), (0, 1), (1005, 3), (9000, 3)] {
    run.advance_to(at_ms)
    run.drill(paddler)
  }

  expect run.retried(run.calls()).snapshot() == run.snapshot()

  // With this call never made, nobody is pulled in, so the last drill is refused.
  again = run.retried([Call { number: 0, command: :pull_in, at_ms: 9001 }])
  expect again.now_ms() == 9000
    and again.timeline(0) == [
      Event { at_ms: 0, what: :drill(4) },
      Event { at_ms: 0, what: :drill(1) },
      Event { at_ms: 1005, what: :drill(3) },
    ]
}

test "a run is played on for 30 s, or up to the 24-hour limit" {
  var run = on_still_water(:forward, 1005)
  expect run.played_on().snapshot() == on_still_water(:forward, 31_005).snapshot()

  run.crew.set_clock(longest_run_ms - each(0, 1, 29_999, 30_000))
  expect run.played_on().now_ms() == longest_run_ms
}
