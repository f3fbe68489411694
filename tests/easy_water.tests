// Water that looks easy is easy, whatever the crew does, and danger sets in gradually beyond it.
import /rapid { Run }
import ./wave_runs { fallen, run_to, start, wave_river }

fn was_swamped(run: Run) -> Bool { run.timeline(0).any(event => event.what == :raft(:swamped)) }

test "a gentle swell doesn't swamp a drifting raft" {
  run = run_to(start(wave_river(3.0, 0.8, reach: 8.0), each(0.0, 90.0), none))
  expect not was_swamped(run) and fallen(run) == []
}
