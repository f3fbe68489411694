// A self-bailing raft that a wave has swamped empties again on the flat water below it.
import /rapid { Launch, Run }
import /src/boat { Boat }
import /src/samples { one_wave, paddle_raft }
import ./runs { bow_first, incidents, run_to, start }

const wide_raft = Boat { ..paddle_raft, length: 4.9, width: 2.3, mass: 80.0 }

fn drifting_at_wave(boat: Boat, height: F64, heading: F64) -> Run {
  start(one_wave(4.0, height, reach: 3.0, x: 20.0), Launch { ..bow_first, heading }, boat: boat)
}

fn has_drained(run: Run) -> Bool {
  incidents(run).has(:drained) and run.condition().water == 0.0 and not run.condition().is_flipped
}

test "a swamped raft with nobody in it drains and levels out" {
  (boat, time_ms) = each(
    (wide_raft, 120_000),
    (Boat { ..paddle_raft, length: 8.0, width: 3.0, rows: 8, mass: 200.0 }, 180_000),
    (Boat { ..paddle_raft, drain: 2.0 }, 900_000),
  )

  run = run_to(drifting_at_wave(boat, 2.0, 0.3), time_ms)
  expect has_drained(run) and run.motion().tilt.abs() < 0.01
}

test "a raft that isn't self-bailing stays swamped" {
  run = run_to(drifting_at_wave(Boat { ..paddle_raft, drain: 0.0 }, 2.0, 0.3), 900_000)
  expect run.condition().is_swamped
}

test "a swamped raft drains with three people left on one side" {
  run = run_to(drifting_at_wave(wide_raft, 1.5, 1.57), 120_000)
  expect run.members().filter_map(member => member.seat?.side) == [:left, :left, :left]
  expect has_drained(run)
}
