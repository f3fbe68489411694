// How a wave swamps the raft, and how it drains on the flat water below. Rafts that begin brim full
// are in src/balance.tests, since only that can fill one.
import /rapid { Launch, Run }
import /src/boat { Boat }
import /src/samples { one_wave, paddle_raft }
import ./runs { bow_first, broadside, incidents, run_to, start }

fn through_big_wave(drain: F64) -> Run {
  boat = Boat { ..paddle_raft, drain }
  run_to(start(one_wave(3.5, 1.1, x: 15.0), bow_first, :get_down, boat: boat), 60_000)
}

test "a big wave swamps a raft, and only a self-bailing one drains" {
  expect incidents(through_big_wave(30.0)) == [:swamped, :drained]
  expect through_big_wave(30.0).condition().water == 0.0
  expect incidents(through_big_wave(0.0)) == [:swamped]
}

test "a raft is swamped from when it's half full until it has drained to a quarter" {
  full = 1290.0  // 15 cm of water, over 4.3 m by 2 m.
  var run = start(one_wave(3.5, 1.1, x: 15.0)), is_swamped = false
  _ = run.call(:get_down)
  for ms in 10..=60_000 by 10 {
    run.advance_to(ms)
    water = run.condition().water
    if water >= full / 2.0 { is_swamped = true }
    if water < full / 4.0 { is_swamped = false }
    expect water <= full and run.condition().is_swamped == is_swamped
  }

  expect incidents(run) == [:swamped, :drained]
}

test "a swamped raft is slower to paddle" {
  speeds = [0.0, 1000.0].map(drain => {
    var run = through_big_wave(drain)
    _ = run.call(:forward)
    run.advance_to(65_000)
    run.motion().velocity.x - 3.5
  })

  expect 0.0 < speeds[0] < 0.6 * speeds[1]
}

test "a wave ships more water from the side than over the bow" {
  shipped = [bow_first, broadside].map(launch => {
    var run = start(one_wave(3.5, 0.7, x: 15.0), launch)
    run.advance_to(6000)
    run.condition().water
  })

  expect shipped[1] > shipped[0] + 200.0
}

const wide_raft = Boat { ..paddle_raft, length: 4.9, width: 2.3, mass: 80.0 }

fn drifting_at_wave(boat: Boat, height: F64, heading: F64) -> Run {
  start(one_wave(4.0, height, reach: 3.0, x: 20.0), Launch { ..bow_first, heading }, boat: boat)
}

fn has_drained(run: Run) -> Bool {
  incidents(run).has(:drained) and run.condition().water == 0.0 and not run.condition().is_flipped
}

test "a swamped raft with nobody in it drains and levels out" {
  (boat, time_ms) = each(
    (wide_raft, 120_000),
    (Boat { ..paddle_raft, length: 8.0, width: 3.0, rows: 8, mass: 200.0 }, 180_000),
    (Boat { ..paddle_raft, drain: 2.0 }, 900_000),
  )

  run = run_to(drifting_at_wave(boat, 2.0, 0.3), time_ms)
  expect has_drained(run) and run.motion().tilt.abs() < 0.01
}

test "a raft that isn't self-bailing stays swamped" {
  run = run_to(drifting_at_wave(Boat { ..paddle_raft, drain: 0.0 }, 2.0, 0.3), 900_000)
  expect run.condition().is_swamped
}

test "a swamped raft drains with three people left on one side" {
  run = run_to(drifting_at_wave(wide_raft, 1.5, 1.57), 120_000)
  expect run.members().filter_map(member => member.seat?.side) == [:left, :left, :left]
  expect has_drained(run)
}
