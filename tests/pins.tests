// When the raft counts as pinned, and when it doesn't.
import /rapid { Launch, gaps_to_rock }
import /src/plane { vec }
import /src/river { River, Rock }
import /src/samples { four_amidships, one_rock, steady }
import ./runs { broadside, incidents, run_to, start }

test "a raft that the current holds on a rock is pinned, until the crew works it off" {
  var run = start(one_rock(1.5), broadside, people: four_amidships())
  run.advance_to(5000)
  expect incidents(run) == [:hit_rock(0)] and run.condition().pinned_on is none
  run.advance_to(10_000)
  expect run.condition().pinned_on == 0

  _ = run.call(:forward)
  run.advance_to(25_000)
  expect run.condition().pinned_on is none and run.motion().position.x > 10.0
  expect incidents(run) == [:hit_rock(0), :pinned(0), :freed]
}

test "a raft that's paddled against a rock isn't pinned, in still water or from downstream" {
  var run = start(one_rock(each(0.0, -0.7), 3.0))
  _ = run.call(:forward)
  run.advance_to(30_000)
  expect gaps_to_rock(run, 0).any(gap => gap < 0.1)
  expect incidents(run).all(incident => incident == :hit_rock(0))
}

test "a raft that's wedged between two rocks is pinned once" {
  rocks: List<Rock> = [-1.4, 1.4].map(y => Rock { center: vec(8.0, y), radius: 0.6 })
  var run = start(River { ..steady(1.5), rocks }, broadside)
  run.advance_to(60_000)
  expect run.condition().pinned_on is not none
  expect incidents(run).count(incident => incident is :pinned(_)) == 1
}

// Two boulders at x = 20. The raft is 2 m wide.
fn narrows(speed: F64, gap: F64) -> River {
  rocks: List<Rock> =
    [-1.0, 1.0].map(side => Rock { center: vec(20.0, side * (3.0 + gap / 2.0)), radius: 3.0 })

  River { ..steady(speed), rocks }
}

test "a raft that the current jams bow first in a narrow gap is pinned" {
  var run = start(narrows(3.0, 1.85))
  run.advance_to(60_000)
  expect run.motion().position.x < 20.0 and run.motion().velocity.length() < 0.001
  expect run.condition().pinned_on is not none
  expect incidents(run).count(incident => incident is :pinned(_)) == 1
}

test "a raft that's paddled into a narrow gap isn't pinned, in slack water or from downstream" {
  var run = start(narrows(each(0.0, 0.49, -0.7), each(1.5, 1.85)))
  _ = run.call(:forward)
  run.advance_to(60_000)
  expect run.motion().position.x < 20.0 and run.motion().velocity.length() < 0.3
  expect incidents(run).has(:hit_rock(0)) and incidents(run).has(:hit_rock(1))
  expect incidents(run).all(incident => incident is :hit_rock(_))
}

test "a raft that creeps upstream through a gap that it just fits isn't pinned" {
  var run = start(narrows(-1.35, 2.01), Launch { position: vec(17.0, 0.0), heading: 0.0 })
  _ = run.call(:forward)
  run.advance_to(120_000)
  expect run.motion().position.x > 23.0
  expect incidents(run) == [:hit_rock(0), :hit_rock(1)]
}

// These two may surprise a trainer, but the owner has chosen to keep them.
test "a raft that's stuck just past a gap's narrowest point isn't pinned" {
  rocks: List<Rock> = [1.4875, -1.4875].map(y => Rock { center: vec(12.0, y), radius: 0.5 })
  run = run_to(start(River { ..steady(3.0), rocks }))
  expect run.motion().velocity.length() < 0.01 and not run.trouble().was_pinned
}

test "a raft that slides around a rock slowly enough is pinned" {
  rock = Rock { center: vec(10.0, 1.5), radius: 2.0 }
  run = run_to(start(River { ..steady(1.0), rocks: [rock] }))
  expect run.trouble().was_pinned and run.motion().position.x > 20.0
}
