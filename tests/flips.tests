// How weight and rocks tip the raft, and when it flips.
import math { pi }

import /rapid { Condition, Run }
import /src/person { Person }
import /src/samples { four_amidships, one_rock, person_at }
import /src/timeline { Command }
import ./runs { angled, broadside, incidents, on_still_water, run_to, start, swimmers, with_calls }

test "a lean tips the raft that way, and ships nothing on still water" {
  left = on_still_water(:lean_left, 5000)
  expect 0.2 < left.motion().tilt < 0.35 and left.condition().water == 0.0
  expect on_still_water(:lean_right, 5000).motion().tilt.is_near(-left.motion().tilt, 1e-9)
}

test "a heavier person tips the raft further" {
  tilts = [40.0, 120.0].map(mass => {
    people: List<Person> = [Person { ..person_at(1, :left), mass }, person_at(1, :right)]
    on_still_water(:stop, 5000, people).motion().tilt
  })

  expect tilts[0] < -0.02 and tilts[1] > 0.02
}

// The raft meets the rock with its right side after about 2,400 ms.
fn broadside_on_rock(command: Command, call_ms: Int) -> Run {
  launched = start(one_rock(2.5), broadside, people: four_amidships())
  run_to(with_calls(launched, [(command, call_ms)]), 25_000)
}

test "leaning toward a rock in time keeps a pinned raft dry, and its crew aboard" {
  run = broadside_on_rock(:lean_right, 1000)
  expect incidents(run) == [:hit_rock(0), :pinned(0)]
  expect run.condition().water == 0.0 and swimmers(run) == []
  expect swimmers(broadside_on_rock(:lean_right, 2400)).size > 0
}

test "leaning away from the rock flips the raft, and a flip leaves nobody aboard" {
  run = broadside_on_rock(:lean_left, 1000)
  expect run.condition().is_flipped and run.motion().tilt == pi
  expect incidents(run).count(incident => incident == :flipped) == 1
  expect swimmers(run).size == 4
}

test "a raft that flips to its right has a tilt of -pi" {
  launched = start(one_rock(2.5), angled(-90.0), people: four_amidships())
  run = run_to(with_calls(launched, [(:lean_right, 1000)]), 25_000)
  expect run.condition().is_flipped and run.motion().tilt == -pi
}

test "a flipped raft can be pinned, and the guide can still call" {
  var run = broadside_on_rock(:lean_left, 1000)
  expect run.condition()
    == Condition { pinned_on: 0, water: 0.0, is_swamped: false, is_flipped: true }

  seen = run.timeline(0).size
  _ = run.call(:pull_in)
  run.advance_to(40_000)
  expect run.timeline(seen).count(event => event.what is :missed(_)) == 4
  expect swimmers(run).size == 4
}

// Rule 8 is about grip, and doesn't promise the best outcome.
test "getting down is no help against a flip that leaning toward the rock would prevent" {
  expect broadside_on_rock(:get_down, 1000).condition().is_flipped
}
