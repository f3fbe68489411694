// Runs of the usual raft through a wave, for the tests in this folder to share.
import random { Rng }

import /rapid { Launch, Run }
import /src/person { Person }
import /src/plane { vec }
import /src/river { River }
import /src/samples { paddle_raft, six_alike }
import /src/timeline { Command }

// A run that has just had its first call. A heading of 0 degrees is bow first.
pub fn start(
  river: River,
  degrees: F64,
  command: Command?,
  people: List<Person> = six_alike(),
) -> Run {
  launch = Launch { position: vec(0.0, 0.0), heading: degrees.to_radians() }
  var run = Run.new(river, paddle_raft, people, launch, 1)
  if command is some(first) { _ = run.call(first) }
  run
}

pub fn run_to(take run: Run, time_ms: Int = 40_000) -> Run {
  run.advance_to(time_ms)
  run
}

// Who has gone overboard, in the order that they went.
pub fn fallen(run: Run) -> List<Size> {
  run.timeline(0).filter_map(event => if event.what is :overboard(who) { who } else { none })
}

pub fn is_on_wave(run: Run) -> Bool { run.sections().any(section => section.lift > 0.0) }

// Sends one of those who are aboard swimming, if there are any.
pub fn drill_anyone(edit run: Run, edit rng: Rng) {
  members = run.members()
  aboard = List.filled_by(members.size, who => who).filter(who => members[who].seat is not none)
  if rng.choice(aboard) is some(who) { run.drill(who) }
}
