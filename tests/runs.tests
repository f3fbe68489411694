// Helpers that launch a run, play it and read it. Rivers and crews are in src/samples.tests.
import random { Rng }

import /rapid { Launch, Run }
import /src/boat { Boat }
import /src/person { Person }
import /src/plane { vec }
import /src/river { River }
import /src/samples { one_wave, paddle_raft, six_alike, slower_aft, steady }
import /src/timeline { Command, Incident }

pub const bow_first = angled(0.0)
pub const broadside = angled(90.0)

// A launch at (0, 0), with the bow turned this far to the left of +x.
pub fn angled(degrees: F64) -> Launch {
  Launch { position: vec(0.0, 0.0), heading: degrees.to_radians() }
}

// A run with a seed of 1, whose clock is still at 0.
pub fn start(
  river: River,
  launch: Launch = bow_first,
  first_call: Command? = none,
  people: List<Person> = six_alike(),
  boat: Boat = paddle_raft,
) -> Run {
  var run = Run.new(river, boat, people, launch, 1)
  if first_call is some(command) { _ = run.call(command) }
  run
}

// The fast river's wave throws anyone who isn't down, from about 7,800 ms.
pub fn on_fast_river(people: List<Person> = slower_aft()) -> Run {
  start(one_wave(5.0, 0.8), people: people)
}

// What one command has done by this time, with no current to help.
pub fn on_still_water(command: Command, time_ms: Int, people: List<Person> = six_alike()) -> Run {
  run_to(start(steady(0.0), bow_first, command, people), time_ms)
}

pub fn run_to(take run: Run, time_ms: Int = 40_000) -> Run {
  run.advance_to(time_ms)
  run
}

// Makes each call at its time, and leaves the clock at the last of them.
pub fn with_calls(take run: Run, calls: [(Command, Int)]) -> Run {
  for (command, at_ms) in calls {
    run.advance_to(at_ms)
    _ = run.call(command)
  }

  run
}

// Sends one of those who are aboard swimming, if there are any.
pub fn drill_anyone(edit run: Run, edit rng: Rng) {
  members = run.members()
  aboard = List.filled_by(members.size, who => who).filter(who => members[who].seat is not none)
  if rng.choice(aboard) is some(who) { run.drill(who) }
}

// Who has gone overboard, in the order that they went.
pub fn fallen(run: Run) -> List<Size> {
  run.timeline(0).filter_map(event => if event.what is :overboard(who) { who } else { none })
}

// Who is in the water now, in the crew's order.
pub fn swimmers(run: Run) -> List<Int> {
  members = run.members()
  List.filled_by(members.size, who => who).filter(who => members[who].seat is none)
}

// What has happened to the raft, in order.
pub fn incidents(run: Run) -> List<Incident> {
  run.timeline(0).filter_map(event => if event.what is :raft(incident) { incident } else { none })
}

pub fn is_on_wave(run: Run) -> Bool { run.sections().any(section => section.lift > 0.0) }

// Makes a call, and expects the run to look as it would without it until the 500 ms are up.
pub fn expect_no_head_start(run: Run, command: Command) {
  var called = copy run, uncalled = copy run
  _ = called.call(command)
  for ms in run.now_ms()..run.now_ms() + 500 by 10 {
    called.advance_to(ms)
    uncalled.advance_to(ms)
    expect called.members() == uncalled.members() and called.sections() == uncalled.sections()
    expect called.motion() == uncalled.motion()
  }
}
