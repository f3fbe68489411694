// Runs of the usual raft through a wave, for the tests in this folder to share.
import random { Rng }

import /rapid { Launch, Run }
import /src/boat { Seat, Side }
import /src/person { Person }
import /src/plane { Vec, vec }
import /src/river { River, Wave }
import /src/samples { draw, paddle_raft, six_alike, steady }
import /src/timeline { Command }

// A steady river with a wave right across it at x = 40.
pub fn wave_river(speed: F64, height: F64, reach: F64 = 2.0) -> River {
  wave = Wave { start: vec(40.0, -60.0), end: vec(40.0, 60.0), height, reach }
  River { ..steady(speed), waves: [wave] }
}

// A run that has just had its first call. A heading of 0 degrees is bow first.
pub fn start(
  river: River,
  degrees: F64,
  command: Command?,
  people: List<Person> = six_alike(),
) -> Run {
  launch = Launch { position: vec(0.0, 0.0), heading: degrees.to_radians() }
  var run = Run.new(river, paddle_raft, people, launch, 1)
  if command is some(first) { _ = run.call(first) }
  run
}

pub fn run_to(take run: Run, time_ms: Int = 40_000) -> Run {
  run.advance_to(time_ms)
  run
}

// Who has gone overboard, in the order that they went.
pub fn fallen(run: Run) -> List<Size> {
  run.timeline(0).filter_map(event => if event.what is :overboard(who) { who } else { none })
}

pub fn paddler(row: Int, side: Side, mass: F64, strength: F64, delay_ms: Int = 500) -> Person {
  Person { seat: Seat { row, side }, mass, strength, attention: 1.0, delay_ms }
}

// Six paddlers who take 500 ms in row 0, 1,000 ms in row 1 and 1,500 ms in row 2.
pub fn slower_aft() -> List<Person> {
  List.filled_by(6, i => paddler(i / 2, Side.all[i % 2], 75.0, 100.0, 500 + i / 2 * 500))
}

// Up to six paddlers in any seats, of any mass, and of the strengths that the rule allows.
pub fn draw_people(edit rng: Rng) -> List<Person> {
  var seats = List.filled_by(2 * paddle_raft.rows, index => index)
  rng.shuffle(edit seats)
  seats.first_items(min(rng.between(1, 9), 6)).map(index => {
    (mass, strength) = (draw(edit rng, 10.0, 250.0), draw(edit rng, 70.0, 150.0))
    paddler(index / 2, Side.all[index % 2], mass, strength, rng.below(1500))
  })
}

pub fn direction(degrees: F64) -> Vec {
  vec(degrees.to_radians().cos(), degrees.to_radians().sin())
}

pub fn is_on_wave(run: Run) -> Bool { run.sections().any(section => section.lift > 0.0) }

// Sends one of those who are aboard swimming, if there are any.
pub fn drill_anyone(edit run: Run, edit rng: Rng) {
  members = run.members()
  aboard = List.filled_by(members.size, who => who).filter(who => members[who].seat is not none)
  if rng.choice(aboard) is some(who) { run.drill(who) }
}
