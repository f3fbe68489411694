// Rivers, rafts and people for the tests to share.
import random { Rng }

import ./boat { Boat, Seat, Side }
import ./person { Person }
import ./plane { Vec, vec }
import ./river { CurrentMap, River, Rock, Wave }

pub const paddle_raft = Boat {
  length: 4.3,
  width: 2.0,
  rows: 4,
  mass: 70.0,
  firmness: 0.7,
  drain: 30.0,
}

// A unit vector, counterclockwise from +x.
pub fn direction(degrees: F64) -> Vec {
  vec(degrees.to_radians().cos(), degrees.to_radians().sin())
}

// Flows along +x at the same speed everywhere.
pub fn steady(speed: F64) -> River {
  velocities: List<Vec> = [vec(speed, 0.0)]
  River { currents: CurrentMap { origin: vec(0.0, 0.0), spacing: 1.0, columns: 1, velocities } }
}

// A steady river with a rock at (8, 0).
pub fn one_rock(speed: F64, radius: F64 = 1.0) -> River {
  River { ..steady(speed), rocks: [Rock { center: vec(8.0, 0.0), radius }] }
}

// A wave that lies right across the river, from y = -60 to 60.
pub fn crest_at(x: F64, height: F64, reach: F64 = 2.0) -> Wave {
  Wave { start: vec(x, -60.0), end: vec(x, 60.0), height, reach }
}

// A steady river with a wave right across it.
pub fn one_wave(speed: F64, height: F64, reach: F64 = 2.0, x: F64 = 40.0) -> River {
  River { ..steady(speed), waves: [crest_at(x, height, reach)] }
}

// Flows along +x, at one speed below y = 0 and at another above y = 0.5.
pub fn eddy_line(below: F64, above: F64) -> River {
  velocities: List<Vec> = [vec(below, 0.0), vec(above, 0.0)]
  River { currents: CurrentMap { origin: vec(0.0, 0.0), spacing: 0.5, columns: 1, velocities } }
}

// Someone who hears every call.
pub fn person_at(
  row: Int,
  side: Side,
  mass: F64 = 75.0,
  strength: F64 = 100.0,
  delay_ms: Int = 500,
) -> Person {
  Person { seat: Seat { row, side }, mass, strength, attention: 1.0, delay_ms }
}

// Six people who are all alike, in the first three rows.
pub fn six_alike() -> List<Person> { List.filled_by(6, i => person_at(i / 2, Side.all[i % 2])) }

// A crew that balances a paddle_raft from bow to stern.
pub fn four_amidships() -> List<Person> { copy six_alike()[2..] }

// Six paddlers who take 500 ms in row 0, 1,000 ms in row 1 and 1,500 ms in row 2.
pub fn slower_aft() -> List<Person> {
  List.filled_by(6, i => person_at(i / 2, Side.all[i % 2], delay_ms: 500 + i / 2 * 500))
}

// The uneven crew in hosts/cpp/trainer.cpp.
pub fn trainer_crew() -> List<Person> {
  [
    Person { ..person_at(0, :left, 82.0, 140.0, 400), attention: 0.98 },
    Person { ..person_at(0, :right, 70.0, 110.0, 600), attention: 0.95 },
    Person { ..person_at(1, :left, 58.0, 70.0, 900), attention: 0.9 },
    Person { ..person_at(2, :right, 95.0, 130.0, 1400), attention: 0.7 },
    Person { ..person_at(3, :left, 64.0, 90.0, 700), attention: 0.95 },
    Person { ..person_at(3, :right, 76.0, 100.0, 1100), attention: 0.85 },
  ]
}

// A third of the draws are at an end of their range, where the model is likeliest to break.
pub fn draw(edit rng: Rng, low: F64, high: F64) -> F64 {
  match rng.below(6) {
    0 => low
    1 => high
    else => low + (high - low) * rng.float()
  }
}

// Up to six paddlers in any seats of a paddle_raft, of any mass, and of the strengths that the
// promises in README.md allow.
pub fn draw_usual_crew(edit rng: Rng) -> List<Person> {
  var seats = List.filled_by(2 * paddle_raft.rows, index => index)
  rng.shuffle(edit seats)
  seats.first_items(min(rng.between(1, 9), 6)).map(index => {
    (mass, strength) = (draw(edit rng, 10.0, 250.0), draw(edit rng, 70.0, 150.0))
    person_at(index / 2, Side.all[index % 2], mass, strength, rng.below(1500))
  })
}
