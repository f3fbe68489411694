// Rivers, rafts and people for the tests to share.
import random { Rng }

import ./boat { Boat, Seat, Side }
import ./person { Person }
import ./plane { Vec, vec }
import ./river { CurrentMap, River, Rock, Wave }

pub const paddle_raft = Boat {
  length: 4.3,
  width: 2.0,
  rows: 4,
  mass: 70.0,
  firmness: 0.7,
  drain: 30.0,
}

// Flows along +x at the same speed everywhere.
pub fn steady(speed: F64) -> River {
  velocities: List<Vec> = [vec(speed, 0.0)]
  River { currents: CurrentMap { origin: vec(0.0, 0.0), spacing: 1.0, columns: 1, velocities } }
}

// A steady river with a rock at (8, 0).
pub fn one_rock(speed: F64, radius: F64 = 1.0) -> River {
  River { ..steady(speed), rocks: [Rock { center: vec(8.0, 0.0), radius }] }
}

// A steady river with a wave right across it at x = 15.
pub fn one_wave(speed: F64, height: F64) -> River {
  wave = Wave { start: vec(15.0, -50.0), end: vec(15.0, 50.0), height, reach: 2.0 }
  River { ..steady(speed), waves: [wave] }
}

// Flows along +x, at one speed below y = 0 and at another above y = 0.5.
pub fn eddy_line(below: F64, above: F64) -> River {
  velocities: List<Vec> = [vec(below, 0.0), vec(above, 0.0)]
  River { currents: CurrentMap { origin: vec(0.0, 0.0), spacing: 0.5, columns: 1, velocities } }
}

// Someone who hears every call.
pub fn person(row: Int, side: Side, delay_ms: Int = 500) -> Person {
  Person { seat: Seat { row, side }, mass: 75.0, strength: 100.0, attention: 1.0, delay_ms }
}

// Six people who are all alike, in the first three rows.
pub fn six_alike() -> List<Person> { List.filled_by(6, i => person(i / 2, Side.all[i % 2])) }

// A crew that balances a paddle_raft from bow to stern.
pub fn four_amidships() -> List<Person> { copy six_alike()[2..] }

// A third of the draws are at an end of their range, where the model is likeliest to break.
pub fn draw(edit rng: Rng, low: F64, high: F64) -> F64 {
  match rng.below(6) {
    0 => low
    1 => high
    else => low + (high - low) * rng.float()
  }
}
