// A member of the crew, as the trainer describes them.
import ./boat { Seat }

// `mass` is in kg, and `strength` is their average pull in newtons while the blade is in the water,
// which is about 100 for a beginner. `attention` is the chance that they hear a call on quiet
// water, and `delay_ms` is how long they then take to act on it.
pub data Person { seat: Seat, mass: F64, strength: F64, attention: F64, delay_ms: Int }
  where 10.0 <= mass <= 250.0,
    0.0 <= strength <= 500.0,
    0.0 <= attention <= 1.0,
    0 <= delay_ms <= 60_000

// The river's roar makes the least difference to those who pay the most attention. Someone whose
// attention is 1 hears everything, and someone whose attention is 0 hears nothing.
pub fn Person.chance_to_hear(self, noise: F64) -> F64 { @attention.pow(1.0 + noise) }
