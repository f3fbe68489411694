// Rivers for the tests to share.
import ./plane { Vec, vec }
import ./river { CurrentMap, River }

// Flows along +x at the same speed everywhere.
pub fn steady(speed: F64) -> River {
  velocities: List<Vec> = [vec(speed, 0.0)]
  River { currents: CurrentMap { origin: vec(0.0, 0.0), spacing: 1.0, columns: 1, velocities } }
}
