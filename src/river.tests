import ./plane { vec }
import ./samples

// Three columns and two rows, 2 m apart, from (10, 20) to (14, 22).
fn surveyed() -> River {
  velocities: List<Vec> = [
    vec(0.0, 0.0),
    vec(1.0, 0.0),
    vec(2.0, 0.0),
    vec(4.0, 1.0),
    vec(5.0, 1.0),
    vec(8.0, -1.0),
  ]
  River { currents: CurrentMap { origin: vec(10.0, 20.0), spacing: 2.0, columns: 3, velocities } }
}

test "at a grid point the current is the one that was measured" {
  expect surveyed().current_at(vec(12.0, 20.0)) == vec(1.0, 0.0)
  expect surveyed().current_at(vec(10.0, 22.0)) == vec(4.0, 1.0)
  expect surveyed().current_at(vec(14.0, 22.0)) == vec(8.0, -1.0)
}

test "between grid points the current is blended" {
  expect surveyed().current_at(vec(10.5, 20.0)) == vec(0.25, 0.0)
  expect surveyed().current_at(vec(13.0, 21.0)) == vec(4.0, 0.0)
}

test "beyond the map the current is that of the nearest edge" {
  expect surveyed().current_at(vec(-500.0, 21.0)) == vec(2.0, 0.5)
  expect surveyed().current_at(vec(1e9, 1e9)) == vec(8.0, -1.0)
}

test "a map of one point is a steady river" (x: i32, y: i32) {
  expect samples.steady(2.0).current_at(vec(F64(x), F64(y))) == vec(2.0, 0.0)
}
