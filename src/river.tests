import ./plane { vec }
import ./samples

// Three columns and two rows, 2 m apart, from (10, 20) to (14, 22).
fn surveyed() -> River {
  velocities: List<Vec> = [
    vec(0.0, 0.0),
    vec(1.0, 0.0),
    vec(2.0, 0.0),
    vec(4.0, 1.0),
    vec(5.0, 1.0),
    vec(8.0, -1.0),
  ]
  River { currents: CurrentMap { origin: vec(10.0, 20.0), spacing: 2.0, columns: 3, velocities } }
}

test "at a grid point the current is the one that was measured" {
  expect surveyed().current_at(vec(12.0, 20.0)) == vec(1.0, 0.0)
  expect surveyed().current_at(vec(10.0, 22.0)) == vec(4.0, 1.0)
  expect surveyed().current_at(vec(14.0, 22.0)) == vec(8.0, -1.0)
}

test "between grid points the current is blended" {
  expect surveyed().current_at(vec(10.5, 20.0)) == vec(0.25, 0.0)
  expect surveyed().current_at(vec(13.0, 21.0)) == vec(4.0, 0.0)
}

test "beyond the map the current is that of the nearest edge" {
  expect surveyed().current_at(vec(-500.0, 21.0)) == vec(2.0, 0.5)
  expect surveyed().current_at(vec(1e9, 1e9)) == vec(8.0, -1.0)
}

test "a map of one point is a steady river" (x: i32, y: i32) {
  expect samples.steady(2.0).current_at(vec(F64(x), F64(y))) == vec(2.0, 0.0)
}

test "a wave is highest at its crest, and the river is level beyond its reach" {
  river = samples.one_wave(1.0, 0.8, x: 15.0)
  expect river.surface_at(vec(15.0, 3.0))
    == Surface { height: 0.8, slope: vec(0.0, 0.0), splash: 0.8, jolt: 1.0 }
  expect river.surface_at(each(vec(13.0, 0.0), vec(17.0, 0.0), vec(15.0, 62.0))).height == 0.0
  expect river.noise_at(vec(15.0, 0.0)) > river.noise_at(vec(0.0, 0.0))
}

test "a wave's slope is the rate at which its height changes" {
  river = samples.one_wave(1.0, 0.8, x: 15.0)
  x = each(13.5, 14.9, 16.0)
  rise = river.surface_at(vec(x + 1e-6, 0.0)).height - river.surface_at(vec(x, 0.0)).height
  expect river.surface_at(vec(x, 0.0)).slope.x.is_near(rise / 1e-6, 1e-4)
}

test "overlapping waves don't add up, and a crest may be a single point" {
  mound = Wave { start: vec(0.0, 0.0), end: vec(0.0, 0.0), height: 0.5, reach: 1.0 }
  river = River { ..samples.steady(1.0), waves: [mound, Wave { ..mound, height: 0.7 }, mound] }
  expect river.surface_at(vec(0.0, 0.0)).height == 0.7
  expect river.wave_at(vec(0.0, 0.0)) == 1 and river.wave_at(vec(1.0, 0.0)) is none
}

// The water halfway up the face of a wave.
fn face_of(height: F64, reach: F64) -> Surface {
  wave = Wave { start: vec(0.0, -1.0), end: vec(0.0, 1.0), height, reach }
  River { ..samples.steady(1.0), waves: [wave] }.surface_at(vec(reach / 2.0, 0.0))
}

test "a swell doesn't break, and a wave whose reach is up to three times its height breaks fully" {
  (height, steep_reach) = each((0.7, 2.1), (0.8, 2.0), (1.1, 3.3), (2.0, 6.0), (5.0, 5.0))
  expect face_of(height, steep_reach).splash == face_of(height, steep_reach).height
  expect face_of(height, each(10.0 * height, 100.0)).splash < 1e-12
}

// The lowest wave whose reach can be both 2 m and three times its height is two thirds of a meter.
test "a wave of up to 0.3 m gives no jolt, and one from two thirds of a meter gives all of it" {
  jolts = [0.1, 0.3, 0.31, 0.5, 2.0 / 3.0, 2.0].map(height => face_of(height, 2.0).jolt)
  expect jolts[..2] == [0.0, 0.0] and jolts[4..] == [1.0, 1.0]
  expect 0.0 < jolts[2] < 0.01 and 0.3 < jolts[3] < 0.7
}

test "a wave pushes with all of its slope, unless its reach is under 0.66 m" {
  (reach, push) = each((0.165, 0.25), (0.33, 0.5), (0.66, 1.0), (2.0, 1.0))
  wave = Wave { start: vec(0.0, -5.0), end: vec(0.0, 5.0), height: 0.1, reach }
  expect wave.surface_at(vec(0.05, 0.0))?.push == push
}
