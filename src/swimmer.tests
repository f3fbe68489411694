import math { tau }
import random

import ./river { CurrentMap }
import ./samples { direction, draw, one_rock, steady }

fn after_20_seconds(river: River) -> Swimmer {
  var swimmer = Swimmer { position: vec(0.0, 0.1), velocity: vec(0.0, 0.0) }
  for _ in 0..2000 {
    swimmer.drift(river, goal: swimmer.position)
    expect river.rocks.all(rock => (swimmer.position - rock.center).length() >= rock.radius)
  }

  swimmer
}

test "a swimmer goes with the current, and around a rock" {
  expect after_20_seconds(steady(2.0)).velocity.x.is_near(2.0, 1e-6)
  expect after_20_seconds(one_rock(2.0)).position.x > 20.0
}

test "a swimmer can't pass between rocks that overlap" {
  rocks: List<Rock> = [-0.9, 0.9].map(y => Rock { center: vec(8.0, y), radius: 1.0 })
  expect after_20_seconds(River { ..steady(2.0), rocks }).position.x < 8.0
}

test "nor can a fast current carry them through a thin wall" {
  rocks = List.filled_by(41, i => Rock { center: vec(8.0, 0.19 * F64(i - 20)), radius: 0.1 })
  expect after_20_seconds(River { ..steady(each(7.0, 8.0, 9.0, 10.0)), rocks }).position.x < 8.0
}

test "a swimmer makes for their goal" {
  var swimmer = Swimmer { position: vec(0.0, 5.0), velocity: vec(0.0, 0.0) }
  for _ in 0..2000 { swimmer.drift(steady(0.0), goal: vec(0.0, 0.0)) }
  expect 0.0 < swimmer.position.y <= 1.0
}

// A bank along y = 2, whose notches are at most 12 degrees deep.
test "a current that runs in toward a bank of rocks carries a swimmer along it" {
  rocks = List.filled_by(200, i => Rock { center: vec(0.4 * F64(i), 3.0), radius: 1.0 })
  expect after_20_seconds(River { ..slanting(3.0, 30.0), rocks }).position.x > 35.0
}

fn slanting(speed: F64, degrees: F64) -> River {
  velocities: List<Vec> = [direction(degrees) * speed]
  River { currents: CurrentMap { origin: vec(0.0, 0.0), spacing: 1.0, columns: 1, velocities } }
}

// `notch` is the steepest that the bank's face turns out into the river, in degrees.
test "a swimmer slides along any bank that the current can clear, and never gets through one" {
  set_time_limit(120s)
  var rng = random.new(1), sliders = 0
  for _ in 0..150 {
    (radius, notch) = (draw(edit rng, 0.5, 3.0), draw(edit rng, 10.0, 70.0))
    spacing = 2.0 * radius * notch.to_radians().sin()
    count = (70.0 / spacing).to_int() else panic("the spacing is over 0.1")
    var rocks = List.filled_by(count, i => {
      Rock { center: vec(spacing * F64(i) - 5.0, 1.0 + radius), radius }
    })

    rng.shuffle(edit rocks)
    (speed, degrees) = (draw(edit rng, 0.5, 3.0), draw(edit rng, 5.0, 80.0))
    end = after_20_seconds(River { ..slanting(speed, degrees), rocks }).position
    expect end.y < 1.0 + radius
    if degrees + notch > 85.0 { continue }

    // This is their speed along the bank where its face is steepest. They take a second to reach
    // it.
    slowest = speed * (degrees + notch).to_radians().cos() * notch.to_radians().cos()
    expect end.x > 19.0 * slowest
    sliders += 1
  }

  expect 50 <= sliders <= 100
}

test "no current gets a swimmer out of a ring of rocks that overlap" {
  var rng = random.new(1)
  for _ in 0..100 {
    count = rng.between(8, 60)
    radius = tau / F64(count) * draw(edit rng, 1.02, 1.5)
    var rocks = List.filled_by(count, i => {
      angle = tau * F64(i) / F64(count)
      Rock { center: vec(angle.cos(), angle.sin()) * 2.0, radius }
    })

    rng.shuffle(edit rocks)
    current = slanting(draw(edit rng, 5.0, 9.999), 360.0 * rng.float())
    expect after_20_seconds(River { ..current, rocks }).position.length() < 2.0
  }
}
