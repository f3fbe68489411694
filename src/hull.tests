import math { pi }
import ./samples { direction, eddy_line, paddle_raft, steady }
import ./tick { tick_ms }

fn Hull.drift(edit self, river: River, ms: Int) {
  for _ in 0..ms / tick_ms { @step(river, [], Bilge {}) }
}

test "a steady current carries the raft without turning or bending it" {
  var hull = Hull.new(paddle_raft, steady(2.0), vec(0.0, 0.0), each(0.0, 1.0, pi))
  forward = hull.frame.forward
  hull.drift(steady(2.0), 10_000)

  expect (hull.frame.position - vec(20.0, 0.0)).length() < 1e-6
  expect (hull.frame.forward - forward).length() < 1e-6
  expect hull.bend() < 1e-6
}

test "a raft at rest picks up the current's speed, and sooner if it lies across it" {
  var end_on = Hull.new(paddle_raft, steady(0.0), vec(0.0, 0.0), 0.0)
  var broadside = Hull.new(paddle_raft, steady(0.0), vec(0.0, 0.0), pi / 2.0)
  end_on.drift(steady(3.0), 2000)
  broadside.drift(steady(3.0), 2000)
  expect 1.0 < end_on.frame.velocity.x < broadside.frame.velocity.x < 3.0

  end_on.drift(steady(3.0), 60_000)
  expect end_on.frame.velocity.x.is_near(3.0, 0.01)
}

test "a raft that lies across an eddy line spins, with the end in the faster water leading" {
  for (river, turn) in [(eddy_line(3.0, 0.0), 1.0), (eddy_line(0.0, 3.0), -1.0)] {
    var hull = Hull.new(paddle_raft, river, vec(0.0, 0.25), pi / 2.0)
    hull.drift(river, 1500)
    expect hull.frame.spin * turn > 0.3
  }
}

test "a soft raft bends more than a firm one" {
  river = eddy_line(5.0, -2.0)
  bends = [0.1, 1.0].map(firmness => {
    var hull = Hull.new(Boat { ..paddle_raft, firmness }, river, vec(0.0, 1.0), pi / 2.0)
    hull.drift(river, 500)
    hull.bend()
  })

  expect bends[0] > 2.0 * bends[1] > 0.0
}

fn dented() -> Hull {
  var hull = Hull.new(paddle_raft, steady(0.0), vec(0.0, 0.0), 0.0)
  hull.sections[0].position += vec(0.0, 0.5)
  hull.frame = fit_frame(hull.sections)
  hull
}

test "a bent raft springs back" {
  var hull = dented()
  hull.drift(steady(0.0), 5000)
  expect hull.bend() < 0.001
}

// This leaves the water out, since a section that springs back pushes on it as a fin would.
test "the hull's own springs can't move it or turn it" {
  var hull = dented()
  hull.hold_shape()
  hull.pull_links()

  expect hull.sections[0].velocity.length() > 1.0
  expect fit_frame(hull.sections).velocity.length() < 1e-12
  expect fit_frame(hull.sections).spin.abs() < 1e-12
}

test "a person's weight falls on the tubes of their own row" {
  var hull = Hull.new(paddle_raft, steady(0.0), vec(0.0, 0.0), 0.0)
  empty = hull.sections[0].mass
  load = Load { seat: Seat { row: 1, side: :right }, mass: 80.0, across: 0.5, thrust: 0.0 }
  hull.step(steady(0.0), [load], Bilge {})

  added = hull.sections.map(section => section.mass - empty)
  expect added == [0.0, 0.0, 60.0, 20.0, 0.0, 0.0, 0.0, 0.0]
}

test "a raft touches a rock within 2 cm, and is on it until it's 0.3 m clear" {
  var hull = Hull.new(paddle_raft, steady(0.0), vec(0.0, 0.0), 0.0)
  for (gap, is_on) in [(0.03, false), (0.01, true), (0.29, true), (0.31, false), (0.29, false)] {
    // The raft lies still, and the rock is put this far from its bow.
    rock = Rock { center: vec(paddle_raft.length / 2.0 + gap + 1.0, 0.0), radius: 1.0 }
    hull.drift(River { ..steady(0.0), rocks: [rock] }, tick_ms)
    expect hull.rocks_touched.has(0) == is_on
  }
}

test "the current that can hold a raft is the average of those that its sections lie in" {
  river = eddy_line(4.0, -2.0)

  // Only the stern's two sections are in the faster water.
  hull = Hull.new(paddle_raft, river, vec(0.0, 1.5), pi / 2.0)
  expect hull.mean_current(river) == vec(-0.5, 0.0)
}

// Drifts for 4 s, and counts the ticks in which a tube strikes a rock.
fn Hull.count_strikes(edit self, river: River, loads: [Load] = []) -> Int {
  var strikes = 0
  for _ in 0..400 {
    @step(river, loads, Bilge {})
    if @has_struck { strikes += 1 }
  }

  strikes
}

// The cliff is put at different places in a tick's travel, so that it often slows the raft by only
// a little at first.
test "a tube strikes a rock from 2 m/s, measured straight toward it before it's slowed" {
  (speed, degrees, is_strike) =
    each((2.01, 0.0, true), (1.99, 0.0, false), (4.02, 60.0, true), (3.98, 60.0, false))
  toward = direction(degrees)
  cliff = Rock { center: toward * (10_004.0 + F64(each(0..5)) * 0.004), radius: 10_000.0 }
  river = River { ..steady(speed), rocks: [cliff] }

  var hull = Hull.new(paddle_raft, river, vec(0.0, 0.0), each(0.0, 1.0, pi / 2.0))
  while hull.rocks_touched.is_empty() { hull.step(river, [], Bilge {}) }
  was_struck = hull.has_struck
  hull.drift(river, tick_ms)
  expect (was_struck or hull.has_struck) == is_strike
}

test "meeting a rock at just 2 m/s is a strike" {
  river = River { ..steady(2.0), rocks: [Rock { center: vec(8.005, 0.0), radius: 1.0 }] }
  var hull = Hull.new(paddle_raft, river, vec(0.0, 0.0), each(0.0, pi / 2.0, pi))
  expect hull.count_strikes(river) > 0
}

test "skimming a post at any speed is no strike" {
  post = Rock { center: vec(5.0 + F64(each(0..10)) * 0.01, 1.1 + each(0.001, 0.015)), radius: 0.1 }
  river = River { ..steady(each(5.0, 10.0)), rocks: [post] }
  var hull = Hull.new(paddle_raft, river, vec(0.0, 0.0), 0.0)
  expect hull.count_strikes(river) == 0
}

test "a heavy load that squashes an empty bow against a rock is no strike" {
  river = River { ..steady(1.9), rocks: [Rock { center: vec(4.0, 0.0), radius: 1.0 }] }
  loads = List.filled_by(6, i => {
    Load {
      seat: Seat { row: 1 + i / 2, side: Side.all[i % 2] },
      mass: 250.0,
      across: 0.0,
      thrust: 0.0,
    }
  })

  var hull = Hull.new(paddle_raft, river, vec(0.0, 0.0), 0.0)
  expect hull.count_strikes(river, loads) == 0 and hull.rocks_touched == [0]
}

test "a raft can strike a rock that it's already touching" {
  rock = Rock { center: vec(paddle_raft.length / 2.0 + 1.001, 0.0), radius: 1.0 }
  river = River { ..steady(0.5), rocks: [rock] }
  var hull = Hull.new(paddle_raft, river, vec(0.0, 0.0), 0.0)
  hull.drift(river, 50)
  expect not hull.has_struck and hull.approaches(rock).any(tube => tube.gap < 0.001)

  for edit section in hull.sections { section.velocity = vec(2.5, 0.0) }
  hull.drift(river, tick_ms)
  expect hull.has_struck
}
