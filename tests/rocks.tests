// How the raft meets rocks, and where it can't be launched.
import /rapid { Launch, Run }
import /src/boat { Boat }
import /src/plane { vec }
import /src/river { River, Rock }
import /src/samples { four_amidships, one_rock, paddle_raft, steady }
import ./runs { bow_first, broadside, incidents, start }

test "a raft that misses a rock is left alone" {
  var run = start(one_rock(2.0), Launch { position: vec(0.0, 2.1), heading: 0.0 })
  run.advance_to(10_000)
  expect incidents(run) == []
  expect (run.motion().position - vec(20.0, 2.1)).length() < 1e-6
}

test "a glancing blow turns the raft, which goes on past the rock" {
  var run = start(one_rock(2.0), Launch { position: vec(0.0, 1.4), heading: 0.0 })
  run.advance_to(15_000)
  expect incidents(run) == [:hit_rock(0)]
  expect run.motion().position.x > 20.0 and run.motion().heading.abs() > 0.2
}

test "a raft wraps around a rock that it meets broadside" {
  var run = start(one_rock(2.0, each(0.1, 1.0)), broadside, people: four_amidships())
  run.advance_to(8000)
  expect run.motion().position.x < 7.5 and run.motion().velocity.length() < 0.05

  // The ends have gone further downstream than the middle.
  sections = run.sections().map(section => section.position)
  expect sections[0].x + sections[1].x > sections[2].x + sections[3].x + 0.02
}

test "a raft with its weight in the bow pivots off the same rock" {
  var run = start(one_rock(2.0, 0.1), broadside)
  run.advance_to(15_000)
  expect run.motion().position.x > 10.0
}

test "a raft can't be launched on a rock" {
  for center in [vec(0.0, 0.0), vec(0.0, 1.05), vec(2.2, 0.0)] {
    rocks: List<Rock> = [Rock { center: vec(9.0, 9.0), radius: 1.0 }, Rock { center, radius: 0.1 }]
    expect start(River { ..steady(1.0), rocks }) fails :on_rock(1)
  }
}

test "a wide raft can't be launched over a small rock that's just inside a tube" {
  wide = Boat { ..paddle_raft, length: 6.0, width: 3.0 }
  rock = Rock { center: vec(0.0, each(0.85, -0.85)), radius: 0.1 }
  expect Run.new(River { ..steady(2.0), rocks: [rock] }, wide, [], bow_first, 1) fails :on_rock(0)
}

test "a raft that's on one rock can hit another" {
  rocks: List<Rock> = [vec(8.0, -1.4), vec(8.3, 1.4)].map(center => Rock { center, radius: 0.6 })
  var run = start(River { ..steady(1.5), rocks }, broadside)
  run.advance_to(10_000)
  expect incidents(run)[..2] == [:hit_rock(0), :hit_rock(1)]
}
