// Water that looks easy is easy, whatever the crew does, and danger sets in gradually beyond it.
import random { Rng }
import vectors { Vec3 }

import /rapid { Run }
import /src/boat { Side, section_index }
import /src/person { Person }
import /src/plane { vec }
import /src/river { River, Wave }
import /src/samples { direction, draw, draw_usual_crew, one_wave, person_at, steady }
import /src/sitter { Sitter }
import /src/timeline { Call }
import ./runs { angled, drill_anyone, fallen, is_on_wave, run_to, start }

test "a gentle swell doesn't swamp a drifting raft" {
  run = run_to(start(one_wave(3.0, 0.8, reach: 8.0), angled(each(0.0, 90.0))))
  expect not run.trouble().was_swamped and fallen(run) == []
}

// These crews go beyond the limit on weights, and some are far too heavy and all on one side.
fn draw_run(edit rng: Rng, height: F64, reach: F64) -> Run {
  people = if rng.chance(0.8) {
    draw_usual_crew(edit rng)
  } else {
    (side, strength) = (Side.all[rng.below(2)], draw(edit rng, 70.0, 150.0))
    List.filled_by(4, row => person_at(row, side, 250.0, strength))
  }

  draw_launch(edit rng, people, height, reach)
}

// Four paddlers on one side, who are mostly strong, and up to two of the lightest and weakest on
// the other.
fn draw_lopsided(edit rng: Rng) -> List<Person> {
  (side, first_row) = (rng.below(2), rng.below(4))
  heavy = List.filled_by(4, row => {
    strength = if rng.chance(0.7) { 150.0 } else { draw(edit rng, 70.0, 150.0) }
    person_at(row, Side.all[side], draw(edit rng, 40.0, 130.0), strength, rng.below(1500))
  })

  light_count = if rng.chance(0.6) { 0 } else { rng.between(1, 2) }
  heavy + List.filled_by(
    light_count,
    i => person_at((first_row + i) % 4, Side.all[1 - side], 40.0, 70.0),
  )
}

// Launches the usual raft on a wave of this size or just above it, at any heading, drifting or
// paddling, in a current of up to 3.5 m/s.
fn draw_launch(edit rng: Rng, people: List<Person>, height: F64, reach: F64) -> Run {
  // Some crests lie at a slant to the current, and some end in the raft's path.
  middle = vec(if rng.chance(0.8) { reach + 3.0 } else { draw(edit rng, -reach, reach) }, 0.0)
  along = direction(if rng.chance(0.7) { 90.0 } else { draw(edit rng, 10.0, 170.0) })
  crest_start = if rng.chance(0.2) { draw(edit rng, -2.0, 2.0) } else { -200.0 }
  wave = Wave { start: middle + along * crest_start, end: middle + along * 200.0, height, reach }

  river = River { ..steady(draw(edit rng, 0.0, 3.5)), waves: [wave] }
  start(river, angled(360.0 * rng.float()), if rng.chance(0.6) { :forward } else { none }, people)
}

// Carries a run on for 30 s, and returns whether a wave lifted the raft.
fn ride_out(edit run: Run) -> Bool {
  var was_lifted = false
  for ms in 10..=30_000 by 10 {
    run.advance_to(ms)
    was_lifted = was_lifted or is_on_wave(run)
  }

  was_lifted
}

test "within the limits, a swell never swamps the raft" {
  set_time_limit(120s)
  var rng = random.new(1), lifted = 0
  for _ in 0..300 {
    height = draw(edit rng, 0.1, 2.0)
    reach = if rng.chance(0.7) { 10.0 * height } else { draw(edit rng, 10.0 * height, 100.0) }
    var run = draw_run(edit rng, height, reach)
    if ride_out(edit run) { lifted += 1 }
    expect not run.trouble().was_swamped
  }

  expect lifted >= 200
}

// The most water that the raft holds, as it drifts over a wave at 3 m/s.
fn most_water(height: F64, reach: F64, degrees: F64) -> F64 {
  var run = start(one_wave(3.0, height, reach), angled(degrees)), most = 0.0
  for ms in 10..=25_000 by 10 {
    run.advance_to(ms)
    most = max(most, run.condition().water)
  }

  most
}

test "a wave that's a little steeper than a swell ships nothing, and a steeper one ships more" {
  (height, degrees) = (each(1.0, 2.0), each(0.0, 90.0))
  shipped = [9.0, 8.0, 6.0, 5.0, 4.0].map(ratio => most_water(height, ratio * height, degrees))
  expect shipped[1] == 0.0 and shipped.is_sorted() and shipped[4] > 100.0
}

test "a steep wave ships a fifth of a raftful over the bow" {
  expect most_water(0.8, 2.0, 0.0).is_near(277.509316, 1e-6)
}

test "a tiny wave that's as steep as it can be throws nobody, and nor does a big one" {
  size = each(0.1, 2.0)
  expect fallen(run_to(start(one_wave(2.0, size, size)))) == []
}

test "a small wave that's paddled into at a slant throws nobody" {
  expect fallen(run_to(start(one_wave(3.0, 0.3, reach: 0.6), angled(45.0), :forward))) == []
}

// Four people on the left, from bow to stern, with these masses and strengths.
fn on_the_left(figures: List<(F64, F64)>) -> List<Person> {
  List.filled_by(4, row => person_at(row, :left, figures[row].0, figures[row].1))
}

test "the most lopsided crew is safe in a small wave, and in a swell" {
  people = on_the_left(List.filled(4, (130.0, 150.0))) + [person_at(2, :right, 40.0, 70.0)]
  (x, height, reach) = each((11.0, 0.3, 0.3), (23.0, 2.0, 20.0))
  river = one_wave(2.2, height, reach, x)
  run = run_to(start(river, angled((-2.1).to_degrees()), :forward, people), 90_000)
  expect fallen(run) == [] and not run.trouble().was_swamped
}

test "a short, steep wave doesn't throw the weakest of a crew that's all on one side" {
  people = on_the_left([(65.0, 150.0), (105.0, 150.0), (130.0, 70.0), (40.0, 100.0)])
  wave = Wave { start: vec(14.5, 1.0), end: vec(170.0, 120.0), height: 0.3, reach: 0.3 }
  river = River { ..steady(3.5), waves: [wave] }
  run = start(river, angled(2.7.to_degrees()), :forward, people)
  expect fallen(run_to(run)) == []
}

test "within the limits, a small wave never throws anyone" {
  set_time_limit(120s)
  var rng = random.new(2), lifted = 0
  for _ in 0..400 {
    height = if rng.chance(0.5) { 0.3 } else { draw(edit rng, 0.01, 0.3) }
    longest = if rng.chance(0.7) { 1.0 } else if rng.chance(0.7) { 4.0 } else { 100.0 }
    var run = draw_run(edit rng, height, draw(edit rng, max(height, 0.1), longest))
    if ride_out(edit run) { lifted += 1 }
    expect fallen(run) == []
  }

  expect lifted >= 270
}

test "both promises hold for lopsided crews inside the limit on weights" {
  set_time_limit(120s)
  var rng = random.new(4), lifted = 0
  for _ in 0..150 {
    (people, height) = (draw_lopsided(edit rng), draw(edit rng, 0.1, 2.0))
    var swell = draw_launch(edit rng, people, height, 10.0 * height)
    var small = draw_launch(edit rng, people, 0.3, draw(edit rng, 0.3, 2.0))
    if ride_out(edit swell) { lifted += 1 }
    if ride_out(edit small) { lifted += 1 }
    expect not swell.trouble().was_swamped and fallen(small) == []
  }

  expect lifted >= 200
}

// Carries a run on for 10 s, and expects that even a paddler with no strength and no brace would
// have held on in each seat that's taken. That's a fifth less grip than the limits allow.
fn expect_grip_to_spare(edit run: Run, people: [Person]) {
  forward = Call { number: 0, command: :forward, at_ms: 0 }
  var sitters = people.map(person => Sitter { ..Sitter.new(person.seat.side), doing: forward })
  var before = run.sections()
  for ms in 10..=10_000 by 10 {
    run.advance_to(ms)
    (after, tilt) = (run.sections(), run.motion().tilt)
    for index, edit sitter in sitters {
      tube = section_index(people[index].seat.row, people[index].seat.side)
      velocity = (after[tube].position - before[tube].position) / 0.01
      expect sitter.hold_on(Vec3.of(velocity, 0.0), tilt, 0.0, 0.0)
    }

    before = after
  }
}

// Too few runs end in a fall for random ones to find it, but far more come near to one.
test "the steepest small waves leave a lopsided crew grip to spare" {
  set_time_limit(120s)
  var rng = random.new(5)
  for _ in 0..1500 {
    (people, size) = (draw_lopsided(edit rng), draw(edit rng, 0.15, 0.3))
    var run = draw_launch(edit rng, people, size, size)
    expect_grip_to_spare(edit run, people)
  }
}

test "drills don't make a swell swamp the raft, or a small wave throw anyone" {
  set_time_limit(120s)
  var rng = random.new(3)
  for _ in 0..150 {
    height = draw(edit rng, 0.1, 2.0)
    swell = with_drills(draw_run(edit rng, height, 10.0 * height), edit rng)
    expect not swell.trouble().was_swamped

    reach = draw(edit rng, 0.3, 1.0)
    expect fallen(with_drills(draw_run(edit rng, 0.3, reach), edit rng)) == []
  }
}

// Carries a run on for 30 s, with three drills in its first 9 s.
fn with_drills(take run: Run, edit rng: Rng) -> Run {
  for _ in 0..3 {
    run.advance_to(run.now_ms() + rng.below(3000))
    drill_anyone(edit run, edit rng)
  }

  run_to(run, 30_000)
}

test "a short wave still lifts the raft" {
  size = each(0.1, 0.3)
  var run = start(one_wave(2.0, size, size)), highest = 0.0
  for ms in 10..=25_000 by 10 {
    run.advance_to(ms)
    highest = max(highest, run.sections()[0].lift)
  }

  expect highest > 0.95 * size
}

test "the higher that a short wave is, the stronger the people that it throws" {
  people = List.filled_by(6, i => person_at(i / 2, Side.all[i % 2], 75.0, 70.0 + 80.0 * F64(i)))
  lost = [0.33, 0.36, 0.4, 0.45, 0.5, 0.66].map(size => {
    fallen(run_to(start(one_wave(3.5, size, size), people: people))).size
  })

  expect lost.is_sorted() and lost[1] == 0 and lost[5] == 6
  expect lost.any(count => 0 < count < 6)
}
