// What paddling square into a wave does for a crew, and what it doesn't, as the trainer sees it.
import random { Rng }

import /rapid { Launch, Run }
import /src/person { Person }
import /src/plane { Vec, vec }
import /src/river { CurrentMap, River, Rock, Wave }
import /src/samples {
  crest_at, direction, draw, draw_usual_crew, eddy_line, one_rock, one_wave, paddle_raft, person_at,
  six_alike, steady, trainer_crew,
}
import /src/timeline { Command }
import ./runs {
  angled, bow_first, broadside, drill_anyone, fallen, is_on_wave, run_to, start, with_calls,
}

test "paddling square into an ordinary wave keeps the crew aboard" {
  (speed, height) = each((3.0, 0.8), (3.5, 1.0))
  run = run_to(start(one_wave(speed, height), bow_first, :forward))
  expect fallen(run) == [] and run.motion().position.x > 45.0
}

test "it keeps the small trainer's uneven crew aboard too" {
  people = trainer_crew().map(one => Person { ..one, attention: 1.0 })
  expect fallen(run_to(start(one_wave(2.8, 0.8), bow_first, :forward, people))) == []
}

// Rule 7 is for a steady current only.
test "a current that turns hard just behind a wave can throw a crew that paddled square" {
  velocities: List<Vec> = [vec(3.5, 0.0), vec(0.0, 3.5)]
  currents = CurrentMap { origin: vec(42.0, 0.0), spacing: 0.5, columns: 2, velocities }
  expect fallen(run_to(start(River { ..one_wave(3.5, 1.0), currents }, bow_first, :forward))).size
    == 2
}

test "a big, fast wave throws people who paddle square into it" {
  expect not fallen(run_to(start(one_wave(5.0, 2.0), bow_first, :forward))).is_empty()
}

test "a raft that drifts sideways into a big wave flips" {
  expect run_to(start(one_wave(3.0, 1.5, reach: 3.0), broadside)).condition().is_flipped
}

test "a raft that drifts sideways into an ordinary wave is swamped, and loses nobody" {
  run = run_to(start(one_wave(3.0, 0.8), broadside))
  expect run.trouble().was_swamped and fallen(run) == []
}

test "paddling into a rock throws the whole crew out" {
  expect fallen(run_to(start(one_rock(3.5), bow_first, :forward), 5000)).size == 6
}

// The wave stops two weak paddlers, swings them sideways and tips them as they slide back.
test "a raft that's paddled square into a wave and stalls there keeps its crew" {
  (degrees, left_mass, right_mass) = each((15.0, 75.0, 75.0), (9.0, 80.0, 60.0))
  pair: List<Person> = [
    person_at(0, :left, left_mass, 70.0),
    person_at(0, :right, right_mass, 70.0),
  ]
  expect fallen(run_to(start(one_wave(1.0, 1.0), angled(degrees), :forward, pair))) == []
}

// A lone paddler goes in circles. This one comes around to meet the wave 2 degrees off square, at
// about 26,700 ms.
fn circling_alone(height: F64) -> Run {
  start(one_wave(1.3, height), angled(30.0), :forward, [person_at(2, :left)])
}

test "a raft that's paddled square into a wave and stalls there doesn't flip" {
  run = run_to(circling_alone(1.0))
  expect not run.condition().is_flipped and fallen(run) == []
}

test "it does flip if its crew stops paddling" {
  expect run_to(with_calls(circling_alone(1.0), [(:stop, 29_000)])).condition().is_flipped
}

// The wave stalls the raft and swings it sideways. They're strong enough that only a flip throws
// them.
fn stalled_with(one: Person) -> Run {
  var people = six_alike().map(person => Person { ..person, strength: 500.0 })
  people[2] = Person { ..one, strength: 500.0 }
  run_to(start(one_wave(2.0, 1.5, reach: 3.0), angled(15.0), :get_down, people))
}

test "it takes everyone aboard to hold a raft up" {
  ready = six_alike()[2]
  expect fallen(stalled_with(ready)) == []

  unready = each(Person { ..ready, attention: 0.0 }, Person { ..ready, delay_ms: 60_000 })
  expect stalled_with(unready).condition().is_flipped
}

test "a crew can't hold up a raft that met the wave sideways" {
  expect run_to(start(one_wave(3.0, 1.5), broadside, :get_down)).condition().is_flipped
}

test "a big enough wave overpowers a braced crew" {
  expect run_to(start(one_wave(4.0, 5.0, reach: 5.0), angled(15.0), :get_down))
    .condition().is_flipped
}

test "paddling doesn't help someone who missed the call, or whose delay hasn't passed" {
  var people = six_alike()
  people[2] = Person { ..people[2], attention: 0.0 }
  people[3] = Person { ..people[3], delay_ms: 20_000 }
  expect fallen(run_to(start(one_wave(3.5, 1.0), bow_first, :forward, people))).sorted() == [2, 3]
}

test "paddling doesn't help a raft that meets a wave at a slant, sideways or stern first" {
  (speed, degrees, lost) = each((3.5, 45.0, 6), (3.5, -45.0, 6), (3.5, 90.0, 4), (6.0, 180.0, 6))
  expect fallen(run_to(start(one_wave(speed, 1.0), angled(degrees), :forward))).size == lost
}

test "meeting one wave square doesn't help with the next, which is met at a slant" {
  slanted = Wave { start: vec(26.0, -20.0), end: vec(66.0, 20.0), height: 1.2, reach: 2.0 }
  river = one_wave(3.5, 0.2, reach: 6.0)
  run = run_to(start(River { ..river, waves: river.waves + [slanted] }, bow_first, :forward))
  expect not fallen(run).is_empty()
}

// This may surprise a trainer, but the owner has chosen to keep it.
test "each piece of a crest is its own wave" {
  pair: List<Person> = [person_at(0, :left, strength: 70.0), person_at(0, :right, strength: 70.0)]
  whole = crest_at(8.0, 1.0)
  expect fallen(
    run_to(start(River { ..steady(1.3), waves: [whole] }, angled(10.0), :forward, pair))
  ) == []

  waves: List<Wave> = [Wave { ..whole, end: vec(8.0, 0.0) }, Wave { ..whole, start: vec(8.0, 0.0) }]
  expect run_to(start(River { ..steady(1.3), waves }, angled(10.0), :forward, pair))
    .condition().is_flipped
}

// The raft brushes the end of the wave, and then crosses an eddy line.
test "a brace ends once the raft is clear of its wave" {
  wave = Wave { start: vec(2.6, -12.0), end: vec(60.0, -12.0), height: 1.0, reach: 2.0 }
  river = River { ..eddy_line(0.0, 9.0), waves: [wave] }
  launch = Launch { position: vec(0.0, -30.0), heading: 90.0.to_radians() }
  expect not fallen(run_to(start(river, launch, :forward))).is_empty()
}

test "a crest that's a single point is met square by a raft that's going bow first" {
  center = vec(40.0, each(0.0, 1.0))
  mound = Wave { start: center, end: center, height: 1.0, reach: 2.0 }
  expect fallen(run_to(start(River { ..steady(3.5), waves: [mound] }, bow_first, :forward))) == []
}

test "a ripple that's met square doesn't soften a rock that's in it or just behind it" {
  ripple = crest_at(each(3.0, 6.0), 0.001, reach: 1.0)
  plain = run_to(start(one_rock(3.5), bow_first, :forward), 5000)
  rippled = run_to(start(River { ..one_rock(3.5), waves: [ripple] }, bow_first, :forward), 5000)
  expect rippled.timeline(0) == plain.timeline(0)
}

// The raft is launched 1.5 cm from a bank, which has curved away to 8 cm by the wave.
test "a raft that brushed a bank long before a wave keeps its crew" {
  bank = Rock { center: vec(0.0, 10_001.015), radius: 10_000.0 }
  run = run_to(start(River { ..one_wave(3.0, 0.8), rocks: [bank] }, bow_first, :forward))
  expect run.trouble().rocks_hit == 1
  expect fallen(run) == []
}

test "a ripple that's met square doesn't see a crew through an eddy line" {
  river = eddy_line(each(6.0, 8.0), -2.0)
  launch = Launch { position: vec(0.0, -8.0), heading: 70.0.to_radians() }
  outcomes = [river, with_ripple(river, 0.001)].map(water => {
    run = run_to(start(water, launch, :forward), 20_000)
    (fallen(run), run.condition().is_flipped)
  })

  expect not outcomes[0].0.is_empty() and outcomes[1] == outcomes[0]
}

// The crew paddles up to the eddy line at y = 0, and is given another call 3 m short of it.
fn across_eddy_line(river: River, degrees: F64, command: Command, people: List<Person>) -> Run {
  launch = Launch { position: vec(0.0, -8.0), heading: degrees.to_radians() }
  var run = start(river, launch, :forward, people)
  while run.motion().position.y < -3.0 and run.now_ms() < 10_000 {
    run.advance_to(run.now_ms() + 10)
  }

  _ = run.call(command)
  run_to(run, run.now_ms() + 10_000)
}

fn with_ripple(river: River, height: F64) -> River {
  ripple = Wave { start: vec(-500.0, 2.0), end: vec(500.0, 2.0), height, reach: 6.0 }
  River { ..river, waves: [ripple] }
}

test "a ripple that's met square doesn't stop an eddy line from flipping the raft" {
  river = with_ripple(eddy_line(7.5, -4.0), each(0.0, 0.001))
  expect across_eddy_line(river, 65.0, :get_down, six_alike()).condition().is_flipped
}

// The crew paddles until the wave is 3 m ahead of the bow, so they meet it at nearly full speed.
test "getting down for a wave loses no more people than paddling through it" {
  river = one_wave(each(3.5, 4.5, 5.5), each(1.0, 1.25, 1.5, 1.75, 2.0))
  var paddling = start(river, angled(each(0.0, 15.0)), :forward)
  while paddling.motion().position.x < 33.0 { paddling.advance_to(paddling.now_ms() + 10) }

  var down = copy paddling
  _ = down.call(:get_down)
  expect fallen(run_to(down, 15_000)).size <= fallen(run_to(paddling, 15_000)).size
}

test "being braced doesn't change the raft's speed, or the water that it ships" {
  run = run_to(start(one_wave(1.5, 0.8), bow_first, :forward), 16_000)
  expect run.motion().velocity.x.is_near(3.004398, 1e-6)
  expect run.condition().water.is_near(269.338874, 1e-6)
}

// A crew that's paddling forward toward a wave inside the rule's limits, and the direction that's
// square to its crest. An uneven crew veers, so trial runs find how to launch them and where to put
// the wave.
fn draw_approach(edit rng: Rng) -> (Run, Vec) {
  people = draw_usual_crew(edit rng)
  calm = steady(if rng.chance(0.4) { draw(edit rng, 0.7, 1.5) } else { draw(edit rng, 0.0, 3.5) })
  run_up_ms = rng.between(1500, 10_000)
  veer = run_to(start(calm, bow_first, :forward, people), run_up_ms).motion().heading.to_degrees()

  // Some crests lie at a slant to the current, and some end in the raft's path.
  slant = if rng.chance(0.25) { draw(edit rng, -80.0, 80.0) } else { 0.0 }
  crest_start = if rng.chance(0.25) { draw(edit rng, -2.0, 2.0) } else { -60.0 }
  height = if rng.chance(0.7) { 1.0 } else { rng.float() }
  reach = if rng.chance(0.7) { 2.0 } else { draw(edit rng, 2.0, 6.0) }

  degrees = slant + draw(edit rng, -15.0, 15.0) - veer
  arrival = run_to(start(calm, angled(degrees), :forward, people), run_up_ms)
  square = direction(slant)
  middle = arrival.motion().position + square * (paddle_raft.length / 2.0 + reach)
  along = square.perpendicular()
  wave = Wave { start: middle + along * crest_start, end: middle + along * 60.0, height, reach }
  (start(River { ..calm, waves: [wave] }, angled(degrees), :forward, people), square)
}

// Follows a drawn approach until the raft has been off the wave for 2 s, or has surfed it for long
// enough. Returns the steepest tilt, or none if the raft didn't meet the wave within 15 degrees.
fn expect_safe_passage(seed: u64, drill_chance: F64 = 0.0) -> F64? {
  var rng = random.new(seed)
  (launched, square) = draw_approach(edit rng)
  var run = launched
  while not is_on_wave(run) and run.now_ms() < 12_000 { run.advance_to(run.now_ms() + 10) }

  bow = direction(run.motion().heading.to_degrees())
  is_square = bow.dot(square) >= direction(15.0 + 1e-6).x
  is_paddling = run.members().all(member => member.doing is not none)
  if not (is_on_wave(run) and is_square and is_paddling) { return none }

  var steepest = 0.0, last_on_ms = run.now_ms()
  while run.now_ms() < min(last_on_ms + 2000, 25_000) {
    if rng.chance(drill_chance) { drill_anyone(edit run, edit rng) }
    run.advance_to(run.now_ms() + 50)
    if is_on_wave(run) { last_on_ms = run.now_ms() }
    steepest = max(steepest, run.motion().tilt.abs())
  }

  expect fallen(run) == []
  steepest
}

test "within the limits, paddling square into a wave keeps everyone aboard" {
  set_time_limit(120s)
  tilts = List.filled_by(1200, seed => u64(seed)).filter_map(seed => expect_safe_passage(seed))

  // Enough of the rafts have to meet the wave square, and some have to come near to flipping.
  expect tilts.size >= 600 and tilts.count(tilt => tilt > 1.0) >= 3
}

test "a drill in a wave that was paddled square costs nobody else their seat" {
  set_time_limit(120s)
  seeds = List.filled_by(1200, seed => u64(seed))
  expect seeds.filter_map(seed => expect_safe_passage(seed, drill_chance: 0.03)).size >= 600
}

test "a raft that's washed just off a wave, and comes back sideways, keeps its crew" {
  expect expect_safe_passage(218370) is not none
}

// This wave is too low to move the raft at all, but it can be met square like any other.
test "a wave with no height to speak of changes nothing that happens to a crew" {
  set_time_limit(120s)
  var rng = random.new(1), flips = 0
  for _ in 0..200 {
    river = eddy_line(draw(edit rng, 5.0, 10.0), draw(edit rng, -5.0, 0.0))
    (degrees, people) = (draw(edit rng, 65.0, 115.0), draw_usual_crew(edit rng))
    command = if rng.chance(0.6) { :get_down } else { Command.all[rng.below(Command.all.size)] }

    flat = across_eddy_line(river, degrees, command, people)
    rippled = across_eddy_line(with_ripple(river, 1e-100), degrees, command, people)
    expect rippled.timeline(0) == flat.timeline(0)
    if flat.condition().is_flipped { flips += 1 }
  }

  expect 30 <= flips <= 170
}
