// Sends random rafts and crews down random rivers, and holds each run to the rules in NOTES.md.
// It sees only what the trainer sees, and does its own geometry.
import math { pi }
import random { Rng }

import /rapid { Launch, Member, Run }
import /src/boat { Boat, Seat, Side }
import /src/fall { Fall, LastCall, Uptake }
import /src/person { Person }
import /src/plane { Vec, vec }
import /src/river { CurrentMap, River, Rock, Wave }
import /src/samples { draw, steady }
import /src/timeline { Call, Command, Event }
import /src/trouble { Trouble }

fn draw_point(edit rng: Rng) -> Vec { vec(9.0 + 25.0 * rng.float(), 14.0 * rng.float() - 7.0) }

fn draw_river(edit rng: Rng) -> River {
  speed = draw(edit rng, 1.0, 9.999)
  swirl = draw(edit rng, 0.0, pi) * rng.float()
  velocities = List.filled_by(400, _ => {
    angle = draw(edit rng, -swirl, swirl)
    vec(angle.cos(), angle.sin()) * speed
  })

  rocks = List.filled_by(rng.below(25), _ => {
    Rock { center: draw_point(edit rng), radius: draw(edit rng, 0.1, 2.0) }
  })

  waves = List.filled_by(rng.below(4), _ => {
    reach = draw(edit rng, 0.1, 5.0)
    height = draw(edit rng, 0.0, reach)
    Wave { start: draw_point(edit rng), end: draw_point(edit rng), height, reach }
  })

  currents = CurrentMap { origin: vec(-5.0, -20.0), spacing: 2.0, columns: 20, velocities }
  River { currents, rocks, waves }
}

fn draw_boat(edit rng: Rng) -> Boat {
  Boat {
    length: draw(edit rng, 3.0, 8.0),
    width: draw(edit rng, 1.4, 3.0),
    rows: rng.between(3, 8),
    mass: draw(edit rng, 10.0, 1000.0),
    firmness: draw(edit rng, 0.1, 1.0),
    drain: draw(edit rng, 0.0, 100.0),
  }
}

fn draw_any_crew(edit rng: Rng, boat: Boat) -> List<Person> {
  var people = List<Person>()
  for index in 0..boat.rows * 2 {
    if rng.chance(0.3) { continue }
    people.push(Person {
      seat: Seat { row: index / 2, side: Side.all[index % 2] },
      mass: draw(edit rng, 10.0, 250.0),
      strength: draw(edit rng, 0.0, 500.0),
      attention: draw(edit rng, 0.0, 1.0),
      delay_ms: rng.below(3000),
    })
  }

  people
}

// The sections in order around the raft, with the first one again at the end.
fn outline(run: Run) -> List<Vec> {
  points = run.sections().map(section => section.position)
  rows = points.size / 2
  lefts = List.filled_by(rows, row => points[2 * row])
  lefts + List.filled_by(rows, row => points[2 * (rows - row) - 1]) + [points[0]]
}

// The point on an outline that's nearest to another.
fn nearest_on(ring: [Vec], point: Vec) -> Vec {
  var nearest = ring[0]
  for i in 1..ring.size {
    edge = ring[i] - ring[i - 1]
    along = ((point - ring[i - 1]).dot(edge) / edge.dot(edge)).clamp(0.0, 1.0)
    candidate = ring[i - 1] + edge * along
    if (candidate - point).length() < (nearest - point).length() { nearest = candidate }
  }

  nearest
}

fn encloses(ring: [Vec], point: Vec) -> Bool {
  var is_inside = false
  for i in 1..ring.size {
    (a, b) = (ring[i - 1] - point, ring[i] - point)
    if (a.y > 0.0) != (b.y > 0.0) and (a.cross(b) > 0.0) == (b.y > 0.0) {
      is_inside = not is_inside
    }
  }

  is_inside
}

fn expect_sound_hull(run: Run, river: River, at_launch: [Vec]) {
  ring = outline(run)
  for i in 1..ring.size {
    stretch = (ring[i] - ring[i - 1]).length() - (at_launch[i] - at_launch[i - 1]).length()
    expect stretch.abs() < 0.5
  }

  // No panel of the floor has turned inside out.
  points = run.sections().map(section => section.position)
  for i in 0..points.size - 2 by 2 {
    expect (points[i + 3] - points[i]).cross(points[i + 1] - points[i + 2]) > 0.0
  }

  expect run.motion().bend < 1.0 and run.motion().velocity.length() < 20.0

  // A rock may dent a tube, which is 0.25 m in radius, but never as far as its middle.
  for rock in river.rocks {
    if (rock.center - ring[0]).length() > rock.radius + 11.0 { continue }
    expect not encloses(ring, rock.center)
    expect (nearest_on(ring, rock.center) - rock.center).length() > rock.radius
  }
}

fn expect_swimmers_off_rocks(run: Run, river: River) {
  for member in run.members() {
    if member.seat is not none { continue }
    expect river.rocks.all(rock => (member.position - rock.center).length() >= rock.radius)
  }
}

fn expect_true_pin(run: Run, river: River) {
  rock = river.rocks[run.condition().pinned_on else return]
  expect run.motion().velocity.length() <= 0.3 and run.motion().spin.abs() <= 0.3

  var current = vec(0.0, 0.0)
  for section in run.sections() { current += river.current_at(section.position) }
  current /= F64(run.sections().size)

  // A raft that's wrapped around a rock touches it with two tubes, and either may be the one held.
  ring = outline(run)
  if bearings(ring, rock, 0.021, current).any(angle => current.length() * angle.cos() >= 0.499) {
    return
  }

  // Otherwise it's wedged, with a rock on either side of the current and no way between them.
  others = river.rocks.flat_map(other => bearings(ring, other, 0.0011, current))
  expect current.length() >= 0.499 and bearings(ring, rock, 0.0011, current).any(angle => {
    angle.abs() < pi / 2.0
      and others.any(other => angle * other < 0.0 and (angle - other).abs() < pi)
  })
}

// The angle from the current to a rock, at each tube that's within `gap` of it.
fn bearings(ring: [Vec], rock: Rock, gap: F64, current: Vec) -> List<F64> {
  ways = List.filled_by(ring.size - 1, i => rock.center - nearest_on(ring[i..i + 2], rock.center))
  ways
    .filter(way => way.length() <= rock.radius + 0.25 + gap)
    .map(way => current.cross(way).atan2(current.dot(way)))
}

// Replays the timeline for one person, as a guide would read it.
fn expect_true_story(run: Run, index: Size, person: Person) {
  var waiting = List<Call>(), doing: Call? = none, is_aboard = true, last_ms = 0
  var called: Call? = none, falls = List<Fall>()
  for event in run.timeline(0) {
    expect event.at_ms >= last_ms
    last_ms = event.at_ms
    match event.what {
      :called(call) => called = call
      :heard(answer) if answer.paddler == index => {
        expect is_aboard and person.attention > 0.0
        waiting.push(answer.call)
      }
      :missed(answer) if answer.paddler == index => expect not is_aboard or person.attention < 1.0
      :responded(answer) if answer.paddler == index => {
        expect waiting.first() == answer.call
        expect 0 <= event.at_ms - answer.call.at_ms - person.delay_ms <= 10
        doing = waiting.remove(0)
      }
      :overboard(who) if who == index => {
        expect is_aboard
        last_call = called.map(call => {
          left_ms = max(person.delay_ms - (event.at_ms - call.at_ms), 0)
          uptake: Uptake = if doing == call {
            :acting
          } else if waiting.has(call) {
            :waiting(left_ms)
          } else {
            :missed
          }

          LastCall { call, uptake }
        })

        falls.push(Fall { at_ms: event.at_ms, paddler: index, last_call })
        (waiting, doing, is_aboard) = ([], none, false)
      }
      :drill(who) if who == index => {
        expect is_aboard
        (waiting, doing, is_aboard) = ([], none, false)
      }
      :pulled_in(who) if who == index => {
        expect not is_aboard
        is_aboard = true
      }
      else => {}
    }
  }

  expect run.falls().filter(fall => fall.paddler == index) == falls
  member = run.members()[index]
  expect member.doing == doing
  expect member.seat == if is_aboard { some(person.seat) } else { none }
  expect waiting.all(call => run.now_ms() < call.at_ms + person.delay_ms + 10)
}

// Replays the raft's incidents, which have to add up to the condition that it's in.
fn expect_true_incidents(run: Run) {
  var pinned_on: Size? = none, is_swamped = false, is_flipped = false
  for event in run.timeline(0) {
    :raft(incident) = event.what else continue
    before = (pinned_on, is_swamped, is_flipped)
    match incident {
      :hit_rock(_) => continue
      :pinned(rock) => pinned_on = rock
      :freed => pinned_on = none
      :swamped => is_swamped = true
      :drained => is_swamped = false
      :flipped => (is_swamped, is_flipped) = (false, true)
    }

    expect (pinned_on, is_swamped, is_flipped) != before
  }

  now = run.condition()
  expect (pinned_on, is_swamped, is_flipped) == (now.pinned_on, now.is_swamped, now.is_flipped)
}

// Goes through each person and each rock, and looks for it in the timeline.
fn expect_true_trouble(run: Run, river: River) {
  story = run.timeline(0).map(event => event.what)
  people = List.filled_by(run.members().size, index => index)
  rocks = List.filled_by(river.rocks.size, index => index)
  expect run.trouble() == Trouble {
    has_flipped: run.condition().is_flipped,
    people_overboard: people.count(who => story.has(:overboard(who))),
    was_pinned: rocks.any(rock => story.has(:raft(:pinned(rock)))),
    was_swamped: story.has(:raft(:swamped)),
    rocks_hit: rocks.count(rock => story.has(:raft(:hit_rock(rock)))),
  }
}

// Tries a drill, which changes nothing but that person and the timeline, and nothing at all if it's
// refused. Returns whether it was run.
fn expect_true_drill(edit run: Run, who: Int) -> Bool {
  before = copy run
  var members = run.members(), timeline = run.timeline(0)
  if who < 0 or who >= members.size {
    expect run.drill(who) fails :no_such_person
  } else if members[who].seat is none {
    expect run.drill(who) fails :already_in_water
  } else {
    run.drill(who)
    Seat { row, side } = members[who].seat else panic("they were aboard")
    position = run.sections()[2 * row + Int(side)].position
    members[who] = Member { ..members[who], seat: none, doing: none, position }
    timeline.push(Event { at_ms: before.now_ms(), what: :drill(who) })
  }

  expect run.members() == members and run.timeline(0) == timeline
  expect run.now_ms() == before.now_ms() and run.motion() == before.motion()
  expect run.trouble() == before.trouble() and run.falls() == before.falls()
  timeline != before.timeline(0)
}

// Returns the run's timeline.
fn run_rough_water(seed: u64, has_drills: Bool = false) -> List<Event> {
  var rng = random.new(seed)
  river = draw_river(edit rng)
  boat = draw_boat(edit rng)
  people = draw_any_crew(edit rng, boat)
  launch = Launch { position: vec(0.0, 0.0), heading: draw(edit rng, 0.0, pi / 2.0) }

  var run = Run.new(river, boat, people, launch, seed)
  var replay = copy run
  at_launch = outline(run)
  while run.now_ms() < 15_000 {
    if rng.chance(0.03) {
      command = Command.all[rng.below(Command.all.size)]
      replay.advance_to(run.now_ms())
      expect run.call(command) == replay.call(command)
    }

    // The replay is given only the drills that weren't refused.
    if has_drills and rng.chance(0.02) {
      who = rng.between(-1, people.size)
      if expect_true_drill(edit run, who) {
        replay.advance_to(run.now_ms())
        replay.drill(who)
      }
    }

    before = run.members()
    run.advance_to(run.now_ms() + rng.below(60))
    expect_sound_hull(run, river, at_launch)
    expect_true_pin(run, river)
    expect_swimmers_off_rocks(run, river)
    for index, member in run.members() {
      if before[index].seat is none and member.seat is none {
        expect member.strokes == before[index].strokes
      }
    }
  }

  for index, person in people { expect_true_story(run, index, person) }
  expect_true_incidents(run)
  expect_true_trouble(run, river)
  replay.advance_to(run.now_ms())
  expect replay.motion() == run.motion() and replay.timeline(0) == run.timeline(0)
  expect replay.members() == run.members() and replay.condition() == run.condition()
  run.timeline(0)
}

test "every rule holds in rough water" {
  set_time_limit(120s)
  events = List.filled_by(300, seed => run_rough_water(u64(seed))).flat_map(timeline => timeline)

  // The runs have to meet every kind of trouble, or they would show little.
  expect events.count(event => event.what is :raft(:pinned(_))) >= 20
  expect events.count(event => event.what is :raft(:freed)) >= 5
  expect events.count(event => event.what is :raft(:swamped)) >= 20
  expect events.count(event => event.what is :raft(:flipped)) >= 20
  expect events.count(event => event.what is :pulled_in(_)) >= 1
}

test "every rule holds in rough water with drills" {
  set_time_limit(120s)
  events = List.filled_by(150, seed => u64(seed)).flat_map(seed => run_rough_water(seed, true))
  expect events.count(event => event.what is :drill(_)) >= 300
  expect events.count(event => event.what is :overboard(_)) >= 100
  expect events.count(event => event.what is :pulled_in(_)) >= 1
}

test "a soft raft doesn't fold through itself on a rock" { _ = run_rough_water(12045) }

test "a heavy crew doesn't stretch a light raft" { _ = run_rough_water(16419) }

test "a raft is pinned on a rock that it touches in two places" { _ = run_rough_water(18384) }

// Fast water, running into one of the things that rocks can be built into. `origin` is where
// the raft begins.
fn draw_trap(edit rng: Rng, origin: Vec) -> River {
  ahead = origin + vec(12.0, 0.0)
  rocks: List<Rock> = match rng.below(4) {
    // A cliff.
    0 => {
      radius = draw(edit rng, 2.0, 10_000.0)
      angle = draw(edit rng, 0.0, 0.9)
      [Rock { center: ahead + vec(angle.cos(), angle.sin()) * radius, radius }]
    }
    // A funnel between two boulders.
    1 => {
      (radius, gap) = (draw(edit rng, 1.0, 40.0), draw(edit rng, 0.0, 3.0))
      [-1.0, 1.0].map(side => Rock {
        center: ahead + vec(radius, side * (radius + gap / 2.0)),
        radius,
      })
    }
    // A sieve of posts.
    2 => {
      spacing = draw(edit rng, 0.2, 4.0)
      List.filled_by(21, i => Rock { center: ahead + vec(0.0, F64(i - 10) * spacing), radius: 0.1 })
    }
    // One post.
    else => [Rock { center: ahead + vec(0.0, rng.float() - 0.5), radius: 0.1 }]
  }

  River { ..steady(draw(edit rng, 5.0, 10.0)), rocks }
}

// Returns whether the raft hit a rock.
fn run_into_trap(seed: u64) -> Bool {
  var rng = random.new(seed)
  origin = if rng.chance(0.5) { vec(0.0, 0.0) } else { vec(9.9e6, -9.9e6) }
  river = draw_trap(edit rng, origin)
  boat = draw_boat(edit rng)
  launch = Launch { position: origin, heading: draw(edit rng, 0.0, pi / 2.0) }
  var run = Run.new(river, boat, draw_any_crew(edit rng, boat), launch, seed)
  at_launch = outline(run)
  for ms in 10..=10_000 by 10 {
    run.advance_to(ms)
    expect_sound_hull(run, river, at_launch)
    expect_true_pin(run, river)
  }

  run.trouble().rocks_hit > 0
}

test "the raft stays whole, and out of the rock, at a cliff, a funnel, a sieve or a post" {
  set_time_limit(120s)
  expect List.filled_by(150, seed => u64(seed)).count(seed => run_into_trap(seed)) >= 140
}

// With no waves and nobody paddling, only the current and the rocks can keep a raft still.
test "a raft that a steady current has stopped on rocks is pinned" {
  set_time_limit(120s)
  var stuck = 0
  for seed in 0..200 {
    var rng = random.new(u64(seed))
    rocks = if rng.chance(0.7) {
      draw_trap(edit rng, vec(0.0, 0.0)).rocks
    } else {
      draw_river(edit rng).rocks
    }

    river = River { ..steady(draw(edit rng, 0.8, 5.0)), rocks }
    boat = draw_boat(edit rng)
    launch = Launch { position: vec(0.0, 0.0), heading: draw(edit rng, 0.0, pi / 2.0) }
    var run = Run.new(river, boat, draw_any_crew(edit rng, boat), launch, 1), still_ms = 0
    while run.now_ms() < 40_000 and still_ms < 3000 {
      run.advance_to(run.now_ms() + 50)
      expect_true_pin(run, river)
      is_still = run.motion().velocity.length() < 0.001 and run.motion().spin.abs() < 0.001
      still_ms = if is_still { still_ms + 50 } else { 0 }
    }

    if still_ms < 3000 { continue }
    stuck += 1
    expect run.condition().pinned_on is not none
  }

  expect stuck >= 60
}

test "a heavy crew doesn't fold the floor of a short, light raft that hits a rock" {
  _ = run_rough_water(48926)
  for seed in [22678, 24277, 31855, 32489] { expect run_into_trap(u64(seed)) }
}

test "a launch is refused just when a rock is in the tubes or under the floor" {
  var rng = random.new(1)
  for _ in 0..20_000 {
    boat = draw_boat(edit rng)
    launch = Launch { position: vec(0.0, 0.0), heading: draw(edit rng, 0.0, pi / 2.0) }
    ring = outline(Run.new(steady(1.0), boat, [], launch, 1))

    center = vec(rng.float() - 0.5, rng.float() - 0.5) * boat.length
    rock = Rock { center, radius: if rng.chance(0.7) { 0.1 } else { draw(edit rng, 0.1, 2.0) } }
    river = River { ..steady(1.0), rocks: [rock] }
    if encloses(ring, center) or (nearest_on(ring, center) - center).length() < rock.radius + 0.25 {
      expect Run.new(river, boat, [], launch, 1) fails :on_rock(0)
    } else {
      expect Run.new(river, boat, [], launch, 1) succeeds
    }
  }
}
