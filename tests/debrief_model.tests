// Holds timings and lessons to a slow model, which makes every try and then picks among them.
import random { Rng }

import /rapid { Launch, Run }
import /src/debrief { Debrief, Lateness, Lesson, Retriable, Timing, Way }
import /src/person { Person }
import /src/plane { vec }
import /src/river { River, Rock }
import /src/samples { crest_at, draw, draw_usual_crew, one_wave, paddle_raft, six_alike, steady }
import /src/timeline { Call, Command }
import /src/trouble { Trouble }
import ./runs { run_to }

data Tried { by_ms: Int, calls: List<Call>, trouble: Trouble }

fn rank(trouble: Trouble) -> (Bool, Int, Bool, Bool, Int) {
  Trouble { has_flipped, people_overboard, was_pinned, was_swamped, rocks_hit } = trouble
  (has_flipped, people_overboard, was_pinned, was_swamped, rocks_hit)
}

// Every move of one call that's allowed, from 3,000 ms earlier to 3,000 ms later.
fn all_tries(calls: [Call], number: Int, way: Way, play: fn([Call]) -> Trouble) -> List<Tried> {
  var tries = List<Tried>()
  for by_ms in -3000..=3000 by 100 {
    times = calls.map(call => {
      is_moved = call.number == number or (way == :onward and call.number > number)
      Int(call.at_ms) + if is_moved { by_ms } else { 0 }
    })

    if times[0] < 0 or not times.is_sorted() { continue }
    moved = calls.map(call => Call { ..call, at_ms: times[call.number] })
    tries.push(Tried { by_ms, calls: moved, trouble: play(moved) })
  }

  tries
}

// Returns each call's timing, alone and then onward, and the lesson. `play` gives a run's trouble
// at the clock, and `play_on` gives it 30 s later.
fn model(
  calls: [Call],
  play: fn([Call]) -> Trouble,
  play_on: fn([Call]) -> Trouble,
) -> (List<Timing>, Lesson?) {
  (real, real_later) = (rank(play(calls)), rank(play_on(calls)))
  var timings = List<Timing>(), lessons = List<Lesson>()
  for call in calls {
    for way in Way.all {
      tries = all_tries(calls, call.number, way, play)
      better = tries.filter(tried => {
        tried.by_ms < 0 and rank(tried.trouble) < real and rank(play_on(tried.calls)) <= real_later
      })

      var late: Lateness? = none
      if better.min_by(tried => (rank(tried.trouble), -tried.by_ms)) is some(best) {
        late = Lateness { by_ms: -best.by_ms, trouble: best.trouble }
        lessons.push(Lesson {
          call,
          way,
          late_ms: -best.by_ms,
          trouble: best.trouble,
          calls: best.calls,
        })
      }

      worse = tries.first_where(tried => tried.by_ms > 0 and rank(tried.trouble) > real)
      spare_ms = if worse is some(tried) { tried.by_ms - 100 } else { tries[tries.size - 1].by_ms }
      timings.push(Timing { late, spare_ms, is_worse_after: worse is not none })
    }
  }

  lesson = lessons.min_by(lesson => {
    shifted = calls.count(call => call != lesson.calls[call.number])
    (rank(lesson.trouble), lesson.late_ms, shifted, lesson.call.number, lesson.way == :onward)
  })

  (timings, lesson)
}

// Half of the gaps are whole hundreds, so that a move often lands on the launch or on another call.
fn draw_calls(edit rng: Rng, count: Int, longest_gap_ms: Int) -> List<Call> {
  var at_ms = 0
  List.filled_by(count, number => {
    gap_ms = if rng.chance(0.1) { 0 } else { rng.below(longest_gap_ms) }
    at_ms += if rng.chance(0.5) { gap_ms / 100 * 100 } else { gap_ms }
    command = if rng.chance(0.5) { :get_down } else { Command.all[rng.below(Command.all.size)] }
    Call { number, command, at_ms }
  })
}

// Made-up trouble comes at this time, which is after every call.
const made_up_trouble_ms = 60_000

// Trouble that jumps about with the calls' times. A figure is zero one time in `odds`.
fn made_up_trouble(calls: [Call], odds: Int) -> Trouble {
  var rng = random.new(u64(calls.sum(call => call.at_ms * (1 + 1009 * call.number))))
  figures = List.filled_by(5, _ => min(rng.below(odds), 2))
  Trouble {
    has_flipped: figures[0] > 0,
    people_overboard: figures[1],
    was_pinned: figures[2] > 0,
    was_swamped: figures[3] > 0,
    rocks_hit: figures[4],
  }
}

// Trouble after the clock, which has nothing to do with that.
fn made_up_later(calls: [Call]) -> Trouble {
  var rng = random.new(u64(calls.sum(call => call.at_ms * (7 + 2003 * call.number))))
  Trouble { rocks_hit: rng.below(3) }
}

// `later` is the real run's own trouble after the clock.
type MadeUpRun { odds: Int, later: Trouble }

MadeUpRun is Retriable {
  fn trouble_with(self, calls: [Call]) -> Trouble { made_up_trouble(calls, @odds) }

  fn holds_up(self, calls: [Call]) -> Bool { made_up_later(calls) <= @later }
}

test "the search agrees with the model, whatever trouble the tries have" {
  var rng = random.new(1)
  for _ in 0..500 {
    (count, odds) = (rng.below(5), [1, 2, 3, 20, 200][rng.below(5)])
    calls = draw_calls(edit rng, count, 4000)
    (timings, lesson) = model(calls, moved => made_up_trouble(moved, odds), made_up_later)
    run = MadeUpRun { odds, later: made_up_later(calls) }
    debrief = Debrief { run, calls, trouble: made_up_trouble(calls, odds) }
    expect debrief.lesson(made_up_trouble_ms) == lesson
    for index, timing in timings {
      expect debrief.timing(index / 2, Way.all[index % 2]) == timing
    }
  }
}

// A run that hits a rock unless the call with this `number` is made by `on_time_ms`.
type OneCallMatters { number: Int, on_time_ms: Int }

OneCallMatters is Retriable {
  fn trouble_with(self, calls: [Call]) -> Trouble {
    Trouble { rocks_hit: if calls[@number].at_ms <= @on_time_ms { 0 } else { 1 } }
  }

  fn holds_up(self, _calls: [Call]) -> Bool { true }
}

test "the lesson names the one call that matters, unless the call before it is in the way" {
  var rng = random.new(2), named = 0
  for _ in 0..500 {
    count = rng.between(2, 6)
    calls = draw_calls(edit rng, count, 4000)
    (number, late_ms) = (rng.between(1, count - 1), 100 * rng.between(1, 30))
    on_time_ms = calls[number].at_ms - late_ms
    if calls[number - 1].at_ms > on_time_ms { continue }

    run = OneCallMatters { number, on_time_ms }
    lesson = Debrief { run, calls, trouble: Trouble { rocks_hit: 1 } }.lesson(on_time_ms + 1)
    expect lesson?.call == calls[number] and lesson?.way == :alone and lesson?.late_ms == late_ms
    named += 1
  }

  expect named >= 150
}

data Drill { at_ms: Int, paddler: Int }

data Trip {
  river: River,
  people: List<Person>,
  launch: Launch,
  seed: u64,
  clock_ms: Int,
  drills: List<Drill> = [],
}

// A short run at a wave and a rock, with a crew whose luck matters.
fn draw_trip(edit rng: Rng) -> Trip {
  speed = draw(edit rng, 3.5, 5.0)
  (wave_x, rock_x) = (speed * draw(edit rng, 2.0, 3.0), speed * draw(edit rng, 2.0, 3.5))
  wave = crest_at(wave_x, draw(edit rng, 0.6, 0.9))
  rock = Rock { center: vec(rock_x, draw(edit rng, 0.0, 3.0)), radius: 1.0 }
  Trip {
    river: River { ..steady(speed), rocks: [rock], waves: [wave] },
    people: draw_usual_crew(edit rng).map(person => Person { ..person, attention: 0.9 }),
    launch: Launch { position: vec(0.0, 0.0), heading: draw(edit rng, 0.0, 0.8) },
    seed: u64(rng.below(1000)),
    clock_ms: rng.between(3600, 4500),
  }
}

// A new run, which the trainer advances by `frame_ms` at a time. In one millisecond the drills come
// before the calls, where a try has them after.
fn Trip.play(self, calls: [Call], frame_ms: Int = 10_000) -> Run {
  var run = Run.new(@river, paddle_raft, @people, @launch, @seed)
  times = (calls.map(call => Int(call.at_ms)) + @drills.map(drill => drill.at_ms)).sorted()
  for at_ms in Set.of(times.filter(at_ms => at_ms <= @clock_ms)) {
    play_to(edit run, at_ms, frame_ms)
    for drill in @drills.filter(drill => drill.at_ms == at_ms) {
      if run.members()[drill.paddler].seat is not none { run.drill(drill.paddler) }
    }

    for call in calls.filter(call => call.at_ms == at_ms) { _ = run.call(call.command) }
  }

  play_to(edit run, @clock_ms, frame_ms)
  run
}

// The trouble of a new run at the clock, and 30 s later.
fn Trip.troubles(self, calls: [Call]) -> (Trouble, Trouble) {
  run = @play(calls)
  (run.trouble(), run_to(run, @clock_ms + 30_000).trouble())
}

fn play_to(edit run: Run, time_ms: Int, frame_ms: Int) {
  while run.now_ms() < time_ms { run.advance_to(min(run.now_ms() + frame_ms, time_ms)) }
}

// Adds a drill, unless the run with these calls would refuse it. Half are a whole number of moves
// from a call, so that a try lands on them.
fn Trip.draw_drill(edit self, edit rng: Rng, calls: [Call]) {
  drawn_ms = rng.below(@clock_ms)
  at_ms = if rng.chance(0.5) { drawn_ms } else { drawn_ms / 100 * 100 + calls[0].at_ms % 100 }
  drill = Drill { at_ms, paddler: rng.below(@people.size) }
  @drills.push(drill)
  drilled = @play(calls).timeline(0).count(event => event.what is :drill(_))
  if drilled < @drills.size { _ = @drills.pop() }
}

// Returns how many of the runs had a lesson, and how many timings ended at a worse try.
fn expect_true_debriefs(run_count: Int, drill_count: Int) -> (Int, Int) {
  var lessons = 0, worse_tries = 0
  for seed in 0..run_count {
    var rng = random.new(u64(seed))
    var trip = draw_trip(edit rng)
    calls = draw_calls(edit rng, 2, 1800)
    for _ in 0..drill_count { trip.draw_drill(edit rng, calls) }
    (timings, lesson) =
      model(calls, moved => trip.play(moved).trouble(), moved => trip.troubles(moved).1)

    var run = trip.play(calls, rng.between(1, 50)), unasked = trip.play(calls)
    expect run.trouble() == unasked.trouble() and run.falls() == unasked.falls()
    expect run.lesson() == lesson
    for index, timing in timings { expect run.timing(index / 2, Way.all[index % 2]) == timing }

    expect run.call(:pull_in) == unasked.call(:pull_in)
    run.advance_to(10_000)
    unasked.advance_to(10_000)
    expect run.motion() == unasked.motion() and run.timeline(0) == unasked.timeline(0)

    if lesson is not none { lessons += 1 }
    worse_tries += timings.count(timing => timing.is_worse_after)
  }

  (lessons, worse_tries)
}

test "a debrief gives the trouble that new runs have, at any frame rate, and changes nothing" {
  set_time_limit(120s)
  (lessons, worse_tries) = expect_true_debriefs(24, drill_count: 0)

  // The calls have to matter, or the runs would show little.
  expect lessons >= 5 and worse_tries >= 20
}

test "so does the debrief of a run with drills" {
  set_time_limit(120s)
  (lessons, worse_tries) = expect_true_debriefs(40, drill_count: 2)
  expect lessons >= 5 and worse_tries >= 20
}

// A run at a big wave in slow water, where backing or leaning can put trouble off. Its clock is at
// its first trouble, or soon after.
fn draw_stalling_trip(edit rng: Rng) -> (Trip, List<Call>) {
  speed = draw(edit rng, 1.8, 2.6)
  (x, height) = (speed * draw(edit rng, 4.0, 6.0), draw(edit rng, 1.1, 1.5))
  var trip = Trip {
    river: one_wave(speed, height, x: x),
    people: six_alike(),
    launch: Launch { position: vec(0.0, 0.0), heading: draw(edit rng, 0.0, 0.3) },
    seed: 1,
    clock_ms: 4000,
  }

  calls: List<Call> = [
    Call { number: 0, command: Command.all[rng.below(Command.all.size)], at_ms: rng.below(2000) },
    Call { number: 1, command: :back, at_ms: 3000 + rng.below(1000) },
  ]

  var run = trip.play(calls)
  while run.trouble() == Trouble {} and run.now_ms() < 10_000 { run.advance_to(run.now_ms() + 100) }
  (Trip { ..trip, clock_ms: run.now_ms() + rng.below(1000) }, calls)
}

test "a guide who calls earlier as they're told is better off, and no worse off 30 s later" {
  set_time_limit(120s)
  var rng = random.new(1), followed = 0
  for _ in 0..20 {
    (trip, calls) = draw_stalling_trip(edit rng)
    run = trip.play(calls)
    var advice = List<List<Call>>()
    if run.lesson() is some(lesson) { advice.push(lesson.calls) }
    if run.timing(1, :alone).late is some(late) {
      advice.push([calls[0], Call { ..calls[1], at_ms: calls[1].at_ms - late.by_ms }])
    }

    (real_now, real_later) = trip.troubles(calls)
    for earlier in advice {
      (now, later) = trip.troubles(earlier)
      expect rank(now) < rank(real_now) and rank(later) <= rank(real_later)
      followed += 1
    }
  }

  expect followed >= 10
}
