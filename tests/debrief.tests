// The debrief, as a trainer asks for it.
import /rapid { Launch, Run }
import /src/debrief { Lateness, Lesson, Timing, Way }
import /src/fall { Fall, LastCall, Uptake }
import /src/person { Person }
import /src/plane { vec }
import /src/river { CurrentMap, River, Rock, Wave }
import /src/samples { crest_at, one_rock, one_wave, person_at, slower_aft, steady, trainer_crew }
import /src/timeline { Call, Command, Event }
import /src/trouble { Trouble }
import ./runs { bow_first, broadside, on_fast_river, run_to, start, with_calls }

fn fast_run(
  calls: List<(Command, Int)>,
  people: List<Person> = slower_aft(),
  until_ms: Int = 20_000,
) -> Run {
  run_to(with_calls(on_fast_river(people), calls), until_ms)
}

fn get_down_at(at_ms: Size, number: Size = 0) -> Call { Call { number, command: :get_down, at_ms } }

fn fall_after(call: Call, at_ms: Size, paddler: Size, uptake: Uptake) -> Fall {
  Fall { at_ms, paddler, last_call: LastCall { call, uptake } }
}

// When the wave throws each row, if nobody is down.
const thrown_ms: List<Size> = [7760, 8040, 8310]

test "a call that's too late for everyone" {
  run = fast_run([(:get_down, 7500)])
  expect run.trouble() == Trouble { people_overboard: 6 }
  expect run.falls() == List.filled_by(6, i => {
    fall_after(get_down_at(7500), thrown_ms[i / 2], i, :waiting([240, 460, 690][i / 2]))
  })

  late = Lateness { by_ms: 800, trouble: Trouble {} }
  expect run.timing(0, each(Way.all)) == Timing { late, spare_ms: 3000, is_worse_after: false }
  expect fast_run([(:get_down, 7200)]).trouble() == Trouble { people_overboard: 4 }

  expect run.lesson() == Lesson {
    call: get_down_at(7500),
    way: :alone,
    late_ms: 800,
    trouble: Trouble {},
    calls: [get_down_at(6700)],
  }
}

test "a call that's in time" {
  run = fast_run([(:get_down, 5000)])
  expect run.trouble() == Trouble {} and run.falls() == [] and run.lesson() is none
  expect run.timing(0, each(Way.all)) == Timing { late: none, spare_ms: 1700, is_worse_after: true }
}

test "a call that's held up by the one before it" {
  run = fast_run([(:stop, 7200), (:get_down, 7500)])
  for way in Way.all {
    expect run.timing(1, way).late
      == Lateness { by_ms: 300, trouble: Trouble { people_overboard: 4 } }
  }

  expect run.timing(0, :alone) == Timing { late: none, spare_ms: 300, is_worse_after: false }
  expect run.timing(0, :onward).late == Lateness { by_ms: 800, trouble: Trouble {} }

  stop = Call { number: 0, command: :stop, at_ms: 7200 }
  calls: List<Call> = [Call { ..stop, at_ms: 6400 }, get_down_at(6700, 1)]
  expect run.lesson()
    == Lesson { call: stop, way: :onward, late_ms: 800, trouble: Trouble {}, calls }
}

test "a harmless call isn't blamed for a late one that comes after it" {
  var run = run_to(on_fast_river(), 1000)
  harmless = each(Command.stop, Command.pull_in)
  if harmless == :pull_in { run.drill(3) }
  run = run_to(with_calls(run, [(harmless, 1000), (:get_down, 7500)]), 20_000)
  expect run.lesson() == Lesson {
    call: get_down_at(7500, 1),
    way: :alone,
    late_ms: 800,
    trouble: Trouble {},
    calls: [Call { number: 0, command: harmless, at_ms: 1000 }, get_down_at(6700, 1)],
  }
}

test "of two calls that are as late onward, the lesson names the one that shifts fewer" {
  run = fast_run([(:stop, 1000), (:stop, 7200), (:get_down, 7500)])
  for number in [0, 1] {
    expect run.timing(number, :onward).late == Lateness { by_ms: 800, trouble: Trouble {} }
  }

  first = Call { number: 0, command: :stop, at_ms: 1000 }
  second = Call { number: 1, command: :stop, at_ms: 7200 }
  calls: List<Call> = [first, Call { ..second, at_ms: 6400 }, get_down_at(6700, 2)]
  expect run.lesson()
    == Lesson { call: second, way: :onward, late_ms: 800, trouble: Trouble {}, calls }
}

test "a call that one person misses" {
  var people = slower_aft()
  people[5].attention = 0.0
  run = fast_run([(:get_down, 5000)], people)
  expect run.trouble() == Trouble { people_overboard: 1 }
  expect run.falls() == [fall_after(get_down_at(5000), 8280, 5, :missed)]
  expect run.lesson() is none
}

test "a call is still the lesson if it came nearly 3 s after the only fall" {
  quick: List<Person> = [person_at(0, :left, delay_ms: 0)]
  fell_ms = fast_run([], quick).falls()[0].at_ms
  expect fast_run([(:get_down, fell_ms + 2989)], quick).lesson()?.late_ms == 3000

  // Moved 3 s earlier, this one would be responded to in the very tick of the fall.
  run = fast_run([(:get_down, fell_ms + 2990)], quick)
  expect run.lesson() is none and run.timing(0, :alone).late is none
}

test "a run with no calls" {
  run = fast_run([])
  expect run.falls()
    == List.filled_by(6, i => Fall { at_ms: thrown_ms[i / 2], paddler: i, last_call: none })

  expect run.lesson() is none
  expect run.timing(0, :alone) fails :no_such_call
  expect run_to(run, 21_000).now_ms() == 21_000
}

test "a run with no crew" {
  var run =
    run_to(with_calls(start(one_rock(2.0), broadside, people: []), [(:forward, 1000)]), 10_000)
  expect run.timeline(0) == [
    Event { at_ms: 1000, what: :called(Call { number: 0, command: :forward, at_ms: 1000 }) },
    Event { at_ms: 2990, what: :raft(:hit_rock(0)) },
    Event { at_ms: 4110, what: :raft(:pinned(0)) },
  ]

  expect run.trouble() == Trouble { was_pinned: true, rocks_hit: 1 }
  expect run.falls() == [] and run.lesson() is none
  expect run.timing(0, :alone) == Timing { late: none, spare_ms: 3000, is_worse_after: false }
  expect run.drill(0) fails :no_such_person
}

test "asking partway changes nothing, then or later" {
  var asked = fast_run([(:get_down, 7500)], until_ms: 7600)
  expect asked.trouble() == Trouble {} and asked.falls() == [] and asked.lesson() is none
  expect Way.all.all(way => asked.timing(0, way).late is none)

  asked.advance_to(20_000)
  run = fast_run([(:get_down, 7500)])
  expect asked.motion() == run.motion() and asked.timeline(0) == run.timeline(0)
  expect asked.trouble() == run.trouble() and asked.falls() == run.falls()
  expect asked.lesson() == run.lesson()
  for way in Way.all { expect asked.timing(0, way) == run.timing(0, way) }
}

test "a try is judged only up to the clock, and may move a call past it" {
  timing = fast_run([(:get_down, 5000)], until_ms: 7700).timing(0, :alone)
  expect timing == Timing { late: none, spare_ms: 3000, is_worse_after: false }
}

// The raft is swamped, loses nobody, and is well past the wave by 28,000 ms.
fn backed_through_wave(early_ms: Int, until_ms: Int) -> Run {
  run = start(one_wave(2.0, 1.2, x: 30.0))
  run_to(with_calls(run, [(:lean_left, 8000 - early_ms), (:back, 14_000 - early_ms)]), until_ms)
}

test "a move that only puts off a flip is no lesson" {
  set_time_limit(120s)
  expect backed_through_wave(2200, 28_000).trouble() == Trouble {}
  expect backed_through_wave(2200, 58_000).trouble().has_flipped

  run = backed_through_wave(0, each(20_000, 25_000, 28_000, 32_000))
  expect run.trouble() == Trouble { was_swamped: true } and run.lesson() is none
  for way in Way.all {
    expect run.timing(0, way).late is none and run.timing(1, way).late is none
  }
}

test "a move still counts if what follows the clock is no worse than in the real run" {
  river = River { ..steady(5.0), waves: [crest_at(40.0, 0.8), crest_at(100.0, 0.8)] }
  launched = start(river, people: slower_aft())
  run = run_to(with_calls(launched, [(:get_down, 7500), (:stop, 11_000)]), 12_000)
  expect run.trouble() == Trouble { people_overboard: 6 }

  lesson = run.lesson() else panic("the call was late")
  expect lesson.call == get_down_at(7500) and lesson.way == :alone and lesson.late_ms == 800
  expect lesson.trouble == Trouble {}
  expect run_to(with_calls(launched, [(:get_down, 6700), (:stop, 11_000)]), 42_000).trouble()
    == Trouble { people_overboard: 6 }
}

test "a delay that runs out during the tick of a fall has 0 ms left" {
  at_ms = each(7251, 7260)
  expect fast_run([(:get_down, at_ms)]).falls()[0]
    == fall_after(get_down_at(at_ms), 7760, 0, :waiting(0))
}

test "a call in the very millisecond of a fall comes after it" {
  falls = fast_run([(:get_down, 7760)]).falls()
  expect falls[1].last_call is none
  expect falls[2] == fall_after(get_down_at(7760), 8040, 2, :waiting(720))
}

// This may surprise a trainer, but the owner has chosen to keep it.
test "a fall is put down to the last call, even if that repeats the one before" {
  rock = Rock { center: vec(40.0, 0.0), radius: 2.0 }
  var run = run_to(start(River { ..steady(6.0), rocks: [rock] }, bow_first, :get_down), 5900)
  repeat = run.call(:get_down)
  falls = run_to(run, 7000).falls()
  expect falls.size == 6
  for fall in falls {
    expect fall.last_call?.call == repeat and fall.last_call?.uptake is some(:waiting(_))
  }
}

// The small trainer's run, 2,000 ms late. test/hosts.sh checks what the trainer prints of it.
fn late_boulder_drop() -> Run {
  velocities = List.filled_by(19 * 76, i => {
    (x, y) = (F64(i % 76), F64(i / 76 - 9))
    eddy = (-((x - 41.0) / 3.0).powi(2) - (y / 1.5).powi(2)).exp()
    vec(2.8 * (1.0 - (y / 9.0).powi(4)) * (1.0 - 1.2 * eddy), 0.0)
  })

  river = River {
    currents: CurrentMap { origin: vec(0.0, -9.0), spacing: 1.0, columns: 76, velocities },
    rocks: [Rock { center: vec(36.0, 0.0), radius: 1.5 }],
    waves: [Wave { start: vec(62.0, -9.0), end: vec(62.0, 9.0), height: 0.8, reach: 2.0 }],
  }

  calls: List<(Command, Int)> = [
    (:turn_left, 2500),
    (:forward, 4500),
    (:turn_right, 10_000),
    (:stop, 13_000),
    (:get_down, 20_000),
  ]
  run = start(river, Launch { position: vec(2.0, 0.0), heading: 0.0 }, people: trainer_crew())
  run_to(with_calls(run, calls), 32_000)
}

test "the small trainer's first call is later onward than alone" {
  run = late_boulder_drop()
  expect run.trouble() == Trouble { people_overboard: 4, rocks_hit: 1 }
  expect run.timing(0, :alone).late == Lateness { by_ms: 400, trouble: Trouble {} }
  expect run.timing(0, :onward).late == Lateness { by_ms: 500, trouble: Trouble {} }
}
