// The debrief, as a trainer asks for it.
import /rapid { Run }
import /src/boat { Side }
import /src/person { Person }
import /src/timeline { Command }
import /src/trouble { Trouble }
import ./wave_runs { paddler, run_to, start, wave_river }

// Six paddlers who take 500 ms in row 0, 1,000 ms in row 1 and 1,500 ms in row 2.
fn slower_aft() -> List<Person> {
  List.filled_by(6, i => paddler(i / 2, Side.all[i % 2], 75.0, 100.0, 500 + i / 2 * 500))
}

// A run toward a wave that throws anyone who isn't down, from about 7,800 ms.
fn wave_run(
  calls: List<(Command, Int)>,
  people: List<Person> = slower_aft(),
  until_ms: Int = 20_000,
) -> Run {
  var run = start(wave_river(5.0, 0.8), 0.0, none, people)
  for (command, at_ms) in calls {
    run.advance_to(at_ms)
    _ = run.call(command)
  }

  run_to(run, until_ms)
}

test "a call that's too late for everyone" {
  run = wave_run([(:get_down, 7500)])
  expect run.trouble() == Trouble { people_overboard: 6 }
}

test "a call that's in time" {
  run = wave_run([(:get_down, 5000)])
  expect run.trouble() == Trouble {}
}

test "a call that one person misses" {
  var people = slower_aft()
  people[5].attention = 0.0
  run = wave_run([(:get_down, 5000)], people)
  expect run.trouble() == Trouble { people_overboard: 1 }
}
