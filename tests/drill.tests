// The swim drill, as a trainer runs it.
import /rapid { Run }
import /src/debrief { Lateness, Timing, Way }
import /src/fall { LastCall }
import /src/person { Person }
import /src/samples { six_alike, slower_aft, steady }
import /src/timeline { Answer, Event, Happening }
import /src/trouble { Trouble }
import ./runs { angled, on_fast_river, run_to, start, swimmers, with_calls }

fn open_river(people: List<Person> = six_alike()) -> Run { start(steady(2.0), people: people) }

fn send_at(take run: Run, at_ms: Int, paddler: Int = 3) -> Run {
  run.advance_to(at_ms)
  run.drill(paddler)
  run
}

fn story(run: Run) -> List<Happening> { run.timeline(0).map(event => event.what) }

fn times_of(run: Run, what: Happening) -> List<Size> {
  run.timeline(0).filter(event => event.what == what).map(event => event.at_ms)
}

test "a drill puts one person in the water at once, and they stay there" {
  var run = send_at(open_river(), 2005)
  for index, member in run.members() {
    expect member.seat == if index == 3 { none } else { some(six_alike()[index].seat) }
  }

  expect run.now_ms() == 2005 and run.timeline(0) == [Event { at_ms: 2005, what: :drill(3) }]
  run.advance_to(4000)
  expect swimmers(run) == [3] and run.members()[3].position.y < -1.0
  run.advance_to(30_000)
  expect swimmers(run) == [3] and run.trouble() == Trouble {} and run.falls() == []
}

test "whoever is sent goes over their own side, whichever way the raft is pointing" {
  (who, degrees) = (each(0..6), each(0.0, 100.0, 180.0))
  run = run_to(send_at(start(steady(2.0), angled(degrees)), 2005, who), 2500)
  tubes = run.sections().map(section => section.position)
  outward = (tubes[who] - tubes[who ^ 1]).normalize_or_zero()
  expect swimmers(run) == [who] and (run.members()[who].position - tubes[who]).dot(outward) > 0.5
}

test "someone who's sent forgets a call, and the raft turns for want of their strokes" {
  var run = run_to(open_river(), 1000)
  call = run.call(:forward)
  run = run_to(send_at(run, 1200), 3000)
  for paddler, member in run.members() {
    responses = times_of(run, :responded(Answer { paddler, call }))
    if paddler == 3 {
      expect responses == [] and member.strokes == 0
    } else {
      expect responses == [1500] and member.strokes == 2
    }
  }

  expect run.motion().heading < 0.0
}

test "the raft goes on as if someone who's sent had never been in it" {
  var five = six_alike()
  _ = five.remove(3)
  runs = [send_at(open_river(), 0), open_river(five)].map(run => {
    run_to(with_calls(run, [(:forward, 0)]), 5000)
  })

  expect runs[0].motion() == runs[1].motion()
}

test "someone who's sent is pulled in as usual, and can be sent again" {
  var run = run_to(send_at(open_river(), 2005), 3000)
  call = run.call(:pull_in)
  expect call.number == 0 and story(run).has(:missed(Answer { paddler: 3, call }))

  run.advance_to(6500)
  expect run.members()[3].seat == six_alike()[3].seat and run.members()[3].doing is none
  run = run_to(send_at(run, 10_000), 14_000)
  expect times_of(run, :drill(3)) == [2005, 10_000]
  expect times_of(run, :pulled_in(3)) == [6500, 13_000]
}

test "a call straight after a drill is missed" {
  var run = send_at(open_river(), 1000)
  call = run.call(:forward)
  expect story(run)[..2] == [:drill(3), :called(call)]
  expect story(run).has(:missed(Answer { paddler: 3, call }))
}

test "a call straight before a drill is heard, and never responded to" {
  var run = run_to(open_river(), 1000)
  answer = Answer { paddler: 3, call: run.call(:forward) }
  run = run_to(send_at(run, 1000), 5000)
  expect story(run).has(:heard(answer)) and not story(run).has(:responded(answer))
}

test "a drill for nobody, or for a swimmer, is refused and changes nothing" {
  var run = open_river()
  for nobody in [6, -1, Int.max_value(), Int.min_value()] {
    expect run.drill(nobody) fails :no_such_person
  }

  run = run_to(send_at(run, 2005), 3000)
  expect run.drill(3) fails :already_in_water
  run.advance_to(4000)

  plain = run_to(send_at(open_river(), 2005), 4000)
  expect run.motion() == plain.motion() and run.timeline(0) == plain.timeline(0)
  expect run.members() == plain.members()
}

test "the whole crew can be sent, and then there's nobody to pull them in" {
  var run = open_river()
  _ = run.call(:pull_in)
  for who in 0..6 { run = send_at(run, 1000 + 500 * who, who) }
  expect swimmers(run_to(run)).size == 6
}

test "a drill isn't trouble, and isn't among the falls" {
  run = run_to(send_at(on_fast_river(), 2000), 20_000)
  expect swimmers(run).size == 6 and run.trouble() == Trouble { people_overboard: 5 }
  expect run.falls().map(fall => fall.paddler).sorted() == [0, 1, 2, 4, 5]
}

// Person 3 is pulled in before the wave, and has missed the call or forgotten it.
test "a real fall after a drill counts, and the last call before the drill is missed" {
  (call_ms, is_call_first) = each((1000, false), (1000, true), (0, true))
  var run = run_to(on_fast_river(), call_ms)
  if not is_call_first { run = send_at(run, 1000) }
  call = run.call(:pull_in)
  if is_call_first { run = send_at(run, 1000) }

  run.advance_to(20_000)
  expect times_of(run, :pulled_in(3))[0] < run.falls()[0].at_ms
  expect run.trouble() == Trouble { people_overboard: 6 } and run.falls().size == 6
  for fall in run.falls() {
    expect fall.last_call
      == LastCall { call, uptake: if fall.paddler == 3 { :missed } else { :acting } }
  }
}

// A try without the drill would have person 5 aboard, and the wave would throw them.
fn without_the_deaf_one(get_down_ms: Int) -> Run {
  var people = slower_aft()
  people[5].attention = 0.0
  run_to(with_calls(send_at(on_fast_river(people), 2000, 5), [(:get_down, get_down_ms)]), 20_000)
}

test "a try has the run's drills" {
  run = without_the_deaf_one(7500)
  expect run.trouble() == Trouble { people_overboard: 5 }
  lesson = run.lesson() else panic("the call was late")
  expect lesson.trouble == Trouble {} and lesson.late_ms == 800
  expect without_the_deaf_one(lesson.calls[0].at_ms).trouble() == Trouble {}

  expect without_the_deaf_one(5000).timing(0, each(Way.all))
    == Timing { late: none, spare_ms: 1700, is_worse_after: true }
}

// The drill at 7,700 ms only just beats the wave to person 0.
test "a drill keeps its time while a call is moved past it" {
  run = run_to(send_at(with_calls(on_fast_river(), [(:stop, 7600)]), 7700, 0), 20_000)
  expect run.trouble() == Trouble { people_overboard: 5 }
  expect run.timing(0, each(Way.all))
    == Timing { late: none, spare_ms: 3000, is_worse_after: false }
}

test "a try goes on if the person that a drill names has already fallen in" {
  run = run_to(send_at(with_calls(on_fast_river(), [(:get_down, 5000)]), 12_000), 20_000)
  expect run.trouble() == Trouble {}
  expect run.timing(0, :alone) == Timing { late: none, spare_ms: 1700, is_worse_after: true }
}

// With `pull_in` 100 ms later, the second drill is refused, and the try still has to get down.
test "a try makes the calls that come after a drill which it refuses" {
  rescuing = with_calls(send_at(on_fast_river(), 500), [(:pull_in, 500)])
  run = run_to(with_calls(send_at(rescuing, 5400), [(:get_down, 5500)]), 20_000)
  expect times_of(run, :pulled_in(3)) == [5360] and run.trouble() == Trouble {}
  expect run.timing(0, :alone) == Timing { late: none, spare_ms: 100, is_worse_after: true }
}

// The owner has chosen to keep this, since it's sometimes what saves the others.
test "a try that cuts a drill's rescue short counts as better if that person then can't fall" {
  sent = send_at(on_fast_river(), 1000)
  run = run_to(with_calls(sent, [(:pull_in, 1000), (:stop, 6000)]), 20_000)
  expect run.trouble() == Trouble { people_overboard: 6 }
  expect run.timing(1, :alone).late
    == Lateness { by_ms: 700, trouble: Trouble { people_overboard: 5 } }
}
