// Who is thrown out of the raft, and what a swimmer can no longer do.
import /rapid { crew_loads }
import /src/boat { Side }
import /src/person { Person }
import /src/samples { one_rock, one_wave, person_at, six_alike }
import /src/timeline { Answer }
import ./runs { incidents, run_to, start, swimmers, with_calls }

test "a hard hit throws people out, and a soft one doesn't" {
  var soft = start(one_rock(2.0)), hard = start(one_rock(3.5))
  soft.advance_to(5000)
  hard.advance_to(5000)
  expect incidents(soft).has(:hit_rock(0)) and swimmers(soft) == []

  expect swimmers(hard).size > 0
  for index, member in hard.members() {
    expect (member.seat is none) == hard.timeline(0).any(event => event.what == :overboard(index))
  }
}

// The bow meets the rock after about 1,390 ms, and the crew takes 500 ms to respond.
test "getting down saves the crew, but only if it's called early enough" {
  lost = [800, 1000].map(call_ms => {
    swimmers(run_to(with_calls(start(one_rock(3.5)), [(:get_down, call_ms)]), 3000)).size
  })

  expect lost[0] == 0 and lost[1] > 0
}

test "a big wave throws the weak before the strong" {
  people = six_alike().map(person => {
    Person { ..person, strength: if person.seat.side == :left { 20.0 } else { 300.0 } }
  })

  var run = start(one_wave(5.0, 0.7, x: 15.0), people: people)
  run.advance_to(6000)
  expect run.members().map(member => member.seat is none) == [true, false, true, false, true, false]
}

test "someone who's thrown goes over their own side" {
  side = each(Side.all)
  var run =
    start(one_wave(5.0, 0.7, x: 15.0), people: [Person { ..person_at(1, side), strength: 20.0 }])
  while swimmers(run) == [] and run.now_ms() < 6000 { run.advance_to(run.now_ms() + 10) }
  run.advance_to(run.now_ms() + 500)
  expect (run.members()[0].position - run.motion().position).y * side.across > 1.0
}

test "a swimmer drops what they were told, misses new calls and takes no strokes" {
  var run = start(one_rock(4.0), people: [person_at(0, :left)])
  _ = run.call(:forward)
  run.advance_to(1000)
  _ = run.call(:back)
  run.advance_to(2000)
  expect swimmers(run).size == 1

  seen = run.timeline(0).size
  call = run.call(:forward)
  run.advance_to(20_000)
  expect run.timeline(seen)[1].what == :missed(Answer { paddler: 0, call })
  expect run.timeline(0).count(event => event.what is :responded(_)) == 1
  expect run.members()[0].strokes == 1 and run.members()[0].doing is none
  expect crew_loads(run).is_empty()
}
