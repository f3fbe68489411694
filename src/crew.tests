import ./samples { paddle_raft, person_at }

fn Crew.wait_until(edit self, time_ms: Size) {
  @set_clock(time_ms)
  @respond()
}

fn Crew.commands(self) -> List<Command?> { @paddlers.map(paddler => paddler.doing()?.command) }

test "each paddler acts after their own delay, and not before" {
  people = [person_at(0, :left, delay_ms: 300), person_at(0, :right, delay_ms: 900)]
  var crew = Crew.new(people, paddle_raft, 1)
  crew.wait_until(1000)
  _ = crew.call(:forward, 0.0)

  crew.wait_until(1299)
  expect crew.commands() == [none, none]
  crew.wait_until(1300)
  expect crew.commands() == [:forward, none]
  crew.wait_until(1900)
  expect crew.commands() == [:forward, :forward]
}

test "a slow paddler goes through a quick run of calls in order" {
  var crew = Crew.new([person_at(0, :left, delay_ms: 1000)], paddle_raft, 1)
  _ = crew.call(:forward, 0.0)
  crew.wait_until(200)
  _ = crew.call(:back, 0.0)
  _ = crew.call(:stop, 0.0)

  crew.wait_until(1000)
  expect crew.commands() == [:forward]
  crew.wait_until(1200)
  expect crew.commands() == [:stop]
}

test "the timeline says who heard a call, who missed it, and when they responded" {
  people = [Person { ..person_at(0, :left), attention: 0.0 }, person_at(1, :left, delay_ms: 400)]
  var crew = Crew.new(people, paddle_raft, 1)
  crew.wait_until(50)
  call = crew.call(:back, 0.0)
  crew.wait_until(450)
  crew.wait_until(100_000)

  expect call == Call { number: 0, command: :back, at_ms: 50 }
  expect crew.commands() == [none, :back]
  expect crew.timeline == [
    Event { at_ms: 50, what: :called(call) },
    Event { at_ms: 50, what: :missed(Answer { paddler: 0, call }) },
    Event { at_ms: 50, what: :heard(Answer { paddler: 1, call }) },
    Event { at_ms: 450, what: :responded(Answer { paddler: 1, call }) },
  ]
}

fn heard_of_a_thousand(attention: F64, noise: F64) -> Int {
  var crew = Crew.new([Person { ..person_at(0, :left), attention }], paddle_raft, 7)
  for _ in 0..1000 { _ = crew.call(:stop, noise) }
  crew.timeline.count(event => event.what is :heard(_))
}

test "how much a paddler hears depends on their attention and on the noise" {
  expect 760 < heard_of_a_thousand(0.8, 0.0) < 840
  expect 470 < heard_of_a_thousand(0.8, 2.0) < 550
  expect heard_of_a_thousand(1.0, 9.0) == 1000
  expect heard_of_a_thousand(0.0, 0.0) == 0
}

test "everyone needs a seat of their own" {
  expect Crew.new([person_at(0, :left), person_at(4, :left)], paddle_raft, 1) fails :no_such_seat(1)
  expect Crew.new([person_at(-1, :left)], paddle_raft, 1) fails :no_such_seat(0)

  people = [person_at(2, :left), person_at(2, :right), person_at(2, :left)]
  expect Crew.new(people, paddle_raft, 1) fails :seat_taken(2)
}
