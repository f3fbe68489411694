// How a swimmer gets back aboard.
import /rapid { Run }
import /src/person { Person }
import /src/samples { one_wave, person_at }
import ./runs { expect_no_head_start, run_to, start, swimmers, with_calls }

// They stopped paddling short of a wave, which has thrown out person 0, who is weak, and left
// person 1, who is strong.
fn after_losing_one(helper_attention: F64 = 1.0) -> Run {
  people: List<Person> = [
    Person { ..person_at(1, :left), strength: 20.0 },
    Person { ..person_at(1, :right), strength: 300.0, attention: helper_attention },
  ]

  launched = start(one_wave(5.0, 0.7, x: 15.0), people: people)
  run = run_to(with_calls(launched, [(:forward, 0), (:stop, 1000)]), 5000)
  expect run.members().map(member => member.seat is none) == [true, false]
  run
}

test "a swimmer is pulled into their own seat, and then sits until the next call" {
  var run = after_losing_one()
  strokes = run.members()[0].strokes
  _ = run.call(:pull_in)
  run.advance_to(40_000)

  expect run.timeline(0).last()?.what == :pulled_in(0)
  member = run.members()[0]
  expect member.seat == person_at(1, :left).seat
    and member.doing is none
    and member.strokes == strokes

  _ = run.call(:forward)
  run.advance_to(41_000)
  expect run.members()[0].strokes == strokes + 1
}

test "a swimmer stays in the water unless someone has heard the call to pull them in" {
  var uncalled = after_losing_one(), unheard = after_losing_one(helper_attention: 0.0)
  _ = unheard.call(:pull_in)
  uncalled.advance_to(40_000)
  unheard.advance_to(40_000)
  expect swimmers(uncalled).size == 1 and swimmers(unheard).size == 1
}

test "nobody helps a swimmer, or stops helping, until their delay has passed" {
  var run = after_losing_one()
  expect_no_head_start(run, :pull_in)
  _ = run.call(:pull_in)
  run.advance_to(5500)
  expect_no_head_start(run, :stop)
}
