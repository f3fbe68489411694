import ./samples { person_at }
import ./timeline { Answer, Happening }

const first = Call { number: 0, command: :forward, at_ms: 100 }
const second = Call { number: 1, command: :get_down, at_ms: 400 }

// A call that just one of two people hears.
fn heard_by(paddler: Size, call: Call) -> List<Happening> {
  [:called(call), :heard(Answer { paddler, call }), :missed(Answer { paddler: 1 - paddler, call })]
}

fn responded(paddler: Size, call: Call) -> List<Happening> {
  [:responded(Answer { paddler, call })]
}

// What person 0, whose delay is 500 ms, had made of the last call if they fell at 700 ms.
fn uptake_after(story: List<Happening>) -> Uptake? {
  timeline = (story + [:overboard(0)]).map(what => Event { at_ms: 700, what })
  falls_in(timeline, [person_at(0, :left), person_at(0, :right, delay_ms: 0)])
    .last()?.last_call?.uptake
}

test "someone who's acting on one call can be waiting on the next, or have missed it" {
  expect uptake_after(heard_by(0, first) + responded(0, first)) == :acting
  expect uptake_after(heard_by(0, first) + heard_by(0, second) + responded(0, first))
    == :waiting(200)
  expect uptake_after(heard_by(0, first) + heard_by(1, second) + responded(0, first)) == :missed
}

test "what someone else made of a call doesn't count" {
  expect uptake_after(heard_by(1, second) + responded(1, second)) == :missed
  expect uptake_after(heard_by(0, second) + [:overboard(1)]) == :waiting(200)
}

test "a call that was forgotten in an earlier fall is missed, and the next one isn't" {
  story = heard_by(0, first) + responded(0, first) + [:overboard(0), :pulled_in(0)]
  expect uptake_after(story) == :missed
  expect uptake_after(story + heard_by(0, second)) == :waiting(200)
}
