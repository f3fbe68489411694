// What each person who fell had made of the last call, which tells "call earlier" from "call
// again".
import ./person { Person }
import ./timeline { Call, Event }

// `waiting` has the milliseconds of their delay that were left, which is 0 if it ran out during the
// tick of the fall. A call that they forgot in an earlier fall or a drill is `missed` too.
pub type Uptake = acting | waiting(Size) | missed

pub data LastCall { call: Call, uptake: Uptake }

// `last_call` is the last one before the fall in the timeline, if there was one.
pub data Fall { at_ms: Size, paddler: Size, last_call: LastCall? }

// Each fall, in the timeline's order.
pub fn falls_in(timeline: [Event], people: [Person]) -> List<Fall> {
  // What each person has made of the last call so far. One who's waiting has their whole delay.
  var falls = List<Fall>(), called: Call? = none, uptakes = people.map(_ => Uptake.missed)
  for Event { at_ms, what } in timeline {
    match what {
      :called(call) => called = call
      :heard(answer) => uptakes[answer.paddler] = :waiting(people[answer.paddler].delay_ms)
      :missed(answer) => uptakes[answer.paddler] = :missed
      :responded(answer) => if called == answer.call { uptakes[answer.paddler] = :acting }
      :overboard(paddler) => {
        uptake = replace(edit uptakes[paddler], :missed)
        last_call = called.map(call => LastCall { call, uptake: uptake.after(at_ms - call.at_ms) })
        falls.push(Fall { at_ms, paddler, last_call })
      }
      :drill(paddler) => uptakes[paddler] = :missed
      :pulled_in(_) | :raft(_) => {}
    }
  }

  falls
}

fn Uptake.after(self, elapsed_ms: Int) -> Uptake {
  if self is :waiting(left_ms) { :waiting(max(left_ms - elapsed_ms, 0)) } else { self }
}
