// What a paddler has in mind while they're in their seat.
import ./timeline { Call }

// `waiting` has the calls that they've heard and not yet acted on, oldest first.
pub data Sitter { waiting: List<Call> = [], doing: Call? = none }

// Takes up the oldest waiting call, if it was made at least `delay_ms` ago.
pub fn Sitter.respond(edit self, now_ms: Size, delay_ms: Int) -> Call? {
  call = try @waiting.first()
  if now_ms - call.at_ms < delay_ms { return none }
  @doing = call
  @waiting.remove(0)
}
