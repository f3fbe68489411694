// What the guide can call, and the record of what came of it. Times are on the run's clock, and a
// paddler is known by their position in the crew that the trainer gave.

// A paddler keeps to a command until they respond to another. On `pull_in`, they reach over the
// side for any swimmer who comes near.
pub type Command =
  | forward
  | back
  | turn_left
  | turn_right
  | stop
  | lean_left
  | lean_right
  | get_down
  | pull_in

// One shout from the guide. Calls are numbered from 0.
pub data Call { number: Size, command: Command, at_ms: Size }

pub data Answer { paddler: Size, call: Call }

// Something that happens to the raft. A rock is known by its position in the river's list.
pub type Incident = hit_rock(Size) | pinned(Size) | freed | swamped | drained | flipped

// Each call is followed at once by `heard` or `missed` for every paddler. `responded` is when one
// of them begins to act on it. Someone who goes `overboard`, or is sent swimming in a `drill`,
// forgets the calls that they had heard, and misses any more until they're `pulled_in`.
pub type Happening =
  | called(Call)
  | heard(Answer)
  | missed(Answer)
  | responded(Answer)
  | overboard(Size)
  | pulled_in(Size)
  | raft(Incident)
  | drill(Size)

pub data Event { at_ms: Size, what: Happening }
