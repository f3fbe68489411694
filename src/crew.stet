// The people in the raft: what they hear, and when they act on it. The crew keeps the run's clock
// and its timeline, so that the rules that tie those to the paddlers can be stated in one place.
import random

import ./balance { Balance }
import ./boat { Boat }
import ./hull { Hull, Load }
import ./paddler { Paddler }
import ./person { Person }
import ./plane { Vec }
import ./river { River }
import ./timeline { Answer, Call, Command, Event, Incident }

// Each case holds the position in the crew of the person who can't be seated.
pub type SeatingError = no_such_seat(Size) | seat_taken(Size)

pub type Crew {
  pub readonly paddlers: List<Paddler>,
  pub readonly timeline: List<Event> = [],
  pub readonly now_ms: Size = 0,
  call_count: Size = 0,
  luck: random.Rng,
}

pub fn Crew.new(people: [Person], boat: Boat, seed: u64) -> Crew fails SeatingError {
  for index, person in people {
    if not boat.has_seat(person.seat) { fail :no_such_seat(index) }
    if people[..index].any(other => other.seat == person.seat) { fail :seat_taken(index) }
  }

  Crew { paddlers: people.map(person => Paddler.new(person)), luck: random.new(seed) }
}

pub fn Crew.set_clock(edit self, now_ms: Size) {
  require now_ms >= @now_ms

  @now_ms = now_ms
}

pub fn Crew.note(edit self, incident: Incident) {
  @timeline.push(Event { at_ms: @now_ms, what: :raft(incident) })
}

// Shouts a command over the river's `noise`, and settles who heard it.
pub fn Crew.call(edit self, command: Command, noise: F64) -> Call {
  call = Call { number: @call_count, command, at_ms: @now_ms }
  @call_count += 1
  @timeline.push(Event { at_ms: @now_ms, what: :called(call) })

  for index, edit paddler in @paddlers {
    // Swimmers draw too, so that one person's fall doesn't change what the others hear.
    roll = @luck.float()
    answer = Answer { paddler: index, call }
    if roll < paddler.person.chance_to_hear(noise) and paddler.hear(call) {
      @timeline.push(Event { at_ms: @now_ms, what: :heard(answer) })
    } else {
      @timeline.push(Event { at_ms: @now_ms, what: :missed(answer) })
    }
  }

  call
}

// Has each paddler take up the calls for which their delay has passed.
pub fn Crew.respond(edit self) {
  for index, edit paddler in @paddlers {
    while paddler.respond(@now_ms) is some(call) {
      @timeline.push(Event { at_ms: @now_ms, what: :responded(Answer { paddler: index, call }) })
    }
  }
}

// Moves each paddler on by one tick, in their seat or in the water.
pub fn Crew.move(edit self, river: River, hull: Hull) {
  helpers = @helpers(hull)
  for edit paddler in @paddlers { paddler.move(river, hull, helpers) }
}

// Throws out those who can't hold on through the tick that the hull has just had.
pub fn Crew.ride(edit self, hull: Hull, balance: Balance) {
  for index, edit paddler in @paddlers {
    if paddler.ride(hull, balance) {
      @timeline.push(Event { at_ms: @now_ms, what: :overboard(index) })
    }
  }
}

// Has those who are acting on `pull_in` haul on the swimmers in their reach, for one tick.
pub fn Crew.rescue(edit self, hull: Hull) {
  helpers = @helpers(hull)
  for index, edit paddler in @paddlers {
    if paddler.haul(helpers) {
      @timeline.push(Event { at_ms: @now_ms, what: :pulled_in(index) })
    }
  }
}

// Where the people who are reaching for swimmers are.
fn Crew.helpers(self, hull: Hull) -> List<Vec> {
  @paddlers.filter_map(paddler => if paddler.is_helping() { paddler.position(hull) } else { none })
}

// The weight and the strokes that the crew puts on the raft.
pub fn Crew.loads(self) -> List<Load> { @paddlers.filter_map(paddler => paddler.load()) }
