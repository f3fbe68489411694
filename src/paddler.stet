// One person during a run, who is either in their own seat or in the water.
import vectors { Vec3 }

import ./balance { Balance }
import ./hull { Hull, Load }
import ./meeting { Brace }
import ./person { Person }
import ./plane { Vec }
import ./river { River }
import ./sitter { Sitter }
import ./swimmer { Swimmer }
import ./tick { tick_ms }
import ./timeline { Call }

// How fast someone goes over the side, in m/s.
const fall_speed = 2.0

// A swimmer has to stay this near a helper, for this long, to be pulled in.
const helper_reach = 1.5
const haul_ms = 3000

pub type State = seated(Sitter) | swimming(Swimmer)

pub data Paddler { person: Person, state: State, strokes: Size = 0 }

pub fn Paddler.new(person: Person) -> Paddler {
  Paddler { person, state: :seated(Sitter.new(person.seat.side)) }
}

// The call that they're acting on.
pub fn Paddler.doing(self) -> Call? {
  if @state is :seated(sitter) { sitter.doing } else { none }
}

// The calls that they've heard and not yet acted on.
pub spec fn Paddler.waiting(self) -> [Call] {
  if @state is :seated(sitter) { sitter.waiting } else { [] }
}

pub fn Paddler.position(self, hull: Hull) -> Vec {
  match @state {
    :seated(sitter) => hull.point_in_row(@person.seat.row, sitter.across)
    :swimming(swimmer) => swimmer.position
  }
}

// Returns false for a swimmer, who can't take a call in.
pub fn Paddler.hear(edit self, call: Call) -> Bool {
  if edit @state is :seated(sitter) {
    sitter.waiting.push(call)
    return true
  }

  false
}

// Takes up the next call for which their delay has passed, if there is one.
pub fn Paddler.respond(edit self, now_ms: Size) -> Call? {
  if edit @state is :seated(sitter) { sitter.respond(now_ms, @person.delay_ms) } else { none }
}

// A swimmer makes for the nearest helper, or for the raft if nobody is helping.
pub fn Paddler.move(edit self, river: River, hull: Hull, helpers: [Vec]) {
  claim if old @state is :swimming(before) {
    @state is :swimming(after) and after.hauled_ms == before.hauled_ms
  }

  match edit @state {
    :seated(sitter) => if sitter.move() { @strokes += 1 }
    :swimming(swimmer) => {
      nearest = helpers.min_by(helper => (helper - swimmer.position).length())
      swimmer.drift(river, nearest else hull.frame.position)
    }
  }
}

// Rides out one tick, and returns whether it threw them into the water.
pub fn Paddler.ride(edit self, hull: Hull, balance: Balance, brace: Brace) -> Bool {
  claim result == (old @state is :seated(_) and @state is :swimming(_))
  claim if result { @state is :swimming(swimmer) and swimmer.hauled_ms == 0 }
  claim if old @state is :swimming(_) { identical(self, old self) }

  if edit @state is :seated(sitter) {
    section = hull.section_at(@person.seat)
    seat_velocity = Vec3.of(section.velocity, section.climb)
    is_holding = sitter.hold_on(seat_velocity, balance.tilt(), @person.strength, brace)
    if is_holding and not balance.is_flipped { return false }

    @go_over_side(hull)
    return true
  }

  false
}

// Puts them in the water on their own side, which leaves them with no call in mind.
pub fn Paddler.go_over_side(edit self, hull: Hull) {
  section = hull.section_at(@person.seat)
  outward = hull.frame.forward.perpendicular() * @person.seat.side.across
  @state = :swimming(Swimmer {
    position: section.position,
    velocity: section.velocity + outward * fall_speed,
  })
}

// Whether they're in their seat, and acting on a call that braces them against a wave.
pub fn Paddler.is_bracing(self) -> Bool { @state is :seated(sitter) and sitter.is_bracing() }

// Whether they're in their seat and reaching for swimmers.
pub fn Paddler.is_helping(self) -> Bool {
  claim result == (@doing() is some(call) and call.command is :pull_in)

  @state is :seated(sitter) and sitter.command() == :pull_in
}

// Gives a swimmer one tick of help, and returns whether that got them back into their own seat.
pub fn Paddler.haul(edit self, helpers: [Vec]) -> Bool {
  // It takes 3 s within 1.5 m of a helper, and any break starts that again.
  spec held_ms = (old self).held_ms_after(helpers)
  claim result == (held_ms >= 3000)
  claim if @state is :swimming(swimmer) { swimmer.hauled_ms == held_ms and not result }

  // They come back to their own side, with nothing in mind.
  claim if result { identical(@state, Paddler.new(@person).state) }
  claim if old @state is :seated(_) {
    identical(self, old self)
  } else {
    result == (@state is :seated(_))
  }

  if edit @state is :swimming(swimmer) {
    is_in_reach = helpers.any(helper => (helper - swimmer.position).length() <= helper_reach)
    swimmer.hauled_ms = if is_in_reach { swimmer.hauled_ms + tick_ms } else { 0 }
    if swimmer.hauled_ms < haul_ms { return false }

    @state = :seated(Sitter.new(@person.seat.side))
    return true
  }

  false
}

// How long a swimmer will have been in a helper's reach, without a break, after one more tick.
pub spec fn Paddler.held_ms_after(self, helpers: [Vec]) -> Int {
  :swimming(swimmer) = @state else return 0
  is_in_reach = any helper in helpers { (helper - swimmer.position).length() <= 1.5 }
  if is_in_reach { swimmer.hauled_ms + 10 } else { 0 }
}

// What they do to the raft, which is nothing if they're in the water.
pub fn Paddler.load(self) -> Load? {
  :seated(sitter) = @state else return none
  thrust = @person.strength * sitter.pull()
  Load { seat: @person.seat, mass: @person.mass, across: sitter.across, thrust }
}

// The same paddler, without the calls that are waiting for their delay.
pub spec fn Paddler.unaware(self) -> Paddler {
  :seated(sitter) = @state else return self
  Paddler { ..self, state: :seated(Sitter { ..sitter, waiting: [] }) }
}

// This and `ridden` are for claims, which can't make a call that edits.
pub fn Paddler.moved(self, river: River, hull: Hull, helpers: [Vec]) -> Paddler {
  var paddler = self
  paddler.move(river, hull, helpers)
  paddler
}

pub fn Paddler.ridden(self, hull: Hull, balance: Balance, brace: Brace) -> Paddler {
  var paddler = self
  _ = paddler.ride(hull, balance, brace)
  paddler
}

// **No head start.** A call that's waiting changes nothing about a paddler's weight, strokes, help
// or grip.
pub proof fn waiting_calls_do_nothing(
  paddler: Paddler,
  river: River,
  hull: Hull,
  helpers: [Vec],
  balance: Balance,
  brace: Brace,
) {
  spec unaware = paddler.unaware()
  claim identical(paddler.load(), unaware.load())
  claim paddler.is_helping() == unaware.is_helping()
  claim if paddler.position(hull) returns a and unaware.position(hull) returns b { identical(a, b) }

  claim if paddler.moved(river, hull, helpers) returns a
      and unaware.moved(river, hull, helpers) returns b {
    identical(a.unaware(), b)
  }

  claim if paddler.ridden(hull, balance, brace) returns a
      and unaware.ridden(hull, balance, brace) returns b {
    identical(a.unaware(), b)
  }
}

// **Getting down is surest.** Whoever rides out a tick would also have if they'd been down.
pub proof fn nobody_falls_for_getting_down(
  person: Person,
  sitter: Sitter,
  strokes: Size,
  call: Call,
  hull: Hull,
  balance: Balance,
  brace: Brace,
) {
  require call.command is :get_down

  spec up = Paddler { person, strokes, state: :seated(sitter) }
  spec down = Paddler { ..up, state: :seated(Sitter { ..sitter, doing: call }) }
  claim if up.ridden(hull, balance, brace) returns a
      and down.ridden(hull, balance, brace) returns b {
    a.state is :swimming(_) or b.state is :seated(_)
  }
}
