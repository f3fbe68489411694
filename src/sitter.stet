// What a paddler has in mind while they're in their seat, and what their body is doing about it.
import math { pi }
import vectors { Vec3 }

import ./boat { Side }
import ./meeting { Brace }
import ./tick { tick_ms, tick_seconds }
import ./timeline { Call, Command }

// A stroke is a pull, and then a recovery with the blade in the air.
const pull_ms = 700
const stroke_ms = 1100

// How fast someone can move their weight, in half beams per second.
const shift_speed = 2.0

// How long a body takes to catch up with a change in its seat's speed, in seconds.
const body_lag = 0.4

// A radian of tilt is as hard to sit through as a lurch of this many m/s.
const tilt_strain = 2.0

// `waiting` has the calls that they've heard and not yet acted on, oldest first. Their weight is at
// `across`, from -1 over the right tube to 1 over the left. `body_velocity` includes the rate
// of climb, and is none until their first tick in the seat.
pub data Sitter {
  side: Side,
  across: F64,
  waiting: List<Call> = [],
  doing: Call? = none,
  stroke_left_ms: Size = 0,
  body_velocity: Vec3<F64>? = none,
}

pub fn Sitter.new(side: Side) -> Sitter { Sitter { side, across: weight_place(:stop, side) } }

// 1 is a forward stroke, and -1 a back stroke.
table stroke_direction(command: Command, side: Side) -> Int {
  :forward    | _      => 1
  :back       | _      => -1
  :turn_left  | :left  => -1
  :turn_left  | :right => 1
  :turn_right | :left  => 1
  :turn_right | :right => -1
  :stop or :lean_left or :lean_right or :get_down or :pull_in | _ => 0
}

// Where a command puts someone's weight. They lean out to work, and can throw their weight past
// the center line without giving up their seat.
fn weight_place(command: Command, side: Side) -> F64 {
  match command {
    :forward | :back | :turn_left | :turn_right | :pull_in => side.across
    :stop => 0.7 * side.across
    :lean_left => 0.7 + 0.3 * side.across
    :lean_right => -0.7 + 0.3 * side.across
    :get_down => 0.2 * side.across
  }
}

// The hardest lurch, in m/s, that someone of ordinary strength can sit through.
table grip(command: Command) -> F64 {
  :forward or :back or :turn_left or :turn_right or :pull_in => 2.4
  :stop                     => 2.6
  :lean_left or :lean_right => 4.0
  :get_down                 => 4.6
}

// What a full brace adds to that, by a planted blade or by being down on the floor. A paddler's
// total has to cover README.md's limits, where the worst case that a search has found needs 6.5.
table brace_grip(command: Command) -> F64 {
  :forward  => 4.4
  :get_down => 2.4
  else      => 0.0
}

// The hardest lurch that they can sit through with this much of a brace.
fn braced_grip(command: Command, brace: Brace) -> F64 {
  // **Getting down is surest.**
  claim result <= grip(:get_down) + brace * brace_grip(:get_down)
  claim command is :forward | :get_down or result == grip(command)

  grip(command) + brace * brace_grip(command)
}

// Someone who hasn't responded to anything yet just sits.
pub fn Sitter.command(self) -> Command { @doing?.command else :stop }

// Takes up the oldest waiting call, if it was made at least `delay_ms` ago.
pub fn Sitter.respond(edit self, now_ms: Size, delay_ms: Int) -> Call? {
  claim match result {
    some(call) => old @waiting == [call] + @waiting
      and identical(self, Sitter { ..old self, waiting: @waiting, doing: call })
    none => identical(self, old self)
  }

  call = try @waiting.first()
  if now_ms - call.at_ms < delay_ms { return none }
  @doing = call
  @waiting.remove(0)
}

// Moves their body on by one tick, and returns whether they began a stroke. The stroke's rhythm
// runs on through a new command, so that a guide can't get more power by calling more often.
pub fn Sitter.move(edit self) -> Bool {
  reach = shift_speed * tick_seconds
  @across += (weight_place(@command(), @side) - @across).clamp(-reach, reach)

  if @stroke_left_ms > 0 { @stroke_left_ms -= tick_ms }
  if @stroke_left_ms > 0 or stroke_direction(@command(), @side) == 0 { return false }
  @stroke_left_ms = stroke_ms
  true
}

// Their paddle's pull toward the bow, as a multiple of their strength. It swells and fades as half
// of a sine wave, whose average is 1.
pub fn Sitter.pull(self) -> F64 {
  elapsed_ms = stroke_ms - @stroke_left_ms
  direction = stroke_direction(@command(), @side)
  if direction == 0 or elapsed_ms >= pull_ms { return 0.0 }
  F64(direction) * pi / 2.0 * (pi * F64(elapsed_ms) / F64(pull_ms)).sin()
}

// Whether they're acting on a call that braces them in a wave that the raft met square.
pub fn Sitter.is_bracing(self) -> Bool { brace_grip(@command()) > 0.0 }

// Follows their seat for one tick, and returns whether they're still in it.
pub fn Sitter.hold_on(
  edit self,
  seat_velocity: Vec3<F64>,
  tilt: F64,
  strength: F64,
  brace: Brace,
) -> Bool {
  body_velocity = @body_velocity else seat_velocity
  @body_velocity = body_velocity.mix(seat_velocity, tick_seconds / body_lag)
  strain = (seat_velocity - body_velocity).length() + tilt_strain * tilt.abs()
  strain <= braced_grip(@command(), brace) * (0.75 + strength / 400.0)
}

// For claims, which can't make a call that edits.
fn Sitter.holds(self, seat_velocity: Vec3<F64>, tilt: F64, strength: F64, brace: Brace) -> Bool {
  var sitter = copy self
  sitter.hold_on(seat_velocity, tilt, strength, brace)
}

// **Getting down is surest.** Any lurch or tilt that someone can sit through, they could also have
// sat through if they'd been down.
pub proof fn getting_down_is_surest(
  sitter: Sitter,
  call: Call,
  seat_velocity: Vec3<F64>,
  tilt: F64,
  strength: F64,
  brace: Brace,
) {
  require call.command is :get_down, 0.0 <= strength <= 500.0

  spec down = Sitter { ..sitter, doing: call }
  claim if sitter.holds(seat_velocity, tilt, strength, brace) {
    down.holds(seat_velocity, tilt, strength, brace)
  }
}
