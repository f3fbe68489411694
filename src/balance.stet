// How the raft sits in the water: how far it's tipped, and how much it has shipped. The two feed
// each other, since a low tube lets water in, and that water runs to the low side.
import math { pi }

import ./boat { Boat, tube_radius }
import ./hull { Bilge, Hull, Load, Section }
import ./river { River }
import ./tick { tick_seconds }

const gravity = 9.81
const water_density = 1000.0

// The raft rocks toward its resting tilt like a damped spring.
const roll_frequency = 4.0
const roll_damping = 5.0
const flip_tilt = pi / 3.0

// The tilt that all of the raft's weight would give it, if it were over one tube.
const weight_tilt = 0.45

// Water that runs into a tube's side drags it under. This is the tilt for each (m/s)², times the
// raft's width. A tube that's already low digs in, and catches `dig_in` more for each radian.
const trip_tilt = 0.09
const dig_in = 1.5

// At this tilt, all of the water aboard has run to the low side.
const slosh_tilt = 0.4

// The water that stands at a tube, as a share of the height that its speed could climb, and as a
// share of the wave that's breaking on it.
const pile_up = 0.6
const wave_splash = 0.8

// The water aboard holds a tube down by at most this many times the height of the river that
// stands against it.
const hold_down = 5.0

// The flow over a meter of tube, in kg/s, when water stands a meter above it.
const weir_flow = 850.0

// A full raft holds this depth of water over the area that it covers.
const full_depth = 0.15

// It's swamped from when it's half full until it has drained to a quarter.
const swamped_share = 0.5
const drained_share = 0.25

// `tilt` is in radians, and is positive when the left tube is down. `rate` is in rad/s.
type Roll { tilt: F64 = 0.0, rate: F64 = 0.0 }

// `leverage` adds up each mass times its place across the raft, from -1 over the right tube to 1
// over the left.
type Weight { mass: F64, leverage: F64 }

// How the raft sits in the river, and how it would with no water aboard. A `draft` is how deep it
// floats, and a `heel` is its tilt against the surface.
type Trim { wet_draft: F64, wet_heel: F64, dry_draft: F64, dry_heel: F64 }

// How far the top of a section is above the surface, and how far it would be in a dry raft.
type Freeboard { wet: F64, dry: F64 }

// `water` is in kg. `flat_roll` is how the raft would be rolling if waves had no slope.
pub type Balance {
  pub readonly water: F64 = 0.0,
  pub readonly is_swamped: Bool = false,
  pub readonly is_flipped: Bool = false,
  roll: Roll = Roll {},
  flat_roll: Roll = Roll {},
}

pub fn Balance.new() -> Balance { Balance {} }

pub fn Balance.tilt(self) -> F64 { @roll.tilt }

pub fn Balance.bilge(self) -> Bilge {
  Bilge { mass: @water, across: (@tilt() / slosh_tilt).clamp(-1.0, 1.0) }
}

// Follows the hull through the tick that it has just had. A raft that flips stays upside down.
// The crew `can_resist_flip` if they're all braced, in a wave that they met square.
pub fn Balance.update(edit self, hull: Hull, river: River, loads: [Load], can_resist_flip: Bool) {
  claim if old @is_flipped { identical(self, old self) }
  claim if @tilt().abs() > pi / 3.0 { @is_flipped }
  claim if @is_flipped and not old @is_flipped { @water == 0.0 and not @is_swamped }

  // Nothing stops the raft from rolling as far as the water takes it, unless the crew can resist
  // and it would stay up without the wave's slope.
  claim if not @is_flipped and (not can_resist_flip or @flat_roll.tilt.abs() > pi / 3.0) {
    any Roll.toward(from, _) returned rolled {
      identical(from, old @roll) and identical(@roll, rolled)
    }
  }

  if @is_flipped { return }

  dry = Weight.of(hull.boat, loads)
  wet = dry.with_water(@bilge())
  slope = wave_tilt(hull)
  @roll_on(slope, flat_tilt: wet.tilt() + current_tilt(hull, river, @tilt() - slope))
  if can_resist_flip { @hold_on_brink() }

  trim = Trim.of(hull.boat, wet, dry, heel: @tilt() - slope)
  @ship_water(hull.boat, trim.inflow(hull, river))
  if @roll.is_past_brink() {
    self = Balance { roll: Roll { tilt: pi.copysign(@tilt()) }, is_flipped: true }
  }
}

// Rolls for one tick. `flat_tilt` is where the raft would come to rest without the wave's `slope`.
fn Balance.roll_on(edit self, slope: F64, flat_tilt: F64) {
  @roll = @roll.toward(slope + flat_tilt)
  @flat_roll = @flat_roll.toward(flat_tilt)
}

// A braced crew holds the raft on the brink, unless it would go over without the wave's slope. They
// take only the wave's share out of its swing.
fn Balance.hold_on_brink(edit self) {
  if @roll.is_past_brink() and not @flat_roll.is_past_brink() {
    @roll = Roll { tilt: flip_tilt.copysign(@tilt()), rate: @flat_roll.rate }
  }
}

fn Roll.is_past_brink(self) -> Bool { @tilt.abs() > flip_tilt }

// The roll one tick later.
fn Roll.toward(self, resting_tilt: F64) -> Roll {
  acceleration = roll_frequency.powi(2) * (resting_tilt - @tilt) - roll_damping * @rate
  rate = @rate + acceleration * tick_seconds
  Roll { tilt: @tilt + rate * tick_seconds, rate }
}

// The raft and the people in it, with no water aboard.
fn Weight.of(boat: Boat, loads: [Load]) -> Weight {
  var mass = boat.mass, leverage = 0.0
  for load in loads {
    mass += load.mass
    leverage += load.mass * load.across
  }

  Weight { mass, leverage }
}

fn Weight.with_water(self, bilge: Bilge) -> Weight {
  Weight { mass: @mass + bilge.mass, leverage: @leverage + bilge.mass * bilge.across }
}

// How far it tips the raft on still water.
fn Weight.tilt(self) -> F64 { weight_tilt * @leverage / @mass }

fn Weight.draft(self, boat: Boat) -> F64 { @mass / (water_density * boat.waterline_area()) }

// The slope of the water from one side of the raft to the other.
fn wave_tilt(hull: Hull) -> F64 {
  var drop = 0.0, spread = 0.0
  for section in hull.sections {
    drop -= section.lift * section.rest.y
    spread += section.rest.y.powi(2)
  }

  (drop / spread).atan()
}

// `heel` is the raft's tilt against the surface of the water.
fn current_tilt(hull: Hull, river: River, heel: F64) -> F64 {
  var total = 0.0
  for section in hull.sections {
    from_left = -hull.frame.forward.cross(river.current_at(section.position) - section.velocity)
    total += from_left * from_left.abs() * (1.0 + dig_in * max(heel * from_left.sign(), 0.0))
  }

  trip_tilt / hull.boat.width * total / F64(hull.sections.size)
}

// Takes in one tick of the `inflow`, and lets out what the floor drains.
fn Balance.ship_water(edit self, boat: Boat, inflow: F64) {
  capacity = water_density * full_depth * boat.length * boat.width
  @water = (@water + (inflow - boat.drain) * tick_seconds).clamp(0.0, capacity)
  @is_swamped = @water >= capacity * if @is_swamped { drained_share } else { swamped_share }
}

// The water that's spilling in over the tubes, in kg/s.
inline fn Trim.inflow(self, hull: Hull, river: River) -> F64 {
  tube_length = hull.boat.length / F64(hull.boat.rows)
  var inflow = 0.0
  for section in hull.sections {
    spill = @freeboard(section).spill(water_height(hull, river, section))
    inflow += weir_flow * tube_length * spill * spill.sqrt()
  }

  inflow
}

// How deep the river runs in over a tube that it stands `height` against.
//
// The water aboard lowers a tube from `dry` to `wet`. If that always counted, a full raft would
// fill as fast as it drained. So it counts only as far as the river's height holds the tube down.
// On flat water that's not at all, so nothing comes in and the raft drains. A big wave holds it all
// the way down, so each liter that comes in lets in more, and the raft swamps.
fn Freeboard.spill(self, height: F64) -> F64 {
  tube_top = max(@wet, @dry - hold_down * height)
  max(height - tube_top, 0.0)
}

fn Trim.of(boat: Boat, wet: Weight, dry: Weight, heel: F64) -> Trim {
  // A dry raft would be tipped by its crew, and not by water that has run to the low side.
  dry_heel = heel - (wet.tilt() - dry.tilt())
  Trim { wet_draft: wet.draft(boat), wet_heel: heel, dry_draft: dry.draft(boat), dry_heel }
}

fn Trim.freeboard(self, section: Section) -> Freeboard {
  Freeboard {
    wet: 2.0 * tube_radius - @wet_draft - section.rest.y * @wet_heel.sin(),
    dry: 2.0 * tube_radius - @dry_draft - section.rest.y * @dry_heel.sin(),
  }
}

// How high the river stands against the outside of a section.
fn water_height(hull: Hull, river: River, section: Section) -> F64 {
  flow = river.current_at(section.position) - section.velocity
  oncoming = max(-flow.dot(section.outward.rotate(hull.frame.forward)), 0.0)
  pile_up * oncoming.powi(2) / (2.0 * gravity) + wave_splash * section.splash
}
