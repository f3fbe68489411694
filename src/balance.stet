// How the raft sits in the water: how far it's tipped, and how much it has shipped. The two feed
// each other, since a low tube lets water in, and that water runs to the low side.
import math { pi }

import ./boat { Boat, tube_radius }
import ./hull { Bilge, Hull, Load, Section }
import ./river { River }
import ./tick { tick_seconds }

const gravity = 9.81
const water_density = 1000.0

// The raft rocks toward its resting tilt like a damped spring.
const roll_frequency = 4.0
const roll_damping = 5.0
const flip_tilt = pi / 3.0

// The tilt that all of the raft's weight would give it, if it were over one tube.
const weight_tilt = 0.45

// Water that runs into a tube's side drags it under. This is the tilt for each (m/s)², times the
// raft's width. A tube that's already low digs in, and catches `dig_in` more for each radian.
const trip_tilt = 0.09
const dig_in = 1.5

// At this tilt, all of the water aboard has run to the low side.
const slosh_tilt = 0.4

// The water that stands at a tube, as a share of the height that its speed could climb, and as a
// share of the wave that's breaking on it.
const pile_up = 0.6
const wave_splash = 0.8

// The water aboard can't sink a tube by itself, or a full raft would fill as fast as it drained. It
// only holds one down against water that stands at it, by up to this many times that height.
const hold_down = 5.0

// The flow over a meter of tube, in kg/s, when water stands a meter above it.
const weir_flow = 850.0

// A full raft holds this depth of water over the area that it covers.
const full_depth = 0.15

// It's swamped from when it's half full until it has drained to a quarter.
const swamped_share = 0.5
const drained_share = 0.25

// `tilt` is in radians, and is positive when the left tube is down. `rate` is in rad/s.
type Roll { tilt: F64 = 0.0, rate: F64 = 0.0 }

// The raft's whole mass, and its tilt against the surface of the water.
type Trim { mass: F64, heel: F64 }

// `water` is in kg. `flat_roll` is how the raft would be rolling if waves had no slope.
pub type Balance {
  pub readonly water: F64 = 0.0,
  pub readonly is_swamped: Bool = false,
  pub readonly is_flipped: Bool = false,
  roll: Roll = Roll {},
  flat_roll: Roll = Roll {},
}

pub fn Balance.new() -> Balance { Balance {} }

pub fn Balance.tilt(self) -> F64 { @roll.tilt }

pub fn Balance.bilge(self) -> Bilge {
  Bilge { mass: @water, across: (@tilt() / slosh_tilt).clamp(-1.0, 1.0) }
}

// Follows the hull through the tick that it has just had. A raft that flips stays upside down.
pub fn Balance.update(edit self, hull: Hull, river: River, loads: [Load], is_braced: Bool) {
  claim if old @is_flipped { identical(self, old self) }
  claim if @tilt().abs() > pi / 3.0 { @is_flipped }
  claim if @is_flipped and not old @is_flipped { @water == 0.0 and not @is_swamped }

  // Nothing stops the raft from rolling as far as the water takes it, unless the crew is braced and
  // it would stay up without the wave's slope.
  claim if not @is_flipped and (not is_braced or @flat_roll.tilt.abs() > pi / 3.0) {
    any Roll.toward(from, _) returned rolled {
      identical(from, old @roll) and identical(@roll, rolled)
    }
  }

  if @is_flipped { return }

  var dry_mass = hull.boat.mass, dry_leverage = 0.0
  for load in loads {
    dry_mass += load.mass
    dry_leverage += load.mass * load.across
  }

  mass = dry_mass + @water
  load_tilt = weight_tilt * (dry_leverage + @water * @bilge().across) / mass
  water_tilt = load_tilt - weight_tilt * dry_leverage / dry_mass

  slope = wave_tilt(hull)
  flat_tilt = load_tilt + current_tilt(hull, river, @tilt() - slope)
  @roll = @roll.toward(slope + flat_tilt)
  @flat_roll = @flat_roll.toward(flat_tilt)

  // A braced crew holds the raft on the brink, unless it would go over without the wave's slope.
  // They take only the wave's share out of its swing.
  if is_braced and @tilt().abs() > flip_tilt and @flat_roll.tilt.abs() <= flip_tilt {
    @roll = Roll { tilt: flip_tilt.copysign(@tilt()), rate: @flat_roll.rate }
  }

  heel = @tilt() - slope
  @ship_water(hull, river, Trim { mass, heel }, Trim { mass: dry_mass, heel: heel - water_tilt })
  if @tilt().abs() > flip_tilt {
    self = Balance { roll: Roll { tilt: pi.copysign(@tilt()) }, is_flipped: true }
  }
}

// The roll one tick later.
fn Roll.toward(self, resting_tilt: F64) -> Roll {
  acceleration = roll_frequency.powi(2) * (resting_tilt - @tilt) - roll_damping * @rate
  rate = @rate + acceleration * tick_seconds
  Roll { tilt: @tilt + rate * tick_seconds, rate }
}

// The slope of the water from one side of the raft to the other.
fn wave_tilt(hull: Hull) -> F64 {
  var drop = 0.0, spread = 0.0
  for section in hull.sections {
    drop -= section.lift * section.rest.y
    spread += section.rest.y.powi(2)
  }

  (drop / spread).atan()
}

// `heel` is the raft's tilt against the surface of the water.
fn current_tilt(hull: Hull, river: River, heel: F64) -> F64 {
  var total = 0.0
  for section in hull.sections {
    from_left = -hull.frame.forward.cross(river.current_at(section.position) - section.velocity)
    total += from_left * from_left.abs() * (1.0 + dig_in * max(heel * from_left.sign(), 0.0))
  }

  trip_tilt / hull.boat.width * total / F64(hull.sections.size)
}

// `dry_trim` is how the raft would sit with no water aboard.
fn Balance.ship_water(edit self, hull: Hull, river: River, trim: Trim, dry_trim: Trim) {
  boat = hull.boat
  tube_length = boat.length / F64(boat.rows)

  var inflow = 0.0
  for section in hull.sections {
    height = water_height(hull, river, section)
    least_freeboard = dry_trim.freeboard(boat, section) - hold_down * height
    spill = max(height - max(trim.freeboard(boat, section), least_freeboard), 0.0)
    inflow += weir_flow * tube_length * spill * spill.sqrt()
  }

  capacity = water_density * full_depth * boat.length * boat.width
  @water = (@water + (inflow - boat.drain) * tick_seconds).clamp(0.0, capacity)
  @is_swamped = @water >= capacity * if @is_swamped { drained_share } else { swamped_share }
}

// How far the top of a section is above the surface.
fn Trim.freeboard(self, boat: Boat, section: Section) -> F64 {
  draft = @mass / (water_density * boat.waterline_area())
  2.0 * tube_radius - draft - section.rest.y * @heel.sin()
}

// How high the river stands against the outside of a section.
fn water_height(hull: Hull, river: River, section: Section) -> F64 {
  flow = river.current_at(section.position) - section.velocity
  oncoming = max(-flow.dot(section.outward.rotate(hull.frame.forward)), 0.0)
  pile_up * oncoming.powi(2) / (2.0 * gravity) + wave_splash * section.splash
}
