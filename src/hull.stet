// The raft's flexible hull, as a ladder of sections that the water pushes on one by one. Nothing
// here computes a turn: the raft spins because its sections lie in different currents.
part contact, fabric

import ./boat { Boat, Seat, Side, section_index, tube_radius }
import ./plane { Vec, closest_fraction, vec }
import ./river { River, Rock, Surface }
import ./tick { tick_seconds }

// The water that a raft drags along with it, in kg for each square meter that it covers.
const entrained_water = 25.0

// Springs are given as frequencies, in rad/s, for a section with nothing in it. That keeps the
// lightest raft stable, so long as they stay well under 1 / tick_seconds.
const link_frequency = 55.0
const shape_frequency = 12.0
const link_damping = 60.0
const flex_damping = 12.0

// A raft that's bent this far is twice as stiff, so that it bends and doesn't fold.
const stiffening_bend = 0.15
const max_stiffening = 40.0

// Water slows a section by `creep_drag + drag * speed` of its speed each second. A raft slips
// through the water more easily end on than sideways.
const creep_drag = 0.1
const end_drag = 0.13
const side_drag = 0.3

// Stopping one section can push its neighbor past a limit or into a rock, so each tick goes over
// them all several times.
const limit_passes = 4

// That isn't enough when a rock stops a light section that has a far heavier one behind it. So a
// tick that would fold the floor keeps going, for up to this many more.
const folding_passes = 60

// The share of an overlap or an overstretch that's undone in one tick. All of it would make the
// raft bounce.
const recovery = 0.2

// A raft slides down a wave's face with this acceleration for each unit of slope. It's a third of
// gravity, since the water that climbs the wave carries the raft most of the way.
const wave_slide = 3.3

// How far outside the middle of the tube a paddle's blade goes in.
const blade_reach = 0.55

// What one person does to the raft. Their weight is at `across`, from -1 over the right tube to 1
// over the left, and `thrust` is their paddle's pull toward the bow, in newtons.
pub data Load { seat: Seat, mass: F64, across: F64, thrust: F64 }

// The water that the raft has shipped, which lies along its whole length.
pub data Bilge { mass: F64 = 0.0, across: F64 = 0.0 }

// The rigid motion that's closest to the hull's. `forward` is a unit vector toward the bow, and
// `spin` is in rad/s.
pub data Frame { position: Vec, forward: Vec, velocity: Vec, spin: F64 }

pub fn Frame.place(self, local: Vec) -> Vec { @position + local.rotate(@forward) }

fn Frame.velocity_at(self, point: Vec) -> Vec {
  @velocity + (point - @position).perpendicular() * @spin
}

// `rest` and `outward` are in the raft's own frame.
// `lift` is how far waves have raised the section, and `climb` is how fast its seat feels them
// doing it. `splash` is the height of the water that's breaking on it.
pub data Section {
  rest: Vec,
  outward: Vec,
  position: Vec,
  velocity: Vec,
  mass: F64,
  lift: F64,
  climb: F64 = 0.0,
  splash: F64 = 0.0,
}

// A length of tube or a thwart, which holds two sections at a fixed distance.
type Link { from: Int, to: Int, length: F64 }

pub type Hull {
  pub readonly boat: Boat,
  pub readonly sections: List<Section>,
  pub readonly frame: Frame,
  // The rocks that it has touched, and hasn't yet got clear of.
  pub readonly rocks_touched: List<Size> = [],
  // Whether a tube struck a rock in the last tick, even one that the raft was already touching.
  pub readonly has_struck: Bool = false,
  links: List<Link>,
  corners: List<Corner>,
}

// Puts a hull on the river, drifting with the current at its middle.
pub fn Hull.new(boat: Boat, river: River, position: Vec, heading: F64) -> Hull {
  forward = vec(heading.cos(), heading.sin())
  frame = Frame { position, forward, velocity: river.current_at(position), spin: 0.0 }

  var sections = List<Section>()
  for row in 0..boat.rows {
    for side in Side.all {
      rest = boat.rest_position(row, side)
      sections.push(Section {
        rest,
        outward: boat.outward(row, side),
        position: frame.place(rest),
        velocity: frame.velocity,
        mass: empty_section_mass(boat),
        lift: river.surface_at(frame.place(rest)).height,
      })
    }
  }

  var links = List<Link>()
  for row in 0..boat.rows {
    links.push(link(sections, section_index(row, :left), section_index(row, :right)))
    if row == 0 { continue }
    for side in Side.all {
      links.push(link(sections, section_index(row - 1, side), section_index(row, side)))
    }
  }

  Hull { boat, sections, frame, links, corners: floor_corners(boat, sections) }
}

fn link(sections: [Section], from: Int, to: Int) -> Link {
  Link { from, to, length: (sections[to].rest - sections[from].rest).length() }
}

fn empty_section_mass(boat: Boat) -> F64 {
  (boat.mass + entrained_water * boat.length * boat.width) / F64(boat.section_count())
}

// How fast something may close a gap during this tick. It's negative if the gap is.
fn closing_limit(gap: F64) -> F64 {
  (if gap < 0.0 { gap * recovery } else { gap }) / tick_seconds
}

// Moves the hull on by one tick.
pub fn Hull.step(edit self, river: River, loads: [Load], bilge: Bilge) {
  // This comes before any force, since the springs can give a light section a speed that the rock
  // takes away again before it has moved.
  near = @rocks_in_reach(river)
  @has_struck = near.any(rock => @links.any(link => @will_strike(link, river.rocks[rock])))

  @spread_weight(loads, bilge)
  for load in loads { @pull_paddle(load) }
  @hold_shape()
  @pull_links()
  for edit section in @sections {
    section.ride(river.surface_at(section.position))
    section.drag(river.current_at(section.position), @frame.forward)
  }

  for pass in 0..limit_passes + folding_passes {
    if pass >= limit_passes and (near.is_empty() or not @is_about_to_fold()) { break }
    @keep_limits()
    @fend_off(river, near)
  }

  for edit section in @sections { section.position += section.velocity * tick_seconds }
  @frame = fit_frame(@sections)
  @rocks_touched = near.filter(rock => @is_on(river.rocks[rock], @rocks_touched.has(rock)))
}

fn Section.position_in(self, seconds: F64) -> Vec { @position + @velocity * seconds }

fn Section.push(edit self, force: Vec) { @velocity += force * (tick_seconds / @mass) }

fn Hull.spread_weight(edit self, loads: [Load], bilge: Bilge) {
  for row in 0..@boat.rows {
    for side in Side.all {
      water = bilge.mass / F64(@boat.rows) * share(bilge.across, side)
      @sections[section_index(row, side)].mass = empty_section_mass(@boat) + water
    }
  }

  for load in loads {
    for side in Side.all {
      @sections[section_index(load.seat.row, side)].mass += load.mass * share(load.across, side)
    }
  }
}

fn Hull.pull_paddle(edit self, load: Load) {
  Seat { row, side: own_side } = load.seat
  blade = own_side.across * (1.0 + blade_reach / @boat.rest_position(row, :left).y)
  for side in Side.all {
    @sections[section_index(row, side)].push(@frame.forward * (load.thrust * share(blade, side)))
  }
}

// How much of a weight or a force at `across` falls on one side's tube, by the law of the lever.
fn share(across: F64, side: Side) -> F64 { (1.0 + across * side.across) / 2.0 }

// Draws each section toward where it would be in a rigid raft. The frame is a least-squares fit,
// and every section has the same stiffness, so these forces can't move the raft as a whole.
fn Hull.hold_shape(edit self) {
  mass = empty_section_mass(@boat)
  stiffening = min(1.0 + (@bend() / stiffening_bend).powi(2), max_stiffening)
  stiffness = mass * shape_frequency.powi(2) * @boat.firmness * stiffening
  for edit section in @sections {
    offset = @frame.place(section.rest) - section.position
    slip = @frame.velocity_at(section.position) - section.velocity
    section.push(offset * stiffness + slip * (mass * flex_damping))
  }
}

fn Hull.pull_links(edit self) {
  stiffness = empty_section_mass(@boat) * link_frequency.powi(2)
  for Link { from, to, length } in @links {
    span = @sections[to].position - @sections[from].position
    direction = span.normalize_or_zero()
    parting = (@sections[to].velocity - @sections[from].velocity).dot(direction)
    tension =
      stiffness * (span.length() - length) + @reduced_mass(from, to) * link_damping * parting
    force = direction * tension
    @sections[from].push(force)
    @sections[to].push(-force)
  }
}

// The mass that a force between two sections has to move.
fn Hull.reduced_mass(self, from: Int, to: Int) -> F64 {
  1.0 / (1.0 / @sections[from].mass + 1.0 / @sections[to].mass)
}

fn Section.ride(edit self, surface: Surface) {
  @lift = surface.height
  @splash = surface.splash
  @climb = surface.slope.dot(@velocity) * surface.jolt
  @velocity -= surface.slope * (surface.push * wave_slide * tick_seconds)
}

// Dividing by the drag, and not subtracting it, means that it can never overshoot the current.
fn Section.drag(edit self, current: Vec, forward: Vec) {
  slip = @velocity - current
  left = forward.perpendicular()
  along = slip.dot(forward) / (1.0 + (creep_drag + end_drag * slip.length()) * tick_seconds)
  across = slip.dot(left) / (1.0 + (creep_drag + side_drag * slip.length()) * tick_seconds)
  @velocity = current + forward * along + left * across
}

fn fit_frame(sections: [Section]) -> Frame {
  var position = vec(0.0, 0.0), velocity = vec(0.0, 0.0)
  for section in sections {
    position += section.position
    velocity += section.velocity
  }

  position /= F64(sections.size)
  velocity /= F64(sections.size)

  var turn = vec(0.0, 0.0), swirl = 0.0, spread = 0.0
  for section in sections {
    arm = section.position - position
    turn += vec(section.rest.dot(arm), section.rest.cross(arm))
    swirl += arm.cross(section.velocity - velocity)
    spread += arm.length_squared()
  }

  forward = turn.normalize() else panic("the hull's springs keep it from collapsing")
  Frame { position, forward, velocity, spin: swirl / spread }
}

// How far the sections are from their places in a rigid raft, as a root mean square.
pub fn Hull.bend(self) -> F64 {
  var total = 0.0
  for section in @sections {
    total += (section.position - @frame.place(section.rest)).length_squared()
  }

  (total / F64(@sections.size)).sqrt()
}

pub fn Hull.section_at(self, seat: Seat) -> Section {
  @sections[section_index(seat.row, seat.side)]
}

// The point in a row that's at `across`, from -1 over the right tube to 1 over the left.
pub fn Hull.point_in_row(self, row: Int, across: F64) -> Vec {
  right = @sections[section_index(row, :right)].position
  right.mix(@sections[section_index(row, :left)].position, share(across, :left))
}

// The current that the sections lie in, on average.
pub fn Hull.mean_current(self, river: River) -> Vec {
  var total = vec(0.0, 0.0)
  for section in @sections { total += river.current_at(section.position) }
  total / F64(@sections.size)
}
