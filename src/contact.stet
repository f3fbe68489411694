// Where the hull meets rocks. Each link is a tube with round ends, so no rock can slip between two
// sections.
part of hull

// A tube that's this close to a rock is touching it, and stays on it until it's clear.
pub const touching_gap = 0.02
const clear_gap = 0.3

// A tube strikes a rock if it meets it this fast, in m/s straight toward it. Any less is a graze.
// The limit is inclusive, so it allows for rounding.
const strike_speed = 2.0 - 1e-9
const strike_passes = 4

// Of wet rubber on rock.
const friction = 0.5

// How a tube lies to a rock. `gap` is negative if they overlap, `toward` is a unit vector from the
// tube to the rock, and `fraction` is how far along the tube's link they're closest.
pub data Approach { gap: F64, toward: Vec, fraction: F64 }

fn Hull.link_approach(self, link: Link, rock: Rock) -> Approach {
  tube_approach(@sections[link.from].position, @sections[link.to].position, rock)
}

fn tube_approach(start: Vec, end: Vec, rock: Rock) -> Approach {
  fraction = closest_fraction(start, end, rock.center)
  offset = rock.center - start.mix(end, fraction)
  gap = offset.length() - rock.radius - tube_radius
  Approach { gap, toward: offset.normalize_or_zero(), fraction }
}

// How each tube lies to a rock.
pub fn Hull.approaches(self, rock: Rock) -> List<Approach> {
  @links.map(link => @link_approach(link, rock))
}

pub fn Hull.rocks_in_reach(self, river: River) -> List<Size> {
  river.rocks_near(@frame.position, @boat.length)
}

// How each tube lies to each rock that's near.
pub fn Hull.approaches_in_reach(self, river: River) -> List<Approach> {
  @rocks_in_reach(river).flat_map(rock => @approaches(river.rocks[rock]))
}

// Whether a rock is in the tubes, or under the floor between them.
pub fn Hull.overlaps(self, rock: Rock) -> Bool {
  @is_over(rock.center) or @approaches(rock).any(approach => approach.gap < 0.0)
}

fn Hull.is_over(self, point: Vec) -> Bool {
  any row in 1..@boat.rows {
    panel = floor_panel(row)
    every i in 0..4 {
      (a, b) = (@sections[panel[i]].position, @sections[panel[(i + 1) % 4]].position)
      triangle_area(a, b, point) >= 0.0
    }
  }
}

fn Hull.is_on(self, rock: Rock, was_on: Bool) -> Bool {
  limit = if was_on { clear_gap } else { touching_gap }
  @links.any(link => @link_approach(link, rock).gap <= limit)
}

// Whether a tube, at the speed that it has now, will strike a rock during the next tick.
fn Hull.will_strike(self, link: Link, rock: Rock) -> Bool {
  (from, to) = (@sections[link.from], @sections[link.to])

  // A tube that only skims a small rock still heads partly toward it from a few cm out. So each
  // pass follows it closer to where they'd meet.
  var seconds = 0.0
  for pass in 0..strike_passes {
    Approach { gap, toward, fraction } =
      tube_approach(from.position_in(seconds), to.position_in(seconds), rock)
    speed = from.velocity.mix(to.velocity, fraction).dot(toward)
    if speed < strike_speed or (pass == 0 and speed < closing_limit(gap)) { return false }
    seconds += max(gap, 0.0) / speed
  }

  true
}

// Takes away whatever speed would carry a tube into a rock during this tick.
fn Hull.fend_off(edit self, river: River, near: [Size]) {
  for rock in near {
    for index in 0..@links.size { @fend_off_link(@links[index], river.rocks[rock]) }
  }
}

fn Hull.fend_off_link(edit self, link: Link, rock: Rock) {
  Approach { gap, toward, fraction } = @link_approach(link, rock)
  velocity = @sections[link.from].velocity.mix(@sections[link.to].velocity, fraction)
  excess = velocity.dot(toward) - closing_limit(gap)
  if excess <= 0.0 { return }

  tangent = toward.perpendicular()
  sliding = velocity.dot(tangent).clamp(-friction * excess, friction * excess)
  change = -(toward * excess + tangent * sliding)

  // An end gives way more if it's lighter, or nearer to the rock.
  from_give = (1.0 - fraction) / @sections[link.from].mass
  to_give = fraction / @sections[link.to].mass
  impulse = change / ((1.0 - fraction) * from_give + fraction * to_give)
  @sections[link.from].velocity += impulse * from_give
  @sections[link.to].velocity += impulse * to_give
}
