// Where the hull meets rocks. Each link is a tube with round ends, so no rock can slip between two
// sections.
part of hull

// A tube that's this close to a rock is touching it, and stays on it until it's clear.
pub const touching_gap = 0.02
const clear_gap = 0.3

// Of wet rubber on rock.
const friction = 0.5

// How a tube lies to a rock. `gap` is negative if they overlap, `toward` is a unit vector from the
// tube to the rock, and `fraction` is how far along the tube's link they're closest.
pub data Approach { gap: F64, toward: Vec, fraction: F64 }

fn Hull.link_approach(self, link: Link, rock: Rock) -> Approach {
  (start, end) = (@sections[link.from].position, @sections[link.to].position)
  fraction = closest_fraction(start, end, rock.center)
  offset = rock.center - start.mix(end, fraction)
  gap = offset.length() - rock.radius - tube_radius
  Approach { gap, toward: offset.normalize_or_zero(), fraction }
}

// How each tube lies to a rock.
pub fn Hull.approaches(self, rock: Rock) -> List<Approach> {
  @links.map(link => @link_approach(link, rock))
}

pub fn Hull.rocks_in_reach(self, river: River) -> List<Size> {
  river.rocks_near(@frame.position, @boat.length)
}

// How each tube lies to each rock that's near.
pub fn Hull.approaches_in_reach(self, river: River) -> List<Approach> {
  @rocks_in_reach(river).flat_map(rock => @approaches(river.rocks[rock]))
}

// Whether a rock is in the tubes, or under the floor between them.
pub fn Hull.overlaps(self, rock: Rock) -> Bool {
  @is_over(rock.center) or @approaches(rock).any(approach => approach.gap < 0.0)
}

fn Hull.is_over(self, point: Vec) -> Bool {
  any row in 1..@boat.rows {
    panel = floor_panel(row)
    every i in 0..4 {
      (a, b) = (@sections[panel[i]].position, @sections[panel[(i + 1) % 4]].position)
      triangle_area(a, b, point) >= 0.0
    }
  }
}

// Whether a tube is touching a rock right now, and isn't just near one that it hit earlier.
pub fn Hull.is_touching_rock(self, river: River) -> Bool {
  @rocks_touched.any(rock => @approaches(river.rocks[rock]).any(tube => tube.gap <= touching_gap))
}

fn Hull.is_on(self, rock: Rock, was_on: Bool) -> Bool {
  limit = if was_on { clear_gap } else { touching_gap }
  @links.any(link => @link_approach(link, rock).gap <= limit)
}

// Takes away whatever speed would carry a tube into a rock during this tick.
fn Hull.fend_off(edit self, river: River, near: [Size]) {
  for rock in near {
    for index in 0..@links.size { @fend_off_link(@links[index], river.rocks[rock]) }
  }
}

fn Hull.fend_off_link(edit self, link: Link, rock: Rock) {
  Approach { gap, toward, fraction } = @link_approach(link, rock)
  velocity = @sections[link.from].velocity.mix(@sections[link.to].velocity, fraction)
  excess = velocity.dot(toward) - closing_limit(gap)
  if excess <= 0.0 { return }

  tangent = toward.perpendicular()
  sliding = velocity.dot(tangent).clamp(-friction * excess, friction * excess)
  change = -(toward * excess + tangent * sliding)

  // An end gives way more if it's lighter, or nearer to the rock.
  from_give = (1.0 - fraction) / @sections[link.from].mass
  to_give = fraction / @sections[link.to].mass
  impulse = change / ((1.0 - fraction) * from_give + fraction * to_give)
  @sections[link.from].velocity += impulse * from_give
  @sections[link.to].velocity += impulse * to_give
}
