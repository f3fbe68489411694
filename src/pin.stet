// Decides whether the raft is pinned.
import ./hull { Approach, Hull, touching_gap }
import ./plane { Vec }
import ./river { River, Rock }
import ./tick { tick_ms }

// The weakest current, in m/s straight toward a rock, that counts as holding a raft on it.
const holding_current = 0.5

// A tube that's this close to a rock is bearing on it. A raft that merely touches both sides of a
// gap can still fit through.
const bearing_gap = 0.001

// A raft that's moving or turning faster than this is sliding past, and isn't held.
const stuck_speed = 0.3
const stuck_spin = 0.3

// A raft has to be held for this long to be pinned, so that a bump doesn't count.
const pin_after_ms = 1000

// `rock` is the rock that the raft is pinned on, and `held_ms` is how long it has been held.
pub type Pin { pub readonly rock: Size? = none, held_ms: Size = 0 }
  // It's pinned once it has been held for a second.
  claim @held_ms <= 1000 and (@rock is not none) == (@held_ms == 1000)

pub fn Pin.new() -> Pin { Pin {} }

// Looks at the hull after a tick. A pin takes time to set in, and ends as soon as the hold does.
pub fn Pin.update(edit self, hull: Hull, river: River) {
  claim if @rock is some(rock) { holds_against(hull, river, rock) }

  // Each tick of a hold counts toward that second, and any break starts it again.
  spec keeps_rock = old @rock is some(rock) and holds_against(hull, river, rock)
  spec is_on_any = any rock in hull.rocks_in_reach(river) { holds_against(hull, river, rock) }
  claim @held_ms == if keeps_rock or is_on_any { min(old @held_ms + 10, 1000) } else { 0 }
  claim if keeps_rock { @rock == old @rock }

  // Between two rocks, the pin stays with the one that it began on.
  if @rock is some(rock) and is_held(hull, river, river.rocks[rock]) { return }

  holder = hull.rocks_in_reach(river).first_where(rock => is_held(hull, river, river.rocks[rock]))
  @held_ms = if holder is none { 0 } else { min(@held_ms + tick_ms, pin_after_ms) }
  @rock = if @held_ms >= pin_after_ms { holder } else { none }
}

// Rule 4 in its own numbers: a tube is within 2 cm of the rock, the current runs from that tube
// toward the rock at half a meter a second or more or else wedges it there, and the raft is neither
// moving nor turning to speak of.
pub spec fn holds_against(hull: Hull, river: River, rock: Int) -> Bool {
  0 <= rock < river.rocks.size
    and hull.frame.velocity.length() <= 0.3
    and hull.frame.spin.abs() <= 0.3
    and any tube in hull.approaches(river.rocks[rock]) {
      tube.gap <= 0.02
        and (hull.mean_current(river).dot(tube.toward) >= 0.5 or wedges(hull, river, tube))
    }
}

// The tube and one other are within 1 mm of their rocks, and a current of half a meter a second or
// more runs into the corner that they make.
spec fn wedges(hull: Hull, river: River, tube: Approach) -> Bool {
  current = hull.mean_current(river)
  tube.gap <= 0.001
    and current.length() >= 0.5
    and current.dot(tube.toward) > 0.0
    and any other in hull.approaches_in_reach(river) {
      other.gap <= 0.001 and runs_between(current, tube.toward, other.toward)
    }
}

// A raft that's wrapped around a rock touches it with several tubes, and any may be the one held.
fn is_held(hull: Hull, river: River, rock: Rock) -> Bool {
  is_stuck = hull.frame.velocity.length() <= stuck_speed and hull.frame.spin.abs() <= stuck_spin
  if not is_stuck { return false }

  current = hull.mean_current(river)
  hull.approaches(rock).any(tube => {
    tube.gap <= touching_gap
      and (current.dot(tube.toward) >= holding_current or is_wedged(hull, river, tube, current))
  })
}

// In a gap that narrows, little of the current runs straight at either rock, but the two together
// stop all of it.
fn is_wedged(hull: Hull, river: River, tube: Approach, current: Vec) -> Bool {
  tube.gap <= bearing_gap
    and current.length() >= holding_current
    and current.dot(tube.toward) > 0.0
    and hull.approaches_in_reach(river)
      .any(other => other.gap <= bearing_gap and runs_between(current, tube.toward, other.toward))
}

// Whether a current's direction is inside the smaller angle between two others.
fn runs_between(current: Vec, a: Vec, b: Vec) -> Bool {
  a.cross(current) * a.cross(b) > 0.0 and current.cross(b) * a.cross(b) > 0.0
}
