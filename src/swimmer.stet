// Someone in the water. They have no paddle and no orders, so there's nothing here for either.
import ./plane { Vec, vec }
import ./river { River, Rock }
import ./tick { tick_seconds }

// The share of the difference from the current's speed that a swimmer loses each second.
const swimmer_drag = 1.5

// How fast they swim, in m/s, and how near their goal they stop.
const swim_speed = 0.5
const alongside = 1.0

// No rock that's further away than this can be reached in one tick.
const rock_range = 1.0

// Among rocks, a tick's move is made in strides of about a centimeter, so as not to jump a wall.
const strides_near_rocks = 10

// Where rocks overlap, pushing a swimmer out of one can leave them in the next.
const most_pushes = 8

// `hauled_ms` is how long someone has been pulling them in, without a break.
pub data Swimmer { position: Vec, velocity: Vec, hauled_ms: Size = 0 }

// Carries them on by one tick as they swim for a goal, around any rock that's in the way.
pub fn Swimmer.drift(edit self, river: River, goal: Vec) {
  way = goal - @position
  stroke = if way.length() > alongside { way * (swim_speed / way.length()) } else { vec(0.0, 0.0) }
  @velocity = @velocity.mix(river.current_at(@position) + stroke, swimmer_drag * tick_seconds)

  move = @velocity * tick_seconds
  rocks = river.rocks_near(@position, rock_range).map(index => river.rocks[index])
  strides = if rocks.is_empty() { 1 } else { strides_near_rocks }
  for _ in 0..strides {
    // In a corner between two rocks there's no way around.
    @position = pushed_clear(rocks, @position + move / F64(strides)) else return
  }
}

// A point that's been pushed out of any rocks that it's in, or none if they leave it no room.
fn pushed_clear(rocks: [Rock], point: Vec) -> Vec? {
  var pushed = point
  for _ in 0..most_pushes {
    inside = rocks.first_where(rock => (pushed - rock.center).length() < rock.radius)
    rock = inside else return pushed
    pushed = rock.center + (pushed - rock.center).normalize_or_zero() * (rock.radius + 0.001)
  }

  none
}
