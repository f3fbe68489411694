// Someone in the water. They have no paddle and no orders, so there's nothing here for either.
import ./plane { Vec, vec }
import ./river { River, Rock }
import ./tick { tick_seconds }

// The share of the difference from the current's speed that a swimmer loses each second.
const swimmer_drag = 1.5

// How fast they swim, in m/s, and how near their goal they stop.
const swim_speed = 0.5
const alongside = 1.0

// `hauled_ms` is how long someone has been pulling them in, without a break.
pub data Swimmer { position: Vec, velocity: Vec, hauled_ms: Size = 0 }

// Carries them on by one tick as they swim for a goal, around any rock that's in the way.
pub fn Swimmer.drift(edit self, river: River, goal: Vec) {
  way = goal - @position
  stroke = if way.length() > alongside { way * (swim_speed / way.length()) } else { vec(0.0, 0.0) }
  @velocity = @velocity.mix(river.current_at(@position) + stroke, swimmer_drag * tick_seconds)

  var next = @position + @velocity * tick_seconds
  if rock_at(river, next) is some(rock) {
    next = rock.center + (next - rock.center).normalize_or_zero() * (rock.radius + 0.001)
  }

  // In a corner between two rocks there's no way around.
  if rock_at(river, next) is none { @position = next }
}

fn rock_at(river: River, point: Vec) -> Rock? {
  river.rocks.first_where(rock => (point - rock.center).length_squared() < rock.radius.powi(2))
}
