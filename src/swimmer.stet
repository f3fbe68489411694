// Someone in the water. They have no paddle and no orders, so there's nothing here for either.
import ./plane { Vec }
import ./river { River, Rock }
import ./tick { tick_seconds }

// The share of the difference from the current's speed that a swimmer loses each second.
const swimmer_drag = 1.5

pub data Swimmer { position: Vec, velocity: Vec }

// Carries them on by one tick, around any rock that's in the way.
pub fn Swimmer.drift(edit self, river: River) {
  @velocity = @velocity.mix(river.current_at(@position), swimmer_drag * tick_seconds)

  var next = @position + @velocity * tick_seconds
  if rock_at(river, next) is some(rock) {
    next = rock.center + (next - rock.center).normalize_or_zero() * (rock.radius + 0.001)
  }

  // In a corner between two rocks there's no way around.
  if rock_at(river, next) is none { @position = next }
}

fn rock_at(river: River, point: Vec) -> Rock? {
  river.rocks.first_where(rock => (point - rock.center).length_squared() < rock.radius.powi(2))
}
