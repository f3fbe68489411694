// The river as seen from above. Lengths are in meters, and angles run counterclockwise from +x.
import vectors

pub type Vec = vectors.Vec2<F64>

pub fn vec(x: F64, y: F64) -> Vec { vectors.vec2(x, y) }

// Any survey's coordinates fit, and a position this large is still exact to a few nanometers.
pub fn is_on_earth(point: Vec) -> Bool { point.x.abs() <= 1e7 and point.y.abs() <= 1e7 }

// How far along a line segment, from 0 at `start` to 1 at `end`, it comes closest to a point.
pub fn closest_fraction(start: Vec, end: Vec, point: Vec) -> F64 {
  span = end - start
  if span.length_squared() == 0.0 { return 0.0 }
  ((point - start).dot(span) / span.length_squared()).clamp(0.0, 1.0)
}
