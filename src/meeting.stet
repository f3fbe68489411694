// How the raft met the wave that it's on. A crew can only brace against one that it met square.
import ./hull { Frame, Hull }
import ./river { River, Wave }
import ./tick { tick_ms }

// How far from bow first a raft may be, in degrees, and still count as square.
const square_degrees = 30.0

// Bodies are still catching up when the stern leaves a wave, so a brace outlasts it by this long.
const settle_ms = 500

// `wave` is a position in the river's list.
pub type Meeting { wave: Size? = none, square_left_ms: Size = 0 }

pub fn Meeting.new() -> Meeting { Meeting {} }

pub fn Meeting.is_square(self) -> Bool { @square_left_ms > 0 }

// Looks at the hull after a tick. Each wave is judged once, as the raft comes onto it, so it stays
// square if the wave then swings it around. Touching a rock ends that.
pub fn Meeting.update(edit self, hull: Hull, river: River) {
  wave = wave_under(hull, river)
  if not hull.rocks_touched.is_empty() {
    @square_left_ms = 0
  } else if wave is none {
    @square_left_ms = max(@square_left_ms - tick_ms, 0)
  } else if wave is some(index) and wave != @wave {
    @square_left_ms = if is_square_to(hull.frame, river.waves[index]) { settle_ms } else { 0 }
  }

  @wave = wave
}

// The wave that's lifting the raft most.
fn wave_under(hull: Hull, river: River) -> Size? {
  highest = try hull.sections.max_by(section => section.lift)
  if highest.lift > 0.0 { river.wave_at(highest.position) } else { none }
}

// A crest that's a single point has no direction, and is taken to lie across the raft's path.
fn is_square_to(frame: Frame, wave: Wave) -> Bool {
  crest = if wave.start == wave.end {
    frame.velocity.perpendicular()
  } else {
    wave.end - wave.start
  }

  is_abeam = crest.dot(frame.forward).abs() <= crest.length() * square_degrees.to_radians().sin()
  is_bow_leading = crest.cross(frame.forward) * crest.cross(frame.velocity) >= 0.0
  is_abeam and is_bow_leading
}
