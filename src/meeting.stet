// How the raft met the wave that it's on. A crew can only brace against one that it met square.
import ./hull { Frame, Hull }
import ./river { River, Wave }
import ./tick { tick_ms }

// How far from bow first a raft may be, in degrees, and still count as square.
const square_degrees = 30.0

// Bodies are still catching up when the stern leaves a wave, so a brace outlasts it by this long.
const settle_ms = 500

// A brace is against the wave, so it's worth less in one that's lower than this. Otherwise a ripple
// would see a crew through any eddy line that lay in it.
const full_brace_height = 1.0

// The share of a full brace that's to be had.
pub type Brace = F64 where 0.0 <= it <= 1.0

// `wave` is the position in the river's list of the one that the raft is on, and `clear_ms` is how
// long it has been on none.
pub type Meeting { pub readonly brace: Brace = 0.0, wave: Size? = none, clear_ms: Size = 0 }

pub fn Meeting.new() -> Meeting { Meeting {} }

// Looks at the hull after a tick. Each wave is judged once, as the raft comes onto it, so the brace
// lasts if the wave then swings it around. Touching a rock ends it.
pub fn Meeting.update(edit self, hull: Hull, river: River) {
  wave = wave_under(hull, river)
  if wave is some(index) and wave != @wave {
    @brace = brace_against(river.waves[index], hull.frame)
  }

  @wave = wave
  @clear_ms = if wave is none { @clear_ms + tick_ms } else { 0 }
  if @clear_ms >= settle_ms or not hull.rocks_touched.is_empty() { @brace = 0.0 }
}

fn brace_against(wave: Wave, frame: Frame) -> Brace {
  if is_square_to(frame, wave) { min(wave.height / full_brace_height, 1.0) } else { 0.0 }
}

// The wave that's lifting the raft most.
fn wave_under(hull: Hull, river: River) -> Size? {
  highest = try hull.sections.max_by(section => section.lift)
  if highest.lift > 0.0 { river.wave_at(highest.position) } else { none }
}

// A crest that's a single point has no direction, and is taken to lie across the raft's path.
fn is_square_to(frame: Frame, wave: Wave) -> Bool {
  crest = if wave.start == wave.end {
    frame.velocity.perpendicular()
  } else {
    wave.end - wave.start
  }

  is_abeam = crest.dot(frame.forward).abs() <= crest.length() * square_degrees.to_radians().sin()
  is_bow_leading = crest.cross(frame.forward) * crest.cross(frame.velocity) >= 0.0
  is_abeam and is_bow_leading
}
