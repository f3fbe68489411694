// How the raft met the wave that it's on. A crew can only brace against one that it met square.
import ./hull { Frame, Hull }
import ./river { River, Wave }

// How far from bow first a raft may be, in degrees, and still count as square.
const square_degrees = 30.0

// A brace is against the wave, so it's worth less in one that's lower than this. Otherwise a ripple
// would see a crew through any eddy line that lay in it.
const full_brace_height = 1.0

// The share of a full brace that's to be had.
pub type Brace = F64 where 0.0 <= it <= 1.0

// `wave` is the position in the river's list of the last one that the raft came onto.
pub type Meeting { pub readonly brace: Brace = 0.0, wave: Size? = none, is_on_wave: Bool = false }

pub fn Meeting.new() -> Meeting { Meeting {} }

// Looks at the hull after a tick. A wave is judged as the raft comes onto it, and the brace lasts
// if it then swings the raft around or washes it back. Getting clear or touching a rock ends it.
pub fn Meeting.update(edit self, hull: Hull, river: River) {
  // There's no brace against a rock, or a raft's length beyond the wave.
  claim if touches_rock(hull, river) { @brace == 0.0 }
  claim if @wave is some(last)
      and river.waves[last].gap_to(hull.frame.position) > hull.boat.length {
    @brace == 0.0
  }

  // A brace only begins as the raft comes square onto a wave.
  claim @brace == 0.0
    or (@brace == old @brace and @wave == old @wave)
    or (@wave is some(met)
      and (@wave != old @wave or not old @is_on_wave)
      and is_square_to(hull.frame, river.waves[met])
      and @brace == brace_against(river.waves[met], hull.frame))

  // **A brace isn't withheld.** Unless the raft is touching a rock or is clear of the wave, it has
  // the brace that it came onto the wave with.
  claim @is_on_wave == (wave_under(hull, river) is not none)
  claim @wave == (wave_under(hull, river) else old @wave)
  claim if @wave is some(met)
      and river.waves[met].gap_to(hull.frame.position) <= hull.boat.length
      and not touches_rock(hull, river) {
    is_new = @wave != old @wave or (@is_on_wave and not old @is_on_wave and old @brace == 0.0)
    @brace == if is_new { brace_against(river.waves[met], hull.frame) } else { old @brace }
  }

  under = wave_under(hull, river)
  if under is some(index) and (under != @wave or (not @is_on_wave and @brace == 0.0)) {
    @brace = brace_against(river.waves[index], hull.frame)
    @wave = under
  }

  @is_on_wave = under is not none
  is_clear =
    @wave is some(last) and river.waves[last].gap_to(hull.frame.position) > hull.boat.length
  if is_clear or hull.is_touching_rock(river) { @brace = 0.0 }
}

// A tube is within 2 cm of one of the rocks that the raft has hit.
spec fn touches_rock(hull: Hull, river: River) -> Bool {
  any index in hull.rocks_touched {
    river.rocks.get(index) is some(rock) and any tube in hull.approaches(rock) { tube.gap <= 0.02 }
  }
}

fn brace_against(wave: Wave, frame: Frame) -> Brace {
  if is_square_to(frame, wave) { min(wave.height / full_brace_height, 1.0) } else { 0.0 }
}

// The wave that's lifting the raft most.
fn wave_under(hull: Hull, river: River) -> Size? {
  highest = try hull.sections.max_by(section => section.lift)
  if highest.lift > 0.0 { river.wave_at(highest.position) } else { none }
}

// A crest that's a single point has no direction, and is taken to lie across the raft's path.
fn is_square_to(frame: Frame, wave: Wave) -> Bool {
  crest = if wave.start == wave.end {
    frame.velocity.perpendicular()
  } else {
    wave.end - wave.start
  }

  is_abeam = crest.dot(frame.forward).abs() <= crest.length() * square_degrees.to_radians().sin()
  is_bow_leading = crest.cross(frame.forward) * crest.cross(frame.velocity) >= 0.0
  is_abeam and is_bow_leading
}
