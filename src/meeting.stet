// How the raft met the wave that it's on. A crew can only brace against one that it met square.
import ./hull { Frame, Hull }
import ./river { River, Wave }
import ./tick { tick_ms }

// How far from bow first a raft may be, in degrees, and still count as square.
const square_degrees = 30.0

// A brace is against the wave, so it's worth less in one that's lower than this. Otherwise a ripple
// would see a crew through any eddy line that lay in it.
const full_brace_height = 1.0

// The share of a full brace that's to be had.
pub type Brace = F64 where 0.0 <= it <= 1.0

// The lurch from a strike on a rock takes this long to die away.
const reel_ms = 1000

// `wave` is the position in the river's list of the last one that the raft came onto, and `earned`
// is the brace that it has from that. `reeling_ms` is what's left of the lurch from a strike.
pub type Meeting {
  earned: Brace = 0.0,
  wave: Size? = none,
  is_on_wave: Bool = false,
  reeling_ms: Size = 0,
}

pub fn Meeting.new() -> Meeting { Meeting {} }

// A brace that's earned just after a strike has to wait, or it would save people from the strike.
pub fn Meeting.brace(self) -> Brace {
  claim result == if @reeling_ms == 0 { @earned } else { 0.0 }

  if @reeling_ms > 0 { 0.0 } else { @earned }
}

// Looks at the hull after a tick. A wave is judged as the raft comes onto it, and the brace lasts
// if it then swings the raft around or washes it back. Getting clear, a strike or a pin ends it.
pub fn Meeting.update(edit self, hull: Hull, river: River, is_pinned: Bool) {
  // A strike or a pin ends a brace, and so does being a raft's length beyond the wave.
  claim if hull.has_struck or is_pinned { @earned == 0.0 }
  claim if @wave is some(last)
      and river.waves[last].gap_to(hull.frame.position) > hull.boat.length {
    @earned == 0.0
  }

  // The crew reels for 1 s from each strike, and from nothing else.
  claim @reeling_ms == if hull.has_struck { 1000 } else { max(old @reeling_ms - 10, 0) }

  // A brace only begins as the raft comes square onto a wave.
  claim @earned == 0.0
    or (@earned == old @earned and @wave == old @wave)
    or (@wave is some(met)
      and (@wave != old @wave or not old @is_on_wave)
      and is_square_to(hull.frame, river.waves[met])
      and @earned == brace_against(river.waves[met], hull.frame))

  // **A graze costs nothing.** Unless the raft strikes a rock, is pinned or is clear of the wave,
  // it has the brace that it came onto the wave with.
  claim @is_on_wave == (wave_under(hull, river) is not none)
  claim @wave == (wave_under(hull, river) else old @wave)
  claim if @wave is some(met)
      and river.waves[met].gap_to(hull.frame.position) <= hull.boat.length
      and not hull.has_struck
      and not is_pinned {
    is_new = @wave != old @wave or (@is_on_wave and not old @is_on_wave and old @earned == 0.0)
    @earned == if is_new { brace_against(river.waves[met], hull.frame) } else { old @earned }
  }

  under = wave_under(hull, river)
  if under is some(index) and @is_new_with(index) {
    @earned = brace_against(river.waves[index], hull.frame)
    @wave = under
  }

  @is_on_wave = under is not none
  is_clear =
    @wave is some(last) and river.waves[last].gap_to(hull.frame.position) > hull.boat.length
  if is_clear or hull.has_struck or is_pinned { @earned = 0.0 }
  @reeling_ms = if hull.has_struck { reel_ms } else { max(@reeling_ms - tick_ms, 0) }
}

// Whether being on this wave is a new meeting, which is judged afresh. Coming back onto the last
// wave is one only for a raft with no brace. A braced raft that was washed just off it may come
// back sideways, and would lose its brace if it were judged again.
fn Meeting.is_new_with(self, wave: Size) -> Bool {
  is_another_wave = @wave != wave
  is_back_without_brace = not @is_on_wave and @earned == 0.0
  is_another_wave or is_back_without_brace
}

fn brace_against(wave: Wave, frame: Frame) -> Brace {
  if is_square_to(frame, wave) { min(wave.height / full_brace_height, 1.0) } else { 0.0 }
}

// The wave that's lifting the raft most.
fn wave_under(hull: Hull, river: River) -> Size? {
  highest = try hull.sections.max_by(section => section.lift)
  if highest.lift > 0.0 { river.wave_at(highest.position) } else { none }
}

// A crest that's a single point has no direction, and is taken to lie across the raft's path.
fn is_square_to(frame: Frame, wave: Wave) -> Bool {
  crest = if wave.start == wave.end {
    frame.velocity.perpendicular()
  } else {
    wave.end - wave.start
  }

  is_abeam = crest.dot(frame.forward).abs() <= crest.length() * square_degrees.to_radians().sin()
  is_bow_leading = crest.cross(frame.forward) * crest.cross(frame.velocity) >= 0.0
  is_abeam and is_bow_leading
}
