// Carries a flexible raft through a rapid, while its crew answers the guide late and unevenly.
// Lengths are in meters, masses in kg, and angles in radians, counterclockwise from +x.
import ./src/boat { Boat }
import ./src/hull { Hull, tick_ms }
import ./src/plane { Vec, is_on_earth }
import ./src/river { River }

// Where the raft begins, drifting with the current, and which way its bow points.
pub data Launch { position: Vec, heading: F64 } where is_on_earth(position), heading.abs() <= 1000.0

// `past_longest_run` usually means that the trainer passed the time of day.
pub type ClockError = goes_backward | past_longest_run

// A run may last for 24 hours, which takes seconds to work out.
export const longest_run_ms = 86_400_000

// Where the raft is and how it's moving. `heading` is from -pi to pi, and `spin` is in rad/s.
// `bend` is how far its sections typically are from their places in a rigid raft.
pub data Motion { position: Vec, velocity: Vec, heading: F64, spin: F64, bend: F64 }

// One trip down a rapid.
pub type Run { river: River, hull: Hull, now_ms: Size = 0 }

export fn Run.new(river: River, boat: Boat, launch: Launch) -> Run {
  Run { river, hull: Hull.new(boat, river, launch.position, launch.heading) }
}

// The run's clock, in milliseconds since the launch.
export fn Run.now_ms(self) -> Int { @now_ms }

// Carries the run on until its clock reads `time_ms`. Call it once a frame, at any rate.
export fn Run.advance_to(edit self, time_ms: Int) fails ClockError {
  if time_ms < @now_ms { fail :goes_backward }
  if time_ms > longest_run_ms { fail :past_longest_run }

  for _ in @now_ms / tick_ms..time_ms / tick_ms { @hull.step(@river) }
  @now_ms = time_ms
}

export fn Run.motion(self) -> Motion {
  frame = @hull.frame
  Motion {
    position: frame.position,
    velocity: frame.velocity,
    heading: frame.forward.y.atan2(frame.forward.x),
    spin: frame.spin,
    bend: @hull.bend(),
  }
}

// The middle of each section of tube, from bow to stern, with each row's left before its right.
export fn Run.sections(self) -> List<Vec> { @hull.sections.map(section => section.position) }
