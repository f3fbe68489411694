// The river that the trainer supplies. Nothing in it changes during a run.
import ./plane { Vec, closest_fraction, is_on_earth, vec }

// The surface current, in m/s, measured at the points of a square grid. The point in `column` and
// `row` lies at `origin + (column, row) * spacing`, and is `velocities[row * columns + column]`.
// The hull's time step is too coarse for water over 10 m/s, and no raftable river has any.
pub data CurrentMap { origin: Vec, spacing: F64, columns: Int, velocities: List<Vec> }
  where is_on_earth(origin),
    0.01 <= spacing <= 10_000.0,
    1 <= columns <= velocities.size and velocities.size % columns == 0,
    velocities.all(velocity => velocity.length() <= 10.0)

// Either of these makes a noise of 1.
const loud_current = 5.0
const loud_wave_height = 0.5

// A round rock that stands out of the water. Overlap several to make a ledge or a bank.
pub data Rock { center: Vec, radius: F64 } where is_on_earth(center), 0.1 <= radius <= 10_000.0

// A standing wave, whose crest runs from `start` to `end`. It's `height` above the river there,
// and falls away to nothing at `reach` from the crest. Water can't stand steeper than these allow.
pub data Wave { start: Vec, end: Vec, height: F64, reach: F64 }
  where is_on_earth(start),
    is_on_earth(end),
    0.0 <= height <= 5.0,
    height <= reach,
    0.1 <= reach <= 100.0

// A wave's steepness is its height over its reach. A swell doesn't break at all, and a wave breaks
// with its whole height from just short of a third.
const swell_steepness = 0.1
const breaking_steepness = 0.33

// A soft tube soaks up the jolt of a wave that's small beside it, and none of one that's big.
const soaked_height = 0.3
const jolting_height = 0.66

// A tube bridges a short wave, and so isn't pushed by all of its slope until its reach is this
// long. Otherwise a steep ripple could catch one heavy section, and whip the raft around it.
const pushing_reach = 0.66

// The water's height above the level of the river, and the direction in which it rises. `splash` is
// how much of that height is breaking, and so can come aboard. `jolt` is the share of its rise and
// fall that gets through the tubes to the seats, and `push` is the share of its slope that a tube
// slides down.
pub data Surface { height: F64, slope: Vec, splash: F64 = 0.0, jolt: F64 = 0.0, push: F64 = 1.0 }

pub data River { currents: CurrentMap, rocks: List<Rock> = [], waves: List<Wave> = [] }

// Blends the four measurements around a point. Beyond the map, the current is that of its edge.
pub fn River.current_at(self, point: Vec) -> Vec {
  CurrentMap { origin, spacing, columns, velocities } = @currents
  x = locate((point.x - origin.x) / spacing, columns)
  y = locate((point.y - origin.y) / spacing, velocities.size / columns)

  (low, high) = (y.before * columns, y.after * columns)
  below = velocities[low + x.before].mix(velocities[low + x.after], x.fraction)
  above = velocities[high + x.before].mix(velocities[high + x.after], x.fraction)
  below.mix(above, y.fraction)
}

// Where waves overlap, the highest one counts.
pub fn River.surface_at(self, point: Vec) -> Surface {
  var highest = Surface { height: 0.0, slope: vec(0.0, 0.0) }
  for wave in @waves {
    if wave.surface_at(point) is some(surface) and surface.height > highest.height {
      highest = surface
    }
  }

  highest
}

// The position in `waves` of the one that counts at a point.
pub fn River.wave_at(self, point: Vec) -> Size? {
  index = try @waves.find_max_by(wave => wave.surface_at(point)?.height else 0.0)
  if @waves[index].surface_at(point) is none { none } else { index }
}

// How far a point is beyond the wave's reach.
pub fn Wave.gap_to(self, point: Vec) -> F64 { @from_crest(point).length() - @reach }

fn Wave.from_crest(self, point: Vec) -> Vec {
  point - @start.mix(@end, closest_fraction(@start, @end, point))
}

fn Wave.surface_at(self, point: Vec) -> Surface? {
  offset = @from_crest(point)
  if offset.length_squared() >= @reach * @reach { return none }

  rise = 1.0 - offset.length_squared() / (@reach * @reach)
  height = @height * rise * rise
  Surface {
    height,
    slope: offset * (-4.0 * @height * rise / (@reach * @reach)),
    splash: height * ease(@height / @reach, swell_steepness, breaking_steepness),
    jolt: ease(@height, soaked_height, jolting_height),
    push: min(@reach / pushing_reach, 1.0),
  }
}

// Goes smoothly from 0 to 1, as `x` goes from `low` to `high`.
fn ease(x: F64, low: F64, high: F64) -> F64 {
  way = ((x - low) / (high - low)).clamp(0.0, 1.0)
  way * way * (3.0 - 2.0 * way)
}

// How loud the river is. It's 0 on still water, and about 2 in a big wave.
pub fn River.noise_at(self, point: Vec) -> F64 {
  @current_at(point).length() / loud_current + @surface_at(point).height / loud_wave_height
}

// The positions in `rocks` of those that come within `distance` of a point.
pub fn River.rocks_near(self, point: Vec, distance: F64) -> List<Size> {
  var near = List<Size>()
  for index, rock in @rocks {
    if (rock.center - point).length_squared() <= (distance + rock.radius).powi(2) {
      near.push(index)
    }
  }

  near
}

// A place on one axis of the grid, which is `fraction` of the way from one line to the next.
type GridPlace { before: Int, after: Int, fraction: F64 }

fn locate(coordinate: F64, line_count: Int) -> GridPlace {
  last = line_count - 1
  on_map = coordinate.clamp(0.0, F64(last))
  before = on_map.floor().to_int() else panic("a position is always a number")
  GridPlace { before, after: min(before + 1, last), fraction: on_map - F64(before) }
}
