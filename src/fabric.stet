// The hard limits of the hull's fabric. Its springs alone would let a heavy raft in fast water
// stretch, or fold through itself.
part of hull

// The share of its length by which a link may grow or shrink.
const link_slack = 0.1

// The share of its area that each corner of the floor has to keep.
const least_area = 0.5

// A corner that's down to this share is in danger of turning inside out.
const folding_area = 0.25

// Three of the four sections around a panel of the floor, in counterclockwise order.
type Corner { sections: [Int; 3], area: F64 }

// The sections around the floor between a row and the one ahead of it, in counterclockwise order.
fn floor_panel(row: Int) -> [Int; 4] {
  [
    section_index(row - 1, :left),
    section_index(row, :left),
    section_index(row, :right),
    section_index(row - 1, :right),
  ]
}

fn floor_corners(boat: Boat, sections: [Section]) -> List<Corner> {
  var corners = List<Corner>()
  for row in 1..boat.rows {
    panel = floor_panel(row)
    for i in 0..4 {
      (a, b, c) = (panel[i], panel[(i + 1) % 4], panel[(i + 2) % 4])
      area = triangle_area(sections[a].rest, sections[b].rest, sections[c].rest)
      corners.push(Corner { sections: [a, b, c], area })
    }
  }

  corners
}

// This is negative if the points run clockwise.
fn triangle_area(a: Vec, b: Vec, c: Vec) -> F64 { (b - a).cross(c - a) / 2.0 }

// Takes away whatever speed would carry the fabric past a limit during this tick.
fn Hull.keep_limits(edit self) {
  for index in 0..@links.size { @keep_length(@links[index]) }
  for index in 0..@corners.size { @keep_area(@corners[index]) }
}

// Whether the sections' speeds would leave a corner in danger at the end of this tick.
fn Hull.is_about_to_fold(self) -> Bool {
  @corners.any(corner => {
    [a, b, c] = corner.sections
    area = triangle_area(@next_position(a), @next_position(b), @next_position(c))
    area < folding_area * corner.area
  })
}

fn Hull.next_position(self, section: Int) -> Vec { @sections[section].position_in(tick_seconds) }

fn Hull.keep_length(edit self, link: Link) {
  Link { from, to, length } = link
  span = @sections[to].position - @sections[from].position
  direction = span.normalize_or_zero()
  parting = (@sections[to].velocity - @sections[from].velocity).dot(direction)
  fastest_in = closing_limit(span.length() - length * (1.0 - link_slack))
  fastest_out = closing_limit(length * (1.0 + link_slack) - span.length())
  excess = parting - parting.clamp(-fastest_in, fastest_out)
  if excess == 0.0 { return }

  force = direction * (@reduced_mass(from, to) * excess / tick_seconds)
  @sections[from].push(force)
  @sections[to].push(-force)
}

fn Hull.keep_area(edit self, corner: Corner) {
  a = @sections[corner.sections[0]].position
  b = @sections[corner.sections[1]].position
  c = @sections[corner.sections[2]].position

  // The way that each section would move to open the corner fastest.
  openings = [
    (c - b).perpendicular() / 2.0,
    (a - c).perpendicular() / 2.0,
    (b - a).perpendicular() / 2.0,
  ]
  var shrinking = 0.0, give = 0.0
  for i, index in corner.sections {
    shrinking -= openings[i].dot(@sections[index].velocity)
    give += openings[i].length_squared() / @sections[index].mass
  }

  excess = shrinking - closing_limit(triangle_area(a, b, c) - least_area * corner.area)
  if excess <= 0.0 { return }
  for i, index in corner.sections {
    @sections[index].push(openings[i] * (excess / give / tick_seconds))
  }
}
