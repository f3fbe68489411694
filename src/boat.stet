// What a raft is like when it's dry and at rest. In its own frame, +x is the bow and +y its left.
import ./plane { Vec, vec }

pub const tube_radius = 0.25

// The tubes curve in to this share of the full beam at the bow and the stern.
const end_taper = 0.65

// `across` is the sign of y on that side.
pub table Side | across: F64 {
  left         | 1.0
  right        | -1.0
}

// A raft's outside size in meters, and its mass in kg with its gear and without its crew. Each of
// its `rows` has a section of tube on either side, and row 0 is the bow. A `firmness` of 1 is a
// raft that's pumped hard, and 0.1 is one that's gone soft. `drain` is the liters of water that
// its floor lets out each second, which is 0 unless it's self-bailing.
pub data Boat { length: F64, width: F64, rows: Int, mass: F64, firmness: F64, drain: F64 }
  where 3.0 <= length <= 8.0,
    1.4 <= width <= 3.0,
    3 <= rows <= 8,
    10.0 <= mass <= 1000.0,
    0.1 <= firmness <= 1.0,
    0.0 <= drain <= 1000.0

// Each section of tube has one seat.
pub data Seat { row: Int, side: Side }

pub fn Boat.has_seat(self, seat: Seat) -> Bool { 0 <= seat.row < @rows }

// Sections are listed from bow to stern, with each row's left before its right.
pub fn section_index(row: Int, side: Side) -> Int { row * 2 + Int(side) }

pub fn Boat.section_count(self) -> Int { @rows * 2 }

// The distance from the center line to the middle of a tube.
pub fn Boat.half_beam(self) -> F64 { @width / 2.0 - tube_radius }

// Its rounded ends leave a quarter of its bounding box uncovered.
pub fn Boat.waterline_area(self) -> F64 { 0.75 * @length * @width }

fn Boat.is_end(self, row: Int) -> Bool { row == 0 or row == @rows - 1 }

// The way that a section faces, as a unit vector in the raft's own frame.
pub fn Boat.outward(self, row: Int, side: Side) -> Vec {
  if not @is_end(row) { return vec(0.0, side.across) }
  vec(if row == 0 { 0.8 } else { -0.8 }, 0.6 * side.across)
}

// Where the middle of a section is, in the raft's own frame.
pub fn Boat.rest_position(self, row: Int, side: Side) -> Vec {
  along = 1.0 - 2.0 * F64(row) / F64(@rows - 1)
  taper = if @is_end(row) { end_taper } else { 1.0 }
  vec(along * (@length / 2.0 - tube_radius), side.across * taper * @half_beam())
}
