import random { Rng }

import ./boat { Boat, Seat, Side }
import ./plane { vec }
import ./samples { draw, steady }
import ./tick { tick_ms }

// The balance of a raft that has drifted on flat water, with these loads sitting still in it.
fn Balance.drifted(self, boat: Boat, loads: [Load], seconds: F64) -> Balance {
  river = steady(3.0)
  var balance = self, hull = Hull.new(boat, river, vec(0.0, 0.0), 1.0)
  for _ in 0..(seconds * 1000.0).to_int_clamped(0, 1_000_000) / tick_ms {
    hull.step(river, loads, balance.bilge())
    balance.update(hull, river, loads, false)
  }

  balance
}

// Anything from nobody to a full crew, of any weight, sitting anywhere or all on one side.
fn draw_loads(edit rng: Rng, boat: Boat) -> List<Load> {
  (share_taken, is_lopsided) = (draw(edit rng, 0.0, 1.0), rng.chance(0.5))
  var loads = List<Load>()
  for index in 0..boat.section_count() {
    if not rng.chance(share_taken) { continue }
    loads.push(Load {
      seat: Seat { row: index / 2, side: Side.all[index % 2] },
      mass: draw(edit rng, 10.0, 250.0),
      across: draw(edit rng, if is_lopsided { 0.4 } else { -1.0 }, 1.0),
      thrust: 0.0,
    })
  }

  loads
}

test "within the limit, a full raft on flat water drains as fast as its floor lets it, and levels" {
  set_time_limit(120s)
  var rng = random.new(1), inside = 0, near_limit = 0
  for _ in 0..400 {
    (length, width) = (draw(edit rng, 3.0, 8.0), draw(edit rng, 1.4, 3.0))
    (full, seconds) = (150.0 * length * width, draw(edit rng, 4.0, 60.0))
    (rows, mass) = (rng.between(3, 8), draw(edit rng, 10.0, 1000.0) * draw(edit rng, 0.1, 1.0))
    boat = Boat { length, width, rows, mass: max(mass, 10.0), firmness: 0.7, drain: full / seconds }
    loads = draw_loads(edit rng, boat)

    // This is the limit as README.md gives it.
    dry_tilt = Balance.new().drifted(boat, loads, 5.0).tilt()
    load = (boat.mass + loads.sum(one => one.mass)) / (length * width)
    depth = load / 750.0 + (width / 2.0 - 0.25) * dry_tilt.abs().sin()
    if depth >= 0.5 { continue }
    inside += 1
    if depth > 0.4 { near_limit += 1 }

    roll = Roll { tilt: draw(edit rng, -0.6, 0.6) }
    swamped = Balance { water: full, is_swamped: true, roll, flat_roll: roll }
    after = swamped.drifted(boat, loads, seconds + 5.0)
    expect after.water == 0.0 and not after.is_swamped and after.tilt().is_near(dry_tilt, 0.01)
  }

  expect inside >= 250 and near_limit >= 25
}
