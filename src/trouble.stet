// How badly a run has gone. It's read from the timeline, so a rescue, coming free or draining
// undoes none of it.
import ./timeline { Event }

// The figures are in order, worst first. Of two runs, the better has less at the first that
// differs. A person or a rock counts once, however often they fell or it was hit.
pub data Trouble {
  has_flipped: Bool = false,
  people_overboard: Size = 0,
  was_pinned: Bool = false,
  was_swamped: Bool = false,
  rocks_hit: Size = 0,
}

Trouble is Ordered

pub fn Trouble.of(timeline: [Event]) -> Trouble {
  var trouble = Trouble {}, people = Set<Size>(), rocks = Set<Size>()
  for event in timeline {
    match event.what {
      :raft(:flipped) => trouble.has_flipped = true
      :overboard(paddler) => people.add(paddler)
      :raft(:pinned(_)) => trouble.was_pinned = true
      :raft(:swamped) => trouble.was_swamped = true
      :raft(:hit_rock(rock)) => rocks.add(rock)
      else => {}
    }
  }

  Trouble { ..trouble, people_overboard: people.size, rocks_hit: rocks.size }
}
