// How badly a run has gone. It's read from the timeline, so a rescue, coming free or draining
// undoes none of it.
import ./timeline { Event }

// The figures are in order, worst first. Of two runs, the better has less at the first that
// differs. A person or a rock counts once, however often they fell or it was hit.
pub data Trouble {
  has_flipped: Bool = false,
  people_overboard: Size = 0,
  was_pinned: Bool = false,
  was_swamped: Bool = false,
  rocks_hit: Size = 0,
}

Trouble is Ordered

pub fn Trouble.of(timeline: [Event]) -> Trouble {
  // Whatever has once happened counts, and nothing else does.
  claim result.has_flipped == timeline.any(event => event.what is :raft(:flipped))
  claim (result.people_overboard > 0) == timeline.any(event => event.what is :overboard(_))
  claim result.was_pinned == timeline.any(event => event.what is :raft(:pinned(_)))
  claim result.was_swamped == timeline.any(event => event.what is :raft(:swamped))
  claim (result.rocks_hit > 0) == timeline.any(event => event.what is :raft(:hit_rock(_)))

  var trouble = Trouble {}, people = Set<Size>(), rocks = Set<Size>()
  for event in timeline {
    match event.what {
      :raft(:flipped) => trouble.has_flipped = true
      :overboard(paddler) => people.add(paddler)
      :raft(:pinned(_)) => trouble.was_pinned = true
      :raft(:swamped) => trouble.was_swamped = true
      :raft(:hit_rock(rock)) => rocks.add(rock)
      else => {}
    }
  }

  Trouble { ..trouble, people_overboard: people.size, rocks_hit: rocks.size }
}
