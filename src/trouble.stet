// How badly a run has gone. It's read from the timeline, so a rescue, coming free or draining
// undoes none of it.
import ./timeline { Event }

// The figures are in order, worst first. Of two runs, the better has less at the first that
// differs. A person or a rock counts once, however often they fell or it was hit.
pub data Trouble {
  has_flipped: Bool = false,
  people_overboard: Size = 0,
  was_pinned: Bool = false,
  was_swamped: Bool = false,
  rocks_hit: Size = 0,
}

Trouble is Ordered

pub fn Trouble.of(timeline: [Event]) -> Trouble {
  // Whatever has once happened counts, and nothing else does.
  claim result.has_flipped == timeline.any(event => event.what is :raft(:flipped))
  claim (result.people_overboard > 0) == timeline.any(event => event.what is :overboard(_))
  claim result.was_pinned == timeline.any(event => event.what is :raft(:pinned(_)))
  claim result.was_swamped == timeline.any(event => event.what is :raft(:swamped))
  claim (result.rocks_hit > 0) == timeline.any(event => event.what is :raft(:hit_rock(_)))

  var trouble = Trouble {}, people = Set<Size>(), rocks = Set<Size>()
  for event in timeline {
    match event.what {
      :raft(:flipped) => trouble.has_flipped = true
      :overboard(paddler) => people.add(paddler)
      :raft(:pinned(_)) => trouble.was_pinned = true
      :raft(:swamped) => trouble.was_swamped = true
      :raft(:hit_rock(rock)) => rocks.add(rock)
      else => {}
    }
  }

  Trouble { ..trouble, people_overboard: people.size, rocks_hit: rocks.size }
}

// When the trouble last got worse, or 0 if there's none. Trouble that only repeats isn't new.
pub fn last_new_trouble_ms(timeline: [Event]) -> Size {
  // The event at that time completes the run's trouble.
  claim Trouble.of(timeline) == Trouble {} or any index, event in timeline {
    event.at_ms == result
      and (index == 0 or Trouble.of(timeline[..index]) != Trouble.of(timeline))
      and Trouble.of(timeline[..index + 1]) == Trouble.of(timeline)
  }

  whole = Trouble.of(timeline)
  if whole == Trouble {} { return 0 }

  // Trouble only grows, so this can halve its way to the fewest events that hold all of it.
  var too_few = 0, enough = timeline.size
  while enough - too_few > 1 {
    invariant too_few == 0 or Trouble.of(timeline[..too_few]) != whole
    invariant Trouble.of(timeline[..enough]) == whole

    middle = (too_few + enough) / 2
    if Trouble.of(timeline[..middle]) == whole { enough = middle } else { too_few = middle }
  }

  timeline[too_few].at_ms
}
