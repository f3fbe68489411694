import ./timeline { Happening }

fn trouble_of(happenings: List<Happening>) -> Trouble {
  Trouble.of(happenings.map(what => Event { at_ms: 0, what }))
}

test "a person or a rock counts once" {
  expect trouble_of([:overboard(3), :overboard(0), :pulled_in(3), :overboard(3)])
    == Trouble { people_overboard: 2 }
  expect trouble_of([:raft(:hit_rock(7)), :raft(:hit_rock(0)), :raft(:hit_rock(7))])
    == Trouble { rocks_hit: 2 }
}

test "a rescue, coming free or draining undoes nothing" {
  expect trouble_of([:overboard(1), :pulled_in(1)]) == Trouble { people_overboard: 1 }
  expect trouble_of([:raft(:pinned(0)), :raft(:freed)]) == Trouble { was_pinned: true }
  expect trouble_of([:raft(:swamped), :raft(:drained)]) == Trouble { was_swamped: true }
  expect trouble_of([:raft(:swamped), :raft(:flipped)])
    == Trouble { has_flipped: true, was_swamped: true }
}

test "each figure outweighs all of those after it" {
  best_first = [
    Trouble {},
    Trouble { rocks_hit: 1 },
    Trouble { rocks_hit: 99 },
    Trouble { was_swamped: true },
    Trouble { was_swamped: true, rocks_hit: 99 },
    Trouble { was_pinned: true },
    Trouble { was_pinned: true, was_swamped: true, rocks_hit: 99 },
    Trouble { people_overboard: 1 },
    Trouble { people_overboard: 16, was_pinned: true, was_swamped: true, rocks_hit: 99 },
    Trouble { has_flipped: true },
  ]

  for i, a in best_first {
    for j, b in best_first { expect (a < b) == (i < j) }
  }
}

// The events are 10 ms apart, from 10 ms.
fn last_new_ms(happenings: List<Happening>) -> Size {
  last_new_trouble_ms(List.filled_by(happenings.size, i => Event {
    at_ms: 10 * (i + 1),
    what: happenings[i],
  }))
}

test "trouble is new unless it only repeats what has happened" {
  expect last_new_ms([]) == 0 and last_new_ms([:drill(0), :pulled_in(0)]) == 0
  expect last_new_ms([:overboard(3), :pulled_in(3), :overboard(3)]) == 10
  expect last_new_ms([:overboard(3), :pulled_in(3), :overboard(1), :drill(3)]) == 30
  expect last_new_ms([:raft(:pinned(0)), :raft(:freed), :raft(:pinned(1))]) == 10
  expect last_new_ms([:raft(:flipped), :raft(:hit_rock(7)), :raft(:hit_rock(7))]) == 20
}
