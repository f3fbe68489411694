// What a rock does to a crew's brace: nothing if it's a graze, and the brace is gone if it's a hard
// strike.
import /rapid { Run }
import /src/plane { vec }
import /src/river { River, Rock }
import ./wave_runs { fallen, run_to, start, wave_river }

fn has_hit_rock(run: Run) -> Bool {
  run.timeline(0).any(event => event.what is :raft(:hit_rock(_)))
}

// The usual crew paddles square into an ordinary wave, which has a rock on its crest.
fn past_rock_at(y: F64) -> Run {
  rock = Rock { center: vec(40.0, y), radius: 1.0 }
  run_to(start(River { ..wave_river(3.0, 0.8), rocks: [rock] }, 0.0, :forward))
}

test "grazing a rock in a wave shows as a hit, and loses nobody" {
  run = past_rock_at(each(1.99, 1.95, 1.9))
  expect has_hit_rock(run) and fallen(run) == []
}

test "striking a rock in a wave head on loses everyone" {
  expect fallen(past_rock_at(0.0)).size == 6
}
